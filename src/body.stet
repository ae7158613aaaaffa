// What follows a heading: the notice's text, and then any titles of the next section.
import ./lawyer_lists { ends_with_lawyers }
import ./line_ends {
  closes_bracket, ends_in_mid_sentence, ends_sentence, is_never_closed, is_stopped_at,
  leaves_bracket_open, may_end_ruling, opens_aside, size_to_last_stopped_line,
}
import ./tokens { Token, Tokens }

// The lines after a list of lawyers may be titles, until a sentence ends.
type Place = in_text | in_lawyers | in_titles(start: Size)

pub type Body { pub readonly tokens: List<Token>, place: Place = :in_text, min_text_size: Size = 0 }

pub fn Body.new(take tokens: List<Token>, follows_lawyers: Bool) -> Body {
  Body { tokens, place: if follows_lawyers { :in_lawyers } else { :in_text } }
}

fn Body.is_in_titles(self) -> Bool { @place is :in_titles(_) }

pub fn Body.push(edit self, take token: Token) {
  if token.starts_line and (@place is :in_lawyers or ends_with_lawyers(@tokens)) {
    @place = :in_titles(@tokens.size)
  }

  @tokens.push(token)
  match token.kind {
    :mark('.') if ends_sentence(@tokens) => @place = :in_text
    :mark(':') if ends_with_lawyers(@tokens) => @place = :in_lawyers
    :lawyer(_) if @is_in_titles() => @place = :in_lawyers
    else => {}
  }
}

// Keeps the current line in the notice's text, even if it's below the lawyers.
pub fn Body.keep_line(edit self) { @min_text_size = @tokens.size }

// Whether the last line runs on into a heading below it, which is then only a citation. `rest` is
// what follows that heading.
pub fn Body.hides_heading(self, is_correction: Bool, rest: Tokens) -> Bool {
  // A title, or a line that ends in a full stop, hides a heading only by a bracket that isn't the
  // lawyers'.
  claim if result and (@is_in_titles() or is_stopped_at(@tokens, @tokens.size - 1)) {
    any at in 0..@tokens.size { opens_aside(@tokens, at) }
  }

  // In a notice's text, a case after a comma, a colon or such a bracket is only cited.
  claim if @place is :in_text and not is_correction and not ends_with_lawyers(@tokens) {
    (if @tokens.last()?.kind is some(:mark(',' | ':')) { result }) and every at in 0..@tokens.size {
      if opens_aside(@tokens, at) and is_never_closed(@tokens, at) { result }
    }
  }

  if ends_with_lawyers(@tokens) { return false }
  if not is_correction and @text_ends_in_mid_sentence() { return true }
  if not leaves_bracket_open(@tokens) { return false }

  // Where a heading is expected, a bracket has to be closed after it to make it a citation.
  not (is_correction or @is_in_titles() or @ends_in_labeled_list()) or closes_bracket(rest)
}

// A section's title is no sentence, even if it ends in a colon.
pub fn Body.text_ends_in_mid_sentence(self) -> Bool {
  not @is_in_titles() and ends_in_mid_sentence(@tokens)
}

// Whether a heading may follow the dash inside the last word, which is broken across two lines.
pub fn Body.can_end_at_dash(self) -> Bool {
  last = @tokens.size - 1
  @is_in_titles() or @tokens[last].starts_line or not leaves_bracket_open(@tokens[..last])
}

// As in "ADV: DEFENSORIA", with no bracket opened since the label or the last registration.
fn Body.ends_in_labeled_list(self) -> Bool {
  @place is :in_lawyers
    and @tokens.last_where(token => token.kind is :mark('(' | ':') | :lawyer(_))?.kind != :mark('(')
}

// How many tokens are the notice's text, if the next notice's heading comes now.
pub fn Body.size_above_titles(self) -> Size {
  claim @has_no_stopped_line_from(result)

  :in_titles(start) = @place else return @tokens.size
  max(size_to_last_stopped_line(@tokens), @size_by_context(start))
}

// Whether no line ends in a full stop, from this token on.
pub spec fn Body.has_no_stopped_line_from(self, start: Int) -> Bool {
  every last in 0..@tokens.size {
    if last >= start and is_stopped_at(@tokens, last) {
      last + 1 < @tokens.size and not @tokens[last + 1].starts_line
    }
  }
}

// How far the text runs past the lawyers, who end at `start`, however its lines end. It takes in a
// correction's note, a ruling if there's none above, and the lines that carry on from its own.
fn Body.size_by_context(self, start: Size) -> Size {
  var end = max(start, @min_text_size)
  if every size in 0..start { not may_end_ruling(@tokens[..size]) } {
    // The lawyers may have come first, above a ruling such as "Cite-se o réu. Int"
    stop = @tokens.find_last_where(token => token.kind is :mark('.')) else return @tokens.size
    end = max(end, stop + 1)
  }

  for at in end..@tokens.size {
    if @tokens[at].opens_line() and not ends_in_mid_sentence(@tokens[..at]) { return at }
  }

  @tokens.size
}
