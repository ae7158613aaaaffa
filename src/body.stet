// What follows a heading: the notice's text, and then any titles of the next section.
import ./heading
import ./tokens { Token, Tokens, final_stop }

// A full stop after a shorter word may only abbreviate it, as in "Dr.".
const min_last_word_letters = 5

// The lines after a list of lawyers may be titles, until a sentence ends.
type Place = in_text | in_lawyers | in_titles(start: Size)

pub type Body { pub readonly tokens: List<Token>, place: Place = :in_text, min_text_size: Size = 0 }

pub fn Body.new(take tokens: List<Token>, follows_lawyers: Bool) -> Body {
  Body { tokens, place: if follows_lawyers { :in_lawyers } else { :in_text } }
}

fn Body.is_in_titles(self) -> Bool { @place is :in_titles(_) }

pub fn Body.push(edit self, take token: Token) {
  if token.starts_line and (@place is :in_lawyers or heading.ends_with_lawyers(@tokens)) {
    @place = :in_titles(@tokens.size)
  }

  @tokens.push(token)
  match token.kind {
    :mark('.') if ends_sentence(@tokens) => @place = :in_text
    :mark(':') if heading.ends_with_lawyers(@tokens) => @place = :in_lawyers
    :lawyer(_) if @is_in_titles() => @place = :in_lawyers
    else => {}
  }
}

// Keeps the current line in the notice's text, even if it's below the lawyers.
pub fn Body.keep_line(edit self) { @min_text_size = @tokens.size }

// Whether the last line runs on into a heading below it, which is then only a citation. `rest` is
// what follows that heading.
pub fn Body.runs_on(self, is_correction: Bool, rest: Tokens) -> Bool {
  // A title, or a line that ends in a full stop, hides a heading only by a bracket that isn't the
  // lawyers'.
  claim if result and (@is_in_titles() or is_stopped_at(@tokens, @tokens.size - 1)) {
    any at in 0..@tokens.size { opens_aside(@tokens, at) }
  }

  // In a notice's text, a case after a comma, a colon or such a bracket is only cited.
  claim if @place is :in_text and not is_correction and not heading.ends_with_lawyers(@tokens) {
    (if @tokens.last()?.kind is some(:mark(',' | ':')) { result }) and every at in 0..@tokens.size {
      if opens_aside(@tokens, at) and is_never_closed(@tokens, at) { result }
    }
  }

  if heading.ends_with_lawyers(@tokens) { return false }
  if not is_correction and @ends_in_mid_sentence() { return true }
  if not leaves_bracket_open(@tokens) { return false }

  // Where a heading is expected, a bracket has to be closed after it to make it a citation.
  not (is_correction or @is_in_titles() or @ends_in_labeled_list()) or closes_bracket(rest)
}

pub fn Body.ends_in_mid_sentence(self) -> Bool { not @is_in_titles() and heading.runs_on(@tokens) }

// Whether this is a bracket on the last line, with no lawyers' label or registration after it.
spec fn opens_aside(lines: [Token], at: Int) -> Bool {
  0 <= at < lines.size
    and lines[at].kind is :mark('(')
    and not heading.starts_with_lawyer_label(lines[at + 1..])
    and is_one_line_without_lawyers(lines, at + 1)
}

spec fn is_one_line_without_lawyers(lines: [Token], start: Int) -> Bool {
  every at, token in lines {
    if at >= start {
      token.kind is not :lawyer(_) and not token.starts_line and not token.text.has('\n')
    }
  }
}

spec fn is_never_closed(lines: [Token], start: Int) -> Bool {
  every at, token in lines {
    if at >= start { token.kind is not :mark(')') }
  }
}

// Whether a heading may follow the dash inside the last word, which is broken across two lines.
pub fn Body.can_end_at_dash(self) -> Bool {
  last = @tokens.size - 1
  @is_in_titles() or @tokens[last].starts_line or not leaves_bracket_open(@tokens[..last])
}

// Whether the last line leaves a bracket open, other than one around a list of lawyers. Such a
// bracket begins with their label, or has a registration after it.
fn leaves_bracket_open(lines: [Token]) -> Bool {
  claim if result {
    any at in 0..lines.size { opens_aside(lines, at) }
  }

  claim every at in 0..lines.size {
    if opens_aside(lines, at) and is_never_closed(lines, at) { result }
  }

  var closers = 0
  for at, token in reverse lines {
    invariant if is_never_closed(lines, at) { closers == 0 }

    match token.kind {
      :lawyer(_) => return false
      :mark(')') => closers += 1
      :mark('(') if closers > 0 => closers -= 1
      :mark('(') if not heading.starts_with_lawyer_label(lines[at + 1..]) => return true
      else => {}
    }

    if token.starts_line or token.text.has('\n') { break }
  }

  false
}

// As in "ADV: DEFENSORIA", with no bracket opened since the label or the last registration.
fn Body.ends_in_labeled_list(self) -> Bool {
  @place is :in_lawyers
    and @tokens.last_where(token => token.kind is :mark('(' | ':') | :lawyer(_))?.kind != :mark('(')
}

// Whether a bracket that's open before `rest` is closed before a sentence ends or a lawyer is
// named.
fn closes_bracket(take rest: Tokens) -> Bool {
  var seen = List<Token>(), depth = 0
  while rest.next() is some(token) {
    seen.push(token)

    // Stopping where another line leaves a bracket open keeps this from reading any text twice.
    if ends_sentence(seen) or token.starts_line and depth > 0 { return false }
    match token.kind {
      :mark('(') => depth += 1
      :mark(')') if depth == 0 => return true
      :mark(')') => depth -= 1
      :lawyer(_) => return false
      else => {}
    }
  }

  false
}

// How many tokens are the notice's text, if the next notice's heading comes now.
pub fn Body.size_above_titles(self) -> Size {
  claim @has_no_stopped_line_from(result)

  :in_titles(start) = @place else return @tokens.size
  max(size_to_last_stopped_line(@tokens), @size_by_context(start))
}

// Whether no line ends in a full stop, from this token on.
pub spec fn Body.has_no_stopped_line_from(self, start: Int) -> Bool {
  every last in 0..@tokens.size {
    if last >= start and is_stopped_at(@tokens, last) {
      last + 1 < @tokens.size and not @tokens[last + 1].starts_line
    }
  }
}

// Whether this is a full stop, or one of the quotes and brackets that close after one on its line.
spec fn is_stopped_at(lines: [Token], last: Int) -> Bool {
  last < lines.size and any stop in 0..last + 1 {
    lines[stop].kind is :mark('.') and every at in stop + 1..last + 1 {
      lines[at].kind is :mark('"' | '\'' | ')' | ']' | '}') and not lines[at].starts_line
    }
  }
}

// How many tokens there are down to the last line that ends in a full stop.
fn size_to_last_stopped_line(lines: [Token]) -> Size {
  for at in reverse 0..lines.size {
    ends_line = at + 1 == lines.size or lines[at + 1].starts_line
    if ends_line and final_stop(lines[..at + 1]) is not none { return at + 1 }
  }

  0
}

// How far the text runs past the lawyers, who end at `start`, however its lines end. It takes in a
// correction's note, a ruling if there's none above, and the lines that carry on from its own.
fn Body.size_by_context(self, start: Size) -> Size {
  var end = max(start, @min_text_size)
  if every size in 0..start { not may_end_ruling(@tokens[..size]) } {
    // The lawyers may have come first, above a ruling such as "Cite-se o réu. Int"
    stop = @tokens.find_last_where(token => token.kind is :mark('.')) else return @tokens.size
    end = max(end, stop + 1)
  }

  for at in end..@tokens.size {
    if @tokens[at].opens_line() and not heading.runs_on(@tokens[..at]) { return at }
  }

  @tokens.size
}

pub fn ends_sentence(text: [Token]) -> Bool {
  word = word_before_stop(text) else return false
  word.bytes.count(byte => byte.is_letter()) >= min_last_word_letters
}

// A ruling may end in "réu." too, whereas "S.A." and "Ltda." only end a party's name.
fn may_end_ruling(text: [Token]) -> Bool {
  ends_sentence(text) or word_before_stop(text) is some(word) and word.get(0) is some('a'..='z')
}

fn word_before_stop(text: [Token]) -> Str? {
  [word, stop] = text.last_items(2) else return none
  if word.kind is :word and stop.kind is :mark('.') { word.text } else { none }
}
