// Fits the forms in a court's rules to the gazette's text.
import ./case_number { CaseNumber }
import ./cursor { Cursor }
import ./forms { Form, FormPiece }
import ./heading
import ./line_ends { ends_sentence }
import ./lower_case
import ./markers { Markers }
import ./tokens { Token, Tokens }

pub data FittedForm {
  start: Tokens,
  cases: List<CaseNumber>,
  has_lawyers: Bool,  // whether its form has them
  rest: Tokens,       // what follows it
}

// How much of a joint list to take, if it could end in several places.
pub type Extent = shortest | longest

// Fits a list of forms to one text, from top to bottom.
pub type Fitter { forms: List<(Form, RuledOut)> }

// How far a form is known not to fit, so that a long list isn't read again from each of its lines.
data RuledOut {
  starts_to: Size = 0,   // where the latest list of cases that didn't fit ends
  lawyers_to: Size = 0,  // the same of a list of lawyers
}

pub fn Fitter.new(texts: [Text]) -> Fitter {
  Fitter { forms: texts.map(text => (Form.of(text), RuledOut {})) }
}

pub fn Fitter.is_empty(self) -> Bool { @forms.is_empty() }

// The first form that fits here wins.
pub fn Fitter.fit_at(edit self, start: Tokens, extent: Extent, markers: Markers) -> FittedForm? {
  from start

  for edit (form, ruled_out) in @forms {
    if fit_form(form, start, extent, markers, edit ruled_out) is some(fit) { return fit }
  }

  none
}

fn fit_form(
  form: Form,
  start: Tokens,
  extent: Extent,
  markers: Markers,
  edit ruled_out: RuledOut,
) -> FittedForm? {
  from start

  if start.at() < ruled_out.starts_to or lower_case.begins(start.rest()) { return none }
  var ahead = try first_case(form, start, markers, edit ruled_out)
  var cases = List<CaseNumber>(), fitted: (Size, Tokens)? = none, list_end = 0
  while heading.read_case(edit ahead) is some(number) {
    cases.push(number)
    list_end = ahead.at()
    if can_end_list(form, ahead)
        and after_pieces(form, form.after, ahead, edit ruled_out) is some(rest) {
      fitted = (cases.size, rest)
      if extent is :shortest { break }
    }

    // A number that lacks the rest of its form may only end the notice above the next heading.
    heading.skip_separators(edit ahead)
    if (form.after.is_empty() or ahead.at() > list_end)
        and not lower_case.begins(ahead.rest())
        and after_pieces(form, form.lead, ahead, edit ruled_out) is some(next) {
      ahead = copy next
    }
  }

  if fitted is some((size, rest)) {
    return FittedForm {
      start,
      cases: Set.of(cases[..size]).keys(),
      has_lawyers: form.has_lawyers(),
      rest,
    }
  }

  ruled_out.starts_to = list_end
  none
}

// Reads up to a heading's first case. A correction's title is no part of a class that follows it.
fn first_case(form: Form, start: Tokens, markers: Markers, edit ruled_out: RuledOut) -> Tokens? {
  from start

  if form.before[0] is not :class {
    return after_pieces(form, form.before, start, edit ruled_out)
  }

  ends = class_ends(start)
    .filter(end => markers.titles_before_form(Tokens(start.text_to(end))).is_empty())
  after_first(form, form.before[1..], ends, edit ruled_out)
}

fn can_end_list(form: Form, rest: Tokens) -> Bool {
  not form.after.is_empty() or heading.can_follow_heading(rest.peek())
}

// What follows some of a form's pieces, if they fit here. A last {case} is left unread.
fn after_pieces(
  form: Form,
  pieces: [FormPiece],
  start: Tokens,
  edit ruled_out: RuledOut,
) -> Tokens? {
  from start

  piece = pieces.first() else return start
  later = pieces[1..]
  match piece {
    :words(words) => after_pieces(form, later, try after_words(words, start), edit ruled_out)
    :case => if start.peek()?.kind is some(:case(_)) { start } else { none }
    // Nothing shows where a last class ends and the ruling begins, so it's left to the notice.
    :class if later.is_empty() => if class_ends(start).is_empty() { none } else { start }
    :class => after_first(form, later, class_ends(start), edit ruled_out)
    :lawyers => {
      if start.at() < ruled_out.lawyers_to { return none }
      ends = lawyer_ends(start, form.later_words)
      rest = after_first(form, later, ends, edit ruled_out)
      if rest is none { ruled_out.lawyers_to = ends[ends.size - 1].at() }
      rest
    }
  }
}

// The same, from the first of several places where they fit.
fn after_first(
  form: Form,
  pieces: [FormPiece],
  starts: [Tokens],
  edit ruled_out: RuledOut,
) -> Tokens? {
  from starts

  for start in starts {
    if after_pieces(form, pieces, start, edit ruled_out) is some(rest) { return rest }
  }

  none
}

// The places where a list of lawyers that begins here may end.
fn lawyer_ends(start: Tokens, later_words: [Text]) -> List<Tokens> {
  from start

  var ends: List<Tokens> = [start], ahead = start, seen = List<Token>()
  while ahead.peek() is some(token) {
    seen.push(token)
    is_later_word = token.key() is some(key) and later_words.has(key)
    if token.kind is :case(_) or is_later_word or ends_sentence(seen) { break }
    for (_, end) in ahead.read_parts() { ends.push(end) }
  }

  ends
}

// The places where a class that begins here may end.
fn class_ends(start: Tokens) -> List<Tokens> {
  from start

  var ends = List<Tokens>(), ahead = start, depth = 0
  first = start.peek() else return ends
  if first.text[0] is not 'A'..='Z' | '0'..='9' { return ends }
  while ahead.peek() is some(token)
      and token.kind is not :case(_)
      and not has_lower_case_word(token) {
    for (mark, end) in ahead.read_parts() {
      if end.line > first.line { return ends }
      match mark {
        none | some('-' | '/') => {}
        some('(') => depth += 1
        some(')') if depth > 0 => depth -= 1
        else => return ends
      }

      if depth == 0 { ends.push(end) }
    }
  }

  ends
}

// A class may have a short one, such as "de" or "dos".
fn has_lower_case_word(token: Token) -> Bool {
  token.text.cut('\n').0.words().any(word => {
    lower_case.begins(word) and word.bytes.count(byte => byte.is_letter()) > 3
  })
}

// The words may be in any capitals, and spaced or broken in any way.
fn after_words(words: Str, start: Tokens) -> Tokens? {
  from start

  var ahead = Cursor(start.rest()), previous: u8 = ' '
  for byte in words.bytes {
    if byte.is_letter() { skip_hyphenation(edit ahead, previous) }
    previous = byte
    if byte.is_space() { continue }
    ahead.skip_spaces()
    if (try ahead.peek()).lower_ascii() != byte.lower_ascii() { return none }
    ahead.advance()
  }

  if ahead.is_inside_word() { none } else { start.skipping(ahead.at) }
}

// Skips a hyphen that only breaks a word across lines, or that the next line repeats.
fn skip_hyphenation(edit cursor: Cursor, previous: u8) {
  var ahead = cursor
  if (previous == '-' or previous.is_letter() and ahead.eat("-")) and ahead.skip_line_break() {
    ahead.eat("-")
    cursor = ahead
  }
}
