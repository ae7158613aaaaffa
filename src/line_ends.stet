// Tells how a line of the gazette ends: with a sentence, in the middle of one or in an open
// bracket.
import ./lawyer_lists { ends_with_lawyers, starts_with_lawyer_label }
import ./lower_case
import ./tokens { Token, Tokens, final_stop }

// A full stop after a shorter word may only abbreviate it, as in "Dr.".
const min_last_word_letters = 5

pub fn ends_sentence(text: [Token]) -> Bool {
  word = word_before_stop(text) else return false
  word.bytes.count(byte => byte.is_letter()) >= min_last_word_letters
}

// A ruling may end in "réu." too, whereas "S.A." and "Ltda." only end a party's name.
pub fn may_end_ruling(text: [Token]) -> Bool {
  ends_sentence(text) or word_before_stop(text) is some(word) and lower_case.begins(word)
}

fn word_before_stop(text: [Token]) -> Str? {
  [word, stop] = text.last_items(2) else return none
  if word.kind is :word and stop.kind is :mark('.') { word.text } else { none }
}

// Whether this is a full stop, or one of the quotes and brackets that close after one on its line.
pub spec fn is_stopped_at(lines: [Token], last: Int) -> Bool {
  last < lines.size and any stop in 0..last + 1 {
    lines[stop].kind is :mark('.') and every at in stop + 1..last + 1 {
      lines[at].kind is :mark('"' | '\'' | ')' | ']' | '}') and not lines[at].starts_line
    }
  }
}

// How many tokens there are down to the last line that ends in a full stop.
pub fn size_to_last_stopped_line(lines: [Token]) -> Size {
  for at in reverse 0..lines.size {
    ends_line = at + 1 == lines.size or lines[at + 1].starts_line
    if ends_line and final_stop(lines[..at + 1]) is not none { return at + 1 }
  }

  0
}

// Words that can't end a sentence.
const connectives = [
  "a", "o", "e", "as", "os", "ao", "aos", "da", "das", "de", "do", "dos", "em", "na", "nas", "no",
  "nos", "pela", "pelo", "pelos", "com", "ou", "cf", "conforme", "ver", "vide",
]

// Whether text ends in a comma, a colon, an opening bracket or a word such as "no".
pub fn ends_in_mid_sentence(text: [Token]) -> Bool {
  last = text.last() else return false
  if ends_with_lawyers(text) { return false }
  if last.kind is :mark(mark) { return mark is ',' | ':' | '(' }

  // A lone capital is no connective: think of "Banco S/A".
  last.is_one_of(connectives) and not (last.text.size == 1 and last.is_capitalized())
}

// Whether this is a bracket on the last line, with no lawyers' label or registration after it.
pub spec fn opens_aside(lines: [Token], at: Int) -> Bool {
  0 <= at < lines.size
    and lines[at].kind is :mark('(')
    and not starts_with_lawyer_label(lines[at + 1..])
    and is_one_line_without_lawyers(lines, at + 1)
}

spec fn is_one_line_without_lawyers(lines: [Token], start: Int) -> Bool {
  every at, token in lines {
    if at >= start {
      token.kind is not :lawyer(_) and not token.starts_line and not token.text.has('\n')
    }
  }
}

pub spec fn is_never_closed(lines: [Token], start: Int) -> Bool {
  every at, token in lines {
    if at >= start { token.kind is not :mark(')') }
  }
}

// Whether the last line leaves a bracket open, other than one around a list of lawyers. Such a
// bracket begins with their label, or has a registration after it.
pub fn leaves_bracket_open(lines: [Token]) -> Bool {
  claim if result {
    any at in 0..lines.size { opens_aside(lines, at) }
  }

  claim every at in 0..lines.size {
    if opens_aside(lines, at) and is_never_closed(lines, at) { result }
  }

  var closers = 0
  for at, token in reverse lines {
    invariant if is_never_closed(lines, at) { closers == 0 }

    match token.kind {
      :lawyer(_) => return false
      :mark(')') => closers += 1
      :mark('(') if closers > 0 => closers -= 1
      :mark('(') if not starts_with_lawyer_label(lines[at + 1..]) => return true
      else => {}
    }

    if token.starts_line or token.text.has('\n') { break }
  }

  false
}

// Whether a bracket that's open before `rest` is closed before a sentence ends or a lawyer is
// named.
pub fn closes_bracket(take rest: Tokens) -> Bool {
  var seen = List<Token>(), depth = 0
  while rest.next() is some(token) {
    seen.push(token)

    // Stopping where another line leaves a bracket open keeps this from reading any text twice.
    if ends_sentence(seen) or token.starts_line and depth > 0 { return false }
    match token.kind {
      :mark('(') => depth += 1
      :mark(')') if depth == 0 => return true
      :mark(')') => depth -= 1
      :lawyer(_) => return false
      else => {}
    }
  }

  false
}
