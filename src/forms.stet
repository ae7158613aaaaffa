// The forms by which a court's rules describe its headings, such as "Processo {case} Órgão:".
import ./phrases
import ./plain

// The form's own words and marks are in ASCII.
pub type FormPiece = words(Text) | case | class | lawyers

table slot_named(name: Str) -> FormPiece? {
  "case"    => :case
  "class"   => :class
  "lawyers" => :lawyers
  else      => none
}

// None if a brace has no partner, or a word in braces is unknown or repeated.
pub fn pieces_of(form: Str) -> List<FormPiece>? {
  var pieces = List<FormPiece>(), rest = form
  loop {
    (outside, inside) = rest.cut('{')
    if outside.has('}') { return none }
    words = plain.to_ascii(outside)
    if not words.is_blank() { pieces.push(:words(words.trim())) }

    braced = inside else return pieces
    (name, some(after)) = braced.cut('}') else return none
    slot = try slot_named(name)
    if pieces.has(slot) { return none }
    pieces.push(slot)
    rest = after
  }
}

// Lawyers need something before them to show where they begin, and the case to show where they end.
pub fn has_misplaced_lawyers(form: Str) -> Bool {
  pieces = pieces_of(form) else return false
  at = pieces.find(:lawyers) else return false
  at == 0 or pieces[..at].has(:case)
}

pub type Form {
  pub readonly before: List<FormPiece>,  // up to {case}, which is the last of them
  pub readonly after: List<FormPiece>,
  pub readonly lead: List<FormPiece>,    // what a joint list may repeat before each case
  pub readonly later_words: List<Text>,  // the keys of those that follow {lawyers}
}

pub fn Form.of(text: Str) -> Form {
  pieces = pieces_of(text) else panic("the rules were checked")
  size = 1 + (pieces.find(:case) else panic("the rules were checked"))
  lawyers_end = pieces.find(:lawyers).map(at => at + 1)
  Form {
    before: pieces[..size],
    after: pieces[size..],
    lead: lead_of(pieces[(lawyers_end else 0)..size]),
    later_words: if lawyers_end is some(at) { keys_in(pieces[at..]) } else { [] },
  }
}

pub fn Form.has_lawyers(self) -> Bool { @before.has(:lawyers) }

const marks = ascii_set_where(byte => not byte.is_letter() and not byte.is_digit())

// The pieces from the first word on. A class with no word before it would let any text join a cited
// case to the list.
fn lead_of(pieces: [FormPiece]) -> List<FormPiece> {
  :words(words) = pieces[0] else return []
  start = words.bytes.skip(0, marks)
  if start == words.size {
    lead_of(pieces[1..])
  } else {
    [FormPiece.words(words[start..])] + pieces[1..]
  }
}

fn keys_in(pieces: [FormPiece]) -> List<Text> {
  pieces.flat_map(piece => if piece is :words(words) {
    phrases.keys_of(words)
  } else {
    List<Text>()
  })
}
