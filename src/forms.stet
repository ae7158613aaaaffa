// The forms by which a court's rules describe its headings, such as "Processo {case} Órgão:".
import ./plain

// The form's own words and marks are in ASCII.
pub type Piece = words(Text) | case | class

table slot_named(name: Str) -> Piece? {
  "case"  => :case
  "class" => :class
  else    => none
}

// None if a brace has no partner, or a word in braces is unknown or repeated.
pub fn pieces_of(form: Str) -> List<Piece>? {
  var pieces = List<Piece>(), rest = form
  loop {
    (outside, inside) = rest.cut('{')
    if outside.has('}') { return none }
    words = plain.to_ascii(outside)
    if not words.is_blank() { pieces.push(:words(words.trim())) }

    braced = inside else return pieces
    (name, some(after)) = braced.cut('}') else return none
    slot = try slot_named(name)
    if pieces.has(slot) { return none }
    pieces.push(slot)
    rest = after
  }
}

pub type Form {
  pub readonly before: List<Piece>,  // up to {case}, which is the last of them
  pub readonly after: List<Piece>,
  pub readonly lead: List<Piece>,  // what a joint list may repeat before each case
}

pub fn Form.of(text: Str) -> Form {
  pieces = pieces_of(text) else panic("the rules were checked")
  size = 1 + (pieces.find(:case) else panic("the rules were checked"))
  before = pieces[..size]
  Form { before, after: pieces[size..], lead: lead_of(before) }
}

// A class with no word before it would let any text join a cited case to the list.
fn lead_of(before: [Piece]) -> List<Piece> {
  if before[0] is :class { [] } else { before }
}
