// A place in ASCII text. It's cheap to copy, so a reader tries a form on a copy and keeps the copy
// only if the form fits.

const digits = ascii_set("0123456789")
const letters = ascii_set_where(c => c.is_letter())
const spaces = ascii_set(" \t\r\n\u{c}")

pub type Cursor { text: Str, pub readonly at: Size = 0 } where at <= text.size

pub fn Cursor.new(text: Str) -> Cursor { Cursor { text } }

pub fn Cursor.peek(self, ahead: Size = 0) -> u8? { @text.get(@at + ahead) }

pub fn Cursor.since(self, start: Size) -> Str { @text[start..@at] }

pub fn Cursor.rest(self) -> Str { @text[@at..] }

// Whether a letter or a digit comes next.
pub fn Cursor.is_in_word(self) -> Bool {
  @peek() is some(next) and (next.is_letter() or next.is_digit())
}

// Whether a word or a number goes on across this place. A capital after a lower-case letter begins
// another, as in "NoATOrd".
pub fn Cursor.is_inside_word(self) -> Bool {
  (some(last), some(next)) = (@text.get(@at - 1), @peek()) else return false
  last.is_digit() and next.is_digit()
    or last.is_letter() and next.is_letter() and not (last is 'a'..='z' and next is 'A'..='Z')
}

pub fn Cursor.advance(edit self, count: Size = 1) {
  require count <= @rest().size

  @at += count
}

pub fn Cursor.go_back(edit self, count: Size) { @at -= count }

pub fn Cursor.eat(edit self, expected: Str) -> ignorable Bool {
  if not @text.bytes[@at..].starts_with(expected) { return false }
  @at += expected.size
  true
}

pub fn Cursor.eat_no_case(edit self, expected: Str) -> Bool {
  if not @text.bytes[@at..].first_items(expected.size).equals_no_case_ascii(expected) {
    return false
  }

  @at += expected.size
  true
}

pub fn Cursor.eat_while(edit self, set: AsciiSet) -> ignorable Str {
  start = @at
  @at = @text.bytes.skip(start, set)
  @since(start)
}

pub fn Cursor.eat_digits(edit self) -> Str { @eat_while(digits) }

// Skips line breaks too.
pub fn Cursor.skip_spaces(edit self) { @eat_while(spaces) }

// Skips the spaces ahead only if a line ends among them.
pub fn Cursor.skip_line_break(edit self) -> ignorable Bool {
  start = @at
  if not @eat_while(spaces).has('\n') { @at = start }
  @at > start
}

pub fn Cursor.eat_letters(edit self) -> Str { @eat_while(letters) }

// Skips "nº", "n.º" or "n.", which are "no", "n.o" and "n." in ASCII.
pub fn Cursor.skip_number_sign(edit self) {
  if not (@eat("n") or @eat("N")) { return }
  @eat(".")
  _ = @eat("o") or @eat("O")
  @eat(".")
  @skip_spaces()
}
