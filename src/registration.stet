// Lawyers' registrations with the bar (OAB), in the many ways that courts write them.
import ./cursor { Cursor }
import ./plain

type State =
  | ac
  | al
  | am
  | ap
  | ba
  | ce
  | df
  | es
  | go
  | ma
  | mg
  | ms
  | mt
  | pa
  | pb
  | pe
  | pi
  | pr
  | rj
  | rn
  | ro
  | rr
  | rs
  | sc
  | se
  | sp
  | to

type Letter = u8 where 'A' <= it <= 'Z'

// Each state numbers its own lawyers, and a letter (as in 123456-A) marks a separate register.
pub type Registration { state: State, pub readonly number: Size, letter: Letter? }

pub fn Registration.state_name(self) -> Str { @state.name }

// How it's printed, but as one word.
pub fn Registration.key(self) -> Text { "{self}".replace(" ", "") }

pub fn Registration.of_key(key: Str) -> Registration? {
  var cursor = Cursor(key)
  read_at(edit cursor)
}

// Some courts put a letter on ordinary registrations too.
pub fn Registration.without(self, plain_letters: [Text]) -> Registration {
  // It drops a plain letter, and nothing else that tells lawyers apart.
  claim result.state == @state and result.number == @number
  claim result.letter
    == if @letter is some(own) and any listed in plain_letters { listed.has(own) } {
      none
    } else {
      @letter
    }

  letter = @letter else return self
  if plain_letters.any(each => each.has(letter)) {
    Registration { ..self, letter: none }
  } else {
    self
  }
}

// Without "OAB", a shorter number is more likely a highway, such as SP330.
const min_unlabeled_number = 1000

const separators = ascii_set(" \t\r\n/-:.")
const list_separators = ascii_set(" \t\r\n;,|")

// Reads a registration in running text. A bare 123456/SP isn't one there, since that's also how an
// appeal is cited, but the SP123456 that some systems print is.
pub fn read_at(edit cursor: Cursor) -> Registration? {
  var ahead = cursor
  registration = try if eat_label(edit ahead) {
    read_after_label(edit ahead)
  } else {
    read_compact(edit ahead)
  }

  cursor = ahead
  registration
}

// Reads text that holds only registrations, so "OAB" is optional. Anything else in it gives none,
// because a lawyer who was skipped here would never be missed in a notice.
pub fn parse_list(text: Str, plain_letters: [Text] = []) -> List<Registration>? {
  upper = plain.to_ascii(text).upper_ascii()
  var cursor = Cursor(upper), registrations = List<Registration>()
  loop {
    cursor.eat_while(list_separators)
    if cursor.peek() is none { return registrations }
    _ = eat_label(edit cursor)
    registrations.push_unique((try read_after_label(edit cursor)).without(plain_letters))
  }
}

fn eat_label(edit cursor: Cursor) -> Bool {
  // This is asked of every word, so the first letter goes first.
  cursor.peek() is some('O' | 'o') and (cursor.eat_no_case("OAB") or cursor.eat_no_case("O.A.B"))
}

// Reads either "/SP no 123.456-A" or ": 123456A/SP".
fn read_after_label(edit cursor: Cursor) -> Registration? {
  cursor.eat_while(separators)
  leading_state = read_state(edit cursor)
  cursor.eat_while(separators)
  cursor.skip_number_sign()
  number = try read_number(edit cursor)
  letter = read_letter(edit cursor)
  if leading_state is none { cursor.eat_while(separators) }
  state = try (leading_state else read_state(edit cursor))
  if cursor.is_in_word() { return none }
  Registration { state, number, letter }
}

fn read_compact(edit cursor: Cursor) -> Registration? {
  state = try read_state(edit cursor)
  number = try read_number(edit cursor)
  letter = read_letter(edit cursor)
  if number < min_unlabeled_number or cursor.is_in_word() { return none }
  Registration { state, number, letter }
}

fn read_state(edit cursor: Cursor) -> State? {
  var ahead = cursor
  letters = ahead.eat_letters()
  if letters.size != 2 or letters.bytes.any(letter => letter is 'a'..='z') { return none }
  state = try State.from_name(letters.lower_ascii())
  cursor = ahead
  state
}

// Dots between thousands and leading zeros don't matter.
fn read_number(edit cursor: Cursor) -> Size? {
  var digits = copy cursor.eat_digits()
  loop {
    var ahead = cursor
    if not ahead.eat(".") { break }
    group = ahead.eat_digits()
    if group.size != 3 { break }
    digits.add(group)
    cursor = ahead
  }

  Size.of(try digits.to_int())
}

fn read_letter(edit cursor: Cursor) -> Letter? {
  var ahead = cursor
  has_slash = eat_slash(edit ahead)
  if not has_slash and ahead.eat("-") { ahead.skip_line_break() }
  [letter] = ahead.eat_letters().bytes else return none
  if letter is not 'A'..='Z' { return none }

  // After a slash, it has to lead to the state, as in "8184/A/MT".
  var after = copy ahead
  if has_slash and not (eat_slash(edit after) and read_state(edit after) is not none) {
    return none
  }

  cursor = ahead
  letter
}

fn eat_slash(edit cursor: Cursor) -> Bool {
  var ahead = cursor
  ahead.skip_spaces()
  if not ahead.eat("/") { return false }
  ahead.skip_spaces()
  cursor = ahead
  true
}

pub Registration is Shown {
  fn text(self) -> Text {
    suffix = if @letter is some(letter) { "-{Char(letter)}" } else { "" }
    "OAB/{@state.name.upper_ascii()} {@number}{suffix}"
  }
}
