// Tells where a ruling's last sentence ends, and whether a notice's goes straight on there.
import ./cursor { Cursor }
import ./tokens { Token, final_stop }

// How a text ends. Marks may come between its last word and its full stop, as in "10%.".
pub type Ending = open | full_stop | marks_and_stop

pub fn ending_of(text: [Token]) -> Ending {
  stop = final_stop(text) else return :open
  before = text[..stop].last_items(2)
  if before.all(token => token.kind is :mark('.')) { return :open }  // It's a row of dots.
  if before.last()?.kind is some(:mark(_)) { :marks_and_stop } else { :full_stop }
}

// A ruling may end in one of these, whose own full stop ends no sentence. "A" is that of "S.A.".
const abbreviations = ["a", "cia", "etc", "jr", "ltda"]

// Whether a comma, a lower-case word or more of its number comes straight after a word.
pub fn goes_on(word: Token) -> Bool {
  var ahead = Cursor(word.after)
  if word.after.starts_with(".,") or word.is_one_of(abbreviations) { ahead.eat(".") }
  is_at_more_words(ahead)
    or word.text.bytes.last() is some('0'..='9') and is_at_more_of_number(ahead)
}

const trailing_marks = ascii_set("\"')]}% \t\n")

// The same, after any marks that may come before a full stop.
pub fn goes_on_after_marks(word: Token) -> Bool {
  var ahead = Cursor(word.after)
  ahead.eat_while(trailing_marks)
  is_at_more_words(ahead)
}

fn is_at_more_words(take ahead: Cursor) -> Bool {
  ahead.skip_spaces()
  ahead.peek() is some(',' | 'a'..='z')
}

// As in "1.000.000", "911/69" and "475-J". After a space, only a group of thousands is more of it,
// since other digits may number the next paragraph.
fn is_at_more_of_number(take ahead: Cursor) -> Bool {
  if ahead.eat("-") or ahead.eat("/") {
    ahead.skip_line_break()
    return not ahead.eat_digits().is_empty() or ahead.eat_letters().size == 1
  }

  if ahead.eat(".") or ahead.eat(":") {
    if not ahead.skip_line_break() { return not ahead.eat_digits().is_empty() }
  }

  ahead.skip_spaces()
  ahead.eat_digits().size == 3
}
