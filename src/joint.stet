// What stands between two letters of a text, or at one of its ends.
import ./cursor { Cursor }
import ./sentence { Ending }
import ./tokens { Token }

// There's one for each letter of the list and its notices, so it's kept in a byte.
pub type Joint { flags: u8 }

const word_break: u8 = 1
const denial: u8 = 2
const hyphen: u8 = 4
const going_on: u8 = 8
const going_on_after_marks: u8 = 16
const comma_in_number: u8 = 32
const slash_in_number: u8 = 64

pub const inside_word = Joint { flags: 0 }
pub const between_words = Joint { flags: word_break }

pub fn Joint.after(word: Token) -> Joint {
  var flags = word_break
  if sentence.goes_on(word) { flags |= going_on }
  if sentence.goes_on_after_marks(word) { flags |= going_on_after_marks }
  mark = mark_between_digits(word)
  if mark == ',' { flags |= comma_in_number }
  if mark == '/' { flags |= slash_in_number }
  Joint { flags }
}

// Spaces don't matter here either, since a line may break beside the mark.
fn mark_between_digits(word: Token) -> u8? {
  if word.text.bytes.last() is not some('0'..='9') { return none }
  var ahead = Cursor(word.after)
  ahead.skip_spaces()
  mark = try ahead.peek()
  ahead.advance()
  ahead.skip_spaces()
  if ahead.peek() is some('0'..='9') { mark } else { none }
}

// "Não" marks the next word of its sentence, so that "conheço do recurso" isn't found in its own
// denial.
pub fn Joint.deny(edit self) { @flags |= denial }

pub fn Joint.hyphenate(edit self) { @flags |= hyphen }

pub fn Joint.merge(edit self, other: Joint) { @flags |= other.flags }

pub fn Joint.parts_words(self) -> Bool { @has(word_break) }

pub fn Joint.denies(self) -> Bool { @has(denial) }

pub fn Joint.is_hyphen(self) -> Bool { @has(hyphen) }

// Whether the sentence goes straight on here, though a ruling with this ending has it end.
pub fn Joint.overruns(self, ending: Ending) -> Bool {
  match ending {
    :open => false
    :full_stop => @has(going_on)
    :marks_and_stop => @has(going_on) or @has(going_on_after_marks)
  }
}

fn Joint.has(self, flag: u8) -> Bool { (@flags & flag) != 0 }

// Whether texts that differ only in these two have the same words. It's the capitals around a
// hyphen that decide whether it parts words, so any two hyphens are alike.
pub fn Joint.reads_as(self, other: Joint) -> Bool {
  @is_hyphen() and other.is_hyphen()
    or @parts_words() == other.parts_words()
      and @denies() == other.denies()
      and not @is_other_number(other)
}

// "1,5" isn't "1/5".
fn Joint.is_other_number(self, other: Joint) -> Bool {
  @has(comma_in_number) and other.has(slash_in_number)
    or @has(slash_in_number) and other.has(comma_in_number)
}
