// What stands between two letters of a text, or at one of its ends.

// There's one for each letter of the list and its notices, so it's kept in a byte.
pub type Joint { flags: u8 }

const word_break: u8 = 1
const denial: u8 = 2

pub const inside_word = Joint { flags: 0 }
pub const between_words = Joint { flags: word_break }

// "Não" marks the next word of its sentence, so that "conheço do recurso" isn't found in its own
// denial.
pub fn Joint.deny(edit self) { @flags |= denial }

pub fn Joint.parts_words(self) -> Bool { @has(word_break) }

pub fn Joint.denies(self) -> Bool { @has(denial) }

fn Joint.has(self, flag: u8) -> Bool { (@flags & flag) != 0 }

// Whether texts that differ only in these two have the same words.
pub fn Joint.reads_as(self, other: Joint) -> Bool {
  @parts_words() == other.parts_words() and @denies() == other.denies()
}
