// What stands between two letters of a text, or at one of its ends.

// There's one for each letter of the list and its notices, so it's kept in a byte.
pub type Joint { flags: u8 }

const word_break: u8 = 1
const denial: u8 = 2
const hyphen: u8 = 4

pub const inside_word = Joint { flags: 0 }
pub const between_words = Joint { flags: word_break }

// "Não" marks the next word of its sentence, so that "conheço do recurso" isn't found in its own
// denial.
pub fn Joint.deny(edit self) { @flags |= denial }

pub fn Joint.hyphenate(edit self) { @flags |= hyphen }

pub fn Joint.merge(edit self, other: Joint) { @flags |= other.flags }

pub fn Joint.parts_words(self) -> Bool { @has(word_break) }

pub fn Joint.denies(self) -> Bool { @has(denial) }

pub fn Joint.is_hyphen(self) -> Bool { @has(hyphen) }

fn Joint.has(self, flag: u8) -> Bool { (@flags & flag) != 0 }

// Whether texts that differ only in these two have the same words. It's the capitals around a
// hyphen that decide whether it parts words, so any two hyphens are alike.
pub fn Joint.reads_as(self, other: Joint) -> Bool {
  @is_hyphen() and other.is_hyphen()
    or @parts_words() == other.parts_words() and @denies() == other.denies()
}
