// Looks for names by their bare letters, so that "Ana Lima" is also found in "analima.txt". A name
// has to begin and end where words do.

pub type LetterSet { pub readonly all: Set<Text>, longest: Size }
  claim every name in @all { name.size <= @longest }

pub fn LetterSet.of(names: [Text]) -> LetterSet {
  claim every name in names { result.all.has(name) }

  LetterSet { all: Set.of(names), longest: names.map(name => name.size).max() else 0 }
}

// Whether no run of these words spells one of the names.
pub spec fn LetterSet.is_absent_from(self, words: [Text]) -> Bool {
  every start in 0..words.size { @none_begins_at(words, start, words.size) }
}

spec fn LetterSet.none_begins_at(self, words: [Text], start: Int, limit: Int) -> Bool {
  if start < 0 or limit > words.size { return false }
  every end in start + 1..limit + 1 {
    every name in @all { name.bytes != spelled(words[start..end]) }
  }
}

spec fn spelled(words: [Text]) -> [u8] { words.flat_map(word => word.bytes) }

pub fn LetterSet.is_in(self, words: [Text]) -> Bool {
  claim result or @is_absent_from(words)

  for start in 0..words.size {
    if @begins_at(words, start) { return true }
  }

  false
}

pub fn LetterSet.begins_at(self, words: [Text], start: Size) -> Bool {
  require start < words.size
  claim result or @none_begins_at(words, start, words.size)

  var letters = ""
  for at in start..words.size {
    invariant letters.bytes == spelled(words[start..at])
    invariant @none_begins_at(words, start, at)

    letters.add(words[at])
    if letters.size > @longest { break }
    if @all.has(letters) { return true }
  }

  false
}
