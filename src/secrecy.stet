// Keeps the names of sealed cases' parties out of the report.
import printf
import ./case_number { CaseNumber }
import ./docket { Ruling }
import ./excerpt { Excerpt }
import ./party_names {
  Triple, Words, fragments_in, is_beside_names, joined_triples_in, letters_of, max_fragment_words,
  may_be_name, names_in, triples_in, words_in,
}

// The list's free text about a ruling. It's private, and only a Seal gives any of it out.
pub type Identity { id: Text, parties: List<Text>, is_sealed: Bool, text: Text }

const party_separators = ascii_set(";|\n")

pub fn Identity.new(id: Str, parties: Str, is_sealed: Bool, text: Str) -> Identity {
  names = parties.split_in(party_separators).map(name => copy name.trim())
  Identity { id, parties: names.filter(name => not name.is_empty()), is_sealed, text }
}

// An edition's file may be named after a party, so only a Seal gives that out too.
pub type FileName { text: Text }

pub FileName is Ordered

pub fn FileName.new(text: Str) -> FileName { FileName { text } }

// Names are kept as bare letters, so that "Ana Lima" is also found in "ana-lima.txt".
pub type Seal {
  cases: Set<CaseNumber>,
  names: Set<Text>,
  longest_name: Size,
  runs: Set<Text>,       // the runs of words in sealed entries, any of which may be a name
  triples: Set<Triple>,  // each three words in a row of a sealed entry
}
  claim every name in @names { name.size <= @longest_name }

// Whether it knows every sealed case in the list, and every party that any row gives for one.
pub spec fn Seal.covers(self, rulings: [Ruling]) -> Bool {
  every ruling in rulings {
    (if ruling.identity.is_sealed { @cases.has(ruling.case) })
      and if @cases.has(ruling.case) {
        every party in ruling.identity.parties { @knows(party) }
      }
  }
}

spec fn Seal.knows(self, party: Str) -> Bool {
  opaque

  @names.has(letters_of(party)) and every triple in triples_in(party) { @triples.has(triple) }
}

// Whether no run of these words spells a sealed name.
spec fn Seal.is_clean(self, words: [Text]) -> Bool {
  every start in 0..words.size { @begins_no_name(words, start, words.size) }
}

spec fn Seal.begins_no_name(self, words: [Text], start: Int, limit: Int) -> Bool {
  if start < 0 or limit > words.size { return false }
  every end in start + 1..limit + 1 {
    every name in @names { name.bytes != spelled(words[start..end]) }
  }
}

spec fn Seal.shares_no_triple(self, text: Str) -> Bool {
  every triple in triples_in(text) { not @triples.has(triple) }
}

spec fn spelled(words: [Text]) -> [u8] { words.flat_map(word => word.bytes) }

// One sealed ruling seals its whole case.
pub fn Seal.of(rulings: [Ruling]) -> Seal {
  claim result.covers(rulings)

  var cases = Set<CaseNumber>()
  for ruling in rulings {
    if ruling.identity.is_sealed { cases.add(ruling.case) }
  }

  Seal.of_parties(cases, parties_in(rulings, cases))
}

fn parties_in(rulings: [Ruling], cases: Set<CaseNumber>) -> List<Text> {
  claim every ruling in rulings {
    if cases.has(ruling.case) {
      every party in ruling.identity.parties { result.has(party) }
    }
  }

  rulings.filter(ruling => cases.has(ruling.case)).flat_map(ruling => ruling.identity.parties)
}

fn Seal.of_parties(cases: Set<CaseNumber>, parties: [Text]) -> Seal {
  claim identical(result.cases, cases)
  claim every party in parties { result.knows(party) }

  names = parties.map(party => letters_of(party))
    + parties.flat_map(party => names_in(party) + joined_triples_in(party))
  longest_name = names.map(name => name.size).max() else 0
  triples = Set.of(parties.flat_map(party => triples_in(party)))
  Seal { cases, names: Set.of(names), longest_name, runs: fragments_in(parties), triples }
}

// What the report may say about a ruling, exactly as it's printed.
pub data Caption { id: Text?, parties: Text?, is_sealed: Bool }

// A name that's left out of an open case leaves no mark, which would tie it to a sealed one.
pub fn Seal.caption(self, ruling: Ruling) -> Caption {
  claim if @cases.has(ruling.case) {
    result.parties is none
      and if result.id is some(id) {
        every byte in id.bytes { byte < 128 and not byte.is_letter() }
      }
  }

  // Nothing that's printed for an open case has a sealed name in it, or three words of its entry.
  claim if not @cases.has(ruling.case) and result.id is some(id) {
    @is_clean(words_in(id)) and @shares_no_triple(id)
  }

  claim if result.parties is some(names) { @is_clean(words_in(names)) and @shares_no_triple(names) }

  identity = ruling.identity
  if @cases.has(ruling.case) {
    // Any letters in the id could be part of a name.
    id: Text? = if is_only_numbers(identity.id) { identity.id } else { none }
    return Caption { id, parties: none, is_sealed: true }
  }

  // A line break in a name divides it between two parties, so they're checked together too.
  parties = identity.parties.filter(party => @allows(party) and not @has_triple(party))
  Caption {
    id: @quote(identity.id),
    parties: if parties.is_empty() { none } else { @quote(parties.join("; ")) },
    is_sealed: false,
  }
}

// A sealed case has no excerpt, since its text may name a party in ways that the list doesn't.
pub fn Seal.excerpt(self, ruling: Ruling) -> Text? {
  claim if @cases.has(ruling.case) { result is none }
  claim if result is some(line) { @is_clean(words_in(line)) }
  claim if result is some(line) {
    every triple in triples_in(line) { not (@triples.has(triple) and may_be_name(triple)) }
  }

  // It's its own ruling's, and nothing in it can break a line.
  claim if result is some(line) {
    line == printf.replace_control_chars(Excerpt.of(ruling.identity.text).line())
      and every char in line.chars.remaining() { not char.is_unsafe_to_print() }
  }

  if @cases.has(ruling.case) { return none }
  excerpt = Excerpt.of(ruling.identity.text)
  line = printf.replace_control_chars(excerpt.line())
  shown = words_in(excerpt.beginning)
  rest = words_in(excerpt.rest)
  is_hidden = not @allows(line)
    or triples_in(line).any(triple => @triples.has(triple) and may_be_name(triple))
    or @has_part_of_name(shown, rest)
    or @has_part_of_name(Words.of(shown).unlinked(), Words.of(rest).unlinked())
  if is_hidden { none } else { line }
}

// An excerpt may end in the middle of a name, and nothing in a sentence sets a shortened one off.
fn Seal.has_part_of_name(self, shown: [Text], rest: [Text]) -> Bool {
  words = shown + rest
  for start in 0..shown.size {
    if @begins_name(words, start) { return true }
    if is_beside_names(words[start]) { continue }
    var letters = ""
    for word in words[start..].first_items(max_fragment_words) {
      letters.add(word)
      if @runs.has(letters) and not is_beside_names(word) { return true }
    }
  }

  false
}

pub fn Seal.file_name(self, file: FileName) -> Text? {
  claim if result is some(name) { @is_clean(words_in(name)) and @shares_no_triple(name) }

  @quote(file.text)
}

fn Seal.quote(self, text: Str) -> Text? {
  printed = printf.replace_control_chars(text)
  if @allows(printed) and not @has_triple(printed) { printed } else { none }
}

fn Seal.has_triple(self, text: Str) -> Bool { triples_in(text).any(triple => @triples.has(triple)) }

fn is_only_numbers(id: Str) -> Bool {
  id.bytes.all(byte => byte is '0'..='9' | '.' | '-' | '/' | ' ')
}

// Whether text is free of every sealed name, whatever its capitals, accents and punctuation.
fn Seal.allows(self, text: Str) -> Bool {
  claim if result { @is_clean(words_in(text)) }

  if names_in(text).any(name => @runs.has(name)) { return false }
  written = words_in(text)
  words = Words.of(written)
  not @has_name(written) and not (words.has_links() and @has_name(words.unlinked()))
}

fn Seal.has_name(self, words: [Text]) -> Bool {
  claim result or @is_clean(words)

  for start in 0..words.size {
    if @begins_name(words, start) { return true }
  }

  false
}

fn Seal.begins_name(self, words: [Text], start: Size) -> Bool {
  require start < words.size
  claim result or @begins_no_name(words, start, words.size)

  var letters = ""
  for at in start..words.size {
    invariant letters.bytes == spelled(words[start..at])
    invariant @begins_no_name(words, start, at)

    letters.add(words[at])
    if letters.size > @longest_name { break }
    if @names.has(letters) { return true }
  }

  false
}
