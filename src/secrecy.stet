// Keeps the names of sealed cases' parties out of the report.
import printf
import ./case_number { CaseNumber }
import ./docket { Ruling }
import ./excerpt { Excerpt }
import ./letter_set { LetterSet }
import ./party_names {
  Triple, Words, fragments_in, is_beside_names, joined_triples_in, letters_of, max_fragment_words,
  may_be_name, names_in, triples_in, words_in,
}

// The list's free text about a ruling. It's private, and only a Seal gives any of it out.
pub type Identity { id: Text, parties: List<Text>, is_sealed: Bool, text: Text }

const party_separators = ascii_set(";|\n")

pub fn Identity.new(id: Str, parties: Str, is_sealed: Bool, text: Str) -> Identity {
  names = parties.split_in(party_separators).map(name => copy name.trim())
  Identity { id, parties: names.filter(name => not name.is_empty()), is_sealed, text }
}

// An edition's file may be named after a party, so only a Seal gives that out too.
pub type FileName { text: Text }

pub FileName is Ordered

pub fn FileName.new(text: Str) -> FileName { FileName { text } }

// What's known of the sealed cases. There are three rules about their parties' entries, and a field
// for each.
pub type Seal {
  cases: Set<CaseNumber>,

  // No text may spell these, however it spaces them: an entry, a name that's set off inside one, or
  // three of its words that look like a name.
  never_spelled: LetterSet,

  // No text may share three words in a row with an entry, though an excerpt may if two are roles.
  never_in_a_row: Set<Triple>,

  // No text may give a fragment of an entry, of two to ten words, as a name. In an excerpt, one
  // counts wherever it is, since nothing in a sentence sets a name off.
  never_as_name: Set<Text>,
}

// Whether it knows every sealed case in the list, and every party that any row gives for one.
pub spec fn Seal.covers(self, rulings: [Ruling]) -> Bool {
  every ruling in rulings {
    (if ruling.identity.is_sealed { @cases.has(ruling.case) })
      and if @cases.has(ruling.case) {
        every party in ruling.identity.parties { @knows(party) }
      }
  }
}

spec fn Seal.knows(self, party: Str) -> Bool {
  opaque

  @never_spelled.all.has(letters_of(party))
    and every triple in triples_in(party) { @never_in_a_row.has(triple) }
}

// Whether no run of these words spells a sealed name.
spec fn Seal.is_clean(self, words: [Text]) -> Bool { @never_spelled.is_absent_from(words) }

spec fn Seal.shares_no_triple(self, text: Str) -> Bool {
  every triple in triples_in(text) { not @never_in_a_row.has(triple) }
}

// One sealed ruling seals its whole case.
pub fn Seal.of(rulings: [Ruling]) -> Seal {
  claim result.covers(rulings)

  var cases = Set<CaseNumber>()
  for ruling in rulings {
    if ruling.identity.is_sealed { cases.add(ruling.case) }
  }

  Seal.of_parties(cases, parties_in(rulings, cases))
}

fn parties_in(rulings: [Ruling], cases: Set<CaseNumber>) -> List<Text> {
  claim every ruling in rulings {
    if cases.has(ruling.case) {
      every party in ruling.identity.parties { result.has(party) }
    }
  }

  rulings.filter(ruling => cases.has(ruling.case)).flat_map(ruling => ruling.identity.parties)
}

fn Seal.of_parties(cases: Set<CaseNumber>, parties: [Text]) -> Seal {
  claim identical(result.cases, cases)
  claim every party in parties { result.knows(party) }

  spelled = parties.map(party => letters_of(party))
    + parties.flat_map(party => names_in(party) + joined_triples_in(party))
  Seal {
    cases,
    never_spelled: LetterSet.of(spelled),
    never_in_a_row: Set.of(parties.flat_map(party => triples_in(party))),
    never_as_name: fragments_in(parties),
  }
}

// What the report may say about a ruling, exactly as it's printed.
pub data Caption { id: Text?, parties: Text?, is_sealed: Bool }

// A name that's left out of an open case leaves no mark, which would tie it to a sealed one.
pub fn Seal.caption(self, ruling: Ruling) -> Caption {
  claim if @cases.has(ruling.case) {
    result.parties is none
      and if result.id is some(id) {
        every byte in id.bytes { byte < 128 and not byte.is_letter() }
      }
  }

  // Nothing that's printed for an open case has a sealed name in it, or three words of its entry.
  claim if not @cases.has(ruling.case) and result.id is some(id) {
    @is_clean(words_in(id)) and @shares_no_triple(id)
  }

  claim if result.parties is some(names) { @is_clean(words_in(names)) and @shares_no_triple(names) }

  identity = ruling.identity
  if @cases.has(ruling.case) {
    // Any letters in the id could be part of a name.
    id: Text? = if is_only_numbers(identity.id) { identity.id } else { none }
    return Caption { id, parties: none, is_sealed: true }
  }

  // A line break in a name divides it between two parties, so they're checked together too.
  parties = identity.parties.filter(party => @allows(party))
  Caption {
    id: @quote(identity.id),
    parties: if parties.is_empty() { none } else { @quote(parties.join("; ")) },
    is_sealed: false,
  }
}

// A sealed case has no excerpt, since its text may name a party in ways that the list doesn't.
pub fn Seal.excerpt(self, ruling: Ruling) -> Text? {
  claim if @cases.has(ruling.case) { result is none }
  claim if result is some(line) { @is_clean(words_in(line)) }
  claim if result is some(line) {
    every triple in triples_in(line) { not (@never_in_a_row.has(triple) and may_be_name(triple)) }
  }

  // It's its own ruling's, and nothing in it can break a line.
  claim if result is some(line) {
    line == printf.replace_control_chars(Excerpt.of(ruling.identity.text).line())
      and every char in line.chars.remaining() { not char.is_unsafe_to_print() }
  }

  if @cases.has(ruling.case) { return none }
  excerpt = Excerpt.of(ruling.identity.text)
  line = printf.replace_control_chars(excerpt.line())
  if @allows_excerpt(line, excerpt) { line } else { none }
}

pub fn Seal.file_name(self, file: FileName) -> Text? {
  claim if result is some(name) { @is_clean(words_in(name)) and @shares_no_triple(name) }

  @quote(file.text)
}

fn Seal.quote(self, text: Str) -> Text? {
  printed = printf.replace_control_chars(text)
  if @allows(printed) { printed } else { none }
}

fn is_only_numbers(id: Str) -> Bool {
  id.bytes.all(byte => byte is '0'..='9' | '.' | '-' | '/' | ' ')
}

// Whether an id, an open case's parties or a file's name may be shown.
fn Seal.allows(self, text: Str) -> Bool {
  claim if result { @is_clean(words_in(text)) and @shares_no_triple(text) }

  not (@gives_fragment_as_name(text)
    or @spells_name(text)
    or triples_in(text).any(triple => @never_in_a_row.has(triple)))
}

// Whether an excerpt may be shown, as this line.
fn Seal.allows_excerpt(self, line: Str, excerpt: Excerpt) -> Bool {
  not (@gives_fragment_as_name(line)
    or @spells_name(line)
    or triples_in(line).any(triple => @never_in_a_row.has(triple) and may_be_name(triple))
    or @begins_name_in(excerpt))
}

// Whether a fragment is all of a text, or a name that's set off inside it.
fn Seal.gives_fragment_as_name(self, text: Str) -> Bool {
  names_in(text).any(name => @never_as_name.has(name))
}

// Capitals, accents, punctuation and links don't matter.
fn Seal.spells_name(self, text: Str) -> Bool {
  claim result or @is_clean(words_in(text))

  written = words_in(text)
  words = Words.of(written)
  @never_spelled.is_in(written) or words.has_links() and @never_spelled.is_in(words.unlinked())
}

// Whether a name or a fragment begins in an excerpt, even if the excerpt ends before it does.
fn Seal.begins_name_in(self, excerpt: Excerpt) -> Bool {
  shown = words_in(excerpt.beginning)
  written = shown + words_in(excerpt.rest)
  words = Words.of(written)
  @begins_name_among(written, shown.size)
    or words.has_links() and @begins_name_among(words.unlinked(), Words.of(shown).unlinked_count())
}

// Whether one begins among the first `count` words.
fn Seal.begins_name_among(self, words: [Text], count: Size) -> Bool {
  any start in 0..count {
    @never_spelled.begins_at(words, start) or @begins_with_fragment(words[start..])
  }
}

fn Seal.begins_with_fragment(self, words: [Text]) -> Bool {
  if is_beside_names(words[0]) { return false }
  var letters = ""
  for word in words.first_items(max_fragment_words) {
    letters.add(word)
    if @never_as_name.has(letters) and not is_beside_names(word) { return true }
  }

  false
}
