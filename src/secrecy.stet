// Keeps the names of sealed cases' parties out of the report.
import printf
import unicode
import ./case_number { CaseNumber }
import ./docket { Ruling }
import ./excerpt { Excerpt }
import ./plain

// The list's free text about a ruling. It's private, and only a Seal gives any of it out.
pub type Identity { id: Text, parties: List<Text>, is_sealed: Bool, text: Text }

const party_separators = ascii_set(";|\n")

pub fn Identity.new(id: Str, parties: Str, is_sealed: Bool, text: Str) -> Identity {
  names = parties.split_in(party_separators).map(name => copy name.trim())
  Identity { id, parties: names.filter(name => not name.is_empty()), is_sealed, text }
}

// An edition's file may be named after a party, so only a Seal gives that out too.
pub type FileName { text: Text }

pub FileName is Ordered

pub fn FileName.new(text: Str) -> FileName { FileName { text } }

// Names are kept as bare letters, so that "Ana Lima" is also found in "ana-lima.txt".
pub type Seal {
  cases: Set<CaseNumber>,
  names: Set<Text>,
  longest_name: Size,
  runs: Set<Text>,       // the runs of words in sealed entries, any of which may be a name
  triples: Set<Triple>,  // each three words in a row of a sealed entry
}
  claim every name in @names { name.size <= @longest_name }

// Whether it knows every sealed case in the list, and every party that any row gives for one.
pub spec fn Seal.covers(self, rulings: [Ruling]) -> Bool {
  every ruling in rulings {
    (if ruling.identity.is_sealed { @cases.has(ruling.case) })
      and if @cases.has(ruling.case) {
        every party in ruling.identity.parties { @knows(party) }
      }
  }
}

spec fn Seal.knows(self, party: Str) -> Bool {
  opaque

  @names.has(letters_of(party)) and every triple in triples_in(party) { @triples.has(triple) }
}

// Whether no run of these words spells a sealed name.
spec fn Seal.is_clean(self, words: [Text]) -> Bool {
  every start in 0..words.size { @begins_no_name(words, start, words.size) }
}

spec fn Seal.begins_no_name(self, words: [Text], start: Int, limit: Int) -> Bool {
  if start < 0 or limit > words.size { return false }
  every end in start + 1..limit + 1 {
    every name in @names { name.bytes != spelled(words[start..end]) }
  }
}

spec fn Seal.shares_no_triple(self, text: Str) -> Bool {
  every triple in triples_in(text) { not @triples.has(triple) }
}

spec fn spelled(words: [Text]) -> [u8] { words.flat_map(word => word.bytes) }

// One sealed ruling seals its whole case.
pub fn Seal.of(rulings: [Ruling]) -> Seal {
  claim result.covers(rulings)

  var cases = Set<CaseNumber>()
  for ruling in rulings {
    if ruling.identity.is_sealed { cases.add(ruling.case) }
  }

  Seal.of_parties(cases, parties_in(rulings, cases))
}

fn parties_in(rulings: [Ruling], cases: Set<CaseNumber>) -> List<Text> {
  claim every ruling in rulings {
    if cases.has(ruling.case) {
      every party in ruling.identity.parties { result.has(party) }
    }
  }

  rulings.filter(ruling => cases.has(ruling.case)).flat_map(ruling => ruling.identity.parties)
}

fn Seal.of_parties(cases: Set<CaseNumber>, parties: [Text]) -> Seal {
  claim identical(result.cases, cases)
  claim every party in parties { result.knows(party) }

  names = parties.map(party => letters_of(party))
    + parties.flat_map(party => names_in(party) + spelled_triples(party))
  longest_name = names.map(name => name.size).max() else 0
  triples = Set.of(parties.flat_map(party => triples_in(party)))
  Seal { cases, names: Set.of(names), longest_name, runs: runs_in(parties), triples }
}

// What the report may say about a ruling, exactly as it's printed.
pub data Caption { id: Text?, parties: Text?, is_sealed: Bool }

// A name that's left out of an open case leaves no mark, which would tie it to a sealed one.
pub fn Seal.caption(self, ruling: Ruling) -> Caption {
  claim if @cases.has(ruling.case) {
    result.parties is none
      and if result.id is some(id) {
        every byte in id.bytes { byte < 128 and not byte.is_letter() }
      }
  }

  // Nothing that's printed for an open case has a sealed name in it, or three words of its entry.
  claim if not @cases.has(ruling.case) and result.id is some(id) {
    @is_clean(words_in(id)) and @shares_no_triple(id)
  }

  claim if result.parties is some(names) { @is_clean(words_in(names)) and @shares_no_triple(names) }

  identity = ruling.identity
  if @cases.has(ruling.case) {
    // Any letters in the id could be part of a name.
    id: Text? = if is_only_numbers(identity.id) { identity.id } else { none }
    return Caption { id, parties: none, is_sealed: true }
  }

  // A line break in a name divides it between two parties, so they're checked together too.
  parties = identity.parties.filter(party => @allows(party) and not @has_triple(party))
  Caption {
    id: @quote(identity.id),
    parties: if parties.is_empty() { none } else { @quote(parties.join("; ")) },
    is_sealed: false,
  }
}

// A sealed case has no excerpt, since its text may name a party in ways that the list doesn't.
pub fn Seal.excerpt(self, ruling: Ruling) -> Text? {
  claim if @cases.has(ruling.case) { result is none }
  claim if result is some(line) { @is_clean(words_in(line)) }
  claim if result is some(line) {
    every triple in triples_in(line) { not (@triples.has(triple) and may_be_name(triple)) }
  }

  // It's its own ruling's, and nothing in it can break a line.
  claim if result is some(line) {
    line == printf.replace_control_chars(Excerpt.of(ruling.identity.text).line())
      and every char in line.chars.remaining() { not char.is_unsafe_to_print() }
  }

  if @cases.has(ruling.case) { return none }
  excerpt = Excerpt.of(ruling.identity.text)
  line = printf.replace_control_chars(excerpt.line())
  shown = words_in(excerpt.beginning)
  rest = words_in(excerpt.rest)
  is_hidden = not @allows(line)
    or triples_in(line).any(triple => @triples.has(triple) and may_be_name(triple))
    or @has_part_of_name(shown, rest)
    or @has_part_of_name(without_links(shown), without_links(rest))
  if is_hidden { none } else { line }
}

// An excerpt may end in the middle of a name, and nothing in a sentence sets a shortened one off.
fn Seal.has_part_of_name(self, shown: [Text], rest: [Text]) -> Bool {
  words = shown + rest
  for start in 0..shown.size {
    if @begins_name(words, start) { return true }
    if is_beside_names(words[start]) { continue }
    var letters = ""
    for word in words[start..].first_items(max_name_words) {
      letters.add(word)
      if @runs.has(letters) and not is_beside_names(word) { return true }
    }
  }

  false
}

pub fn Seal.file_name(self, file: FileName) -> Text? {
  claim if result is some(name) { @is_clean(words_in(name)) and @shares_no_triple(name) }

  @quote(file.text)
}

fn Seal.quote(self, text: Str) -> Text? {
  printed = printf.replace_control_chars(text)
  if @allows(printed) and not @has_triple(printed) { printed } else { none }
}

fn Seal.has_triple(self, text: Str) -> Bool { triples_in(text).any(triple => @triples.has(triple)) }

fn is_only_numbers(id: Str) -> Bool {
  id.bytes.all(byte => byte is '0'..='9' | '.' | '-' | '/' | ' ')
}

// Whether text is free of every sealed name, whatever its capitals, accents and punctuation.
fn Seal.allows(self, text: Str) -> Bool {
  claim if result { @is_clean(words_in(text)) }

  if names_in(text).any(name => @runs.has(name)) { return false }
  words = words_in(text)
  not @has_name(words)
    and not (words.any(word => is_link(word)) and @has_name(without_links(words)))
}

fn Seal.has_name(self, words: [Text]) -> Bool {
  claim result or @is_clean(words)

  for start in 0..words.size {
    if @begins_name(words, start) { return true }
  }

  false
}

fn Seal.begins_name(self, words: [Text], start: Size) -> Bool {
  require start < words.size
  claim result or @begins_no_name(words, start, words.size)

  var letters = ""
  for at in start..words.size {
    invariant letters.bytes == spelled(words[start..at])
    invariant @begins_no_name(words, start, at)

    letters.add(words[at])
    if letters.size > @longest_name { break }
    if @names.has(letters) { return true }
  }

  false
}

const not_letters = ascii_set_where(c => not c.is_letter())

// Each letter of another script is a word of its own, since some scripts have no spaces.
fn words_in(text: Str) -> List<Text> { words_of(text, letter_gap: " ") }

// Words that are to be counted have to stay whole, in any script.
fn whole_words_in(text: Str) -> List<Text> { words_of(text, letter_gap: "") }

fn words_of(text: Str, letter_gap: Str) -> List<Text> {
  folded(split_at_capitals(text), letter_gap)
    .split_in(not_letters)
    .filter(word => not word.is_empty())
    .map(word => copy word)
}

// Turns "DJEAnaLima" into "DJE Ana Lima".
fn split_at_capitals(text: Str) -> Text {
  chars = text.char_list()
  var spaced = ""
  for at, char in chars {
    neighbors = chars[max(at - 1, 0)..min(at + 2, chars.size)]
    if unicode.is_upper(char) and neighbors.any(each => unicode.is_lower(each)) { spaced.push(' ') }
    spaced.push_char(char)
  }

  spaced
}

fn letters_of(text: Str) -> Text { words_in(text).join("") }

const first_non_latin = '\u{370}'

// Drops capitals, accents and typography. A letter of another script is kept, between two gaps.
fn folded(text: Str, letter_gap: Str = " ") -> Text {
  if text.is_ascii() { return text.lower_ascii() }
  var kept = ""
  for char in unicode.nfkd(text).chars {
    is_foreign = char >= first_non_latin and unicode.is_letter(char)
    kept.add(if is_foreign { "{letter_gap}{char}{letter_gap}" } else { plain.to_ascii("{char}") })
  }

  unicode.fold_simple(kept)
}

const clause_marks = ascii_set(",:()[]\"-/&")
const brackets = ascii_set("([")

// Words that stand beside a name with no mark between, as in "Espólio de Ana Lima".
const roles: List<Text> = [
  "autor", "autora", "reu", "re", "requerente", "requerido", "requerida", "menor", "espolio",
  "representado", "representada", "assistido", "assistida", "por", "exequente", "executado",
  "executada", "herdeiros", "sr", "sra", "dr", "dra", "cpf", "cnpj", "mae", "pai",
  "apelante", "apelado", "apelada", "agravante", "agravado", "agravada", "recorrente", "recorrido",
  "recorrida", "reclamante", "reclamado", "reclamada", "embargante", "embargado", "embargada",
]

// "Maria da Silva" and "Maria Silva" are one name.
fn is_link(word: Str) -> Bool { word is "de" | "da" | "do" | "das" | "dos" }

fn without_links(words: [Text]) -> List<Text> { words.filter(word => not is_link(word)) }

// A name's letters, with its links and without them. "De Paula" isn't every Paula, though.
fn spellings_of(name: [Text]) -> List<Text> {
  bare = without_links(name)
  if 2 <= bare.size < name.size { [name.join(""), bare.join("")] } else { [name.join("")] }
}

// With such a word at either end, a run such as "da Silva" or "espólio de" is nobody's name.
fn is_beside_names(word: Str) -> Bool { is_link(word) or word == "e" or roles.has(word) }

// A party as it's listed, the same without its label or bracket, and any full names inside it, as
// in "Autora: Ana Lima x Rui Lima (menor)".
fn names_in(party: Str) -> List<Text> {
  text = folded(party)
  (label, after_label) = text.cut_in(brackets).0.cut(':')
  var names = spellings_of(words_in(party)) + spellings_of(words_in(after_label else label))
  for clause in text.split_in(clause_marks) {
    words = words_in(clause)
    for person in words.split_where(word => word is "e" | "x" | "v" | "vs" | "versus" | "contra") {
      if is_full_name(person) { names += spellings_of(person) }
      for part in person.split_where(word => roles.has(word)) {
        name = if part is [first, ..] and is_link(first) { part[1..] } else { part }
        if is_full_name(name) { names += spellings_of(name) }
      }
    }
  }

  names
}

fn is_full_name(words: [Text]) -> Bool { words.count(word => word.size > 1) >= 2 }

// Without a limit, an entry that lists hundreds of people would have too many runs to keep.
const max_name_words = 10

fn runs_in(parties: [Text]) -> Set<Text> {
  var runs = Set<Text>()
  for party in parties {
    words = words_in(party)
    for start in 0..words.size {
      for end in start..=min(start + max_name_words, words.size) {
        if is_full_name(words[start..end]) { runs.extend(spellings_of(words[start..end])) }
      }
    }
  }

  runs
}

type Triple = (Text, Text, Text)

// Each three words in a row, not counting links.
fn triples_in(text: Str) -> List<Triple> {
  words = without_links(whole_words_in(text))
  List.filled_by(max(words.size - 2, 0), at => (words[at], words[at + 1], words[at + 2]))
}

// Words such as "menor representado por" may be in any ruling.
fn may_be_name(triple: Triple) -> Bool {
  [triple.0, triple.1, triple.2].count(word => roles.has(word)) <= 1
}

// The letters of the triples that may be names, so that they're found where they're run together.
// Initials are left out, since ordinary words spell them.
fn spelled_triples(party: Str) -> List<Text> {
  words = whole_words_in(party)
  counted = List.filled_by(words.size, at => Size(at)).filter(at => not is_link(words[at]))
  var names = List<Text>()
  for at, triple in triples_in(party) {
    name = words[counted[at]..counted[at + 2] + 1]
    if may_be_name(triple) and is_full_name(without_links(name)) { names += spellings_of(name) }
  }

  names
}
