// Keeps the names of sealed cases' parties out of the report.
import printf
import unicode
import ./case_number { CaseNumber }
import ./docket { Ruling }
import ./excerpt { Excerpt }
import ./plain

// The list's free text about a ruling. It's private, and only a Seal gives any of it out.
pub type Identity { id: Text, parties: List<Text>, is_sealed: Bool, text: Text }

const party_separators = ascii_set(";|\n")

pub fn Identity.new(id: Str, parties: Str, is_sealed: Bool, text: Str) -> Identity {
  names = parties.split_in(party_separators).map(name => copy name.trim())
  Identity { id, parties: names.filter(name => not name.is_empty()), is_sealed, text }
}

// An edition's file may be named after a party, so only a Seal gives that out too.
pub type FileName { text: Text }

pub FileName is Ordered

pub fn FileName.new(text: Str) -> FileName { FileName { text } }

// Names are kept as bare letters, so that "Ana Lima" is also found in "ana-lima.txt".
pub type Seal {
  cases: Set<CaseNumber>,
  names: Set<Text>,
  longest_name: Size,
  runs: Set<Text>,  // the runs of words in sealed entries, any of which may be a name
}
  claim every name in @names { name.size <= @longest_name }

// Whether it knows every sealed case in the list, and every party that any row gives for one.
pub spec fn Seal.covers(self, rulings: [Ruling]) -> Bool {
  every ruling in rulings {
    (if ruling.identity.is_sealed { @cases.has(ruling.case) })
      and if @cases.has(ruling.case) {
        every party in ruling.identity.parties { @names.has(letters_of(party)) }
      }
  }
}

// Whether no run of these words spells a sealed name.
spec fn Seal.is_clean(self, words: [Text]) -> Bool {
  every start in 0..words.size { @begins_no_name(words, start, words.size) }
}

spec fn Seal.begins_no_name(self, words: [Text], start: Int, limit: Int) -> Bool {
  if start < 0 or limit > words.size { return false }
  every end in start + 1..limit + 1 {
    every name in @names { name.bytes != spelled(words[start..end]) }
  }
}

spec fn spelled(words: [Text]) -> [u8] { words.flat_map(word => word.bytes) }

// One sealed ruling seals its whole case.
pub fn Seal.of(rulings: [Ruling]) -> Seal {
  claim result.covers(rulings)

  var cases = Set<CaseNumber>()
  for ruling in rulings {
    if ruling.identity.is_sealed { cases.add(ruling.case) }
  }

  sealed = rulings.filter(ruling => cases.has(ruling.case))
  names = sealed.flat_map(ruling => ruling.identity.parties.flat_map(party => names_in(party)))
  longest_name = names.map(name => name.size).max() else 0
  Seal { cases, names: Set.of(names), longest_name, runs: runs_in(sealed) }
}

// What the report may say about a ruling, exactly as it's printed.
pub data Caption { id: Text?, parties: Text?, is_sealed: Bool }

// A name that's left out of an open case leaves no mark, which would tie it to a sealed one.
pub fn Seal.caption(self, ruling: Ruling) -> Caption {
  claim if @cases.has(ruling.case) {
    result.parties is none
      and if result.id is some(id) {
        every byte in id.bytes { byte < 128 and not byte.is_letter() }
      }
  }

  // Nothing that's printed for an open case has a sealed name in it.
  claim if not @cases.has(ruling.case) and result.id is some(id) { @is_clean(words_in(id)) }
  claim if result.parties is some(names) { @is_clean(words_in(names)) }

  identity = ruling.identity
  if @cases.has(ruling.case) {
    // Any letters in the id could be part of a name.
    id: Text? = if is_only_numbers(identity.id) { identity.id } else { none }
    return Caption { id, parties: none, is_sealed: true }
  }

  // A line break in a name divides it between two parties, so they're checked together too.
  parties = identity.parties.filter(party => @allows(party))
  Caption {
    id: @quote(identity.id),
    parties: if parties.is_empty() { none } else { @quote(parties.join("; ")) },
    is_sealed: false,
  }
}

// A sealed case has no excerpt, since its text may name a party in ways that the list doesn't.
pub fn Seal.excerpt(self, ruling: Ruling) -> Text? {
  claim if @cases.has(ruling.case) { result is none }
  claim if result is some(line) { @is_clean(words_in(line)) }

  // It's its own ruling's, and nothing in it can break a line.
  claim if result is some(line) {
    line == printf.replace_control_chars(Excerpt.of(ruling.identity.text).line())
      and every char in line.chars.remaining() { not char.is_unsafe_to_print() }
  }

  if @cases.has(ruling.case) { return none }
  excerpt = Excerpt.of(ruling.identity.text)
  if @has_part_of_name(excerpt) { none } else { @quote(excerpt.line()) }
}

// An excerpt may end in the middle of a name, and nothing in a sentence sets a shortened one off.
fn Seal.has_part_of_name(self, excerpt: Excerpt) -> Bool {
  shown = words_in(excerpt.beginning)
  words = shown + words_in(excerpt.rest)
  for start in 0..shown.size {
    if @begins_name(words, start) { return true }
    if is_beside_names(words[start]) { continue }
    var letters = ""
    for word in words[start..].first_items(max_name_words) {
      letters.add(word)
      if @runs.has(letters) and not is_beside_names(word) { return true }
    }
  }

  false
}

pub fn Seal.file_name(self, file: FileName) -> Text? {
  claim if result is some(name) { @is_clean(words_in(name)) }

  @quote(file.text)
}

fn Seal.quote(self, text: Str) -> Text? {
  printed = printf.replace_control_chars(text)
  if @allows(printed) { printed } else { none }
}

fn is_only_numbers(id: Str) -> Bool {
  id.bytes.all(byte => byte is '0'..='9' | '.' | '-' | '/' | ' ')
}

// Whether text is free of every sealed name, whatever its capitals, accents and punctuation.
fn Seal.allows(self, text: Str) -> Bool {
  claim if result { @is_clean(words_in(text)) }

  if names_in(text).any(name => @runs.has(name)) { return false }
  words = words_in(text)
  for start in 0..words.size {
    if @begins_name(words, start) { return false }
  }

  true
}

fn Seal.begins_name(self, words: [Text], start: Size) -> Bool {
  require start < words.size
  claim result or @begins_no_name(words, start, words.size)

  var letters = ""
  for at in start..words.size {
    invariant letters.bytes == spelled(words[start..at])
    invariant @begins_no_name(words, start, at)

    letters.add(words[at])
    if letters.size > @longest_name { break }
    if @names.has(letters) { return true }
  }

  false
}

const not_letters = ascii_set_where(c => not c.is_letter())

fn words_in(text: Str) -> List<Text> {
  folded(split_at_capitals(text))
    .split_in(not_letters)
    .filter(word => not word.is_empty())
    .map(word => copy word)
}

// Turns "DJEAnaLima" into "DJE Ana Lima".
fn split_at_capitals(text: Str) -> Text {
  chars = text.char_list()
  var spaced = ""
  for at, char in chars {
    neighbors = chars[max(at - 1, 0)..min(at + 2, chars.size)]
    if unicode.is_upper(char) and neighbors.any(each => unicode.is_lower(each)) { spaced.push(' ') }
    spaced.push_char(char)
  }

  spaced
}

fn letters_of(text: Str) -> Text { words_in(text).join("") }

const first_non_latin = '\u{370}'

// Drops capitals, accents and typography. A letter of another script is kept as a word of its own,
// since some scripts have no spaces.
fn folded(text: Str) -> Text {
  if text.is_ascii() { return text.lower_ascii() }
  var kept = ""
  for char in unicode.nfkd(text).chars {
    is_foreign = char >= first_non_latin and unicode.is_letter(char)
    kept.add(if is_foreign { " {char} " } else { plain.to_ascii("{char}") })
  }

  unicode.fold_simple(kept)
}

const clause_marks = ascii_set(",:()[]\"-/&")
const brackets = ascii_set("([")

// Words that stand beside a name with no mark between, as in "Espólio de Ana Lima".
const roles: List<Text> = [
  "autor", "autora", "reu", "re", "requerente", "requerido", "requerida", "menor", "espolio",
  "representado", "representada", "assistido", "assistida", "por", "exequente", "executado",
  "executada", "herdeiros", "sr", "sra", "dr", "dra", "cpf", "cnpj",
]

// With such a word at either end, a run such as "da Silva" or "espólio de" is nobody's name.
fn is_beside_names(word: Str) -> Bool {
  word is "de" | "da" | "do" | "das" | "dos" | "e" or roles.has(word)
}

// A party as it's listed, the same without its label or bracket, and any full names inside it, as
// in "Autora: Ana Lima x Rui Lima (menor)".
fn names_in(party: Str) -> List<Text> {
  claim result.has(letters_of(party))

  text = folded(party)
  (label, after_label) = text.cut_in(brackets).0.cut(':')
  var names: List<Text> = [letters_of(party), letters_of(after_label else label)]
  for clause in text.split_in(clause_marks) {
    words = words_in(clause)
    for person in words.split_where(word => word is "e" | "x" | "v" | "vs" | "versus" | "contra") {
      if is_full_name(person) { names.push(person.join("")) }
      for part in person.split_where(word => roles.has(word)) {
        name = if part is ["de" | "da" | "do", ..] { part[1..] } else { part }
        if is_full_name(name) { names.push(name.join("")) }
      }
    }
  }

  names
}

fn is_full_name(words: [Text]) -> Bool { words.count(word => word.size > 1) >= 2 }

// Without a limit, an entry that lists hundreds of people would have too many runs to keep.
const max_name_words = 10

fn runs_in(rulings: [Ruling]) -> Set<Text> {
  var runs = Set<Text>()
  for party in rulings.flat_map(ruling => ruling.identity.parties) {
    words = words_in(party)
    for start in 0..words.size {
      for end in start..=min(start + max_name_words, words.size) {
        if is_full_name(words[start..end]) { runs.add(words[start..end].join("")) }
      }
    }
  }

  runs
}
