// Finds the words of a text, and the names in a party's entry in the list.
import unicode
import ./plain

const not_letters = ascii_set_where(c => not c.is_letter())

// Each letter of another script is a word of its own, since some scripts have no spaces.
pub fn words_in(text: Str) -> List<Text> { words_of(text, letter_gap: " ") }

// Words that are to be counted have to stay whole, in any script.
fn whole_words_in(text: Str) -> List<Text> { words_of(text, letter_gap: "") }

fn words_of(text: Str, letter_gap: Str) -> List<Text> {
  folded(split_at_capitals(text), letter_gap)
    .split_in(not_letters)
    .filter(word => not word.is_empty())
    .map(word => copy word)
}

// Turns "DJEAnaLima" into "DJE Ana Lima".
fn split_at_capitals(text: Str) -> Text {
  chars = text.char_list()
  var spaced = ""
  for at, char in chars {
    neighbors = chars[max(at - 1, 0)..min(at + 2, chars.size)]
    if unicode.is_upper(char) and neighbors.any(each => unicode.is_lower(each)) { spaced.push(' ') }
    spaced.push_char(char)
  }

  spaced
}

pub fn letters_of(text: Str) -> Text { words_in(text).join("") }

const first_non_latin = '\u{370}'

// Drops capitals, accents and typography. A letter of another script is kept, between two gaps.
fn folded(text: Str, letter_gap: Str = " ") -> Text {
  if text.is_ascii() { return text.lower_ascii() }
  var kept = ""
  for char in unicode.nfkd(text).chars {
    is_foreign = char >= first_non_latin and unicode.is_letter(char)
    kept.add(if is_foreign { "{letter_gap}{char}{letter_gap}" } else { plain.to_ascii("{char}") })
  }

  unicode.fold_simple(kept)
}

const clause_marks = ascii_set(",:()[]\"-/&")
const brackets = ascii_set("([")

// Words that stand beside a name with no mark between, as in "Espólio de Ana Lima".
const roles: List<Text> = [
  "autor", "autora", "reu", "re", "requerente", "requerido", "requerida", "menor", "espolio",
  "representado", "representada", "assistido", "assistida", "por", "exequente", "executado",
  "executada", "herdeiros", "sr", "sra", "dr", "dra", "cpf", "cnpj", "mae", "pai",
  "apelante", "apelado", "apelada", "agravante", "agravado", "agravada", "recorrente", "recorrido",
  "recorrida", "reclamante", "reclamado", "reclamada", "embargante", "embargado", "embargada",
]

fn is_link(word: Str) -> Bool { word is "de" | "da" | "do" | "das" | "dos" }

// "Maria da Silva" and "Maria Silva" are one name, so words are compared both with their links and
// without. Only this type drops them.
pub type Words { pub readonly written: [Text], unlinked_at: List<Size> }

pub fn Words.of(written: [Text]) -> Words {
  positions = List.filled_by(written.size, at => Size(at))
  Words { written, unlinked_at: positions.filter(at => not is_link(written[at])) }
}

pub fn Words.has_links(self) -> Bool { @unlinked_at.size < @written.size }

pub fn Words.unlinked_count(self) -> Size { @unlinked_at.size }

pub fn Words.unlinked(self) -> List<Text> { @unlinked_at.map(at => @written[at]) }

// Three words in a row, not counting links.
pub type Triple = (Text, Text, Text)

fn Words.triples(self) -> List<Triple> {
  List.filled_by(max(@unlinked_at.size - 2, 0), at => {
    (@written[@unlinked_at[at]], @written[@unlinked_at[at + 1]], @written[@unlinked_at[at + 2]])
  })
}

// The words of the triple at this position, with any links between them.
fn Words.around_triple(self, at: Size) -> [Text] {
  @written[@unlinked_at[at]..@unlinked_at[at + 2] + 1]
}

// A name's letters, with its links and without them. "De Paula" isn't every Paula, though.
fn spellings_of(name: [Text]) -> List<Text> {
  words = Words.of(name)
  if not words.has_links() or words.unlinked_count() < 2 { return [name.join("")] }
  [name.join(""), words.unlinked().join("")]
}

// With such a word at either end, a fragment such as "da Silva" or "espólio de" is nobody's name.
pub fn is_beside_names(word: Str) -> Bool { is_link(word) or word == "e" or roles.has(word) }

// A party as it's listed, the same without its label or bracket, and any full names inside it, as
// in "Autora: Ana Lima x Rui Lima (menor)".
pub fn names_in(party: Str) -> List<Text> {
  text = folded(party)
  (label, after_label) = text.cut_in(brackets).0.cut(':')
  var names = spellings_of(words_in(party)) + spellings_of(words_in(after_label else label))
  for clause in text.split_in(clause_marks) {
    words = words_in(clause)
    for person in words.split_where(word => word is "e" | "x" | "v" | "vs" | "versus" | "contra") {
      if is_full_name(person) { names += spellings_of(person) }
      for part in person.split_where(word => roles.has(word)) {
        // A first link is the role's own, as in "Espólio de".
        name = if part is [first, ..] and is_link(first) { part[1..] } else { part }
        if is_full_name(name) { names += spellings_of(name) }
      }
    }
  }

  names
}

fn is_full_name(words: [Text]) -> Bool { words.count(word => word.size > 1) >= 2 }

// Without a limit, an entry that lists hundreds of people would have too many fragments to keep.
pub const max_fragment_words = 10

// The letters of each two to ten words in a row of the entries, any of which may be a name.
pub fn fragments_in(parties: [Text]) -> Set<Text> {
  var fragments = Set<Text>()
  for party in parties {
    words = words_in(party)
    for start in 0..words.size {
      for end in start..=min(start + max_fragment_words, words.size) {
        if is_full_name(words[start..end]) { fragments.extend(spellings_of(words[start..end])) }
      }
    }
  }

  fragments
}

pub fn triples_in(text: Str) -> List<Triple> {
  words = whole_words_in(text)
  Words.of(words).triples()
}

// Words such as "menor representado por" may be in any ruling.
pub fn may_be_name(triple: Triple) -> Bool {
  [triple.0, triple.1, triple.2].count(word => roles.has(word)) <= 1
}

// The letters of the triples that may be names, as in "liatorresreis". Those that are mostly
// initials are left out, since ordinary words spell them.
pub fn joined_triples_in(party: Str) -> List<Text> {
  written = whole_words_in(party)
  words = Words.of(written)
  var joined = List<Text>()
  for at, triple in words.triples() {
    if may_be_name(triple) and is_full_name([triple.0, triple.1, triple.2]) {
      joined += spellings_of(words.around_triple(at))
    }
  }

  joined
}
