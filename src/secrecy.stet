// Keeps the names of sealed cases' parties out of the report.
import ./case_number { CaseNumber }
import ./docket { Ruling }
import ./plain

// The list's free text about a ruling. It's private, and only a Seal gives any of it out.
pub type Identity { id: Text, parties: List<Text>, is_sealed: Bool }

const party_separators = ascii_set(";|\n")

pub fn Identity.new(id: Str, parties: Str, is_sealed: Bool) -> Identity {
  names = parties.split_in(party_separators).map(name => copy name.trim())
  Identity { id, parties: names.filter(name => not name.is_empty()), is_sealed }
}

// Names are kept as bare letters, so that "Ana Lima" is also found in "ana-lima.txt".
pub type Seal { cases: Set<CaseNumber>, names: Set<Text>, longest_name: Size }

// One sealed ruling seals its whole case.
pub fn Seal.of(rulings: [Ruling]) -> Seal {
  claim every ruling in rulings {
    if ruling.identity.is_sealed { result.cases.has(ruling.case) }
  }

  var cases = Set<CaseNumber>()
  for ruling in rulings {
    if ruling.identity.is_sealed { cases.add(ruling.case) }
  }

  names = rulings
    .filter(ruling => cases.has(ruling.case))
    .flat_map(ruling => ruling.identity.parties.flat_map(party => names_in(party)))
  Seal { cases, names: Set.of(names), longest_name: names.map(name => name.size).max() else 0 }
}

// What the report may say about a ruling.
pub data Caption { id: Text?, parties: List<Text>, is_sealed: Bool }

// A name that's left out of an open case leaves no mark, which would tie it to a sealed one.
pub fn Seal.caption(self, ruling: Ruling) -> Caption {
  claim if @cases.has(ruling.case) {
    result.parties.is_empty()
      and if result.id is some(id) {
        every byte in id.bytes { byte < 128 and not byte.is_letter() }
      }
  }

  identity = ruling.identity
  if @cases.has(ruling.case) {
    // Any letters in the id could be part of a name.
    id: Text? = if is_only_numbers(identity.id) { identity.id } else { none }
    return Caption { id, parties: [], is_sealed: true }
  }

  Caption {
    id: if @allows(identity.id) { identity.id } else { none },
    parties: identity.parties.filter(party => @allows(party)),
    is_sealed: false,
  }
}

fn is_only_numbers(id: Str) -> Bool {
  id.bytes.all(byte => byte is '0'..='9' | '.' | '-' | '/' | ' ')
}

// Whether text is free of every sealed name, whatever its capitals, accents and punctuation.
pub fn Seal.allows(self, text: Str) -> Bool {
  words = words_in(text)
  for start in 0..words.size {
    var letters = ""
    for word in words[start..] {
      letters.add(word)
      if letters.size > @longest_name { break }
      if @names.has(letters) { return false }
    }
  }

  true
}

const not_letters = ascii_set_where(c => not c.is_letter())

fn words_in(text: Str) -> List<Text> {
  folded = plain.to_ascii(text).lower_ascii()
  folded.split_in(not_letters).filter(word => not word.is_empty()).map(word => copy word)
}

const clause_marks = ascii_set(",:()-/")

// A party as it's listed, and any full names inside it, as in "Autora: Ana Lima x Rui Lima
// (menor)".
fn names_in(party: Str) -> List<Text> {
  var names: List<Text> = [words_in(party).join("")]
  for clause in party.split_in(clause_marks) {
    words = words_in(clause)
    for name in words.split_where(word => word is "e" | "x" | "v" | "vs") {
      if name.count(word => word.size > 1) >= 2 { names.push(name.join("")) }
    }
  }

  names
}
