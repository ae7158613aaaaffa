// A date, a case number, a registration or a hyphenated word is compared as one word. But it's
// printed in several parts, and an erratum may take back just some of them.
import time { Date }
import ./registration { Registration }
import ./tokens { TokenKind, months }

// The keys of a word's parts, in one of the ways to print it.
pub type Spelling = List<Text>

// One of the ways is the whole word.
pub type Spellings { pub readonly key: Text, pub readonly ways: List<Spelling> }

// `key` is the word's Token.key, and `hyphens` says how many of its letters come before each hyphen
// inside it.
pub fn Spellings.of(key: Str, hyphens: [Size]) -> Spellings {
  ways: List<Spelling> = match TokenKind.of_key(key) {
    :date(date) => of_date(date)
    :case(number) => [number.groups()]
    :lawyer(lawyer) => of_lawyer(lawyer)
    :word | :mark(_) => of_hyphenated(key, hyphens)
  }

  Spellings { key, ways: ways + [cut(key, [])] }
}

pub fn Spellings.first_parts(self) -> List<Text> { @ways.map(parts => parts[0]) }

pub fn Spellings.last_parts(self) -> List<Text> { @ways.map(parts => parts[parts.size - 1]) }

fn of_date(date: Date) -> List<Spelling> {
  (day, month) = (Int(date.day), Int(date.month))
  days: List<Spelling> = [["{day}"], [day.zero_pad(2)], ["{day}", "o"]]
  middles: List<Spelling> = [["{month}"], [month.zero_pad(2)], ["de", months[month - 1], "de"]]
  days.flat_map(first => middles.map(middle => first + middle + ["{date.year}"]))
}

// The state may come before the number or after it, and dots may part its thousands.
fn of_lawyer(lawyer: Registration) -> List<Spelling> {
  (label, region): (Spelling, Spelling) = (["oab"], [lawyer.state_name()])
  groups = lawyer.number.with_commas().split(',').map(group => copy group)
  numbers: List<Spelling> = [["{lawyer.number}"], groups]
  numbers.flat_map(digits => [label + region + digits, label + digits + region])
}

fn of_hyphenated(key: Str, hyphens: [Size]) -> List<Spelling> {
  if hyphens.is_empty() { return [] }
  hyphens.map(at => cut(key, [at])) + [cut(key, hyphens)]
}

fn cut(key: Str, places: [Size]) -> Spelling {
  var parts = Spelling(), start = 0
  for end in places + [key.size] {
    parts.push(key[start..end])
    start = end
  }

  parts
}
