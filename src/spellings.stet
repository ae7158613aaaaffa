// A date, a case number, a registration or a hyphenated word is compared as one word. But it's
// printed in several parts, and an erratum may take back just some of them.
import time { Date }
import ./registration { Registration }
import ./tokens { TokenKind, months }

// The keys of a word's parts, in one of the ways to print it.
type Spelling = List<Text>

// One of the ways is the whole word.
pub type Spellings { key: Text, ways: List<Spelling> }

// `key` is the word's Token.key, and `hyphens` says how many of its letters come before each hyphen
// inside it.
pub fn Spellings.of(key: Str, hyphens: [Size]) -> Spellings {
  ways: List<Spelling> = match TokenKind.of_key(key) {
    :date(date) => of_date(date)
    :case(number) => [number.groups()]
    :lawyer(lawyer) => of_lawyer(lawyer)
    :word | :mark(_) => of_hyphenated(key, hyphens)
  }

  Spellings { key, ways: ways + [cut(key, [])] }
}

fn Spellings.first_parts(self) -> List<Text> { @ways.map(parts => parts[0]) }

fn Spellings.last_parts(self) -> List<Text> { @ways.map(parts => parts[parts.size - 1]) }

// How strongly what's struck seems to overlap a ruling, or 0 if it doesn't. Only one of them is cut
// into parts at a time, so two dates don't overlap by sharing their year.
pub fn overlap(ruling: [Spellings], struck: [Spellings]) -> Int {
  if ruling.is_empty() or struck.is_empty() { return 0 }
  if struck is [only] and ruling.any(word => word.ways.any(parts => parts.has(only.key))) {
    return 1
  }

  meets = ruling[ruling.size - 1].last_parts().has(struck[0].key)
    or ruling[0].first_parts().has(struck[struck.size - 1].key)
  max(pairs_found(struck, ruling), pairs_found(ruling, struck)) + Int(meets)
}

// How many different pairs of these words are next to each other in some spelling of the text.
fn pairs_found(words: [Spellings], text: [Spellings]) -> Int {
  var wanted = Set<(Text, Text)>()
  for at in 1..words.size { wanted.add((words[at - 1].key, words[at].key)) }
  count = wanted.size
  for at, word in text {
    for parts in word.ways {
      for next in 1..parts.size { _ = wanted.swap_remove((parts[next - 1], parts[next])) }
    }

    following = text.get(at + 1) else break
    for last in word.last_parts() {
      for first in following.first_parts() { _ = wanted.swap_remove((last, first)) }
    }
  }

  count - wanted.size
}

fn of_date(date: Date) -> List<Spelling> {
  (day, month) = (Int(date.day), Int(date.month))
  days: List<Spelling> = [["{day}"], [day.zero_pad(2)], ["{day}", "o"]]
  middles: List<Spelling> = [["{month}"], [month.zero_pad(2)], ["de", months[month - 1], "de"]]
  days.flat_map(first => middles.map(middle => first + middle + ["{date.year}"]))
}

// The state may come before the number or after it, and dots may part its thousands.
fn of_lawyer(lawyer: Registration) -> List<Spelling> {
  (label, region): (Spelling, Spelling) = (["oab"], [lawyer.state_name()])
  groups = lawyer.number.with_commas().split(',').map(group => copy group)
  numbers: List<Spelling> = [["{lawyer.number}"], groups]
  numbers.flat_map(digits => [label + region + digits, label + digits + region])
}

fn of_hyphenated(key: Str, hyphens: [Size]) -> List<Spelling> {
  if hyphens.is_empty() { return [] }
  hyphens.map(at => cut(key, [at])) + [cut(key, hyphens)]
}

fn cut(key: Str, places: [Size]) -> Spelling {
  var parts = Spelling(), start = 0
  for end in places + [key.size] {
    parts.push(key[start..end])
    start = end
  }

  parts
}
