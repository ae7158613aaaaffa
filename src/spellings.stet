// A date, a case number, a registration or a hyphenated word is compared as one word. But it's
// printed in several parts, and an erratum may take back just some of them.
import time { Date }
import ./case_number
import ./tokens { months }

// The keys of a word's parts, in one of the ways to print it.
type Spelling = List<Text>

// One of the ways is the whole word.
pub type Spellings { key: Text, ways: List<Spelling> }

const case_marks = ascii_set("-.")

// `hyphens` says how many of the word's letters come before each hyphen inside it.
pub fn Spellings.of(key: Str, hyphens: [Size]) -> Spellings {
  ways: List<Spelling> = if Date.parse(key) is some(date) {
    of_date(date)
  } else if case_number.parse(key) is not none {
    [key.split_in(case_marks).map(group => copy group)]
  } else if key.strip_prefix("OAB/") is some(rest)
      and rest[2..].cut('-').0.to_int() is some(number) {
    of_lawyer(rest[..2], number)
  } else if hyphens.is_empty() {
    []
  } else {
    hyphens.map(at => cut(key, [at])) + [cut(key, hyphens)]
  }

  Spellings { key, ways: ways + [cut(key, [])] }
}

fn Spellings.first_parts(self) -> List<Text> { @ways.map(parts => parts[0]) }

fn Spellings.last_parts(self) -> List<Text> { @ways.map(parts => parts[parts.size - 1]) }

// How strongly what's struck seems to overlap a ruling, or 0 if it doesn't. Only one of them is cut
// into parts at a time, so two dates don't overlap by sharing their year.
pub fn overlap(ruling: [Spellings], struck: [Spellings]) -> Int {
  if ruling.is_empty() or struck.is_empty() { return 0 }
  if struck is [only] and ruling.any(word => word.ways.any(parts => parts.has(only.key))) {
    return 1
  }

  meets = ruling[ruling.size - 1].last_parts().has(struck[0].key)
    or ruling[0].first_parts().has(struck[struck.size - 1].key)
  max(pairs_found(struck, ruling), pairs_found(ruling, struck)) + Int(meets)
}

// How many different pairs of these words are next to each other in some spelling of the text.
fn pairs_found(words: [Spellings], text: [Spellings]) -> Int {
  var wanted = Set<(Text, Text)>()
  for at in 1..words.size { wanted.add((words[at - 1].key, words[at].key)) }
  count = wanted.size
  for at, word in text {
    for parts in word.ways {
      for next in 1..parts.size { _ = wanted.swap_remove((parts[next - 1], parts[next])) }
    }

    following = text.get(at + 1) else break
    for last in word.last_parts() {
      for first in following.first_parts() { _ = wanted.swap_remove((last, first)) }
    }
  }

  count - wanted.size
}

fn of_date(date: Date) -> List<Spelling> {
  (day, month) = (Int(date.day), Int(date.month))
  days: List<Spelling> = [["{day}"], [day.zero_pad(2)], ["{day}", "o"]]
  middles: List<Spelling> = [["{month}"], [month.zero_pad(2)], ["de", months[month - 1], "de"]]
  days.flat_map(first => middles.map(middle => first + middle + ["{date.year}"]))
}

// The state may come before the number or after it, and dots may part its thousands.
fn of_lawyer(state: Str, number: Int) -> List<Spelling> {
  (label, region): (Spelling, Spelling) = (["oab"], [state.lower_ascii()])
  groups = number.with_commas().split(',').map(group => copy group)
  numbers: List<Spelling> = [["{number}"], groups]
  numbers.flat_map(digits => [label + region + digits, label + digits + region])
}

fn cut(key: Str, places: [Size]) -> Spelling {
  var parts = Spelling(), start = 0
  for end in places + [key.size] {
    parts.push(key[start..end])
    start = end
  }

  parts
}
