// Measures how strongly a ruling and what an erratum takes back seem to be overlapping stretches of
// one notice.
part of wording

// Each is a score, which is 0 if there's no sign of an overlap. They're compared in this order.
pub data Overlap {
  strongest: Int,  // by whole words or by their parts, whichever finds more
  in_words: Int,   // by whole words that are denied alike, to break ties
}

pub Overlap is Ordered

pub fn Overlap.exists(self) -> Bool { @strongest > 0 }

// What's taken back may begin or end anywhere, even inside a date or after a "não".
pub fn Wording.overlap(self, struck: Wording) -> Overlap {
  in_words = @overlap_in_words(struck)
  in_parts = overlap_in_parts(@spellings(), struck.spellings())
  Overlap { strongest: max(in_words, in_parts), in_words }
}

// A lone word in common counts only where one text could end as the other begins.
fn Wording.overlap_in_words(self, other: Wording) -> Int {
  if @has(other) or other.has(self) { return min(@word_count(), other.word_count()) + 1 }
  divided = other.divided_like(self)
  (mine, theirs) = (@words(), divided.words())
  @fit_in(other).found + Int(mine.last() == theirs.first() or theirs.last() == mine.first())
}

// Only one text is cut into parts at a time, so two dates don't overlap by sharing their year.
fn overlap_in_parts(ruling: [Spellings], struck: [Spellings]) -> Int {
  if ruling.is_empty() or struck.is_empty() { return 0 }
  if struck is [only] and ruling.any(word => word.ways.any(parts => parts.has(only.key))) {
    return 1
  }

  meets = ruling[ruling.size - 1].last_parts().has(struck[0].key)
    or ruling[0].first_parts().has(struck[struck.size - 1].key)
  max(pairs_found(struck, ruling), pairs_found(ruling, struck)) + Int(meets)
}

// How many different pairs of these words are next to each other in some spelling of the text.
fn pairs_found(words: [Spellings], text: [Spellings]) -> Int {
  var wanted = Set<(Text, Text)>()
  for at in 1..words.size { wanted.add((words[at - 1].key, words[at].key)) }
  count = wanted.size
  for at, word in text {
    for parts in word.ways {
      for next in 1..parts.size { _ = wanted.swap_remove((parts[next - 1], parts[next])) }
    }

    following = text.get(at + 1) else break
    for last in word.last_parts() {
      for first in following.first_parts() { _ = wanted.swap_remove((last, first)) }
    }
  }

  count - wanted.size
}

fn Wording.spellings(self) -> List<Spellings> {
  var all = List<Spellings>(), start = 0
  for Word { letters, .. } in @words() {
    hyphens = List
      .filled_by(letters.size, at => Size(at))
      .filter(at => at > 0 and @joints[start + at].is_hyphen())
    all.push(Spellings.of(letters.utf8_lossy(), hyphens))
    start += letters.size
  }

  all
}
