// Measures how much of a ruling's text a notice prints.
import ./plain
import ./tokens { Token, Tokens }

// A text's words, each with a space on both sides. They may include a sealed case's names, so the
// field is private, and nothing here returns any text.
pub type Wording { words: List<u8> }
  claim @words.first() == ' '

pub type Percent = Int where 0 <= it <= 100

// Stands for each letter of a word that was taken out, so that its neighbors don't become a phrase.
const gap: u8 = '|'

pub fn Wording.of_tokens(tokens: [Token]) -> Wording {
  var words: List<u8> = [' '], follows_not = false, stops = 0
  for token in tokens {
    if token.kind is :mark('.' | '?' | '!') { stops += 1 }
    key = token.key() else continue

    // "Não" marks the next word of its sentence, so that "conheço do recurso" isn't found in its
    // own denial. A row of dots ends no sentence.
    if follows_not and stops != 1 { words.push('_') }
    words.extend(key)
    words.push(' ')
    (follows_not, stops) = (key == "nao", 0)
  }

  Wording { words }
}

pub fn Wording.of(text: Str) -> Wording { Wording.of_tokens(Tokens(plain.to_ascii(text)).list()) }

pub fn Wording.is_empty(self) -> Bool { @words.all(byte => byte.is_space()) }

// Whether none of its words has been taken out.
pub fn Wording.is_whole(self) -> Bool { not @words.has(gap) }

pub fn Wording.word_count(self) -> Size { @words.words().count() }

// The first `count` words, and the rest.
pub fn Wording.split_at(self, count: Size) -> (Wording, Wording) {
  claim result.0.words.is_prefix_of(@words) and @words_before(result.0.words.size - 1) == count

  var spaces = 0
  for at, byte in @words {
    if byte != ' ' { continue }
    if spaces == count {
      return (Wording { words: @words[..at + 1] }, Wording { words: @words[at..] })
    }

    spaces += 1
  }

  panic("there are fewer words than that")
}

// Whether all of `phrase` is here, word for word.
pub fn Wording.has(self, phrase: Wording) -> Bool { @words.contains(phrase.words) }

// How strongly two texts seem to be overlapping stretches of one notice, or 0 if they don't. A lone
// word in common counts only where one text could end as the other begins.
pub fn Wording.overlap(self, other: Wording) -> Int {
  if @has(other) or other.has(self) { return min(@word_count(), other.word_count()) + 1 }
  (mine, theirs) = (@words.words(), other.words.words())
  @fit_in(other).found + Int(mine.last() == theirs.first() or theirs.last() == mine.first())
}

// How many words come before the space at this position.
spec fn Wording.words_before(self, at: Int) -> Int {
  if 0 <= at <= @words.size { @words[..at].count(byte => byte == ' ') } else { 0 }
}

// Whether a word-for-word copy of the ruling begins here, which is among the first `limit` words.
spec fn Wording.prints_at(self, ruling: Wording, limit: Size?, at: Int) -> Bool {
  appears_at(@words, ruling.words, at) and if limit is some(count) { @words_before(at) < count }
}

pub spec fn Wording.prints(self, ruling: Wording, limit: Size?) -> Bool {
  any at in 0..@words.size { @prints_at(ruling, limit, at) }
}

// Whether it's the notice, apart from letters that were blanked out.
pub spec fn Wording.is_left_of(self, notice: Wording) -> Bool { is_blanked(@words, notice.words) }

spec fn is_blanked(left: [u8], whole: [u8]) -> Bool {
  left.size == whole.size and every at in 0..left.size {
    left[at] == whole[at] or left[at] == gap and whole[at] != ' '
  }
}

// Whether a word-for-word copy of the ruling shares no word with any copy of the other.
pub spec fn Wording.prints_apart(self, ruling: Wording, limit: Size?, other: Wording) -> Bool {
  opaque

  any start in 0..@words.size {
    @prints_at(ruling, limit, start)
      and every at in start..start + ruling.words.size { not @is_letter_of(other, at) }
  }
}

spec fn Wording.is_letter_of(self, ruling: Wording, at: Int) -> Bool {
  0 <= at < @words.size and @words[at] != ' ' and any start in 0..at + 1 {
    appears_at(@words, ruling.words, start) and at < start + ruling.words.size
  }
}

// Whether every copy that the notice has of the ruling is blanked out here.
pub spec fn Wording.is_rid_of(self, ruling: Wording, notice: Wording) -> Bool {
  every at in 0..@words.size {
    if notice.is_letter_of(ruling, at) { @words[at] == gap }
  }
}

pub proof fn leftovers_print_apart(
  left: Wording,
  notice: Wording,
  ruling: Wording,
  limit: Size?,
  other: Wording,
) {
  require left.is_left_of(notice), ruling.is_whole()
  claim if left.is_rid_of(other, notice) and left.prints(ruling, limit) {
    notice.prints_apart(ruling, limit, other)
  }
}

// How many of a ruling's words were found in a notice.
pub data Fit { found: Size, total: Size } where 0 < total and found <= total

// It's rounded down, so 100 means word for word.
pub fn Fit.percent(self) -> Percent {
  claim (result == 100) == (@found == @total)

  @found * 100 / @total
}

// Orders the rulings that fit one notice. A long ruling beats a short one that it contains only if
// most of the words that it adds are found.
pub fn Fit.score(self) -> Int { @found - (@total - @found) }

// Short of a word-for-word match, a word counts as found if it follows the same word in both texts.
// The first word follows none, so only a word-for-word match finds them all.
pub fn Wording.fit_in(self, notice: Wording) -> Fit {
  require not @is_empty()
  claim result.total == @word_count()
  claim (result.found == result.total) == notice.has(self)

  total = @word_count()
  if notice.has(self) { return Fit { found: total, total } }

  var wanted = @pair_counts(), found = 0
  for pair in notice.pairs() {
    invariant every _, count in wanted { count >= 0 }
    invariant found + wanted.values().sum() == max(total - 1, 0)

    if cross_off(edit wanted, pair) { found += 1 }
  }

  Fit { found, total }
}

// How well it fits a notice's first `count` words.
pub fn Wording.fit_in_first(self, notice: Wording, count: Size) -> Fit {
  require not @is_empty()
  claim result.total == @word_count()
  claim if result.found == result.total { notice.has(self) and notice.prints(self, count) }

  early = notice.split_at(count).0
  prove every at in 0..early.words.size + 1 {
    if appears_at(early.words, @words, at) { notice.prints_at(self, count, at) }
  }

  @fit_in(early)
}

// Whether a ruling that fits a notice begins only after the notice's first `count` words.
pub fn Wording.begins_after(self, notice: Wording, count: Size) -> Bool {
  claim if notice.has(self) and not result { notice.prints(self, count) }

  if notice.words.find_bytes(@words) is some(start) {
    return notice.words[..start].count(byte => byte == ' ') >= count
  }

  (early, late) = notice.split_at(count)
  if @fit_in(early).found >= @fit_in(late).found { return false }

  // Most of a close match is late, and a few of its words may be anywhere by chance. It began early
  // only if words that the late part lacks fill half of some stretch that leads up to that part.
  var wanted = @pair_counts(), balance = 0
  for pair in late.pairs() { _ = cross_off(edit wanted, pair) }
  for pair in reverse notice.pairs().first_items(count) {
    balance += if cross_off(edit wanted, pair) { 1 } else { -1 }
    if balance >= 0 { return false }
  }

  true
}

// What's left of a notice once a ruling has used the words by which it fits, wherever they're
// printed. The others keep their positions.
pub fn Wording.without(self, ruling: Wording, fit: Fit) -> Wording {
  claim result.is_left_of(self)
  claim if fit.found == fit.total { result.is_rid_of(ruling, self) }

  if fit.found == fit.total { @without_copies(ruling) } else { @without_pairs(ruling) }
}

fn Wording.without_copies(self, ruling: Wording) -> Wording {
  claim result.is_left_of(self) and result.is_rid_of(ruling, self)

  var words = copy @words, searched = 0
  while @words[searched..].find_bytes(ruling.words) is some(offset) {
    invariant is_blanked(words, @words)
    invariant every done in 0..searched {
      if appears_at(@words, ruling.words, done) {
        every at in done..done + ruling.words.size { @words[at] == ' ' or words[at] == gap }
      }
    }

    start = searched + offset
    blank_out(edit words, start, start + ruling.words.size)
    searched = start + 1
  }

  Wording { words }
}

fn Wording.without_pairs(self, ruling: Wording) -> Wording {
  claim result.is_left_of(self)

  used = ruling.pair_counts()
  var words = copy @words, start = 1
  for (first, second) in @pairs() {
    next = start + first.size + 1
    if used.has((first, second)) { blank_out(edit words, start, next + second.size) }
    start = next
  }

  Wording { words }
}

fn blank_out(edit words: [u8], start: Size, end: Size) {
  claim every at in 0..words.size {
    words[at] == if start <= at < end and (old words)[at] != ' ' { gap } else { (old words)[at] }
  }

  for at in start..end {
    if words[at] != ' ' { words[at] = gap }
  }
}

type Pair = ([u8], [u8])

fn Wording.pairs(self) -> List<Pair> {
  claim result.size == max(@word_count() - 1, 0)

  words = @words.words().list()
  var pairs = List<Pair>()
  for at in 1..words.size { pairs.push((words[at - 1], words[at])) }
  pairs
}

fn Wording.pair_counts(self) -> Map<Pair, Int> {
  claim every _, count in result { count >= 0 }
  claim result.values().sum() == max(@word_count() - 1, 0)

  var counts = Map<Pair, Int>()
  for done, pair in @pairs() {
    invariant counts.values().sum() == done

    counts.increment(pair)
  }

  counts
}

// Returns false if the pair isn't wanted, or has been found often enough.
fn cross_off(edit wanted: Map<Pair, Int>, pair: Pair) -> Bool {
  edit count = wanted.get(pair) else return false
  if count == 0 { return false }
  count -= 1
  true
}
