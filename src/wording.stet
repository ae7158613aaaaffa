// Measures how much of a ruling's text a notice prints.
import ./plain
import ./tokens { Token, Tokens }

// A text's words, each with a space on both sides. They may include a sealed case's names, so the
// field is private, and nothing here returns any text.
pub type Wording { words: List<u8> }

pub type Percent = Int where 0 <= it <= 100

// Stands for each letter of a word that was taken out, so that its neighbors don't become a phrase.
const gap: u8 = '|'

pub fn Wording.of_tokens(tokens: [Token]) -> Wording {
  var words: List<u8> = [' ']
  for token in tokens {
    key = token.key() else continue

    // "Não" joins the next word, so that "conheço do recurso" isn't found in its own denial.
    words.extend(key)
    words.push(if key == "nao" { '_' } else { ' ' })
  }

  if words.ends_with("_") { words.push(' ') }
  Wording { words }
}

pub fn Wording.of(text: Str) -> Wording { Wording.of_tokens(Tokens(plain.to_ascii(text)).list()) }

pub fn Wording.is_empty(self) -> Bool { @words.size <= 1 }

pub fn Wording.word_count(self) -> Size { @words.words().count() }

// The first `count` words, and the rest.
pub fn Wording.split_at(self, count: Size) -> (Wording, Wording) {
  var spaces = 0
  for at, byte in @words {
    if byte != ' ' { continue }
    if spaces == count {
      return (Wording { words: @words[..at + 1] }, Wording { words: @words[at..] })
    }

    spaces += 1
  }

  panic("there are fewer words than that")
}

// Whether all of `phrase` is here, word for word.
pub fn Wording.has(self, phrase: Wording) -> Bool { @words.contains(phrase.words) }

// How many of a ruling's words were found in a notice.
pub data Fit { found: Size, total: Size } where 0 < total and found <= total

// It's rounded down, so 100 means word for word.
pub fn Fit.percent(self) -> Percent { @found * 100 / @total }

// Orders the rulings that fit one notice. A long ruling beats a short one that it contains, unless
// most of the words that it adds are missing.
pub fn Fit.score(self) -> Int { @found - (@total - @found) }

// Short of a word-for-word match, a word counts as found if it follows the same word in both texts.
// The first word follows none, so only a word-for-word match finds them all.
pub fn Wording.fit_in(self, notice: Wording) -> Fit {
  require not @is_empty()

  total = @word_count()
  if notice.has(self) { return Fit { found: total, total } }

  var wanted = @pair_counts(), found = 0
  for pair in notice.pairs() {
    if cross_off(edit wanted, pair) { found += 1 }
  }

  Fit { found, total }
}

// Whether a ruling that fits a notice begins only after the notice's first `count` words.
pub fn Wording.begins_after(self, notice: Wording, count: Size) -> Bool {
  if notice.words.find_bytes(@words) is some(start) {
    return notice.words[..start].count(byte => byte == ' ') >= count
  }

  (early, late) = notice.split_at(count)
  if @fit_in(early).found >= @fit_in(late).found { return false }

  // Most of a close match is late, and a few of its words may be anywhere by chance. It began early
  // only if words that the late part lacks fill half of some stretch that leads up to that part.
  var wanted = @pair_counts(), balance = 0
  for pair in late.pairs() { _ = cross_off(edit wanted, pair) }
  for pair in reverse notice.pairs().first_items(count) {
    balance += if cross_off(edit wanted, pair) { 1 } else { -1 }
    if balance >= 0 { return false }
  }

  true
}

// What's left of a notice once a ruling has used the words by which it fits, wherever they're
// printed. The others keep their positions.
pub fn Wording.without(self, ruling: Wording, fit: Fit) -> Wording {
  if fit.found == fit.total { @without_copies(ruling) } else { @without_pairs(ruling) }
}

fn Wording.without_copies(self, ruling: Wording) -> Wording {
  var words = copy @words, searched = 0
  while @words[searched..].find_bytes(ruling.words) is some(offset) {
    start = searched + offset
    blank_out(edit words, start, start + ruling.words.size)
    searched = start + 1
  }

  Wording { words }
}

fn Wording.without_pairs(self, ruling: Wording) -> Wording {
  used = ruling.pair_counts()
  var words = copy @words, start = 1
  for (first, second) in @pairs() {
    next = start + first.size + 1
    if used.has((first, second)) { blank_out(edit words, start, next + second.size) }
    start = next
  }

  Wording { words }
}

fn blank_out(edit words: [u8], start: Size, end: Size) {
  for at in start..end {
    if words[at] != ' ' { words[at] = gap }
  }
}

type Pair = ([u8], [u8])

fn Wording.pairs(self) -> List<Pair> {
  words = @words.words().list()
  var pairs = List<Pair>()
  for at in 1..words.size { pairs.push((words[at - 1], words[at])) }
  pairs
}

fn Wording.pair_counts(self) -> Map<Pair, Int> {
  var counts = Map<Pair, Int>()
  for pair in @pairs() { counts.increment(pair) }
  counts
}

// Returns false if the pair isn't wanted, or has been found often enough.
fn cross_off(edit wanted: Map<Pair, Int>, pair: Pair) -> Bool {
  edit count = wanted.get(pair) else return false
  if count == 0 { return false }
  count -= 1
  true
}
