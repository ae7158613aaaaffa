// Measures how much of a ruling's text a notice prints.
import ./plain
import ./tokens { Token, Tokens }

// A text's words, each with a space on both sides. They may include a sealed case's names, so the
// field is private, and nothing here returns any text.
pub type Wording { words: Text }

pub type Percent = Int where 0 <= it <= 100

// Stands where words were taken out, so that their neighbors don't become a phrase.
const gap = "|"

pub fn Wording.of_tokens(tokens: [Token]) -> Wording {
  var words = " "
  for token in tokens {
    key = token.key() else continue

    // "Não" joins the next word, so that "conheço do recurso" isn't found in its own denial.
    words.add(key)
    words.push(if key == "nao" { '_' } else { ' ' })
  }

  if words.ends_with("_") { words.push(' ') }
  Wording { words }
}

pub fn Wording.of(text: Str) -> Wording { Wording.of_tokens(Tokens(plain.to_ascii(text)).list()) }

pub fn Wording.is_empty(self) -> Bool { @words.is_blank() }

pub fn Wording.word_count(self) -> Size { @words.words().count() }

// The first `count` words, and the rest.
pub fn Wording.split_at(self, count: Size) -> (Wording, Wording) {
  words = @words.words().list()
  (Wording.of_words(words[..count]), Wording.of_words(words[count..]))
}

fn Wording.of_words(words: [Str]) -> Wording { Wording { words: " {words.join(" ")} " } }

// Whether all of `phrase` is here, word for word.
pub fn Wording.has(self, phrase: Wording) -> Bool { @words.contains(phrase.words) }

// How many of a ruling's words were found in a notice.
pub data Fit { found: Size, total: Size } where 0 < total and found <= total

// It's rounded down, so 100 means word for word.
pub fn Fit.percent(self) -> Percent { @found * 100 / @total }

// Orders the rulings that fit one notice. A long ruling beats a short one that it contains, unless
// most of the words that it adds are missing.
pub fn Fit.score(self) -> Int { @found - (@total - @found) }

// Short of a word-for-word match, a word counts as found if it follows the same word in both texts.
// The first word follows none, so only a word-for-word match finds them all.
pub fn Wording.fit_in(self, notice: Wording) -> Fit {
  require not @is_empty()

  total = @word_count()
  if notice.has(self) { return Fit { found: total, total } }

  var wanted = @pair_counts(), found = 0
  for pair in notice.pairs() {
    if cross_off(edit wanted, pair) { found += 1 }
  }

  Fit { found, total }
}

// Whether a ruling that fits a notice begins only after the notice's first `count` words.
pub fn Wording.begins_after(self, notice: Wording, count: Size) -> Bool {
  if notice.words.bytes.find_bytes(@words) is some(start) {
    return notice.words[..start].count(" ") >= count
  }

  (early, late) = notice.split_at(count)
  if @fit_in(early).found >= @fit_in(late).found { return false }

  // Most of a close match is late, and a few of its words may be anywhere by chance. It began early
  // only if words that the late part lacks fill half of some stretch that leads up to that part.
  var wanted = @pair_counts(), balance = 0
  for pair in late.pairs() { _ = cross_off(edit wanted, pair) }
  for pair in reverse notice.pairs().first_items(count) {
    balance += if cross_off(edit wanted, pair) { 1 } else { -1 }
    if balance >= 0 { return false }
  }

  true
}

// What's left of a notice once a ruling has used the words by which it fits. The others keep their
// positions.
pub fn Wording.without(self, ruling: Wording, fit: Fit) -> Wording {
  if fit.found == fit.total {
    return Wording { words: @words.replace_first(ruling.words, " {gap}".repeat(fit.total) + " ") }
  }

  used = ruling.pair_counts()
  var words = @words.words().list()
  for at, pair in @pairs() {
    if used.has(pair) { (words[at], words[at + 1]) = (gap, gap) }
  }

  Wording.of_words(words)
}

fn Wording.pairs(self) -> List<(Str, Str)> {
  words = @words.words().list()
  var pairs = List<(Str, Str)>()
  for at in 1..words.size { pairs.push((words[at - 1], words[at])) }
  pairs
}

fn Wording.pair_counts(self) -> Map<(Str, Str), Int> {
  var counts = Map<(Str, Str), Int>()
  for pair in @pairs() { counts.increment(pair) }
  counts
}

// Returns false if the pair isn't wanted, or has been found often enough.
fn cross_off(edit wanted: Map<(Str, Str), Int>, pair: (Str, Str)) -> Bool {
  edit count = wanted.get(pair) else return false
  if count == 0 { return false }
  count -= 1
  true
}
