// Measures how much of a ruling's text a notice prints.
part overlap

import ./joint { Joint, between_words, inside_word }
import ./plain
import ./sentence { Ending }
import ./spellings { Spellings }
import ./tokens { Token, Tokens }

// The letters of a text's words, with a joint before each letter and after the last. They may
// include a sealed case's names, so the fields are private, and nothing here returns any text.
pub type Wording { letters: List<u8>, joints: List<Joint>, ending: Ending = :open }
  claim @joints.size == @letters.size + 1

pub type Percent = Int where 0 <= it <= 100

// Stands for each letter of a word that was taken out, so that its neighbors don't become a phrase.
const gap: u8 = '|'

pub fn Wording.of_tokens(tokens: [Token]) -> Wording {
  var letters = List<u8>(), joints: List<Joint> = [between_words], follows_not = false, stops = 0
  size = tokens.sum(token => token.text.size)
  letters.reserve(size)
  joints.reserve(size)
  for token in tokens {
    if token.kind is :mark('.' | '?' | '!') { stops += 1 }
    key = token.key() else continue
    start = letters.size
    if follows_not and stops != 1 { joints[start].deny() }  // A row of dots ends no sentence.
    letters.extend(key)
    joints.grow_by(key.size, inside_word)
    joints[letters.size] = Joint.after(token)
    for offset in token.hyphens() { joints[start + offset].hyphenate() }
    (follows_not, stops) = (key == "nao", 0)
  }

  Wording { letters, joints, ending: sentence.ending_of(tokens) }
}

pub fn Wording.of(text: Str, plain_letters: [Text] = []) -> Wording {
  Wording.of_tokens(Tokens(plain.to_ascii(text)).map(token => token.without(plain_letters)))
}

pub fn Wording.is_empty(self) -> Bool { @letters.is_empty() }

// Whether none of its words has been taken out.
pub fn Wording.is_whole(self) -> Bool { not @letters.has(gap) }

pub fn Wording.word_count(self) -> Size { @words_before(@letters.size) }

// How many words begin before the letter at this position.
fn Wording.words_before(self, at: Size) -> Size {
  @joints[..at].count(joint => joint.parts_words())
}

// The first `count` words, and the rest.
pub fn Wording.split_at(self, count: Size) -> (Wording, Wording) {
  claim result.0.letters.is_prefix_of(@letters) and result.0.joints.is_prefix_of(@joints)
  claim @words_before(result.0.letters.size) == count

  var words = 0
  for at, joint in @joints {
    if not joint.parts_words() { continue }
    if words == count {
      return (
        Wording { letters: @letters[..at], joints: @joints[..at + 1] },
        Wording { letters: @letters[at..], joints: @joints[at..], ending: @ending },
      )
    }

    words += 1
  }

  panic("there are fewer words than that")
}

// Whether all of `phrase` is here, word for word.
pub fn Wording.has(self, phrase: Wording) -> Bool { @find(phrase, 0) is not none }

// How many word-for-word copies of `phrase` lie within the first `limit` words.
pub fn Wording.copies_of(self, phrase: Wording, limit: Size? = none) -> Int {
  if limit is some(count) { return @split_at(count).0.copies_of(phrase) }
  var copies = 0, searched = 0
  while @find(phrase, searched) is some(start) { (copies, searched) = (copies + 1, start + 1) }
  copies
}

// Where the first word-for-word copy of `phrase` begins, from `start` on.
fn Wording.find(self, phrase: Wording, start: Size) -> Size? {
  claim never panics
  claim terminates
  claim if result is some(at) { start <= at and @has_at(phrase, at) }
  claim every at in start..@letters.size + 1 {
    if @has_at(phrase, at) { result is some(first) and first <= at }
  }

  size = phrase.letters.size
  var searched = start
  while searched <= @letters.size {
    at = searched + try @letters[searched..].find_bytes(phrase.letters)
    joints = @joints[at..at + size + 1]
    if joints[0].reads_as(between_words)
        and joints[size].parts_words()
        and every inner in 1..size { joints[inner].reads_as(phrase.joints[inner]) } {
      return at
    }

    searched = at + 1
  }

  none
}

// Whether the phrase's letters begin here, as whole words that are divided and denied as its are.
spec fn Wording.has_at(self, phrase: Wording, at: Int) -> Bool {
  appears_at(@letters, phrase.letters, at)
    and @joints[at].parts_words()
    and not @joints[at].denies()
    and @joints[at + phrase.letters.size].parts_words()
    and every inner in 1..phrase.letters.size { @joints[at + inner].reads_as(phrase.joints[inner]) }
}

// Whether a word-for-word copy of the ruling begins here, which is among the first `limit` words.
spec fn Wording.has_early_at(self, ruling: Wording, limit: Size?, at: Int) -> Bool {
  @has_at(ruling, at) and if limit is some(count) { @words_before(at) < count }
}

spec fn Wording.has_early(self, ruling: Wording, limit: Size) -> Bool {
  any at in 0..@joints.size { @has_early_at(ruling, limit, at) }
}

// Whether such a copy begins here, and doesn't go straight on past the ruling's full stop.
spec fn Wording.prints_at(self, ruling: Wording, limit: Size?, at: Int) -> Bool {
  @has_early_at(ruling, limit, at) and not @joints[at + ruling.letters.size].overruns(ruling.ending)
}

pub spec fn Wording.prints(self, ruling: Wording, limit: Size?) -> Bool {
  any at in 0..@joints.size { @prints_at(ruling, limit, at) }
}

// Whether each copy of the ruling that begins among the first `limit` words goes straight on past
// the ruling's full stop.
pub fn Wording.overruns(self, ruling: Wording, limit: Size?) -> Bool {
  claim result == not @prints(ruling, limit)

  var searched = 0
  while @find(ruling, searched) is some(start) {
    invariant every at in 0..searched { not @prints_at(ruling, limit, at) }

    if not @joints[start + ruling.letters.size].overruns(ruling.ending) {
      return limit is some(count) and @words_before(start) >= count
    }

    searched = start + 1
  }

  true
}

// Whether it's the notice, apart from letters that were blanked out.
pub spec fn Wording.is_left_of(self, notice: Wording) -> Bool {
  is_blanked(@letters, notice.letters) and @joints == notice.joints
}

spec fn is_blanked(left: [u8], whole: [u8]) -> Bool {
  left.size == whole.size and every at in 0..left.size { left[at] == whole[at] or left[at] == gap }
}

// Whether a word-for-word copy of the ruling shares no word with any copy of the other.
pub spec fn Wording.prints_apart(self, ruling: Wording, limit: Size?, other: Wording) -> Bool {
  opaque

  any start in 0..@joints.size {
    @prints_at(ruling, limit, start)
      and every at in start..start + ruling.letters.size { not @is_letter_of(other, at) }
  }
}

spec fn Wording.is_letter_of(self, ruling: Wording, at: Int) -> Bool {
  any start in 0..at + 1 { @has_at(ruling, start) and at < start + ruling.letters.size }
}

// Whether every copy that the notice has of the ruling is blanked out here.
pub spec fn Wording.is_rid_of(self, ruling: Wording, notice: Wording) -> Bool {
  every at in 0..@letters.size {
    if notice.is_letter_of(ruling, at) { @letters[at] == gap }
  }
}

pub proof fn leftovers_print_apart(
  left: Wording,
  notice: Wording,
  ruling: Wording,
  limit: Size?,
  other: Wording,
) {
  require left.is_left_of(notice), ruling.is_whole()
  claim if left.is_rid_of(other, notice) and left.prints(ruling, limit) {
    notice.prints_apart(ruling, limit, other)
  }
}

// How many of a ruling's words were found in a notice.
pub data Fit { found: Size, total: Size } where 0 < total and found <= total

// It's rounded down, so 100 means word for word.
pub fn Fit.percent(self) -> Percent {
  claim (result == 100) == (@found == @total)

  @found * 100 / @total
}

// Orders the rulings that fit one notice. A long ruling beats a short one that it contains only if
// most of the words that it adds are found.
pub fn Fit.score(self) -> Int { @found - (@total - @found) }

// Short of a word-for-word match, a word counts as found if it follows the same word in both texts.
// The first word follows none, so only a word-for-word match finds them all.
pub fn Wording.fit_in(self, notice: Wording) -> Fit {
  require not @is_empty()
  claim result.total == @word_count()
  claim (result.found == result.total) == notice.has(self)

  total = @word_count()
  if notice.has(self) { return Fit { found: total, total } }

  var wanted = @pair_counts(), found = 0
  divided = notice.divided_like(self)
  for pair in divided.pairs() {
    invariant every _, count in wanted { count >= 0 }
    invariant found + wanted.values().sum() == max(total - 1, 0)

    if cross_off(edit wanted, pair) { found += 1 }
  }

  Fit { found, total }
}

// How well it fits a notice's first `count` words.
pub fn Wording.fit_in_first(self, notice: Wording, count: Size) -> Fit {
  require not @is_empty()
  claim result.total == @word_count()
  claim if result.found == result.total { notice.has(self) and notice.has_early(self, count) }

  early = notice.split_at(count).0
  @fit_in(early)
}

// Whether a ruling that fits a notice begins only after the notice's first `count` words.
pub fn Wording.begins_after(self, notice: Wording, count: Size) -> Bool {
  claim if notice.has(self) { result != notice.has_early(self, count) }

  if notice.find(self, 0) is some(start) { return notice.words_before(start) >= count }

  (early, late) = notice.split_at(count)
  if @fit_in(early).found >= @fit_in(late).found { return false }

  // Most of a close match is late, and a few of its words may be anywhere by chance. It began early
  // only if words that the late part lacks fill half of some stretch that leads up to that part.
  var wanted = @pair_counts(), balance = 0
  divided = notice.divided_like(self)
  pairs = divided.pairs()
  early_pairs = pairs.first_items(divided.words_before(early.letters.size))
  for pair in pairs[early_pairs.size..] { _ = cross_off(edit wanted, pair) }
  for pair in reverse early_pairs {
    balance += if cross_off(edit wanted, pair) { 1 } else { -1 }
    if balance >= 0 { return false }
  }

  true
}

// What's left of a notice once a ruling has used the words by which it fits, wherever they're
// printed. The others keep their positions.
pub fn Wording.without(take self, ruling: Wording, fit: Fit) -> Wording {
  claim result.is_left_of(self)
  claim if fit.found == fit.total { result.is_rid_of(ruling, self) }

  if fit.found == fit.total { @without_copies(ruling) } else { @without_pairs(ruling) }
}

pub fn Wording.without_copies(take self, ruling: Wording) -> Wording {
  claim result.is_left_of(self) and result.is_rid_of(ruling, self)

  var letters = copy @letters, searched = 0
  while @find(ruling, searched) is some(start) {
    invariant every done in 0..searched {
      if @has_at(ruling, done) {
        every at in done..done + ruling.letters.size { letters[at] == gap }
      }
    }

    letters[start..start + ruling.letters.size].fill(gap)
    searched = start + 1
  }

  Wording { ..self, letters }
}

fn Wording.without_pairs(take self, ruling: Wording) -> Wording {
  claim result.is_left_of(self)

  used = ruling.pair_counts()
  divided = @divided_like(ruling)
  var letters = copy @letters, start = 0
  for (first, second) in divided.pairs() {
    next = start + first.letters.size
    if used.has((first, second)) { letters[start..next + second.letters.size].fill(gap) }
    start = next
  }

  Wording { ..self, letters }
}

// The hyphenated words of some texts, each with its inner joints. It's parted wherever one of those
// texts parts it.
pub type Compounds { joints: Map<List<u8>, List<Joint>> }

pub fn Compounds.new() -> Compounds { Compounds { joints: Map() } }

pub fn Compounds.add(edit self, text: Wording) {
  for (start, end) in text.compound_spans() {
    inner = text.joints[start + 1..end]
    edit known = @joints.get_or_insert(text.letters[start..end], inner)
    for at, joint in inner { known[at].merge(joint) }
  }
}

// The same text, but where it hyphenates one of these words, its own capitals don't divide it.
pub fn Wording.divided_by(take self, compounds: Compounds) -> Wording {
  if compounds.joints.is_empty() { return self }
  var joints = copy @joints
  for (start, end) in @compound_spans() {
    inner = compounds.joints.get(@letters[start..end]) else continue
    for at, joint in inner { joints[start + 1 + at] = joint }
  }

  Wording { ..self, joints }
}

fn Wording.divided_like(self, ruling: Wording) -> Wording {
  var compounds = Compounds()
  compounds.add(ruling)
  @divided_by(compounds)
}

// Where each hyphenated word starts and ends.
fn Wording.compound_spans(self) -> List<(Size, Size)> {
  var spans = List<(Size, Size)>(), start = 0
  if not has_hyphen(@joints) { return spans }
  for end in 1..@joints.size {
    joint = @joints[end]
    if end < @letters.size and (joint.is_hyphen() or not joint.parts_words()) { continue }
    if has_hyphen(@joints[start + 1..end]) { spans.push((start, end)) }
    start = end
  }

  spans
}

fn has_hyphen(joints: [Joint]) -> Bool { joints.any(joint => joint.is_hyphen()) }

data Word { letters: [u8], is_denied: Bool }

fn Wording.words(self) -> List<Word> {
  claim result.size == @word_count()

  // Close matches spend much of their time here, so the loop over the letters has no branch.
  var starts = List.filled(@word_count() + 1, Size(0)), count = 0
  for at, joint in @joints {
    starts[count] = at
    count += Int(joint.parts_words())
  }

  List.filled_by(starts.size - 1, at => Word {
    letters: @letters[starts[at]..starts[at + 1]],
    is_denied: @joints[starts[at]].denies(),
  })
}

type Pair = (Word, Word)

fn Wording.pairs(self) -> List<Pair> {
  claim result.size == max(@word_count() - 1, 0)

  words = @words()
  List.filled_by(max(words.size - 1, 0), at => (words[at], words[at + 1]))
}

fn Wording.pair_counts(self) -> Map<Pair, Int> {
  claim every _, count in result { count >= 0 }
  claim result.values().sum() == max(@word_count() - 1, 0)

  var counts = Map<Pair, Int>()
  for done, pair in @pairs() {
    invariant counts.values().sum() == done

    counts.increment(pair)
  }

  counts
}

// Returns false if the pair isn't wanted, or has been found often enough.
fn cross_off(edit wanted: Map<Pair, Int>, pair: Pair) -> Bool {
  edit count = wanted.get(pair) else return false
  if count == 0 { return false }
  count -= 1
  true
}
