// Divides ASCII text into words, marks, case numbers, registrations and dates.
import time { Date }
import ./case_number { CaseNumber }
import ./cursor { Cursor }
import ./lower_case
import ./registration { Registration }

pub type TokenKind = word | mark(u8) | case(CaseNumber) | lawyer(Registration) | date(Date)

pub data Token {
  kind: TokenKind,
  text: Str,
  after: Str,  // all the text that follows it
  line: Int,
  starts_line: Bool,
}

pub fn Token.is_capitalized(self) -> Bool { @text.get(0) is some('A'..='Z') }

// Whether it starts a line, and doesn't just carry on a sentence there.
pub fn Token.opens_line(self) -> Bool { @starts_line and not lower_case.begins(@text) }

pub fn Token.without(take self, plain_letters: [Text]) -> Token {
  from self

  :lawyer(lawyer) = @kind else return self
  Token { ..self, kind: :lawyer(lawyer.without(plain_letters)) }
}

// What a token is compared by, however it was written. A mark has no key. TokenKind.of_key has to
// be able to read each one back.
pub fn Token.key(self) -> Text? {
  match @kind {
    :mark(_) => none
    :word => word_key(@text)
    :case(number) => "{number}"
    :lawyer(lawyer) => lawyer.key()
    :date(date) => "{date}"
  }
}

// The kind of the token that has this key. A Wording keeps only its tokens' keys.
pub fn TokenKind.of_key(key: Str) -> TokenKind {
  if lower_case.begins(key) { return :word }  // Most keys do, and only a word's can.
  if Date.parse(key) is some(date) { return :date(date) }
  if case_number.parse(key) is some(number) { return :case(number) }
  if Registration.of_key(key) is some(lawyer) { :lawyer(lawyer) } else { :word }
}

fn word_key(word: Str) -> Text? {
  if not word.has('-') { return word.lower_ascii() }
  word.lower_ascii().bytes.filter(byte => byte.is_letter() or byte.is_digit()).into_text()
}

// How many of a word's letters come before each of its hyphens. That includes one that leads to the
// next word, as in "Procurador-Geral".
pub fn Token.hyphens(self) -> List<Size> {
  var hyphens = List<Size>(), letters = 0, ahead = Cursor(@after)
  if @kind is not :word or not @text[0].is_letter() { return hyphens }
  for byte in @text.bytes {
    if byte == '-' { hyphens.push(letters) }
    if byte.is_letter() { letters += 1 }
  }

  if eat_hyphen(edit ahead) and ahead.is_in_word() { hyphens.push(letters) }
  hyphens
}

pub fn Token.is_one_of(self, words: [Str]) -> Bool {
  @kind is :word and words.any(word => @text.equals_no_case_ascii(word))
}

const closers = ascii_set("\"')]}")

// The position of the full stop that a text ends in. Quotes and brackets may close after it, on its
// line.
pub fn final_stop(text: [Token]) -> Size? {
  for at, token in reverse text {
    :mark(mark) = token.kind else break
    if mark == '.' { return at }
    if token.starts_line or not closers.has(mark) { break }
  }

  none
}

// To look ahead, read from a copy.
pub type Tokens { cursor: Cursor, pub readonly line: Int = 1 }

pub fn Tokens.new(ascii: Str) -> Tokens { Tokens { cursor: Cursor(ascii) } }

pub Tokens is Iterator {
  fn next(edit self) -> Token? {
    gap_start = @cursor.at
    @cursor.skip_spaces()
    breaks = @cursor.since(gap_start).bytes.count(byte => byte == '\n')
    line = @line + breaks

    start = @cursor.at
    kind = try read_kind(edit @cursor)
    text = @cursor.since(start)
    @line = line + text.bytes.count(byte => byte == '\n')
    Token { kind, text, after: @cursor.rest(), line, starts_line: gap_start == 0 or breaks > 0 }
  }
}

pub fn Tokens.peek(self) -> Token? {
  var ahead = self
  ahead.next()
}

// How many bytes have been read.
pub fn Tokens.at(self) -> Size { @cursor.at }

pub fn Tokens.rest(self) -> Str { @cursor.rest() }

pub fn Tokens.text_to(self, end: Tokens) -> Str {
  from self

  @rest()[..end.at() - @at()]
}

// Reads on from so many bytes ahead, even if that's inside a token.
pub fn Tokens.skipping(self, count: Size) -> Tokens {
  var cursor = @cursor
  cursor.advance(count)
  Tokens { cursor, line: @line + cursor.since(@at()).count("\n") }
}

// Reads a token by its runs of letters or digits and its marks, since a form may divide a word such
// as "MONITORIA-PROCESSO". Gives what follows each part, and the part itself if it's a mark.
pub fn Tokens.read_parts(edit self) -> List<(u8?, Tokens)> {
  var parts = List<(u8?, Tokens)>(), ahead = self
  _ = @next()
  while ahead.at() < @at() {
    var part = Cursor(ahead.rest())
    part.skip_spaces()
    mark = if part.is_in_word() { none } else { part.peek() }
    part.advance()
    while part.is_inside_word() { part.advance() }
    ahead = ahead.skipping(part.at)
    parts.push((mark, ahead))
  }

  parts
}

pub fn Tokens.is_at_space(self) -> Bool { @cursor.peek() is some(next) and next.is_space() }

pub fn Tokens.skip_while(edit self, is_skipped: fn(Token) -> Bool) {
  while @peek() is some(token) and is_skipped(token) { _ = @next() }
}

// If the token just read is a word hyphenated across lines, reads on from its last line instead.
pub fn Tokens.from_break_in(self, word: Token) -> Tokens? {
  from self

  if word.line == @line or word.kind is not :word { return none }
  var cursor = @cursor
  cursor.go_back(word.text.size - (try word.text.find_last('\n')))
  Tokens { cursor, line: @line - 1 }
}

fn read_kind(edit cursor: Cursor) -> TokenKind? {
  first = try cursor.peek()
  if first.is_digit() {
    if case_number.read_at(edit cursor) is some(number) { return :case(number) }
    if read_date(edit cursor) is some(date) { return :date(date) }
    _ = cursor.eat_digits()
    return :word
  }

  if first.is_letter() {
    if registration.read_at(edit cursor) is some(lawyer) { return :lawyer(lawyer) }
    skip_word(edit cursor)
    return :word
  }

  cursor.advance()
  :mark(first)
}

// These belong to their verb even if its case differs, as in "CITE-se" and "Cite-Se".
const pronouns = [
  "Se", "se", "me", "lhe", "lhes", "o", "a", "os", "as", "lo", "la", "los", "las", "no", "na",
  "nos", "nas",
]

// Hyphens join, since "cite-se" can't be told from "inti-mação" when a line breaks there.
fn skip_word(edit cursor: Cursor) {
  loop {
    letters = cursor.eat_letters()
    var ahead = cursor
    if not eat_hyphen(edit ahead) { return }

    // A change of case, as in "Vistos-Processo", shows that the hyphen was a dash.
    var after = copy ahead
    next = after.eat_letters()
    first = next.get(0) else return
    changes_case = (first is 'a'..='z') != (letters.bytes.last() is some('a'..='z'))
    if changes_case and not pronouns.has(next) { return }

    var lawyer = copy ahead
    if registration.read_at(edit lawyer) is not none { return }
    cursor = ahead
  }
}

fn eat_hyphen(edit cursor: Cursor) -> Bool {
  if not cursor.eat("-") { return false }
  if cursor.skip_line_break() { cursor.eat("-") }  // The next line may repeat the hyphen.
  true
}

pub const months = [
  "janeiro", "fevereiro", "marco", "abril", "maio", "junho",
  "julho", "agosto", "setembro", "outubro", "novembro", "dezembro",
]

// Reads 05/03/2026 or "5 de março de 2026".
fn read_date(edit cursor: Cursor) -> Date? {
  var ahead = cursor
  day = try ahead.eat_digits().to_int()
  month = try read_month(edit ahead)
  year = ahead.eat_digits()
  if year.size != 4 { return none }
  date = try Date.of(try year.to_int(), month, day)
  cursor = ahead
  date
}

// Reads all that stands between a day and its year.
fn read_month(edit cursor: Cursor) -> Int? {
  cursor.eat("o")  // The first of the month is "1º".
  if cursor.eat("/") {
    cursor.skip_line_break()
    number = cursor.eat_digits().to_int()
    if not cursor.eat("/") { return none }
    cursor.skip_line_break()
    return number
  }

  if next_word(edit cursor) != "de" { return none }
  name = try next_word(edit cursor)
  if next_word(edit cursor) != "de" { return none }
  cursor.skip_spaces()
  months.find(name).map(at => at + 1)
}

fn next_word(edit cursor: Cursor) -> Text? {
  cursor.skip_spaces()
  start = cursor.at
  skip_word(edit cursor)
  word_key(cursor.since(start))
}
