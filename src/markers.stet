// Recognizes the titles and notes that mark a notice as a correction.
import ./line_ends { ends_in_mid_sentence }
import ./phrases { Phrases }
import ./plain
import ./rules { Rules }
import ./tokens { Token, Tokens, final_stop }

// What may follow a title, as in "Retificação da publicação de 03/03/2026". Other words make
// it a subject, such as "Retificação de Registro Civil".
const title_words = [
  "incorrecao", "erro", "material", "publicacao", "edicao", "intimacao", "despacho", "decisao",
  "sentenca", "acordao", "disponibilizada", "disponibilizado", "publicada", "publicado",
]

// These may be in a title too, but can't end one.
const prepositions = ["da", "de", "do", "em", "por"]

fn can_be_in_title(token: Token) -> Bool {
  token.kind is :date(_) or token.is_one_of(title_words) or token.is_one_of(prepositions)
}

pub type Markers { titles: Phrases, notes: Phrases }

pub fn Markers.of(rules: Rules) -> Markers {
  Markers {
    titles: Phrases.of(rules.correction_titles.map(title => without_breaks(title))),
    notes: Phrases.of(rules.correction_notes),
  }
}

const breaks = ascii_set("-:.()*=[]| ")

// The marks that end any title, or a bracket around all of it, only set it off.
fn without_breaks(title: Str) -> Text {
  ascii = plain.to_ascii(title)
  bare = ascii.trim_start().trim_end_chars(breaks)
  if bare.has(')') { bare } else { bare.trim_prefix("(") }
}

// Reads a title and the marks that set it off. Returns its tokens after the title's own phrase.
pub fn Markers.read_title(self, edit tokens: Tokens, is_one_line: Bool = false) -> List<Token>? {
  from tokens

  for end in @titles.capitalized_ends(copy tokens) {
    var ahead = end
    rest = read_rest_of_title(edit ahead, is_one_line) else continue
    tokens = ahead
    return rest
  }

  none
}

fn read_rest_of_title(edit ahead: Tokens, is_one_line: Bool) -> List<Token>? {
  from ahead

  var rest = List<Token>()
  while ahead.peek() is some(next) and can_be_in_title(next) {
    if is_one_line and next.starts_line and not next.is_one_of(prepositions) { break }
    rest.push(next)
    _ = ahead.next()
  }

  if rest.last() is some(last) and last.is_one_of(prepositions) { return none }
  if ahead.peek() is some(next) and not is_break(next) and not next.opens_line() { return none }
  ahead.skip_while(token => {
    if token.starts_line { is_punctuation(token) and not is_one_line } else { is_break(token) }
  })

  rest
}

pub fn Markers.starts_with_title(self, start: Tokens) -> Bool {
  [false, true].any(is_one_line => {
    var ahead = copy start
    @read_title(edit ahead, is_one_line) is not none
  })
}

const brackets = ascii_set("()[]\{}")

// Reads a line such as "REPUBLICADO POR INCORREÇÃO", which is a title if a heading comes next.
// Returns its tokens after the note's own phrase.
pub fn Markers.read_note_line(self, edit tokens: Tokens) -> List<Token>? {
  from tokens

  line = tokens.rest().trim_start().cut('\n').0
  if not is_in_capitals(line) or line.bytes.find_in(brackets) is not none { return none }
  ends = @notes.ends(Tokens(line.trim_end().trim_suffix(":")))
  words = (copy (try ends.first())).list()
  if final_stop(Tokens(line).list()) is not none or ends_in_mid_sentence(words) { return none }
  tokens = tokens.skipping(tokens.rest().size - tokens.rest().trim_start().size + line.size)

  // The line may really be another notice's, whose lawyers or ruling mustn't complete the one
  // below.
  end = words.find_where(token => token.kind is :case(_)).map(at => at + 1) else words.size
  words[..end].filter(token => token.kind is not :lawyer(_))
}

// In ASCII, "1º", "2ª" and "Nº" end in a lower-case letter.
fn is_in_capitals(line: Str) -> Bool {
  var previous: u8 = ' '
  for byte in line.bytes {
    is_raised = byte is 'o' | 'a' and previous is '0'..='9' | 'N' | '.'
    if byte is 'a'..='z' and not is_raised { return false }
    previous = byte
  }

  true
}

// Whether a line may be a correction's title for a heading below it.
pub fn Markers.may_lead_to_heading(self, start: Tokens) -> Bool {
  var ahead = copy start
  @starts_with_title(start) or @read_note_line(edit ahead) is not none
}

fn is_break(token: Token) -> Bool { is_punctuation(token) or is_frame(token) }

fn is_punctuation(token: Token) -> Bool { token.kind is :mark('-' | ':' | '.' | '(' | ')') }

const frame = ascii_set("-*=[]| ")

fn is_frame(token: Token) -> Bool { token.kind is :mark(mark) and frame.has(mark) }

// The title in a line such as "*** ERRATA ***" or "ERRATA-".
pub fn Markers.framed_title(self, line: Str) -> Str? {
  from line

  if not frame.has(try line.trim().bytes.last()) { return none }
  title = line.trim().trim_chars(frame)
  var tokens = Tokens(title)
  if @read_title(edit tokens) is not none and tokens.peek() is none { title } else { none }
}

// Whether a title or a note begins here, inside a notice. In the middle of a sentence, the same
// words are the ruling's own. `tokens` begins with `next`.
pub fn Markers.begin_at(self, next: Token, tokens: Tokens, above: [Token]) -> Bool {
  if above.last() is some(previous) and not is_break(previous) {
    follows_stop = next.kind is :word and tokens.is_at_space() and final_stop(above) is not none
    if not follows_stop and not next.opens_line() { return false }
  }

  var ahead = copy tokens
  @notes.is_at(tokens) or @read_title(edit ahead) is not none
}

// Whether the title or note that begins here is about the text above, and so can't be part of the
// next section's title. That includes "(Republicação)" just after the lawyers, but not a title with
// a line to itself.
pub fn Markers.is_note(self, tokens: Tokens, follows_lawyers: Bool) -> Bool {
  if @notes.is_at(tokens) { return true }
  var ahead = copy tokens
  first = tokens.peek() else return false
  if not follows_lawyers or @read_title(edit ahead) is none { return false }
  not first.starts_line or ahead.peek()?.line == first.line
}
