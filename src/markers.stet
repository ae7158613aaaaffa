// Recognizes the titles and notes that mark a notice as a correction. Each place has its own
// question: before a heading, inside a notice's text, and on a framed line of a page.
import ./lawyer_lists { ends_with_lawyers }
import ./line_ends { ends_in_mid_sentence }
import ./phrases { Phrases }
import ./plain
import ./rules { Rules }
import ./tokens { Token, Tokens, final_stop }

// Either kind of mark sets a title off from the text beside it.
const punctuation = ascii_set("-:.()")
const frame = ascii_set("-*=[]| ")
const breaks = ascii_set_where(mark => punctuation.has(mark) or frame.has(mark))

fn is_mark_in(token: Token, marks: AsciiSet) -> Bool {
  token.kind is :mark(mark) and marks.has(mark)
}

pub type Markers { titles: Phrases, notes: Phrases }

pub fn Markers.of(rules: Rules) -> Markers {
  Markers {
    titles: Phrases.of(rules.correction_titles.map(title => without_breaks(title))),
    notes: Phrases.of(rules.correction_notes),
  }
}

// The marks that end any title, or a bracket around all of it, only set it off.
fn without_breaks(title: Str) -> Text {
  ascii = plain.to_ascii(title)
  bare = ascii.trim_start().trim_end_chars(breaks)
  if bare.has(')') { bare } else { bare.trim_prefix("(") }
}

pub data Title {
  details: List<Token>,  // what it has after its own phrase, such as a date
  rest: Tokens,          // what follows it and the marks that set it off
}

// The title that begins here, before a heading that opens with one of the rules' `headings`.
pub fn Markers.title_before_opener(self, start: Tokens) -> Title? {
  from start

  @title_at(start)
}

// The ways to read a title that begins here, before a heading that fits a form. Such a heading may
// begin with words or marks that could be the title's, as in "SENTENÇA ESTRANGEIRA" or "(NUMBER)".
// So the title is read as far as it goes, and then as ending with its line.
pub fn Markers.titles_before_form(self, start: Tokens) -> List<Title> {
  from start

  phrase_ends = @titles.capitalized_ends(start)
  Reach.all.filter_map(reach => finish_title(phrase_ends, reach))
}

const brackets = ascii_set("()[]\{}")

// A line such as "REPUBLICADO POR INCORREÇÃO", read as the title that it is if a heading comes
// next.
pub fn Markers.note_before_heading(self, start: Tokens) -> Title? {
  from start

  line = start.rest().trim_start().cut('\n').0
  if not is_in_capitals(line) or line.bytes.find_in(brackets) is not none { return none }
  ends = @notes.ends(Tokens(line.trim_end().trim_suffix(":")))
  words = (copy (try ends.first())).list()
  if final_stop(Tokens(line).list()) is not none or ends_in_mid_sentence(words) { return none }

  // The line may really be another notice's, whose lawyers or ruling mustn't complete the one
  // below.
  end = words.find_where(token => token.kind is :case(_)).map(at => at + 1) else words.size
  Title {
    details: words[..end].filter(token => token.kind is not :lawyer(_)),
    rest: start.skipping(start.rest().size - start.rest().trim_start().size + line.size),
  }
}

// In ASCII, "1º", "2ª" and "Nº" end in a lower-case letter.
fn is_in_capitals(line: Str) -> Bool {
  var previous: u8 = ' '
  for byte in line.bytes {
    is_raised = byte is 'o' | 'a' and previous is '0'..='9' | 'N' | '.'
    if byte is 'a'..='z' and not is_raised { return false }
    previous = byte
  }

  true
}

// Whether any of those three begins here, so that the line may belong to a heading below it.
pub fn Markers.may_be_before_heading(self, start: Tokens) -> Bool {
  not @titles_before_form(start).is_empty() or @note_before_heading(start) is not none
}

// A title or a note that's set off inside a notice.
pub data Marker {
  details: List<Token>,       // those of its Title, if it can be read as one
  is_about_text_above: Bool,  // if so, it can't be part of the next section's title
}

// The marker that begins at `next`, below the tokens `above`. `start` reads on from before `next`.
pub fn Markers.inside_text(self, next: Token, start: Tokens, above: [Token]) -> Marker? {
  from start

  if not is_set_off(next, start, above) { return none }
  is_note = @notes.is_at(start)
  title = @title_at(start) else {
    return if is_note { Marker { details: [], is_about_text_above: true } } else { none }
  }

  // "(Republicação)" just after the lawyers acts as a note, but a title with a line to itself
  // doesn't.
  shares_line = not next.starts_line or title.rest.peek()?.line == next.line
  is_about_text_above = is_note or shares_line and ends_with_lawyers(above)
  Marker { details: title.details, is_about_text_above }
}

// In the middle of a sentence, a marker's words are the ruling's own.
fn is_set_off(next: Token, start: Tokens, above: [Token]) -> Bool {
  previous = above.last() else return true
  is_mark_in(previous, breaks)
    or next.kind is :word and start.is_at_space() and final_stop(above) is not none
    or next.opens_line()
}

pub data FramedTitle { left: Str, title: Str, right: Str }

// The parts of a line such as "*** ERRATA ***" or "ERRATA-".
pub fn Markers.on_framed_line(self, line: Str) -> FramedTitle? {
  from line

  if not frame.has(try line.trim().bytes.last()) { return none }
  title = line.trim().trim_chars(frame)
  if (try @title_at(Tokens(title))).rest.peek() is not none { return none }
  (left, right) = line.cut_text(title)
  FramedTitle { left, title, right: try right }
}

// How far a title may run. Even with `own_line`, it takes a next line that begins with a
// preposition, since "RETIFICAÇÃO" above "DE REGISTRO CIVIL" is no title.
type Reach = any_lines | own_line

fn Markers.title_at(self, start: Tokens) -> Title? {
  from start

  finish_title(@titles.capitalized_ends(start), :any_lines)
}

// Reads on from the first of these ends of a title's phrase that the rest of a title follows.
fn finish_title(phrase_ends: [Tokens], reach: Reach) -> Title? {
  from phrase_ends

  for end in phrase_ends {
    if title_after(end, reach) is some(title) { return title }
  }

  none
}

// What may follow a title, as in "Retificação da publicação de 03/03/2026". Other words make
// it a subject, such as "Retificação de Registro Civil".
const title_words = [
  "incorrecao", "erro", "material", "publicacao", "edicao", "intimacao", "despacho", "decisao",
  "sentenca", "acordao", "disponibilizada", "disponibilizado", "publicada", "publicado",
]

// These may be in a title too, but can't end one.
const prepositions = ["da", "de", "do", "em", "por"]

fn can_be_in_title(token: Token) -> Bool {
  token.kind is :date(_) or token.is_one_of(title_words) or token.is_one_of(prepositions)
}

fn title_after(phrase_end: Tokens, reach: Reach) -> Title? {
  from phrase_end

  var details = List<Token>(), rest = phrase_end
  while rest.peek() is some(next) and can_be_in_title(next) {
    if reach is :own_line and next.starts_line and not next.is_one_of(prepositions) { break }
    details.push(next)
    _ = rest.next()
  }

  if details.last() is some(last) and last.is_one_of(prepositions) { return none }
  if rest.peek() is some(next) and not is_mark_in(next, breaks) and not next.opens_line() {
    return none
  }

  rest.skip_while(token => {
    if not token.starts_line { return is_mark_in(token, breaks) }
    reach is :any_lines and is_mark_in(token, punctuation)
  })

  Title { details, rest }
}
