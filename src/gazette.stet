// Divides an edition of the gazette into notices.
import time { Date }
import ./case_number { CaseNumber }
import ./corrections { Kind, Markers, Parts }
import ./heading
import ./phrases { Phrases }
import ./plain
import ./registration { Registration }
import ./rules { Rules }
import ./tokens { Token, Tokens }
import ./wording { Wording }

pub data Edition {
  file: Text,
  available: Date,  // the day it came out
  published: Date,  // the day on which, by the court's rules, it counts as published
}

pub data Notice {
  edition: Edition,
  line: Int,
  cases: List<CaseNumber>,  // those in its heading
  cited: List<CaseNumber>,  // those that only its text mentions
  lawyers: List<Registration>,
  unsure_lawyers: List<Registration>,  // those that may belong to the next notice
  wording: Wording,
  sure_words: Size?,  // how many words are surely its own, if the rest may be the next notice's
  kind: Kind,
  struck: List<Wording>,  // what an erratum takes back
  dates: List<Date>,      // one of which may say which notice a correction replaces
}

pub fn Notice.is_correction(self) -> Bool { @kind is not :original }

pub type Problem = no_date | second_date(line: Int) | date_too_late

pub Problem is Shown {
  fn text(self) -> Text {
    match self {
      :no_date => "no line gives the edition's date, as in \"Disponibilização: 05/03/2026\""
      :second_date(line) => "line {line} gives another date, but a file holds one edition"
      :date_too_late => "the edition's date is too far in the future"
    }
  }
}

// Passes each notice to `found` as it's read, since most of a large edition is about other cases.
pub fn read(file: Str, text: Str, rules: Rules, found: fn(Notice)) -> Edition {
  (available, body) = without_page_headers(plain.to_ascii(text), rules)
  published = rules.publication_date(available) else fail Problem.date_too_late
  edition = Edition { file, available, published }
  each_draft(body, rules, draft => found(draft.finish(edition)))
  edition
}

// Returns the edition's date, and the text with its page headers blanked, since a page may break in
// the middle of a notice.
fn without_page_headers(ascii: Str, rules: Rules) -> (Date, Text) {
  labels = Phrases.of(rules.date_labels)
  ignored = Phrases.of(rules.ignored_lines)
  var available: Date? = none, body = ""
  for index, line in ascii.lines() {
    var tokens = Tokens(line)
    if labeled_date(line, labels) is some(date) {
      if available is some(known) and known != date { fail Problem.second_date(index + 1) }
      available = date
    } else if not ignored.eat_capitalized(edit tokens) {
      body.add(line)
    }

    body.push('\n')
  }

  (available else fail Problem.no_date, body)
}

fn labeled_date(line: Str, labels: Phrases) -> Date? {
  var tokens = Tokens(line)
  if not labels.eat_capitalized(edit tokens) or tokens.next()?.kind != :mark(':') { return none }
  while tokens.next() is some(token) {
    if token.kind is :date(date) { return date }
  }

  none
}

// A notice that's still being read.
type Draft { line: Int, cases: List<CaseNumber>, is_correction: Bool, body: List<Token> }

fn each_draft(text: Str, rules: Rules, found: fn(Draft)) {
  openers = Phrases.of(rules.headings)
  markers = Markers.of(rules)
  var tokens = Tokens(text), open: Draft? = none
  loop {
    here = copy tokens
    token = tokens.next() else break
    is_mid_sentence = token.starts_line and open is some(draft) and heading.runs_on(draft.body)
    if token.starts_line
        and open_draft(here, openers, markers) is some((draft, rest))
        and (draft.is_correction or not is_mid_sentence) {
      if open is some(done) { found(done) }
      (open, tokens) = (draft, copy rest)
    } else if edit open is some(draft) {
      if markers.begin_at(here, draft.body.last()) { draft.is_correction = true }
      draft.body.push(token)
    }
  }

  if open is some(done) { found(done) }
}

// Reads a heading, with any correction's title above it, and returns the tokens that follow too.
fn open_draft(start: Tokens, openers: Phrases, markers: Markers) -> (Draft, Tokens)? {
  from start

  var tokens = start
  title = markers.read_title(edit tokens)
  cases = try heading.read_at(edit tokens, openers)
  line = (try start.peek()).line
  (Draft { line, cases, is_correction: title is not none, body: title else [] }, tokens)
}

fn Draft.finish(self, edition: Edition) -> Notice {
  parts = if @is_correction { Parts.amended(@body) } else { Parts.unchanged(@body) }
  end = own_part_size(parts.kept)
  cited = parts.kept.filter_map(token => cited_case(token, @cases))
  Notice {
    edition,
    line: @line,
    cases: @cases,
    cited: Set.of(cited).keys(),
    lawyers: lawyers_in(parts.kept[..end]),
    unsure_lawyers: lawyers_in(parts.kept[end..]),
    wording: Wording.of_tokens(parts.kept),
    sure_words: if end < parts.kept.size {
      Wording.of_tokens(parts.kept[..end]).word_count()
    } else {
      none
    },
    kind: if not @is_correction {
      :original
    } else if parts.struck.is_empty() or end < parts.preamble.size {
      :republication
    } else {
      :erratum
    },
    struck: parts.struck.map(tokens => Wording.of_tokens(tokens)),
    dates: parts.preamble.filter_map(token => if token.kind is :date(date) { date } else { none }),
  }
}

// A case number after a list of lawyers may open the next notice, under a heading that wasn't
// recognized. That one's lawyers, words and errata mustn't publish this one's rulings.
fn own_part_size(body: [Token]) -> Size {
  var has_listed_lawyers = false
  for at, token in body {
    if has_listed_lawyers and token.kind is :case(_) { return at }
    if token.kind is :lawyer(_) | :mark(':') and heading.ends_with_lawyers(body[..at + 1]) {
      has_listed_lawyers = true
    }
  }

  body.size
}

fn cited_case(token: Token, own_cases: [CaseNumber]) -> CaseNumber? {
  if token.kind is :case(number) and not own_cases.has(number) { number } else { none }
}

fn lawyers_in(tokens: [Token]) -> List<Registration> {
  Set.of(tokens.filter_map(token => if token.kind is :lawyer(lawyer) { lawyer } else { none }))
    .keys()
}
