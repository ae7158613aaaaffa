// Joins an edition's pages into one text, since a page may break in the middle of a notice.
import time { Date }
import ./lower_case
import ./markers { FramedTitle, Markers }
import ./phrases { Phrases }
import ./plain
import ./rules { Rules }
import ./tokens { Tokens, months }

pub data Joined {
  available: Date,
  text: Text,             // in ASCII, with no page headers, and with "\n" at every break
  file_lines: List<Int>,  // for each line of the text, its number in the file
}

pub type Problem = no_date | unreadable_date(line: Int) | second_date(line: Int) | date_too_late

pub Problem is Shown {
  fn text(self) -> Text {
    match self {
      :no_date => "no line gives the edition's date, as in \"Disponibilização: 05/03/2026\""
      :unreadable_date(line) =>
        "line {line} has no readable date after its label, such as 05/03/2026"
      :second_date(line) => "line {line} gives another date, but a file holds one edition"
      :date_too_late => "the edition's date is too far in the future"
    }
  }
}

// These end a line too, though they don't count in the lines' numbers.
const other_breaks = ascii_set("\r\u{c}")

pub fn join(edition: Str, rules: Rules) -> Joined {
  labels = Phrases.of(rules.date_labels)
  ignored = Ignored.of(rules.ignored_lines)
  markers = Markers.of(rules)
  ascii = plain.to_ascii(edition)
  var available: Date? = none, kept = Lines {}
  for index, file_line in ascii.lines() {
    number = index + 1
    for line in file_line.split_in(other_breaks) {
      if labeled_date(line, number, labels) is some(date) {
        if available is some(known) and known != date { fail Problem.second_date(number) }
        available = date
        kept.add("", number)
      } else if markers.on_framed_line(line) is some(framed) {
        for unframed in without_frame(framed, rules) { kept.add(unframed, number) }
      } else {
        kept.add(if ignored.has(line) { "" } else { line }, number)
      }
    }
  }

  Lines { text, file_lines } = take kept
  Joined { available: available else fail Problem.no_date, text, file_lines }
}

data Lines { text: Text = "", file_lines: List<Int> = [] }

fn Lines.add(edit self, line: Str, number: Int) {
  @text.add(line)
  @text.push('\n')
  @file_lines.push(number)
}

// A title has to start its line to belong to the heading below, so its frame goes. But a side of
// the frame stays if it may be a form's own marks, in a heading that happens to break around the
// title.
fn without_frame(framed: FramedTitle, rules: Rules) -> List<Text> {
  // Otherwise a dash takes the right side's place, so that the title is still set off from a next
  // line in lower case, or one such as "DESPACHO". The space keeps that dash from being read as a
  // hyphen.
  ending = if rules.has_in_a_form(framed.right) { framed.right } else { "-" }
  line = "{framed.title} {ending}"
  if rules.has_in_a_form(framed.left) { [framed.left, line] } else { [line] }
}

// What begins the page headers and footers to skip.
type Ignored { all: Phrases, in_lower_case: Phrases }

fn Ignored.of(texts: [Text]) -> Ignored {
  lower = texts.filter(text => lower_case.begins_after_marks(plain.to_ascii(text)))
  Ignored { all: Phrases.of(texts), in_lower_case: Phrases.of(lower) }
}

// A line in lower case may be a ruling's sentence that wraps at the same words. So the phrase has
// to be in lower case too, or fill the line.
fn Ignored.has(self, line: Str) -> Bool {
  start = Tokens(line)
  ends = @all.ends(start)
  not ends.is_empty()
    and (not lower_case.begins_after_marks(line)
      or @in_lower_case.is_at(start)
      or ends.any(end => end.peek() is none))
}

// Only the first number can begin the date, since a later date on the line is another day's.
fn labeled_date(line: Str, number: Int, labels: Phrases) -> Date? {
  ends = labels.capitalized_ends(Tokens(line))
  var tokens = copy (try ends.first_where(end => end.peek()?.kind == :mark(':')))
  _ = tokens.next()
  var is_past_date = false  // It's past one in words, or has come to another label.
  while tokens.next() is some(token) {
    if token.kind is :date(date) and not is_past_date { return date }
    if token.text.bytes.any(byte => byte.is_digit()) { fail Problem.unreadable_date(number) }
    if token.kind is :mark(':') or token.is_one_of(months) { is_past_date = true }
  }

  none
}
