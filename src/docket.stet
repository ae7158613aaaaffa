// Reads the court's list of issued rulings.
import csv
import time { Date }
import ./calendar
import ./case_number { CaseNumber }
import ./phrases
import ./registration { Registration }
import ./secrecy { Identity }
import ./wording { Compounds, Wording }

type RulingText = Wording where not it.is_empty() and it.is_whole()

pub data Ruling {
  identity: Identity,
  line: Int,  // in the list
  case: CaseNumber,
  issued: Date,
  lawyers: List<Registration>,  // those that its notice has to name
  wording: RulingText,
}

table Column | portuguese: Str | requirement: Str {
  id         | "id"            | "can't be blank"
  case       | "processo"      | "must be like 1000001-51.2026.8.26.0100"
  issued     | "data"          | "must be a date, like 05/03/2026 or 2026-03-05"
  lawyers    | "advogados"     | "must hold only registrations, like OAB/SP 12345; 678/RJ"
  text       | "texto"         | "must have the ruling's words"
  sealed     | "segredo"       | "must be yes or no (sim or não)"
  parties    | "partes"        | "may be blank"
}

// None of these quotes the list, since any cell may hold a sealed name.
pub type Problem =
  | not_csv(csv.ParseError)
  | missing_column(Column)
  | bad_cell(line: Int, column: Column)
  | repeated_id(line: Int, first_line: Int)

pub Problem is Shown {
  fn text(self) -> Text {
    match self {
      :not_csv(error) => "{error}"
      :missing_column(column) => "there's no column \"{column.name}\""
      :bad_cell(line, column) => "line {line}: \"{column.name}\" {column.requirement}"
      :repeated_id(line, first_line) => "line {line}: line {first_line} has the same id"
    }
  }
}

pub fn read(text: Str, plain_letters: [Text] = []) -> List<Ruling> {
  read_rows(text, plain_letters) catch csv.ParseError(error) { fail Problem.not_csv(error) }
}

fn read_rows(text: Str, plain_letters: [Text]) -> List<Ruling> {
  var rows = csv.named_reader(text, separator_of(text))
  rows.rename_columns(name => standard_name(name))
  if Column.all.first_where(column => not rows.names.has(column.name)) is some(missing) {
    fail Problem.missing_column(missing)
  }

  var rulings = List<Ruling>(), line_of_id = Map<Text, Int>()
  while rows.next() {
    if rows.row.all(cell => cell.is_blank()) { continue }  // Spreadsheets leave such rows.
    ruling = read_ruling(rows, plain_letters)
    if line_of_id.put(cell(rows, :id), ruling.line) is some(first_line) {
      fail Problem.repeated_id(ruling.line, first_line)
    }

    rulings.push(ruling)
  }

  divide_alike(edit rulings)
  rulings
}

// The lines of a ruling in quotes can mislead the guess, so the header has the last word.
fn separator_of(text: Str) -> csv.Separator {
  guess = csv.guess_separator(text)
  candidates: List<csv.Separator> = [guess, ',', ';']
  candidates.first_where(separator => has_every_column(text, separator)) else guess
}

fn has_every_column(text: Str, separator: csv.Separator) -> Bool {
  rows = csv.named_reader(text, separator) catch _ { return false }
  names = rows.names.map(name => standard_name(name))
  Column.all.all(column => names.has(column.name))
}

// A case's rulings compete for a notice by their numbers of words, so "Procurador-Geral" in one
// mustn't count for more than "PROCURADOR-GERAL" in another.
fn divide_alike(edit rulings: [Ruling]) {
  var by_case = Map<CaseNumber, Compounds>()
  for ruling in rulings {
    by_case.get_or_insert(ruling.case, Compounds()).add(ruling.wording)
  }

  for edit ruling in rulings {
    ruling.wording = ruling.wording.divided_by(by_case[ruling.case])
  }
}

fn standard_form(text: Str) -> Text { phrases.keys_of(text).join(" ") }

// A blank isn't a no, since that would unseal a case by accident.
table yes_or_no(answer: Str) -> Bool? {
  "yes" or "sim" => true
  "no" or "nao"  => false
  else           => none
}

fn standard_name(heading: Str) -> Text {
  name = standard_form(heading)
  if Column.all.first_where(column => column.portuguese == name) is some(column) {
    return column.name
  }

  if Column.from_name(name) is none { heading } else { name }
}

fn cell(rows: csv.Reader, column: Column) -> Str {
  (rows.get(column.name) else panic("the header was checked")).trim()
}

fn read_ruling(rows: csv.Reader, plain_letters: [Text]) -> Ruling {
  line = rows.line
  id = cell(rows, :id)
  if id.is_empty() { fail Problem.bad_cell(line, :id) }
  is_sealed =
    yes_or_no(standard_form(cell(rows, :sealed))) else fail Problem.bad_cell(line, :sealed)
  Ruling {
    identity: Identity(id, cell(rows, :parties), is_sealed, cell(rows, :text)),
    line,
    case: case_number.parse(cell(rows, :case)) else fail Problem.bad_cell(line, :case),
    issued: calendar.parse_date(cell(rows, :issued)) else fail Problem.bad_cell(line, :issued),
    lawyers: registration.parse_list(cell(rows, :lawyers), plain_letters)
      else fail Problem.bad_cell(line, :lawyers),
    wording: RulingText.of(Wording.of(cell(rows, :text), plain_letters))
      else fail Problem.bad_cell(line, :text),
  }
}
