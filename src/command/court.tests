// Writes a court's list and editions, for the tests that run the whole command.
import time { Date }
import ../samples { march }

pub const default_rules = `{}`
pub const due_next_day = `{"days_to_publish": 1}`

pub const lawyers_in_headings =
  `{"days_to_publish": 1, "heading_forms": ["ADV: {lawyers} - Processo {case}"]}`

pub const ana = "ANA LIMA (OAB 111111/SP)"
pub const ivo = "IVO REIS (OAB 22222/RJ)"
pub const ana_and_ivo = "111111/SP;22222/RJ"  // as the list has them
pub const two_parties = "Rui Melo; Banco Azul S/A"

pub data Row {
  case: Text,
  text: Text,
  lawyers: Text,
  issued: Date,
  parties: Text,
  sealed: Text,
  id: Text?,
}

// By default, a ruling requires Ana alone, and its id is its place in the list.
pub fn row(
  case: Str,
  text: Str,
  lawyers: Str = "111111/SP",
  issued: Date = march(2),
  parties: Str = "Rui Melo",
  sealed: Str = "não",
  id: Str? = none,
) -> Row {
  Row { case, text, lawyers, issued, parties, sealed, id }
}

pub fn list_of(rows: [Row]) -> Text {
  var list = "id,case,issued,sealed,parties,lawyers,text\n"
  for at, Row { case, text, lawyers, issued, parties, sealed, id } in rows {
    cells: List<Text> = [id else "{at + 1}", case, "{issued}", sealed, parties, lawyers, text]
    list.add("{cells.map(cell => as_csv(cell)).join(",")}\n")
  }

  list
}

const csv_marks = ascii_set(",\"\r\n")

fn as_csv(cell: Str) -> Text {
  if cell.bytes.find_in(csv_marks) is none { cell } else { "\"{cell.replace("\"", "\"\"")}\"" }
}

pub data EditionFile { name: Text, contents: List<u8> }

pub fn EditionFile.new(name: Str, lines: [Str]) -> EditionFile {
  EditionFile { name, contents: concat([lines.join("\n"), "\n"]) }
}

// By default, the file is named after its day. Its first line gives the date.
pub fn edition_of(day: Date, lines: [Text], file: Str? = none) -> EditionFile {
  date = "{Int(day.day).zero_pad(2)}/{Int(day.month).zero_pad(2)}/{day.year}"
  EditionFile(file else "{day}.txt", ["Disponibilização: {date}", lines.join("\n")])
}

// An edition for each text, on one day of March after another.
pub fn daily(texts: [Str], first_day: Int = 3) -> List<EditionFile> {
  List.filled_by(texts.size, at => edition_of(march(first_day + at), [texts[at]]))
}

// The edition of Friday 6 March.
pub fn friday(text: Str) -> EditionFile { edition_of(march(6), [text], "day.txt") }

pub fn notice_of(case: Str, text: Str, lawyers: Str = ana) -> Text {
  "Processo {case} - {text} - ADV: {lawyers}"
}

// The same, with a class and a party before the ruling.
pub fn full_notice_of(case: Str, text: Str) -> Text {
  notice_of(case, "Procedimento Comum Cível - Rui Melo - Vistos. {text}")
}

// A title and a notice, on two lines.
pub fn erratum_of(case: Str, wrong: Str, right: Str) -> Text {
  "ERRATA\n{notice_of(case, "Onde se lê \"{wrong}\", leia-se \"{right}\".")}"
}

// A notice of four lines, whose lawyer comes before its text.
pub fn notice_under_lawyer(case: Str, text: Str) -> Text {
  """
    Processo nº {case} - Monitória.
    Autor: Rui Almeida.
    Advogada: Ana Lima (OAB/SP 111111).
    {text}
    """
}

// How the report begins its entry for a row with the default party.
pub fn entry(case: Str, id: Int, issued: Int = 2) -> Text {
  "{case}, ruling {id}, issued {march(issued)}\n    Parties: Rui Melo"
}

// What the gazette does with a ruling. Between them, these reach every line that gives a file's
// name.
pub table Treatment | notices: Str {
  published         | "Processo CASE - NAME - TEXT OAB 1/SP"
  incomplete        | "Processo CASE - NAME - TEXT"
  misprinted        | "Processo CASE - NAME - Não TEXT OAB 1/SP"
  replaced          | "Processo CASE - TEXT\nREPUBLICAÇÃO - Processo CASE - TEXT OAB 1/SP"
  amended           | "Processo CASE - TEXT\nERRATA - Processo CASE - Onde se lê NAME, leia-se Eva. OAB 1/SP"
  other_text        | "Processo CASE - NAME - Arquive-se. OAB 1/SP"
  cited             | "Processo 1000003-21.2026.8.26.0100 - Como no CASE, de NAME: TEXT"
}
