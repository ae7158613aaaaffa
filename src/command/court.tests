// Writes a court's list and editions, for the tests that run the whole command.
import time { Date }
import ../samples { march }

pub const default_rules = `{}`
pub const due_next_day = `{"days_to_publish": 1}`

pub const ana = "ANA LIMA (OAB 111111/SP)"
pub const ivo = "IVO REIS (OAB 22222/RJ)"

pub data Row {
  case: Text,
  text: Text,
  lawyers: Text,
  issued: Date,
  parties: Text,
  sealed: Text,
  id: Text?,
}

// By default, a ruling requires Ana alone, and its id is its place in the list.
pub fn row(
  case: Str,
  text: Str,
  lawyers: Str = "111111/SP",
  issued: Date = march(2),
  parties: Str = "Rui Melo",
  sealed: Str = "não",
  id: Str? = none,
) -> Row {
  Row { case, text, lawyers, issued, parties, sealed, id }
}

pub fn list_of(rows: [Row]) -> Text {
  var list = "id,case,issued,sealed,parties,lawyers,text\n"
  for at, Row { case, text, lawyers, issued, parties, sealed, id } in rows {
    cells: List<Text> = [id else "{at + 1}", case, "{issued}", sealed, parties, lawyers, text]
    list.add("{cells.map(cell => as_csv(cell)).join(",")}\n")
  }

  list
}

const csv_marks = ascii_set(",\"\r\n")

fn as_csv(cell: Str) -> Text {
  if cell.bytes.find_in(csv_marks) is none { cell } else { "\"{cell.replace("\"", "\"\"")}\"" }
}

pub data EditionFile { name: Text, contents: List<u8> }

pub fn EditionFile.new(name: Str, lines: [Str]) -> EditionFile {
  EditionFile { name, contents: concat([lines.join("\n"), "\n"]) }
}

// By default, the file is named after its day. Its first line gives the date.
pub fn edition_of(day: Date, lines: [Str], file: Str? = none) -> EditionFile {
  date = "{Int(day.day).zero_pad(2)}/{Int(day.month).zero_pad(2)}/{day.year}"
  EditionFile(file else "{day}.txt", ["Disponibilização: {date}", lines.join("\n")])
}

// The edition of Friday 6 March.
pub fn friday(text: Str) -> EditionFile { edition_of(march(6), [text], "day.txt") }

pub fn notice_of(case: Str, text: Str, lawyers: Str = ana) -> Text {
  "Processo {case} - {text} - ADV: {lawyers}"
}
