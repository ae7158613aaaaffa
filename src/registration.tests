fn found_in(text: Str) -> Text? {
  var cursor = Cursor(text)
  read_at(edit cursor).map(registration => "{registration}")
}

fn listed(text: Str) -> Text? {
  parse_list(text).map(all => all.map(one => "{one}").join("; "))
}

test "one lawyer is recognized however the court writes the number" {
  written = each(
    "OAB/SP 12345",
    "OAB/SP no 12.345, e",
    "OAB-SP n. 012345.",
    "OAB 12345/SP)",
    "OAB/SP 12345.2) Cite-se",
    "OAB: 12345/SP",
    "OAB No 12.345 - SP",
    "OAB\n12345/\nSP",
    "OAB SP-12345",
    "O.A.B./SP 12345",
    "SP012345",
  )
  expect found_in(written) == "OAB/SP 12345"
}

test "a letter is part of the registration" {
  expect found_in(each("OAB/RJ 99-A", "OAB 99A/RJ", "OAB 99-A/RJ")) == "OAB/RJ 99-A"
  expect found_in("OAB/RJ 99 A parte") == "OAB/RJ 99"
}

test "a line may break before the letter" {
  expect found_in(each("OAB/RJ 99-\nA)", "OAB 99-\r\nA/RJ")) == "OAB/RJ 99-A"
  expect found_in(each("OAB/RJ 99-\nAna", "OAB/RJ 99-\na parte", "OAB/RJ 99\nA parte"))
    == "OAB/RJ 99"
}

test "an appeal, a highway or a number without a state isn't a lawyer" {
  written = each("12345/SP", "SP330", "OAB 12345", "OAB 12345 se", "OAB/XX 12345", "OAB/SP")
  expect found_in(written) is none
}

test "a number that runs into other characters isn't a lawyer" {
  expect found_in(each("OAB/SP 12l45", "OAB 12345/SP6", "SP1234x")) is none
}

test "a list gives each lawyer once" {
  expect listed("") == ""
  expect listed("OAB/SP 1.234; 77/rj, MG 5 | SP1234") == "OAB/SP 1234; OAB/RJ 77; OAB/MG 5"
}

test "a list is refused whole if any of it can't be read" {
  expect listed(each("1/SP; 2", "1/SP; Ana Lima", "1/ZZ", "99999999999999999999/SP")) is none
}

test "any registration reads back as it's printed" (registration: Registration) {
  expect parse_list("{registration}") == [registration]
}

test "a plain letter marks no other lawyer" {
  expect parse_list("1N-SP; 1/SP; OAB/SP 1-N; 1A/SP; 1B/RJ", ["B", "N"])
    == parse_list("1/SP; 1A/SP; 1/RJ")
}

test "any registration is read with its label in any capitals, and its letter wherever it may be" (
  lawyer: Registration,
  capitals: [Bool; 3],
) {
  letters = List.filled_by(3, at => (if capitals[at] { "OAB" } else { "oab" })[at..at + 1])
  label = letters.join(each("", "."))
  state = lawyer.state.name.upper_ascii()
  slash = each("/", "/\n", " / ")
  letter = if lawyer.letter is some(own) { "{each("", "-", slash)}{Char(own)}" } else { "" }
  expect found_in("{label} {lawyer.number}{letter}{slash}{state})") == "{lawyer}"
}

test "only a lone capital between slashes, before a state, is a letter" {
  expect found_in(each("OAB 99/a/RJ", "OAB 99/AB/RJ", "OAB 99/A", "OAB 99/A/XX", "oab 99 se"))
    is none
  expect found_in(each("OAB/RJ 99/A", "OAB/RJ 99/A/Ana", "OAB 99/RJ/A/SP")) == "OAB/RJ 99"
  expect found_in("OAB/RJ 99/A/RJ") == "OAB/RJ 99-A"
  expect listed("OAB 99/A/RJ; 99/RJ") == "OAB/RJ 99-A; OAB/RJ 99"
}
