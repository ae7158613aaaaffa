import ./plain

fn keys(text: Str) -> Text {
  Tokens(plain.to_ascii(text)).filter_map(token => token.key()).join(" ")
}

test "numbers are recognized inside running text" {
  expect keys("Autos nº1000001-51.2026.8.26.0100 (OAB 12.345/SP), em 1º de Março de 2026.")
    == "autos no 1000001-51.2026.8.26.0100 OAB/SP12345 em 2026-03-01"
  expect keys("em 5/3/2026, fls. 31/35") == "em 2026-03-05 fls 31 35"
}

test "a key gives back the kind of its token" (
  date: Date,
  number: CaseNumber,
  lawyer: Registration,
  text: Text,
) {
  ascii = "{date.day}/{date.month}/{Int(date.year).zero_pad(4)} {number} {lawyer} OAB 20260512 {plain.to_ascii(text)}"
  for token in Tokens(ascii) {
    if token.key() is some(key) { expect TokenKind.of_key(key) == token.kind }
  }
}

test "a date in words needs its whole year" {
  expect keys("5 de maio de 26") == "5 de maio de 26"
  expect keys("5 de maio, 2026 casos") == "5 de maio 2026 casos"
}

test "a longer run of digits doesn't hold a case number" {
  expect keys("910000015120268260100") == "910000015120268260100"
}

test "a long run of numbers and slashes is read in one pass" {
  expect Tokens("1/".repeat(100_000)).count() == 200_000
}

test "a word is the same wherever its line breaks" {
  expect keys(each("Cite-se a ré", "Cite-\nse a ré", "CI-\r\n\nTE-SE A RE")) == "citese a re"
  expect keys("Vistos-\nProcesso - réu") == "vistos processo reu"
}

test "a verb and its pronouns are one word, whichever has capitals" {
  (verb, suffix) = each(("Cite", "se"), ("Faça", "se-lhe"), ("Intimá", "los"), ("Defiro", "o"))
  written = each(verb, verb.replace("á", "a").replace("ç", "c").upper_ascii())
  ending = if suffix == "se" { each("se", "Se") } else { suffix }
  expect keys("{written}-{each("", "\n")}{ending}") == keys("{verb}-{suffix}")
}

test "a hyphen doesn't hide a lawyer" { expect keys("ANA LIMA-OAB/SP 77") == "ana lima OAB/SP77" }

test "tokens know their lines" {
  found = Tokens("a b\n\n  OAB\n1/SP c\nd").map(token => (token.line, token.starts_line))
  expect found == [(1, true), (1, false), (3, true), (4, false), (5, true)]
}

test "any text is divided with nothing lost but spaces" (text: Text) {
  ascii = plain.to_ascii(text)
  joined = Tokens(ascii).map(token => token.text).join("")
  expect joined.bytes.filter(byte => byte > ' ') == ascii.bytes.filter(byte => byte > ' ')
}
