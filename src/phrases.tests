// Tries phrases with marks in each of the rules that take them.
import ./corrections { NoticeKind }

import ./pages
import ./pairing
import ./rules { Rules }
import ./samples { case_a, case_b, cases, march, notices, ruling }
import ./wording { Wording }

table PhraseWord | text: Str {
  short          | "Rep"
  word           | "incorreção"
  capitals       | "DJE"
  initial        | "Caderno"
  ordinal        | "2ª"
  number         | "3"
}

table Mark | text: Str {
  space    | " "
  stop     | ". "
  dot      | "."
  dash     | " – "
  hyphen   | "-"
  slash    | "/"
  comma    | ", "
  colon    | ": "
  opening  | " ("
  closing  | ") "
  stars    | " ** "
  other    | "! #"
}

type MarkedWords = List<(Mark, PhraseWord)> where it.size <= 4

data Drawn {
  has_sign: Bool,
  is_numbered: Bool,
  parts: MarkedWords,
  ending: Mark,
  is_in_capitals: Bool,
}

fn Drawn.listed(self) -> Text {
  first = "{if @has_sign { "(*) " } else { "" }}{if @is_numbered { "2ª " } else { "" }}Aviso"
  "{first}{@parts.map(((mark, piece)) => "{mark.text}{piece.text}").join("")}{@ending.text}".trim()
}

fn Drawn.printed(self) -> Text {
  if @is_in_capitals { plain.to_ascii(@listed()).upper_ascii() } else { @listed() }
}

const first_notice = "Processo {case_a} - Vistos. Cite-se o réu. - ADV: ANA (OAB 1/SP)"

fn kinds(text: Str, rules: Rules) -> List<NoticeKind> {
  notices([(3, text)], rules).map(notice => notice.kind)
}

test "a date's label matches its own text" (phrase: Drawn) {
  rules = Rules { date_labels: [phrase.listed()] }
  expect pages.join("{phrase.printed()}: 03/03/2026", rules).available == march(3)
}

test "an ignored line matches its own text" (phrase: Drawn) {
  rules = Rules { ignored_lines: [phrase.listed()] }
  footer = "\n{phrase.printed()}{each("", " Página 7")}\n"
  expect notices([(3, first_notice.replace(" o ", "{footer}o "))], rules)[0].wording
    == notices([(3, first_notice)])[0].wording
}

test "a heading matches its own text" (phrase: Drawn) {
  found =
    notices([(3, "{phrase.printed()} {case_a} - Cite-se.")], Rules { headings: [phrase.listed()] })
  expect found.map(notice => notice.cases) == [cases([case_a])]
}

test "a title matches its own text" (phrase: Drawn) {
  rules = Rules { correction_titles: [phrase.listed()] }
  expect kinds("{first_notice}\n{phrase.printed()}\n{first_notice}", rules)
    == [:original, :republication]
  expect kinds(first_notice.replace("Vistos.", "{phrase.printed()} -"), rules) == [:republication]
}

test "a note matches its own text" (phrase: Drawn) {
  rules = Rules { correction_notes: [phrase.listed()] }
  noted = first_notice.replace("réu.", "réu. ({phrase.printed()})")
  expect kinds("{noted}\n{first_notice}", rules) == [:republication, :original]
}

test "a withdrawal's phrase matches its own text" (phrase: Drawn) {
  rules = Rules { withdrawal_phrases: [phrase.listed()] }
  rulings = [ruling(2, "Cite-se o réu.")]
  printed = notices([(3, "ERRATA\n{first_notice.replace("Vistos", phrase.printed())}")], rules)
  expect pairing.pair(rulings, printed, rules)[0].matches[0].bearing.doubt == :withdrawn
}

test "the text may leave out a phrase's marks, but not add its own" {
  rules = Rules { correction_notes: ["Rep. por erro."] }
  expect kinds("{first_notice} (Rep por erro)", rules) == [:republication]
  expect kinds("{first_notice} (Rep. por. Erro)", rules) == [:original]
}

test "a phrase's marks cost neither it nor a shorter phrase a match" {
  rules = Rules {
    date_labels: ["Disponibilização:"],
    headings: ["Processo", "Despacho"],
    correction_titles: ["Errata:", "Republicação", "Republicação - Edital", "(Retificação)"],
  }

  text = each(
    "Processo {case_a} - Errata: Cite-se.",
    "ERRATA:\nDespacho: {case_a} - Cite-se.",
    "Processo {case_a} - Republicação - Edital para citar o réu.",
    "{first_notice}\n(Retificação)",
  )
  expect kinds("{text}\nProcesso {case_b} - Nego.", rules) == [:republication, :original]
}

test "a line in lower case is ignored, unless it may be a sentence that wraps at a phrase" {
  (phrase, line, is_ignored) = each(
    ("www.dje.jus.br", "www.dje.jus.br - página 2", true),
    ("www.dje.jus.br", "WWW.DJE.JUS.BR", true),
    ("WWW.DJE.JUS.BR", "www.dje.jus.br", true),
    ("Publicação Oficial", "publicação oficial do edital.", false),
    ("Publicação Oficial", "publicação oficial.", false),
  )
  found =
    notices([(3, "Processo {case_a} - Aguarde-se a\n{line}")], Rules { ignored_lines: [phrase] })
  expect found[0].wording.has(Wording.of(line)) != is_ignored
}
