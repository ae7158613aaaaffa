import ./drawn { LineEnd }
import ./gazette { Notice }
import ./plain
import ./samples { case_a, case_b, case_c, cases, march, notices }
import ./wording { Wording }

// "#a" stands for case_a, and so on.
fn read_by(rules: Rules, text: Str) -> List<Notice> {
  notices([(3, text.replace("#a", case_a).replace("#b", case_b).replace("#c", case_c))], rules)
}

fn notices_by(form: Str, text: Str) -> List<Notice> {
  read_by(Rules { heading_forms: [form] }, text)
}

// The notices' cases, as in "ab c" for a joint notice and another.
fn letters(found: [Notice]) -> Text {
  all = cases([case_a, case_b, case_c])
  found
    .map(
      notice => notice.cases
        .map(case => ["a", "b", "c"][all.find(case) else panic("unknown")])
        .join("")
    )
    .join(" ")
}

fn opened(form: Str, text: Str) -> Text { letters(notices_by(form, text)) }

const national = `Processo Nº {case} Órgão:`

test "a form fits in any capitals, accents and spacing" {
  text = each(
    "Processo Nº #a Órgão: Cite-se.",
    "  PROCESSO N° #a ORGAO : Cite-se.",
    "ProcessoNº#aÓrgão:Cite-se.",
    "Processo\n\nn º\r\n#a\u{c}órgão\n:\nCite-se.",
    "Pro-\ncesso Nº #a ÓR-\nGÃO: Cite-se.",
  )
  [notice] = notices_by(national, text) else panic("one")
  expect notice.cases == cases([case_a]) and notice.wording == Wording.of("Cite-se.")
}

test "a form's hyphen may be repeated on the next line" {
  expect opened(`Sub-processo {case}`, "Sub-{each("", "\n", "\n-")}processo #a") == "a"
  expect opened(`Sub-processo {case}`, "Subprocesso #a") == ""
}

test "a heading has all of its form and no more, and starts a line, but not in lower case" {
  text = each(
    "Processo #a Órgão: 1ª Vara",
    "Processo Nº #a Órgão 1ª Vara",
    "Processo Nº #a - 1ª Vara",
    "Processo Nº: #a Órgão: 1ª Vara",
    "Processo Nºs #a Órgão: 1ª Vara",
    "Processo Nº 583.00.2005.123456 Órgão: 1ª Vara",
    "processo Nº #a Órgão: 1ª Vara",
    "Vistos. Processo Nº #a Órgão: 1ª Vara",
  )
  expect opened(national, text) == ""
}

test "a form's last word isn't the start of a longer one" {
  expect opened(`{case} Vara`, "#a Varas\n#b Vara Cível\n#c VaraCível") == "b c"
}

test "cases that end a form are set off as in any heading" {
  expect opened(`Feito {case}`, "Feito #a{each("", " - Rui", ": Rui", " (1)", "\nRui")}") == "a"
  expect opened(`Feito {case}`, "Feito #a{each(".", ", Rui", " Rui", "\nfoi extinto")}") == ""
}

test "a form takes a joint notice's list" {
  list = each(
    "#a, #b e\n#c",
    "#a; nº #b / #c / #a",
    "#a e Processo Nº #b, Processo Nº #c",
    "#a;\nProcesso Nº #b;\nProcesso Nº #c",
  )
  expect opened(national, "Processo Nº {list} Órgão: 1ª Vara") == "abc"
  expect opened(`Feito {case} /`, "Feito #a / #b / #c, apenso") == "ab"
}

test "a line with half of a form neither joins nor hides the heading below it" {
  above = each("Apenso:", "Cite-se.")
  text = "Processo Nº #a Órgão: {above}\nProcesso Nº #b\nProcesso Nº #c\nÓrgão: 1ª Vara"
  expect opened(national, text) == "a c"
}

test "the first form that fits wins" {
  (short, long) = (`Feito {case} /`, `Feito {case} - Vara`)
  text = "Feito #a / #b - Vara"
  expect letters(read_by(Rules { heading_forms: [short, long] }, text)) == "a"
  expect letters(read_by(Rules { heading_forms: [long, short] }, text)) == "ab"
}

test "a form's heading under a line that runs on is only a citation" {
  line = each("Nesse sentido:", "Como no", "Sigo (TJSP;")
  [notice] =
    notices_by(`Feito {case}`, "Feito #a - {line}\nFeito #b - Rel. Lima.") else panic("one")
  expect notice.cited == cases([case_b])
}

const labour = `Processo Nº {class}-{case}`
const federal = `{class} Nº {case} /`

test "a class has capitals, digits, short words, dashes, slashes and paired brackets" {
  class = each(
    "ATOrd",
    "ED-Ag-AIRR",
    "2ª APELAÇÃO / REMESSA (CÍVEL (1728))",
    "Cumprimento de Sentença dos Autos - Exceção de Pré-executividade",
    "Nº",
  )
  (form, text) = each(
    (labour, "Processo Nº {class}-#a"),
    (labour, "PROCESSO Nº\n{class}-\n#a"),
    (labour, "Processo Nº{class.upper_ascii()}\n- #a"),
    (federal, "{class} Nº #a /"),
    (federal, "{class}\nNº #a /"),
    (`Processo {case} ({class})`, "Processo #a ({class})"),
    (`{class} - Processo {case}`, "{class}-PROCESSO #a"),
  )
  [notice] = notices_by(form, "{text}\nCite-se.") else panic("one")
  expect notice.cases == cases([case_a]) and notice.wording == Wording.of("Cite-se.")
}

test "text with a long lower-case word, a stray mark, a case or a line break is no class" {
  text = each(
    "",
    "da Apelação",
    "(7) Apelação",
    "Veja para Apelação",
    "Pauta de 5 de março de 2026",
    "Ap. Cível",
    "Apelação, Cível",
    "OAB: 1/SP",
    "Apelação (7",
    "Apelação 7) (",
    "Apenso #b Apelação",
    "Apelação\nCível",
    "Apela-\nção",
  )
  expect opened(`Feito {class} Nº {case} /`, "Feito {text} Nº #a / SP") == ""
}

test "a form's word isn't the end of a class's" {
  expect opened(federal, "AGRAVO INTERNO #a / SP\nAGRAVO INTERNO Nº #b / SP") == "b"
}

test "a class that ends a form is left to the notice" {
  [notice] = notices_by(`Feito {case} - {class}`, "Feito #a - Cite-se.\nFeito #b - citado.")
    else panic("one")
  expect notice.wording.has(Wording.of("Cite-se."))
}

test "a joint list repeats a class only after the form's own word" {
  expect opened(labour, "Processo Nº ATOrd-#a\nProcesso Nº ATSum-#b e #c\nCite-se.") == "abc"
  expect opened(federal, "AGRAVO Nº #a e #b / SP - Origem Nº #c / SP") == "ab"
}

test "a title above or before a form's heading marks it, whatever the heading begins with" {
  title = each("REPUBLICAÇÃO\n", "Errata - ", "*** ERRATA ***\n", "Republicação por incorreção:\n")
  (form, text) = each(
    (federal, "AGRAVO Nº #b /"),
    (federal, "RETIFICAÇÃO DE REGISTRO CIVIL (1682) Nº #b /"),
    (labour, "Processo Nº ATOrd-#b"),
  )
  rules = Rules { heading_forms: [form, `Feito {case}`] }
  found = read_by(rules, "Feito #a - Seguem:\n{title}{text}\nCite-se.\n{text}\nJunte-se.")
  expect found.map(notice => (notice.line, notice.kind))
    == [(2, :original), (3, :republication), (5 + title.count("\n"), :original)]
}

test "a note in capitals is a title under any form, and gives its date" {
  (form, text) = each(
    (federal, "AGRAVO Nº #b /"),
    (labour, "Processo Nº ATOrd-#b"),
    (form_with_lawyers, "ADV: ANA (OAB 1/SP) -\nProcesso #b"),
  )
  above = each("Cite-se.", "Seguem:", "Cite-se:\nADV: IVO")
  found = read_by(
    Rules { heading_forms: [form, `Feito {case}`] },
    "Feito #a - {above}\nREPUBLICADO POR ERRO EM 02/03/2026\n{text}\nCite-se.",
  )
  expect found.map(notice => (notice.line, notice.kind))
    == [(2, :original), (3 + above.count("\n"), :republication)]
  expect found[1].dates == [march(2)]
}

test "a title doesn't take the first words or marks of the heading below it" {
  (form, text) = each(
    (federal, "SENTENÇA ESTRANGEIRA Nº #a /"),
    (federal, "INTIMAÇÃO (123) Nº #a /"),
    (`Despacho Nº {case}`, "Despacho Nº #a"),
    (`({case})`, "(#a)"),
  )
  rules = Rules { heading_forms: [form, `Feito {case}`] }
  found = read_by(rules, "Feito #b - Seguem:\nERRATA\n{text}\nCite-se.")
  expect found.map(notice => (notice.line, notice.kind)) == [(2, :original), (3, :republication)]
}

test "a class that breaks before its preposition is no title" {
  expect notices_by(federal, "RETIFICAÇÃO\nDE REGISTRO CIVIL Nº #a /").map(notice => notice.kind)
    == [:original]
}

test "a title is no class" {
  expect opened(federal, "ERRATA{each(" ", "\n", " - ")}Nº #a / SP") == ""
}

test "a title that's set off inside a heading marks it, and gives its date" {
  title = "Retificação da Publicação de 02/03/2026"
  (form, text) = each(
    (federal, "AGRAVO ({title}) Nº #a /"),
    (`Feito {case} - {class} -`, "Feito #a - {title} -"),
    ("{title}: \{case}", "{title}: #a"),
  )
  [notice] = notices_by(form, "{text}\nCite-se.") else panic("one")
  expect notice.kind == :republication and notice.dates == [march(2)]
}

test "a form's marks may frame a title that has a line to itself" {
  (form, text) = each(
    (`Feito {case} –`, "Feito #a\n- REPUBLICAÇÃO -\n"),
    (`Feito {case} [{class}]`, "Feito #a\n[Errata]\n"),
    (`ADV: {lawyers} | Feito {case}`, "ADV: ANA\n* ERRATA |\nFeito #a - "),
    (`Feito - {case}`, "- ERRATA -\nFeito - #a - "),
  )
  found = read_by(
    Rules { heading_forms: [form, `Autos {case}`] },
    "Autos #b\nNego.\n{text}Cite-se.\nAutos #c",
  )
  expect found.map(notice => (notice.line, notice.kind))
    == [(2, :original), (4, :republication), (5 + text.count("\n"), :original)]
}

test "an inner heading's dash may frame a title" {
  rules = Rules { inner_headings: [`Feito: {case} -`] }
  found = read_by(rules, "Processo #a\nAdvogados:\nFeito: #a\n- REPUBLICAÇÃO -\nCite-se.")
  expect found[0].kind == :republication and is_summons_sure(found)
}

test "a title inside a heading doesn't open it under a line that runs on" {
  expect opened(federal, "AGRAVO Nº #a / Nesse sentido:\nAGRAVO (ERRATA) Nº #b / SP") == "a"
}

const form_with_lawyers = `ADV: {lawyers} - Processo {case}`

// For each notice, the lawyers that it surely names.
fn named(found: [Notice]) -> Text { "{found.map(notice => notice.lawyers)}" }

test "a heading's lawyers may be any text, on any number of lines" {
  (lawyers, registrations) = each(
    (" ", ""),
    (" DEFENSORIA", ""),
    (" Dra. Ana Lima - OAB/SP nº 1, e outros ", "OAB/SP 1"),
    ("\nANA (OAB\n1/SP),\nADV: BRU-\nNO - RJ2222\n", "OAB/SP 1, OAB/RJ 2222"),
  )
  (form, closing) = each(
    (form_with_lawyers, "-PROCESSO #a"),
    (`ADV: {lawyers}. Processo Nº {case}`, ". Processo Nº #a"),
    (`ADV: {lawyers} - {class} Nº {case} /`, "- AGRAVO (7) Nº #a /"),
  )
  [notice] = notices_by(form, "ADV:{lawyers}{closing}\nCite-se.") else panic("one")
  expect named([notice]) == "[[{registrations}]]" and notice.wording == Wording.of("Cite-se.")
}

test "a heading's lawyers don't run past a case, a sentence's end or a later word of the form" {
  obstacle = each("#b", "Intime-se.", "processo 583.00.2005.123456", "Pro-\ncesso", "ÓRGÃO")
  found = notices_by(
    `ADV: {lawyers} - Processo {case} Órgão`,
    "ADV: IVO (OAB 2/RJ) {obstacle}\nADV: ANA (OAB 1/SP) - Processo #a Órgão",
  )
  expect letters(found) == "a" and named(found) == "[[OAB/SP 1]]"
}

test "if any form has lawyers, those outside a heading are unsure, whichever form it fits" {
  rules = Rules { heading_forms: [`Feito {case}`, form_with_lawyers], plain_letters: ["N"] }
  found = read_by(rules, """
    ADV: ANA (OAB 1N-SP) - Processo #a - Ouça-se IVO (OAB 2N-RJ).
    Feito #b - Cite-se. EVA (OAB 3/MG)
    """)
  expect named(found) == "[[OAB/SP 1], []]"
  expect "{found.map(notice => notice.unsure_lawyers)}" == "[[OAB/RJ 2], [OAB/MG 3]]"
}

test "a joint list may repeat the word that follows the lawyers" {
  (list, joined) =
    each(("#a e Processo #b", "ab"), ("#a\nProcesso #b", "ab"), ("#a - Processo #b", "a"))
  expect opened(form_with_lawyers, "ADV: ANA (OAB 1/SP) - Processo {list} - Cite-se.") == joined
}

// Whether the word "Cite-se" is surely the first notice's.
fn is_summons_sure(found: [Notice]) -> Bool {
  found[0].wording.copies_of(Wording.of("Cite-se"), found[0].sure_words) > 0
}

test "a case under a heading with lawyers is a later one, unless it's in brackets straight after" {
  (text, is_sure) = each(
    ("(processo principal #b)", true),
    ("\n(apenso (1) ao\n#b e ao #c)", true),
    ("- Monitória (processo principal #b)", false),
    ("(digital) (processo principal #b)", true),
    ("(apenso #c)(1)\n\u{c}\n(processo (2) principal\n#b)", true),
    ("(apenso #c) (digital", true),
    ("(apenso #c) (processo principal #b", false),
    ("(apenso #c) - (processo principal #b)", false),
    ("(apenso #c), (processo principal #b)", false),
    ("(apenso #c) e (processo principal #b)", false),
    ("(apenso #c)) (processo principal #b)", false),
    ("(apenso #c) [processo principal #b]", false),
    ("(apenso #c) (digital) #b", false),
    ("(apenso #c) (IVO (OAB 2/RJ) - Agravo #b)", false),
    ("(IVO (OAB 2/RJ)) (Agravo #b)", false),
    ("(processo principal #b", false),
    ("(digital\nADV: IVO (OAB 2/RJ) - Agravo #b - a)", false),
    ("- Nos autos #a", false),
  )
  title = each("", "Errata da edição de 02/03/2026 - ")
  heading = "{title}ADV: {each("ANA (OAB 1/SP)", "")} - Processo #a"
  expect is_summons_sure(notices_by(form_with_lawyers, "{heading} {text} - Cite-se.")) == is_sure
}

test "a heading whose form has no lawyers is no list of them" {
  rules = Rules { heading_forms: [form_with_lawyers, `Feito {case}`] }
  expect is_summons_sure(read_by(rules, "Feito #a - Como no #b. Cite-se."))
}

test "a lawyers' label is a list of them, though it ends a form" {
  found =
    notices_by(`Feito {case} Advogados:`, "Feito #a Advogados:\nAgravo #b - Cite-se. OAB 1/SP")
  expect named(found) == "[[]]" and not is_summons_sure(found)
}

test "after a form that ends in a lawyers' label, only the first bracket spares a case" {
  (text, is_sure) = each(("(apenso #b) (digital)", true), ("(digital) (apenso #b)", false))
  found = notices_by(`Feito {case} Advogados:`, "Feito #a Advogados: {text} Cite-se.")
  expect is_summons_sure(found) == is_sure
}

test "lines under a heading with lawyers may be titles, until a sentence ends" {
  first = "ADV: ANA (OAB 1/SP) - Processo #a - "
  next = "\nADV: IVO (OAB 2/RJ) - Processo #b - Nego."
  titled = notices_by(form_with_lawyers, "{first}Cite o réu.\nSeção II - Errata\nDESPACHOS:{next}")
  expect letters(titled) == "a b"
    and titled[0] == notices_by(form_with_lawyers, "{first}Cite o réu.")[0]
  expect opened(form_with_lawyers, "{first}{each("", "Cite-se.\n")}Nesse sentido:{next}") == "a"
}

test "no later line of a cited heading opens a notice" {
  rules = Rules { heading_forms: [form_with_lawyers, `Processo {case}`] }
  above = each("Nesse sentido:", "Sigo (TJSP;", "Sigo (TJSP-")
  cited = each(
    "ADV: IVO (OAB 2/RJ),\nADV: EVA (OAB 3/MG) - Processo #b",
    "ADV: IVO (OAB 2/RJ) -\nProcesso #b",
    "Processo #a;\nProcesso #b",
  )
  found = read_by(rules, "ADV: ANA - Processo #a - Cite-se. {above}\n{cited} - Nego.\nProcesso #c")
  expect letters(found) == "a c" and found[0].cited == cases([case_b])
}

test "a cited heading hides neither the one after it, nor one under a title" {
  expect opened(labour, "Processo Nº AT-#a - Como no\nProcesso Nº AT-#b\nProcesso Nº AT-#c")
    == "a c"
  expect opened(
    form_with_lawyers,
    "ADV: - Processo #a - Cite-se:\nADV: IVO\nERRATA\nADV: - Processo #b",
  ) == "a b"
}

test "only a notice's own number in an inner heading isn't a later one" {
  (lines, is_sure) = each(
    ("Autos: #a", true),
    ("DECISÃO:\nAUTOS :\n#b e #a - Rui", true),
    ("-DECISÃO-\nAutos: #a\nVARA\nAutos: #b", true),
    ("AGRAVO (7) Nº #a / SP", true),
    ("Autos: #c", false),
    ("Autos: #a e #c", false),
    ("Autos: #a - apenso ao #b", false),
    ("Autos: #a, Rel. Lima", false),
    ("autos: #a", false),
    ("Nos Autos: #a", false),
  )
  (court, top) = each(
    (Rules {}, "Processo #a e #b\nANA (OAB 1/SP)"),
    (Rules { heading_forms: [`Feito {case}`] }, "Feito #a e #b\nANA (OAB 1/SP)"),
    (Rules { heading_forms: [form_with_lawyers] }, "ADV: ANA (OAB 1/SP) - Processo #a e #b - Rui"),
  )
  rules = Rules { ..court, headings: ["Processo"], inner_headings: [`Autos: {case}`, federal] }
  found = read_by(rules, "{top}\n{lines}\nCite-se. IVO (OAB 2/RJ)")
  expect letters(found) == "ab" and is_summons_sure(found) == is_sure
  expect found[0].unsure_lawyers.is_empty() == (is_sure and not rules.has_lawyers_in_headings())
}

test "a heading, even a hidden one, is no inner heading" {
  (court, heading) = each(
    (Rules {}, "Processo #a"),
    (Rules { heading_forms: [`Processo {case}`] }, "Processo #a"),
    (Rules { heading_forms: [form_with_lawyers] }, "ADV: -\nProcesso #a"),
  )
  rules = Rules { ..court, inner_headings: [`Processo {case}`] }
  top = "{heading} - ANA (OAB 1/SP) - Vistos."
  expect letters(read_by(rules, "{top}\n{heading}\nCite-se.")) == "a a"
  hidden = read_by(rules, "{top} Como no\n{heading}\nCite-se.")
  expect letters(hidden) == "a" and not is_summons_sure(hidden)
}

// A line may break at a space or at "|", and with a hyphen at "~". A class has "_" for its spaces.
table Sample | form: Str                             | text: Str {
  labour     | `Processo Nº {class}-{case}`          | "Pro~ces~so Nº ED-RR-|#a e Pro~cesso Nº AT-|#b"
  federal    | `{class} Nº {case} /`                 | "AGRAVO_DE_INSTRUMENTO_(202) Nº #a , #b /"
  national   | `Processo {case} Órgão:`              | "PRO~CESSO #a ; #b ÓR~GÃO|:"
  dashed     | `ADV: {lawyers} - Processo {case}`    | "ADV|: ANA LI~MA (|OAB 1/|SP|), ADV: IVO (OAB/|RJ nº 2-|A)-|Pro~cesso #a e #b"
  bare       | `ADV: {lawyers} Processo {case}`      | "ADV: Dra. Ana -|OAB SP-|1 ADV: IVO OAB 2A-|RJ e DEFEN~SORIA PROCESSO #a #b"
  classed    | `Advs. {lawyers} - {class} Nº {case}` | "Advs. BRU~NO - OAB 1/SP - IVO - OAB/RJ 2A - AGRAVO Nº #a e #b"
}

fn broken(text: Str, breaks: [Bool], line_end: Str) -> Text {
  var out = "", places = 0
  for char in text.chars {
    if char is not ' ' | '|' | '~' {
      out.push_char(if char == '_' { ' ' } else { char })
      continue
    }

    if not breaks.is_empty() and breaks[places % breaks.size] {
      out.add(if char == '~' { "-{line_end}" } else { line_end })
    } else if char == ' ' {
      out.push(' ')
    }

    places += 1
  }

  out
}

test "a heading gives the same cases and lawyers, wherever its lines or pages break" (
  breaks: List<Bool>,
  line_end: LineEnd,
) {
  sample = each(Sample.all)
  rules = Rules { heading_forms: [sample.form, `Feito {case}`] }
  heading = broken(sample.text, breaks, line_end.text.replace("DAY", "3"))
  title = each("", "ERRATA\n")
  found = read_by(rules, "Feito #c - Vistos.\n{title}{heading} - Cite-se.")
  expect letters(found) == "c ab" and found[1].wording == Wording.of("Cite-se.")
  expect found[1].is_correction() == (title != "")
  expect named(found)
    == if rules.has_lawyers_in_headings() { "[[], [OAB/SP 1, OAB/RJ 2-A]]" } else { "[[], []]" }

  // Under a line that runs on, it gives none.
  expect letters(read_by(rules, "Feito #c - Vistos. Como no\n{heading} - Cite-se.")) == "c"
}

table Scrap | text: Str {
  label     | "ADV:"
  ana       | "ANA (OAB 1/SP)"
  ivo       | "IVO - RJ2222"
  opener    | "Processo"
  sign      | "Nº"
  first     | "1000001-51.2026.8.26.0100"
  second    | "1000002-36.2026.8.26.0100"
  class     | "AGRAVO"
  organ     | "Órgão:"
  title     | "ERRATA"
  sentence  | "Cite-se."
  dash      | "-"
  slash     | "/"
  comma     | ","
  bracket   | "("
}

test "what was ruled out above never changes whether a form fits" (scraps: List<(Scrap, Bool)>) {
  rules = Rules { heading_forms: [each(Sample.all).form] }
  text = plain.to_ascii(
    scraps.map(((scrap, ends_line)) => "{scrap.text}{if ends_line { "\n" } else { " " }}").join("")
  )
  var layout = Layout.of(rules), tokens = Tokens(text)
  while tokens.peek() is some(token) {
    var fresh = Layout.of(rules)
    if token.starts_line {
      expect layout.heading_at(tokens)?.rest.at() == fresh.heading_at(tokens)?.rest.at()
    }

    _ = tokens.next()
  }
}

test "the loose forms in README.md do turn citations into headings" {
  (form, citation) = each(
    (`{class} {case}`, "Vide Apelação #b - Rel. Lima"),
    (`{class} Nº {case}`, "Como no #b (TJSP)"),
    (federal, "APELAÇÃO Nº #b / SP"),
  )
  expect opened(form, "Há precedente.\n{citation}") == "b"
}
