import ./drawn { Order, Printed, Typesetting }
import ./samples { case_a, case_b, case_c, cases, march, notices_in }

const header = "Disponibilização: sexta-feira, 6 de março de 2026   Diário da Justiça   Página 1"

fn Notice.lawyer_list(self) -> Text { @lawyers.map(lawyer => "{lawyer}").join(", ") }

test "an edition counts as published on the next business day" {
  expect read("day.txt", header, Rules { holidays: [march(9)] }, _ => {})
    == Edition { file: FileName("day.txt"), available: march(6), published: march(10) }
}

test "an edition needs exactly one date" {
  expect read("", "Disponibilização em breve", Rules {}, _ => {}) fails :no_date
  expect notices_in("\nDisponibilização: 09/03/2026") fails :second_date(3)
  expect read("", "Disponibilização: 31/12/9999", Rules {}, _ => {}) fails :date_too_late
}

table Written    | text: Str              | is_readable: Bool {
  figures        | "01/04/2026"           | true
  short          | "1/4/2026"             | true
  ordinal        | "1º/04/2026"           | true
  degree         | "1°/4/2026"            | true
  words          | "1º de abril de 2026"  | true
  dotted_ordinal | "1.º de abril de 2026" | false
  dots           | "01.04.2026"           | false
  dashes         | "01-04-2026"           | false
  year_first     | "2026-04-01"           | false
  short_year     | "01/04/26"             | false
  no_year        | "1 de abril"           | false
  short_month    | "1 abr. 2026"          | false
  no_such_day    | "31/04/2026"           | false
  spelled_day    | "primeiro de abril"    | false
}

table Sequel | text: Str {
  label      | " - Publicação:"
  words      | ", publicado em"
  page       | " Página 12"
  figures    | " 02/04/2026"
  in_words   | " 3 de abril de 2026"
}

test "an edition has the first date after its label, or is refused, whatever follows on the line" (
  written: Written,
  sequels: List<Sequel>,
  has_weekday: Bool,
) {
  weekday = if has_weekday { "quarta-feira, " } else { "" }
  rest = sequels.map(sequel => sequel.text).join("")
  line = "Disponibilização: {weekday}{written.text}{rest} 06/04/2026"

  // A readable line elsewhere excuses nothing.
  text = "{each("Diário", "Disponibilização: 01/04/2026")}\n{line}"
  day = read("", text, Rules {}, _ => {}).available catch problem {
    expect not written.is_readable and "{problem}".starts_with("line 2 has no readable date")
    return
  }

  expect written.is_readable and "{day}" == "2026-04-01"
}

test "a label with no date doesn't take the next label's" {
  expect read(
    "",
    "Disponibilização: - Publicação: 02/04/2026",
    Rules {},
    _ => {},
  ) fails :unreadable_date(1)
}

test "a line with some other date is no page header" {
  line = each(
    "Audiência: 09/03/2026",
    "Disponibilização do laudo em 09/03/2026",
    "Disponibilização: em breve",
  )
  [notice] = notices_in("Processo {case_a} - Vistos.\n{line}") else panic("one")
  expect notice.wording.has(Wording.of(line))
}

test "each notice has its own cases and lawyers" {
  notices = notices_in("""
    1ª Vara Cível
    Processo {case_a} - Vistos. Cite-se. - ADV: ANA (OAB 1/SP), RUI (OAB
    2/SP)
    Processos {case_b} e {case_c}
    Advogada: EVA - OAB/RJ 3

    Arquivem-se.
    """)
  expect notices.map(notice => (notice.line, notice.cases, notice.lawyer_list()))
    == [(3, cases([case_a]), "OAB/SP 1, OAB/SP 2"), (5, cases([case_b, case_c]), "OAB/RJ 3")]
}

test "a cited case doesn't open a notice, even at the start of a line" {
  citation = each(
    "Como no Processo {case_b} - Rel. Lima.",
    "Como se decidiu no\nProcesso {case_b} - Rel. Lima.",
    "Nesse sentido:\n\nProcesso {case_b} - Rel. Lima.",
    "Há precedente.\nProcesso {case_b}, Rel. Lima.",
  )
  [notice] = notices_in("Processo {case_a} - {citation} - ADV: ANA (OAB 1/SP)") else panic("one")
  expect notice.cases == cases([case_a]) and notice.cited == cases([case_b])
  expect notice.lawyer_list() == "OAB/SP 1"
}

test "a notice under an unknown heading doesn't lend its lawyers to the one before" {
  text = "Processo {case_a} - Cite-se. ANA (OAB 1/SP)\nAgravo {case_b} - Nego. RUI (OAB 2/SP)"
  [notice] = notices_in(text) else panic("one")
  expect notice.lawyer_list() == "OAB/SP 1" and "{notice.unsure_lawyers}" == "[OAB/SP 2]"
  expect notices_in(text, Rules { headings: ["Processo", "Agravo"] }).size == 2
  expect notices_in(text.replace(" - Nego", ", de Santos"))[0].lawyer_list() == "OAB/SP 1"
}

test "a notice whose list of lawyers is empty doesn't borrow the next one's" {
  next = each("Processo", "Agravo")
  notices =
    notices_in("Processo {case_a} - Cite-se. - ADV:\n{next} {case_b} - Nego. RUI (OAB 2/SP)")
  expect notices[0].lawyers.is_empty()
}

test "a page may break anywhere in a notice" {
  page = "\n\u{c}Publicação Oficial do Tribunal\n{header}\n"
  text = "Processo {case_a[..8]}{page}{case_a[8..]} - Cite-se{page}o réu. ANA (OAB{page}1/SP)"
  [notice] = notices_in(text, Rules { ignored_lines: ["Publicação oficial"] }) else panic("one")
  expect notice.cases == cases([case_a]) and notice.lawyer_list() == "OAB/SP 1"
  expect notice.wording.has(Wording.of("Cite-se o réu."))
}

test "a word or a date reads the same, wherever and however it's broken" {
  // A line may end at "|" as it is, and at "~" with a hyphen.
  text = "In~de~fi~ro. In~ti~me-|se a~té 05/|11/|2026 |ou 6 de no~vem~bro |de 2026."
  pieces = text.split_in(ascii_set("~|"))
  count = each(1..pieces.size)
  (above, below) = (pieces[..count].join(""), pieces[count..].join(""))
  hyphen = if text[above.size + count - 1] == '~' { each("-", "\u{ad}", "\u{2010}") } else { "" }
  line_end = each("\n", " \r\n", "\r", "\u{c}", "\u{c}{header}\n")

  // Portuguese may repeat a word's own hyphen on the next line.
  repeated = if above.ends_with("-") { each("", "-") } else { "" }
  notices = notices_in(
    "Processo {case_a} - {above}{hyphen}{line_end}{repeated}{below}{line_end}Processo {case_b}"
  )
  [first, second] = notices else panic("two")
  whole = Wording.of(above + below)
  expect first.wording.has(whole) and whole.has(first.wording)
  expect first.wording.word_count() == whole.word_count()
  expect second.wording == Wording.of("") and second.line == 2 + 2 * line_end.count("\n")
}

fn kinds_between_two_notices(text: Str) -> List<NoticeKind> {
  other = "Processo {case_b} - Junte-se. - ADV: RUI (OAB 2/SP)"
  notices_in("{other}\n{text}\n{other}").map(notice => notice.kind)
}

test "a title or a note marks its own notice as a correction, and no neighbor" {
  text = each(
    "REPUBLICAÇÃO\nProcesso {case_a} - Cite-se.",
    "Seguem as correções:\nREPUBLICAÇÃO\nProcesso {case_a} - Cite-se.",
    "-DESPACHOS-\nREPUBLICAÇÃO\nProcesso {case_a} - Cite-se.",
    "REPUBLICAÇÃO-\nPROCESSO {case_a} - Cite-se.",
    "Republicação por incorreção - Processo {case_a} - Cite-se.",
    "RETIFICAÇÃO DA PUBLICAÇÃO DE 03/03/2026:\n\nProcesso {case_a} - Cite-se.",
    "Processo {case_a} (Republicação) - Cite-se.",
    "Processo {case_a} - Monitória - Republicação de despacho: Cite-se.",
    "Processo {case_a} - Cite-se. (republicado por ter saído com incorreção)",
    "Processo {case_a} - Cite-se. - ADV: ANA (OAB 1/SP)\nRepublicado por incorreção",
  )
  expect kinds_between_two_notices(text) == [:original, :republication, :original]
}

fn framed(text: Str) -> Text {
  (left, right) = each(("-", "-"), ("*", "*"), ("***", "***"), ("==", "=="), ("[", "]"), ("|", "|"))
  space = each("", " ")
  "{left}{space}{text}{space}{right}"
}

test "a title marks the heading below it, whatever mark ends it" {
  title = "{each("Errata", "ERRATA")}{each("-", "--", " -", ":", ".", "*", "=", "|")}"
  expect kinds_between_two_notices("{title}\n{each("Processo", "PROCESSO")} {case_a} - Cite-se.")
    == [:original, :republication, :original]
}

test "a title or a note marks the same notice, whatever frames it" {
  notice = "{each("Processo", "PROCESSO")} {case_a} - Cite-se. - ADV: ANA (OAB 1/SP)"
  (layout, words, kind) = each(
    ("@\n{notice}", "REPUBLICAÇÃO", NoticeKind.republication),
    ("@\n{notice}", "Retificação da publicação de 03/03/2026", NoticeKind.republication),
    ("ERRATA (@)\n{notice}", "", NoticeKind.republication),
    (notice.replace("Cite-se.", "Monitória @ Cite-se."), "Republicação", NoticeKind.republication),
    ("{notice}\n@", "Republicado por incorreção.", NoticeKind.republication),
    ("{notice}\n@\n2ª Vara Cível", "ERRATA", NoticeKind.original),
  )
  expect kinds_between_two_notices(layout.replace("@", framed(words)))
    == [:original, kind, :original]
}

test "a note stays with the notice above, unless it's in bare capitals straight above a heading" {
  note = each(
    "Republicado por incorreção",
    "REPUBLICADO POR Incorreção",
    "REPUBLICADO POR INCORREÇÃO.",
    "REPUBLICADO POR “INCORREÇÃO.”",
    "(REPUBLICADO POR INCORREÇÃO)",
    "REPUBLICADO POR INCORREÇÃO (FLS. 3)",
    "REPUBLICADO POR INCORREÇÃO [2]",
    "* REPUBLICADO POR INCORREÇÃO",
    "REPUBLICADO POR INCORREÇÃO\n2ª VARA CÍVEL",
    "REPUBLICADO POR INCORREÇÃO\n-----",
  )
  expect kinds_between_two_notices("Processo {case_a} - Cite-se. - ADV: ANA (OAB 1/SP)\n{note}")
    == [:original, :republication, :original]
}

test "a note in capitals lends the notice below no words that follow a case number" {
  [_, second] = notices_in("""
    Processo {case_a} - Nego. - ADV: ANA (OAB 1/SP)
    REPUBLICADO POR INCORREÇÃO - AGRAVO {case_c} - CITE-SE
    Processo {case_b} - Nego.
    """)
    else panic("two")
  expect second.cited == cases([case_c]) and not second.wording.has(Wording.of("Cite-se"))
}

test "a note in capitals that runs on into a case only cites it" {
  line = "REPUBLICADO POR INCORREÇÃO{each(" NO", ",")}"
  [notice] = notices_in("Processo {case_a} - Sigo o despacho\n{line}\nProcesso {case_b} - Nego.")
    else panic("one")
  expect notice.cited == cases([case_b])
}

test "a row of asterisks doesn't carry a note on to the next notice" {
  note = "Processo {case_a} - Cite-se. - ADV: ANA (OAB 1/SP)\nRepublicação por incorreção.\n* * *"
  expect kinds_between_two_notices(note) == [:original, :republication, :original]
}

test "a ruling that speaks of corrections isn't one" {
  text = each(
    "Processo {case_a} - Retificação de Registro Civil - Cite-se.",
    "Processo {case_a} - Retificação Administrativa - Cite-se.",
    "Processo {case_a} - Determino a\nretificação. O edital foi republicado por erro.",
    "Processo {case_a} - Na sentença, onde se lê autor, leia-se réu.",
  )
  expect kinds_between_two_notices(text) == [:original, :original, :original]
}

test "what an erratum takes back doesn't count" {
  [notice] = notices_in("""
    ERRATA
    Processo {case_a} - Na edição de 03/03/2026, onde se lê "ANA (OAB 7/SP)", leia-se "ANA (OAB
    1/SP)", e onde se lê "audiência em 04/03/2026", leia se "perícia em 05/03/2026".
    """)
    else panic("one")
  expect notice.kind == :erratum and notice.line == 2 and notice.dates == [march(3)]
  expect notice.lawyer_list() == "OAB/SP 1"
  expect notice.wording.has(Wording.of("perícia"))
    and not notice.wording.has(Wording.of("audiência"))
  expect notice.struck.map(text => text.has(Wording.of("audiência"))) == [false, true]
}

test "an erratum's phrases are found, whatever their capitals and hyphens" {
  joints = [" ", "-", "- ", " - ", "-\n"]
  strike = "Onde se{each(joints)}{each("lê", "LÊ")}"
  mend = "{each("leia", "LEIA")}{each(joints)}{each("se", "Se", "SE")}"
  [notice] =
    notices_in("ERRATA\nProcesso {case_a} - {strike} Defiro, {mend} Nego.") else panic("one")
  expect notice.kind == :erratum and notice.struck == [Wording.of("Defiro,")]
}

test "lines under a list of lawyers are titles until a sentence ends" {
  lawyers = each(
    "- ADV: ANA (OAB 1/SP).",
    "- ADV: ANA (OAB 1/SP), RUI\nMELO (OAB 2/SP) e outros",
    "- ADV: DEFENSORIA PÚBLICA",
    "- ADV:",
    "ANA - SP123456",
  )
  (lines, count) = each(
    ("Dra. Eva Mota. Lote 12345.\nDESPACHOS:", 2),
    ("Junte.\nNesse sentido:", 1),
    ("Cite-se. Nesse sentido:", 1),
  )
  expect notices_in(
    "Processo {case_a} - Vistos. {lawyers}\n{lines}\nProcesso {case_b} - Nego."
  ).size == count
}

test "a title's last dash doesn't hide an edition's first heading" {
  expect notices_in("-DESPACHOS-\nProcesso {case_a} - Cite-se.").map(notice => notice.line) == [3]
}

test "a dash at the end of a line hides no heading, except in an open bracket" {
  (line, count) = each(
    ("-DESPACHOS-", 2),
    ("OUTROS DESPACHOS-", 2),
    ("Cite-se (fls. 3.\nDESPACHOS-", 2),
    ("ANA (OAB 1/SP)\nVARA (OUTROS DESPACHOS-", 2),
    ("Sigo (TJSP-", 1),
  )
  expect notices_in("Processo {case_a} - Vistos.\n{line}\nProcesso {case_b} - Rel. Lima).").size
    == count
}

test "no title begins on the lawyers' own line, or under a lawyer in mid-sentence" {
  text = each("ADV: ANA (OAB 1/SP) - Nesse sentido:", "Ouça-se ANA (OAB 1/SP) logo,\nComo no")
  expect notices_in("Processo {case_a} - {text}\nProcesso {case_b} - Rel. Lima.").size == 1
}

test "a ruling under its lawyers is still its notice's text, though no sentence ends in it" {
  text = each(
    "Banco Azul S.A.\nAdvogada: ANA (OAB 1/SP)\nCite-se o réu.",
    "Monitória\nAdvogada: ANA (OAB 1/SP)\nCite-se o réu",
    "Vistos. Ouvida ANA (OAB 1/SP),\ncite-se o réu.",
  )
  [first, _] = notices_in("Processo {case_a} - {text}\nDESPACHOS:\nProcesso {case_b} - Nego.")
    else panic("two")
  expect first.wording.has(Wording.of("Cite-se o réu."))
}

test "a correction's title belongs to the heading below, even if it ends in a full stop" {
  title = each("ERRATA.", "Republicação por incorreção.")
  notices = notices_in("""
    Processo {case_a} - Monitória. Advogada: ANA (OAB 1/SP).
    Cite-se o réu.
    {title}
    Processo {case_b} - Nego.
    """)
  expect notices.map(notice => (notice.line, notice.kind)) == [(2, :original), (4, :republication)]
}

test "a last line with no full stop still counts, if the text above shows that it's the notice's" {
  text = each(
    "Monitória.\nADV: ANA (OAB 1/SP)\nVistos.\nCite-se o réu",
    "Monitória.\nADV: ANA (OAB 1/SP)\ncf. fls.\ncite-se o réu",
    "Monitória\nADV: ANA (OAB 1/SP)\nInt.\n(Cite-se o réu.)",
  )
  [first, _] = notices_in("Processo {case_a} - {text}\nProcesso {case_b} - Nego.") else panic("two")
  expect first.wording.has(Wording.of("Cite-se o réu."))
}

test "a note under the lawyers stays with its notice, and a section's title doesn't" {
  note = each(
    "Republicado por ter saído com incorreção na\nEdição de 03/03/2026",
    "(Republicação da edição de 03/03/2026)",
    "Republicação: saiu sem o réu em 03/03/2026",
  )
  [first, second] = notices_in("""
    Processo {case_a} - Cite-se. - ADV: ANA (OAB 1/SP)
    {note}
    Expediente de 05/03/2026:
    Processo {case_b} - Nego.
    """)
    else panic("two")
  expect first.kind == :republication and first.dates == [march(3)] and second.kind == :original
}

test "a title's words don't count for a short ruling above the lawyers" {
  [first, _] = notices_in("""
    Processo {case_a} - Cite-se o réu. - ADV: ANA (OAB 1/SP)
    Ficam as partes intimadas pelo Dr. Caio Mota:
    Processo {case_b} - Nego.
    """)
    else panic("two")
  expect not first.wording.has(Wording.of("Ficam as partes intimadas."))
}

test "an open bracket runs on for one line, and not from a list of lawyers" {
  text = each(
    "Cite-se (fls. 3.\nIntime-se.",
    "Cite-se (fls. 3. Inti-\nme-se.",
    "Cite-se (fls. 3. - ADV: DEFENSORIA PÚBLICA",
    "Cite-se. - ADV: ANA (OAB 1/SP e outros",
    "Cite-se (fls. 3.\nREPUBLICAÇÃO",
  )
  expect notices_in("Processo {case_a} - {text}\nProcesso {case_b} - Vistos. a) Nego.").size == 2
}

test "only a lawyers' label with a colon ends a bracket's reach" {
  expect notices_in(
    "Processo {case_a} - Sigo (TJSP: 3ª Câmara;\nProcesso {case_b} - Rel. Lima."
  ).size == 1
  expect notices_in("Processo {case_a} - Cite-se (fls. 3 - ADV:\nProcesso {case_b} - a) Nego.").size
    == 2
}

test "a bracket that only speaks of a lawyer runs on" {
  aside = each("(advogado ausente; TJSP;", "(TJSP; Adv. Ivo Reis;", "ANA (OAB 1/SP) (TJSP;")
  expect notices_in("Processo {case_a} - Sigo {aside}\nProcesso {case_b} - Rel. Lima).").size == 1
}

test "a heading that a bracket encloses is a citation, even under a title" {
  opening = each("\nSigo (TJSP;\n", " - Sigo (TJSP;\n", "\nVistos. Sigo (TJSP;\nErrata - ")
  expect notices_in("""
    Processo {case_a} - Advogada: ANA (OAB 1/SP){opening}Processo {case_b} - Relator(a):
    Des. Lima). Cite-se.
    """).size
    == 1
}

test "each notice reads back as it was written, in any layout and wherever its lines break" (
  written: List<Printed>,
  setting: Typesetting,
) {
  printed = written.map(notice => Printed { ..notice, day: 6 })
  var found = List<Notice>()
  _ = read("", drawn.edition_text(6, printed, setting), Rules {}, notice => found.push(notice))
  expect found.size == printed.size
  for at, facts in printed {
    notice = found[at]
    (own, other) = (cases([facts.case.number]), cases([facts.case.other().number]))
    expect notice.cases == if facts.is_joint { own + other } else { own }
    expect notice.cited == if facts.cites_other and not facts.is_joint { other } else { [] }
    expect notice.lawyers == registration.parse_list(facts.lawyers.as_listed())
    expect notice.unsure_lawyers.is_empty()
    expect notice.sure_dates == if facts.given_day() is some(day) { [march(day)] } else { [] }
    expect notice.kind == match facts.content {
      :original(_) | :withdrawal(_, _, false) => NoticeKind.original
      :republication(_, _) | :remark(_) | :withdrawal(_, _, true) => :republication
      :erratum(_, _) => :erratum
    }

    for order in Order.all {
      expect notice.wording.has(Wording.of(order.text))
        == (facts.order() is some(whole) and whole.text.contains(order.text))
    }
  }
}
