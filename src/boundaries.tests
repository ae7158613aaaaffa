// Draws gazettes, and tests that what lies around a notice, and where its lines and pages break,
// doesn't change what it publishes.
import time { Date }
import ./audit { Status }
import ./docket { Ruling }
import ./gazette { Edition, Notice }
import ./rules { Rules }
import ./samples { Width, case_a, case_b, case_c, cases, march, notices, ruling, wrapped }
import ./secrecy { FileName }
import ./wording { Wording }

// The first two differ by one word, so each is a close match for the other. The orders in
// drawn.tests never are, since the model doesn't measure wording.
table Decision | text: Str {
  grant        | "Vistos. Defiro o pedido de tutela de urgência feito na inicial."
  denial       | "Vistos. Indefiro o pedido de tutela de urgência feito na inicial."
  reply        | "Manifeste-se a parte autora sobre a contestação em quinze dias."
}

type EditionDay = Int where 3 <= it <= 5

// A notice of one line, under the default heading and with its lawyer last.
data PlainNotice { decision: Decision, day: EditionDay, is_complete: Bool, is_correction: Bool }

fn PlainNotice.text(self, case: Str) -> Text {
  title = if @is_correction { "REPUBLICAÇÃO - " } else { "" }
  lawyer = if @is_complete { "ANA (OAB 1/SP)" } else { "IVO (OAB 2/RJ)" }
  "{title}Processo {case} - Monitória - {@decision.text} - ADV: {lawyer}"
}

// A ruling's status, and its effective date if it's published.
data Fate { status: Status, effective: Date? }

// With `has_pages`, a page ends after every line.
fn paged(day: Int, text: Str, has_pages: Bool) -> (Int, Text) {
  line_break = if has_pages { "\n\u{c}Disponibilização: {day}/03/2026\n" } else { "\n" }
  (day, text.replace("\n", line_break))
}

fn fates(
  rulings: [Ruling],
  pieces: [(EditionDay, Text)],
  has_pages: Bool,
  rules: Rules = Rules {},
) -> List<Fate> {
  var texts = List<(Int, Text)>()
  for day in 3..=5 {
    text = pieces.filter(piece => piece.0 == day).map(piece => piece.1).join("\n")
    texts.push(paged(day, text, has_pages))
  }

  printed = notices(texts)
  editions = [Edition { file: FileName(""), available: march(30), published: march(31) }]
  audit.audit(rulings, editions, printed, rules).findings.map(finding => Fate {
    status: finding.status,
    effective: if finding.outcome is :stands(at) {
      finding.history.effective_date(at, rules)
    } else {
      none
    },
  })
}

// What another case's notice says, under a heading that the rules don't list.
type Unlisted = decision(Decision) | misprint(Decision)

fn Unlisted.text(self) -> Text {
  words = match self {
    :decision(decision) => decision.text
    :misprint(decision) => decision.text.replace("pedido", "pleito").replace("quinze", "dez")
  }

  "Apelação Cível nº {case_b} - {words} - ADV: ANA (OAB 1/SP)"
}

test "a notice under an unlisted heading publishes nothing, and undoes nothing" (
  drawn: List<(PlainNotice, Unlisted?)>,
  width: Width,
  has_pages: Bool,
  is_lenient: Bool,
) {
  rules = Rules { complete_percent: if is_lenient { 70 } else { 100 } }
  rulings = Decision.all.map(decision => ruling(2, decision.text))
  var alone = List<(EditionDay, Text)>(), mixed = List<(EditionDay, Text)>()
  for (notice, next) in drawn {
    alone.push((notice.day, notice.text(case_a)))
    mixed.push((notice.day, wrapped(notice.text(case_a), width)))
    if next is some(unlisted) { mixed.push((notice.day, wrapped(unlisted.text(), width))) }
  }

  before = fates(rulings, alone, false, rules)
  after = fates(rulings, mixed, has_pages, rules)
  for at, decision in Decision.all {
    expect after[at].effective == before[at].effective
    if before[at].effective is not none {
      expect after[at].status == before[at].status
    } else if drawn.any(each => each.1 == :decision(decision) and each.0.day == 5)
        and not drawn.any(each => each.0.is_correction and each.0.day == 5) {
      // No correction comes later, to settle the doubt.
      expect after[at].status == :unclear
    }
  }
}

table Remark | text: Str {
  ruling     | "Manifeste-se a parte autora sobre a contestação em quinze dias."
  note       | "(Republicado por incorreção)"
  date       | "Edição de 03/03/2026."
  change     | "Onde se lê Lina, leia-se Lima."
  opening    | "Onde se lê Lina."
  closing    | "Leia-se Lima."
}

fn remarks(picks: [Remark]) -> Text { picks.map(pick => pick.text).join(" ") }

test "no words of a correction under an unlisted heading make a ruling published" (
  own: List<Remark>,
  late: List<Remark>,
) {
  rulings = [2, each(2, 4, 9)].map(day => ruling(day, Remark.ruling.text))
  first = (EditionDay(3), "Processo {case_a} - {Remark.ruling.text} - ADV:")
  second = "Processo {case_a} - {remarks(own)} - ADV: ANA (OAB 1/SP)"
  before = fates(rulings, [first, (5, second)], false)
  after = fates(rulings, [first, (5, "{second}\nApelação {case_b} - {remarks(late)}")], false)
  for at, fate in after {
    expect fate.effective is none or before[at].effective is not none
  }
}

// No sentence ends in any of these. One has a ruling's words, and two have a correction's title.
table TitleLine | text: Str {
  section       | "DESPACHOS"
  court         | "2ª Vara Cível"
  judge         | "Juiz de Direito: Dr. Caio Mota."
  summons       | "Ficam as partes intimadas dos despachos abaixo"
  dated         | "Expediente de 03/03/2026"
  numbered      | "Apensos ao 1000002-36.2026.8.26.0100"
  errata        | "Seção II - Errata"
  registry      | "Retificação\nRegistros Públicos"
}

table TitleEnding | text: Str       | runs_on: Bool {
  bare            | ""              | false
  colon           | ":"             | true
  comma           | ","             | true
  dash            | "-"             | false
  word            | " da"           | true
  bracket         | " (continuação" | true
}

// A line that ended in a full stop would be the text of the notice above.
fn title_line(line: TitleLine, ending: TitleEnding) -> Text {
  (line.text + ending.text).trim_suffix(".")
}

test "a section's title between two notices changes nothing" (
  drawn: List<(PlainNotice, Bool, List<(TitleLine, TitleEnding)>)>,
  width: Width,
  has_pages: Bool,
) {
  texts = Decision.all.map(decision => decision.text) + ["Ficam as partes intimadas."]
  rulings = [case_a, case_b].flat_map(case => texts.map(text => ruling(2, text, case: case)))
  var alone = List<(EditionDay, Text)>(), titled = List<(EditionDay, Text)>()
  for (notice, is_case_a, title) in drawn {
    text = notice.text(if is_case_a { case_a } else { case_b })
    alone.push((notice.day, text))
    for (line, ending) in title { titled.push((notice.day, title_line(line, ending))) }
    titled.push((notice.day, wrapped(text, width)))
  }

  expect fates(rulings, titled, has_pages) == fates(rulings, alone, false)
}

fn notice_under_ana(text: Str) -> Text {
  "Processo {case_a} - Monitória.\nAdvogada: ANA (OAB 1/SP).\n{text}"
}

test "a title under a ruling hides the next heading just if it runs on after a sentence's end" (
  title: List<(TitleLine, TitleEnding)>,
  next: PlainNotice,
  has_pages: Bool,
) {
  (text, ends_sentence) =
    each(("Defiro o pedido de tutela de urgência.", true), ("Cite-se o réu.", false))
  rulings = [ruling(2, text), ruling(2, next.decision.text, case: case_b)]
  first = (next.day, notice_under_ana(text))
  second = (next.day, next.text(case_b))
  lines = title.map(((line, ending)) => (next.day, title_line(line, ending)))
  before = fates(rulings, [first, second], false)
  after = fates(rulings + [ruling(2, Decision.reply.text)], [first] + lines + [second], has_pages)

  is_hidden = ends_sentence and title.last()?.1.runs_on == true and not next.is_correction
  expect after[1]
    == if is_hidden { Fate { status: :unpublished, effective: none } } else { before[1] }

  // After a sentence's end, a correction's title counts for the notice above.
  may_mark = ends_sentence and title.any(each => each.0 is :errata | :registry)
  expect after[0] == before[0] or may_mark and after[0] == Fate { ..before[0], status: :corrected }

  // A hidden notice's words publish nothing in the case above it.
  expect after[2].effective is none
}

table Aside | text: Str {
  court     | "TJSP;"
  organ     | "3ª Câmara"
  closed    | "(digital)"
  ended     | "Negado provimento."
  dash      | "-"
}

test "a case in an open bracket is cited, and the bracket hides no later heading" (
  outside: List<Aside>,
  inside: List<Aside>,
  is_closed: Bool,
  next: PlainNotice,
  has_pages: Bool,
) {
  before = outside.map(aside => aside.text).join(" ")
  within = inside.map(aside => aside.text).join(" ")
  closer = if is_closed { ")" } else { "" }
  citing =
    "a) Sigo {before} ({within}\nProcesso {case_b} - Rel. Lima{closer}. {Decision.grant.text}"
  notice = each(
    "Processo {case_a} - {citing} - ADV: ANA (OAB 1/SP",
    "Processo {case_a}\nAdvogada: ANA (OAB 1/SP)\n{Decision.grant.text} {citing}",
  )
  rulings = [
    ruling(2, Decision.grant.text),
    ruling(2, Decision.grant.text, case: case_b),
    ruling(2, next.decision.text, case: case_c),
  ]
  following = (next.day, next.text(case_c))
  found = fates(rulings, [(next.day, notice), following], has_pages)
  expect found[0].status == :published and found[1].status == :unpublished
  expect found[2] == fates(rulings, [following], false)[2]
}

table Noun      | text: Str {
  rectification | "Retificação"
  erratum       | "Errata"
  longer        | "Republicação de Sentença"
}

type Preposition = de | da | do | em | por

test "a case's subject changes nothing, wherever its line breaks" (
  drawn: List<(PlainNotice, Noun, Preposition, Width)>,
  has_pages: Bool,
) {
  rulings = Decision.all.map(decision => ruling(2, decision.text))
  var usual = List<(EditionDay, Text)>(), renamed = List<(EditionDay, Text)>()
  for (notice, noun, preposition, width) in drawn {
    text = notice.text(case_a)
    subject = "{noun.text} {preposition.name} Registro Civil"
    usual.push((notice.day, text))
    renamed.push((notice.day, wrapped(text.replace("Monitória", subject), width)))
  }

  expect fates(rulings, renamed, has_pages) == fates(rulings, usual, false)
}

// What may stand above or below a notice's lawyers.
table Passage | text: Str {
  subject     | "Monitória"
  party       | "Autor: Rui Almeida."
  company     | "Banco Azul S.A."
  label       | "Despacho:"
  referral    | "Ao Dr. Caio Mota em 03/03/2026"
  erratum     | "- ERRATA: Onde se lê 15 dias, leia-se 30 dias."
}

table LawyersLine | text: Str {
  labeled         | "Advogada: Ana Lima (OAB/SP 1)."
  several         | "ADV: ANA (OAB 1/SP), IVO (OAB 2/RJ) e outros"
  unlabeled       | "ANA - SP123456"
  unnumbered      | "ADV: DEFENSORIA PÚBLICA"
}

// Each ends in a full stop, but by the five-letter rule no sentence ends in it.
table LastWords | text: Str {
  summons       | "Cite-se o réu."
  abbreviation  | "Int."
  initials      | "P.R.I."
  number        | "Diga sobre fls. 12."
  bracket       | "Junte-se (fls. 3)."
  date          | "Audiência em 05/05/2026."
  case          | "Apense-se ao 1000003-21.2026.8.26.0100."
}

test "a notice that ends in a full stop keeps all its text, whatever follows it" (
  above: List<Passage>,
  lawyers: LawyersLine,
  below: List<Passage>,
  last: LastWords,
  width: Width,
  next: PlainNotice,
  has_pages: Bool,
) {
  top = "{above.map(passage => passage.text).join(" ")} {lawyers.text}"
  bottom = "{below.map(passage => passage.text).join(" ")} {last.text}"
  text = each(
    wrapped("Processo {case_a} - {top} {bottom}", width),
    wrapped("Processo {case_a} - {top}", width) + wrapped(bottom, width),
  )
  [alone] = notices([paged(3, text, has_pages)]) else panic("one")
  [first, second] =
    notices([paged(3, text + wrapped(next.text(case_b), width), has_pages)]) else panic("two")
  expect first == alone
  expect second.is_correction() == next.is_correction
  if below.has(:erratum) or above.has(:erratum) {
    expect first.kind == :erratum and first.wording.has(Wording.of(last.text))
  } else {
    expect first.kind == :original and first.wording == Wording.of("{top} {bottom}")
  }
}

table Closer   | text: Str {
  straight     | "\""
  curly        | "”"
  single       | "'"
  curly_single | "’"
  angled       | " »"
  round        | ")"
  square       | "]"
  brace        | "}"
}

test "quotes and brackets that close after a notice's last full stop cost it nothing" (
  lawyers: LawyersLine,
  below: List<Passage>,
  last: LastWords,
  closers: List<Closer>,
  width: Width,
  next: PlainNotice,
  has_pages: Bool,
) {
  top = "Processo {case_a} - {Passage.party.text}\n{lawyers.text}\n"
  bottom = wrapped("{below.map(passage => passage.text).join(" ")} {last.text}", width)
  tail = each("", "\nDESPACHOS", "\nrepublicado por incorreção", " Republicado por incorreção")
  found = ["", closers.map(closer => closer.text).join("")].map(marks => {
    notices([paged(3, "{top}{bottom.trim()}{marks}{tail}\n{next.text(case_b)}", has_pages)])
  })

  expect found[1] == found[0]
}

test "a section's title under a short ruling is no part of its notice" (
  lawyers: LawyersLine,
  last: LastWords,
  title: List<(TitleLine, TitleEnding)>,
  next: PlainNotice,
  has_pages: Bool,
) {
  text = "Processo {case_a} - {Passage.party.text}\n{lawyers.text}\n{last.text}\n"
  lines = title.map(((line, ending)) => "{title_line(line, ending)}\n").join("")
  [first, _] = notices([paged(3, text + lines + next.text(case_b), has_pages)]) else panic("two")
  [alone] = notices([(3, text)]) else panic("one")

  // A case that a title mentions is still given to the clerk as a lead.
  expect Notice { ..first, cited: alone.cited } == alone
}

// Each begins with a label, or has a registration.
table Bracketed | text: Str {
  both          | "Adv(s). Dr(a). IVO REIS (OAB/RJ-022222)"
  colon         | "Advogados: Dr(a). Ivo Reis"
  bare          | "Advogada Eva Mota"
  capitals      | "ADV. DEFENSORIA"
  lower_case    | "adv. Ivo Reis"
  feminine      | "Advª Eva Mota"
  unlabeled     | "Dr. Ivo Reis, OAB/RJ 22222, e outros"
  nested        | "Ivo Reis (RJ022222"
}

test "a bracket around lawyers hides no heading, and any other on its line still runs on" (
  first: (Bracketed, Bool),
  others: List<(Bracketed, Bool)>,
  asides: List<Aside>,
  last: LastWords,
  next: PlainNotice,
  has_pages: Bool,
) {
  var line = "Processo {case_a} - Rui Melo"
  for (lawyers, is_closed) in [first] + others {
    line.add(" ({lawyers.text}{if is_closed { ")" } else { "" }}")
  }

  for aside in asides { line.add(" {aside.text}") }
  line.add(each("", " {last.text}"))
  (ending, is_cited) = each(("", false), (" (TJSP;", true), (" (Advertência (Adv. Eva)", true))
  below = if is_cited { "Processo {case_b} - Rel. Lima)." } else { next.text(case_b) }
  found = notices([paged(3, "{line}{ending}\n{below}", has_pages)])
  expect found.flat_map(notice => notice.cases)
    == if is_cited { cases([case_a]) } else { cases([case_a, case_b]) }
}

// What may follow a note's own words, on a line that's a title.
table Reason | text: Str {
  fault      | " INCORREÇÃO"
  longer     | " TER SAÍDO SEM O NOME DO ADVOGADO"
  dated      | " NA EDIÇÃO DE 03/03/2026"
  ordinal    | " DA 2ª VARA, DJE Nº 12"
  stop       | " CF. FLS. 3"
  dash       | " -"
  lawyer     | " DE ANA OAB 1/SP"
}

test "a note in capitals above a heading does just what a title does there" (
  drawn: List<(PlainNotice, Bool, List<Reason>, Bool)>,
  width: Width,
  has_pages: Bool,
) {
  note = each("REPUBLICADO POR", "REPUBLICAÇÃO POR")
  rulings = [case_a, case_b].flat_map(
    case => Decision.all.map(decision => ruling(2, decision.text, case: case))
  )
  var titled = List<(EditionDay, Text)>(), noted = List<(EditionDay, Text)>()
  for (notice, is_case_a, reasons, has_colon) in drawn {
    text = wrapped(
      PlainNotice { ..notice, is_correction: false }.text(if is_case_a { case_a } else { case_b }),
      width,
    )
    if notice.is_correction {
      date = if reasons.has(:dated) { " DA EDIÇÃO DE 03/03/2026" } else { "" }
      titled.push((notice.day, "REPUBLICAÇÃO{date}"))
      ending = if has_colon { ":" } else { "" }
      noted.push((notice.day, "{note}{reasons.map(reason => reason.text).join("")}{ending}"))
    }

    titled.push((notice.day, text))
    noted.push((notice.day, text))
  }

  expect fates(rulings, noted, has_pages) == fates(rulings, titled, false)
}
