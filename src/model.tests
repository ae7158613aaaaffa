// Writes out a generated court's list and gazette, and compares the audit of that text with a plain
// model that works from the generated facts.
import ./audit { Status }
import ./docket
import ./gazette { Edition, Notice }
import ./report
import ./rules { Rules }
import ./samples { Width, march, wrapped }
import ./secrecy { Seal }

table Case | number: Str                 | party: Str   | sealed: Str {
  open     | "1000001-51.2026.8.26.0100" | "Rui Melo"   | "não"
  secret   | "1000002-36.2026.8.26.0100" | "Zoé Sigilo" | "sim"
}

table Order | text: Str {
  grant     | "Defiro a tutela de urgência pedida na inicial."
  hearing   | "Designo audiência de conciliação, e intimem-se as partes."
}

type Day = Int where 2 <= it <= 5  // Monday to Thursday
data Lawyers { ana: Bool, eva: Bool }
data Issued { case: Case, order: Order, day: Day, lawyers: Lawyers }

data Printed {
  case: Case,
  is_joint: Bool,
  cites_other: Bool,
  order: Order,
  day: Day,
  lawyers: Lawyers,
  is_correction: Bool,
}

fn other(case: Case) -> Case {
  if case is :open { :secret } else { :open }
}

fn row(id: Int, ruling: Issued) -> Text {
  ana = if ruling.lawyers.ana { "1234/SP" } else { "" }
  eva = if ruling.lawyers.eva { "1234/RJ" } else { "" }
  case = ruling.case
  "{id};{case.number};{ruling.day}/3/2026;{ana} {eva};{ruling.order.text};{case.sealed};{case.party}\n"
}

fn notice_text(notice: Printed, width: Width) -> Text {
  second = other(notice.case).number
  var text = if notice.is_correction { "REPUBLICAÇÃO - " } else { "" }
  text.add("Processo {notice.case.number}")
  if notice.is_joint { text.add(" e {second}") }
  text.add(" - {notice.case.party} - ")
  if notice.cites_other { text.add("Como no Processo {second} - Rel. Lima. ") }
  text.add("{notice.order.text} - ADV:")
  if notice.lawyers.ana { text.add(" ANA (OAB 1234/SP),") }
  if notice.lawyers.eva { text.add(" EVA (OAB/RJ nº 1.234)") }
  wrapped(text, width)
}

fn is_for(notice: Printed, ruling: Issued) -> Bool {
  (notice.is_joint or notice.case == ruling.case) and ruling.day <= notice.day
}

// A ruling's status, and the day of March on which it took effect.
fn expected(ruling: Issued, rulings: [Issued], printed: [Printed]) -> (Status, Int?) {
  var status = Status.unpublished, effective: Int? = none
  for notice in printed.sorted_by(each => (each.day, each.is_correction)) {
    if not is_for(notice, ruling) { continue }
    if notice.order != ruling.order {
      is_explained = rulings.any(each => {
        each.case == ruling.case and each.order == notice.order and is_for(notice, each)
      })

      if notice.is_correction and not is_explained and status != :unpublished {
        (status, effective) = (:unclear, none)
      }
    } else if notice.is_correction or effective is none {
      lacks_ana = ruling.lawyers.ana and not notice.lawyers.ana
      lacks_eva = ruling.lawyers.eva and not notice.lawyers.eva
      if not lacks_ana and not lacks_eva {
        status = if notice.is_correction { :corrected } else { :published }
        effective = notice.day + 1
      } else if notice.is_correction or status != :unclear {
        (status, effective) = (:incomplete, none)
      }
    }
  }

  (status, effective)
}

test "the audit agrees with a plain model, however the lines wrap" (
  drawn: List<Issued>,
  printed: List<Printed>,
  width: Width,
) {
  // Rulings with the same wording in one case have tests of their own, beside the pairing.
  issued = Map.of(drawn, ruling => ((ruling.case, ruling.order), ruling)).values()
  var list = "id;processo;data;advogados;texto;segredo;partes\n"
  for id, ruling in issued { list.add(row(id, ruling)) }
  rulings = docket.read(list)

  rules = Rules { days_to_publish: 0 }
  var editions = List<Edition>(), notices = List<Notice>()
  for day in [5, 2, 4, 3] {
    body = printed.filter(each => each.day == day).map(each => notice_text(each, width)).join("")
    text = "Disponibilização: {day}/03/2026\n{body}"
    editions.push(gazette.read("{day}.txt", text, rules, notice => notices.push(notice)))
  }

  checked = audit.audit(rulings, editions, notices, rules)
  text = report.as_text(checked, Seal.of(rulings))
  expect not text.contains("Zoé") and not text.contains("Sigilo")
  expect text.count(", issued ") == issued.size
  for at, ruling in issued {
    finding = checked.findings[at]
    (status, day) = expected(ruling, issued, printed)
    expect finding.status == status
    if finding.outcome is :stands(standing) {
      expect finding.history.effective_date(standing, rules) == march(try day)
    }
  }
}

const pieces = [
  "Processo",
  "REPUBLICAÇÃO",
  "1000001-51.2026.8.26.0100",
  "1000002-36.",
  "OAB",
  "1/SP",
  "onde se lê",
  "leia-se",
  "Cite-se",
  "não",
  "2/3/2026",
  "ADV:",
  "-",
  "(",
  "\n",
  "\n",
  "é",
  "\u{c}",
]

test "no jumble of a gazette's parts stops the audit" (picks: List<u8>) {
  rulings = docket.read("""
    id,case,issued,lawyers,text,sealed,parties
    1,1000001-51.2026.8.26.0100,2/3/2026,1/SP,Cite-se,no,
    2,1000001-51.2026.8.26.0100,2/3/2026,1/SP,não Cite-se não,no,
    """)
  body = picks.map(pick => pieces[Int(pick) % pieces.size]).join(" ")
  text = "Disponibilização: 2/3/2026\nProcesso 1000001-51.2026.8.26.0100 - {body}"
  var notices = List<Notice>()
  editions = [gazette.read("", text, Rules {}, notice => notices.push(notice))]
  rules = Rules {}
  checked = audit.audit(rulings, editions, notices, rules)
  expect report.as_text(checked, Seal.of(rulings)).count(", issued ") == 2
}
