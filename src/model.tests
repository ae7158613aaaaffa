// Compares the report on a drawn court's list and gazette with a plain model that works from the
// drawn facts. The model follows README.md and NOTES.md, and shares no code with the program.
import ./audit { Status }
import ./calendar { Period }
import ./docket
import ./drawn { Case, Day, Issued, Order, Printed, Style, Typesetting }
import ./gazette { Edition, Notice }
import ./report
import ./rules { Rules }
import ./samples { march }
import ./secrecy { Seal }

type Few = Int where 0 <= it <= 3
type ClosedDay = Int where 4 <= it <= 13

data Court {
  holidays: List<ClosedDay>,
  recess: (ClosedDay, Few)?,  // its first day, and how many more it lasts
  lag: Few,
  days_to_publish: Few,
  restarts: Bool,
}

fn Court.rules(self) -> Rules {
  var recesses = List<Period>()
  if @recess is some((first, more)) {
    recesses.push(Period { first: march(first), last: march(first + more) })
  }

  Rules {
    holidays: @holidays.map(day => march(day)),
    recesses,
    publication_lag: @lag,
    days_to_publish: @days_to_publish,
    correction_restarts: @restarts,
  }
}

// The day of March that's `count` business days after `start`.
fn Court.day_after(self, start: Int, count: Int) -> Int {
  var days: List<Int> = [start]
  for day in start + 1..=31 {
    is_weekend = day % 7 is 0 | 1
    is_recess = @recess is some((first, more)) and first <= day <= first + more
    if not (is_weekend or is_recess or @holidays.any(holiday => holiday == day)) { days.push(day) }
  }

  days[count]
}

// What a clerk has noted about a ruling, from the notices so far.
data Card {
  id: Int,
  ruling: Issued,
  status: Status? = none,
  days: List<Int> = [],       // on which its notices came out, or counted as published
  effective: Int? = none,     // kept through a bad correction, in case a good one follows
  is_in_doubt: Bool = false,  // about its latest notice
  sure_days: List<Int> = [],  // those of `days` that came after the latest doubt
}

fn Card.stands(self) -> Bool { @status is some(:published | :corrected) }

fn Card.is_dated_by(self, notice: Printed) -> Bool {
  notice.given_day() is some(day) and @days.has(day)
}

fn Card.note(edit self, notice: Printed, is_sure: Bool, court: Court, style: Style) {
  published = court.day_after(notice.day, court.lag)
  @days += [Int(notice.day), published]
  @is_in_doubt = not is_sure
  if is_sure { @sure_days += [Int(notice.day), published] } else { @sure_days.clear() }
  lacks_ana = @ruling.lawyers.ana and not notice.lawyers.ana
  lacks_eva = @ruling.lawyers.eva and not notice.lawyers.eva
  needs_any = @ruling.lawyers.ana or @ruling.lawyers.eva
  if not is_sure
      or notice.misplaces_lawyers(style) and needs_any and not lacks_ana and not lacks_eva {
    @status = :unclear
  } else if not lacks_ana and not lacks_eva {
    @status = if notice.is_correction() { :corrected } else { :published }
    if court.restarts or @effective is none { @effective = published }
  } else if notice.is_correction() or @status != :unclear {
    @status = :incomplete
  }
}

// Only an order that's in the list can keep its words from a shorter one.
fn order_in(notice: Printed, cards: [Card]) -> Order? {
  is_listed = cards.any(card => card.ruling.order == notice.order())
  if notice.order() == :longer and not is_listed { :grant } else { notice.order() }
}

// The cards that a withdrawal sends to a clerk, of those of one case's issued rulings.
fn withdrawn(cards: [Card], notice: Printed) -> List<Int> {
  if not notice.is_withdrawal() { return [] }
  order = order_in(notice, cards)
  others = cards.filter(card => order != :voiding or card.ruling.order != :voiding)
  named = others.filter(card => card.ruling.order == order or card.is_dated_by(notice))
  sent = if named.is_empty() { others.filter(card => card.status is not none) } else { named }
  sent.map(card => card.id)
}

// The cards that a notice otherwise goes on, and whether it's sure.
fn concerned(cards: [Card], notice: Printed, has_strays: Bool) -> List<(Int, Bool)> {
  order = order_in(notice, cards)
  same = cards.filter(card => card.ruling.order == order)
  if not notice.is_correction() {
    awaiting = same.filter(card => not card.stands())
    return awaiting.map(card => (card.id, awaiting.size == 1))
  }

  dated = cards.filter(card => card.is_dated_by(notice))
  appeared = cards.filter(card => card.status is not none)
  for group in [dated, appeared] {
    corrected = group.filter(card => card.ruling.order == order)
    if not corrected.is_empty() { return corrected.map(card => (card.id, corrected.size == 1)) }
  }

  if not same.is_empty() {
    return same.map(card => (card.id, same.size == 1)) + dated.map(card => (card.id, false))
  }

  suspects = appeared.filter(card => {
    dated.is_empty()
      or card.is_dated_by(notice)
      or notice.content is :erratum(_, day) and day == card.ruling.day
  })

  is_identified =
    suspects.size == 1 and (not dated.is_empty() or notice.given_day() is none and not has_strays)
  suspects.map(card => {
    is_harmless = notice.content is :erratum(struck, _) and struck?.verb != card.ruling.order.verb
    amends_sure_notice = if notice.given_day() is some(day) {
      card.sure_days.has(day)
    } else {
      not card.is_in_doubt
    }

    (card.id, is_identified and is_harmless and amends_sure_notice)
  })
}

fn cards_for(issued: [Issued], printed: [Printed], court: Court, style: Style) -> List<Card> {
  var cards = List.filled_by(issued.size, id => Card { id, ruling: issued[id] })
  for case in Case.all {
    var has_strays = false
    for notice in printed.sorted_by(
      each => (each.day, each.is_correction() or each.is_withdrawal())
    ) {
      if notice.case != case and not notice.is_joint { continue }
      open = cards.filter(card => card.ruling.case == case and card.ruling.day <= notice.day)
      voided = withdrawn(open, notice)
      found = concerned(open, notice, has_strays).filter(each => not voided.has(each.0))
        + voided.map(id => (id, false))
      for id in voided { cards[id].effective = none }
      if found.is_empty() { has_strays = true }
      for (id, is_sure) in found { cards[id].note(notice, is_sure, court, style) }
    }
  }

  cards
}

// A ruling's id, the title that it's under, and its effective date.
type Entry = (Int, Text, Text?)

fn Card.entry(self, court: Court, today: Day) -> Entry {
  is_due = court.day_after(@ruling.day, court.days_to_publish) <= today
  status: Status = @status else if is_due { :unpublished } else { :waiting }
  (@id, status.title, if @stands() { @effective.map(day => "{march(day)}") } else { none })
}

fn entries_in(text: Str) -> List<Entry>? {
  var entries = List<Entry>(), title = ""
  for line in text.lines() {
    if not line.starts_with(" ") { title = line.cut_text(" (").0 }
    if line.cut_text(", ruling ").1 is some(rest) {
      entries.push((try rest.cut(',').0.to_int(), title, none))
    }

    if line.strip_prefix("    Effective ") is some(rest) {
      entries[entries.size - 1].2 = rest.cut(',').0
    }
  }

  entries.sorted_by(entry => entry.0)
}

// Only an open case lists its parties. No order has more than twelve words.
fn with_excerpts(text: Str, issued: [Issued]) -> Text {
  var out = "", id = 0
  for line in text.lines() {
    out.add("{line}\n")
    if line.cut_text(", ruling ").1 is some(rest) { id = rest.cut(',').0.to_int() else panic("id") }
    if line.starts_with("    Parties: ") { out.add("    Text: {issued[id].order.text}\n") }
  }

  out
}

type Docket = List<Issued> where it.size <= 6
type Notices = List<Printed> where it.size <= 10

test "each day's report agrees with a plain model, however the gazette is set" (
  issued: Docket,
  printed: Notices,
  court: Court,
  setting: Typesetting,
) {
  compare_reports(issued, printed, court, setting, :usual)
}

test "each day's report agrees with a plain model where forms describe the headings" (
  issued: Docket,
  printed: Notices,
  court: Court,
  setting: Typesetting,
) {
  style = each(Style.labour, :federal, :national, :lawyers_in_heading)
  compare_reports(issued, printed, court, setting, style)
}

fn compare_reports(
  issued: [Issued],
  printed: [Printed],
  court: Court,
  setting: Typesetting,
  style: Style,
) {
  rulings = docket.read(drawn.list_text(issued))
  rules = style.add_to(court.rules())
  var editions = List<Edition>(), notices = List<Notice>()
  for today in 5..=10 {
    // The editions are supplied in no order.
    var found = List<Notice>()
    edition = drawn.edition_text(today, printed, setting, style)
    editions.insert(
      editions.size / 2,
      gazette.read("{today}.txt", edition, rules, notice => found.push(notice)),
    )
    notices = if today % 2 == 0 { notices + found } else { found + notices }

    checked = audit.audit(rulings, editions, notices, rules)
    text = report.as_text(checked, Seal.of(rulings))
    expect not text.contains("Zoé") and not text.contains("Sigilo")

    cards = cards_for(issued, printed.filter(notice => notice.day <= today), court, style)
    expect entries_in(text) == cards.map(card => card.entry(court, today))
    expect report.as_text(checked, Seal.of(rulings), with_excerpts: true)
      == with_excerpts(text, issued)
  }
}

const pieces = [
  "Processo",
  "REPUBLICAÇÃO",
  "1000001-51.2026.8.26.0100",
  "1000002-36.",
  "OAB",
  "1/SP",
  "onde se lê",
  "leia-se",
  "Cite-se",
  "não",
  "2/3/2026",
  "ADV:",
  "-",
  "(",
  "\n",
  "\n",
  "é",
  "\u{c}",
]

test "no jumble of a gazette's parts stops the audit" (picks: List<u8>) {
  rulings = docket.read("""
    id,case,issued,lawyers,text,sealed,parties
    1,1000001-51.2026.8.26.0100,2/3/2026,1/SP,Cite-se,no,
    2,1000001-51.2026.8.26.0100,2/3/2026,1/SP,não Cite-se não,no,
    """)
  body = picks.map(pick => pieces[Int(pick) % pieces.size]).join(" ")
  text = "Disponibilização: 2/3/2026\nProcesso 1000001-51.2026.8.26.0100 - {body}"
  var notices = List<Notice>()
  editions = [gazette.read("", text, Rules {}, notice => notices.push(notice))]
  rules = Rules {}
  checked = audit.audit(rulings, editions, notices, rules)
  expect report.as_text(checked, Seal.of(rulings)).count(", issued ") == 2
}
