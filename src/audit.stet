// Gives each ruling its status, and notes what a clerk should know about the inputs.
import time { Date }
import ./calendar { Period }
import ./case_number { CaseNumber }
import ./docket { Ruling }
import ./gazette { Edition, Notice }
import ./history { History, Outcome, is_backed, may_stand_for }
import ./pairing
import ./rules { Rules }
import ./secrecy { FileName }

// In the order of the report.
pub table Status | needs_action: Bool | title: Str {
  unpublished    | true               | "Never published: needs publication"
  incomplete     | true               | "Published incompletely: needs republication"
  unclear        | true               | "To check by hand"
  waiting        | false              | "Not due yet"
  corrected      | false              | "Published by a correction"
  published      | false              | "Published"
}

// Why a notice that mentions a ruling's case isn't that ruling's.
pub table Miss | explanation: Str {
  too_early    | "has its wording, but came out before it was issued"
  other_text   | "is for this case, but has other wording"
  only_cited   | "only cites this case"
}

pub data Lead { notice: read Notice, miss: Miss }

pub data Finding { history: History, outcome: Outcome, status: Status, leads: List<Lead> }

pub data Audit {
  rules: read Rules,
  editions: [Edition],
  covered: Period,
  gaps: List<Period>,  // business days with no edition, on which a ruling could have appeared
  findings: List<Finding>,
}

pub fn audit(rulings: [Ruling], editions: [Edition], notices: [Notice], rules: Rules) -> Audit {
  require not editions.is_empty()

  // Each ruling has one finding, which calls it published only if one of its notices names every
  // lawyer, has its case in the heading, and came out no earlier than it was issued.
  claim result.findings.size == rulings.size
  claim every at, finding in result.findings {
    finding.history.ruling == rulings[at]
      and if finding.status is :published | :corrected {
        any found in finding.history.matches { is_valid_for(found.notice, rulings[at]) }
      }
  }

  // A ruling is called published just when one of its notices stands.
  claim every finding in result.findings {
    finding.outcome == finding.history.outcome(rules)
      and (finding.status is :published | :corrected) == (finding.outcome is :stands(_))
  }

  // Where the court asks for every word, a published ruling has a notice that prints them all. They
  // begin before any later case number, and don't go straight on past the ruling's full stop. Only
  // an erratum can stand in that notice's place.
  claim every finding in result.findings {
    if rules.complete_percent == 100 and finding.outcome is :stands(at) {
      is_backed(
        finding.history.matches[at].notice,
        100,
        none,
        finding.history.ruling,
        finding.history.matches,
      )
    }
  }

  // Nor does the notice that stands publish it by another ruling's words.
  claim every at, finding in result.findings {
    if finding.outcome is :stands(standing) {
      pairing.borrows_no_words(finding.history.matches[standing].notice, at, rulings, rules)
    }
  }

  // None of a ruling's corrections came out after the notice that stands.
  claim every finding in result.findings {
    if finding.outcome is :stands(at) {
      every found in finding.history.matches {
        found.notice.kind == :original
          or found.notice.is_no_later_than(finding.history.matches[at].notice)
      }
    }
  }

  // Once a withdrawal has sent a ruling to a clerk, neither it nor any earlier notice stands. Nor
  // does a notice that voids a publication, unless the ruling itself has those words.
  claim every finding in result.findings {
    if finding.outcome is :stands(at) {
      finding.history.is_unwithdrawn(at, finding.history.matches.size)
        and may_stand_for(finding.history.matches[at].notice, finding.history.ruling)
    }
  }

  // A ruling whose own notice was read has a match, and its own correction is among its matches.
  claim every notice in notices {
    every at, finding in result.findings {
      if pairing.is_owed(notice, notice.cases, at, rulings, rules) {
        pairing.heeds(finding.history, notice)
      }
    }
  }

  // A ruling with no notice is "never published" if some edition came out once the court's number
  // of business days had passed, and otherwise it's "not due yet".
  claim every finding in result.findings {
    (finding.status is :unpublished | :waiting) == finding.history.matches.is_empty()
      and (if finding.status is :unpublished {
        is_overdue(finding.history.ruling, editions, rules)
      })
      and (if finding.status is :waiting {
        not is_overdue(finding.history.ruling, editions, rules)
      })
  }

  days = editions.map(edition => edition.available).sorted()
  covered = Period { first: days[0], last: days[days.size - 1] }
  prove every ruling in rulings {
    is_overdue(ruling, editions, rules) == rules.has_run_out(ruling.issued, covered.last)
  }

  histories = pairing.pair(rulings, notices, rules)
  mentions = unmatched_mentions(histories, notices)
  findings = histories.map(history => {
    outcome = history.outcome(rules)
    status = status_of(history, outcome, rules.is_due(history.ruling.issued, covered.last))
    leads: List<Lead> = if outcome is :unmatched {
      leads_for(history.ruling, notices, mentions)
    } else {
      []
    }

    Finding { history, outcome, status, leads }
  })

  Audit { rules, editions, covered, gaps: gaps_in(days, rulings, rules), findings }
}

spec fn is_valid_for(notice: Notice, ruling: Ruling) -> Bool {
  ruling.issued <= notice.edition.available
    and notice.cases.has(ruling.case)
    and every lawyer in ruling.lawyers { notice.lawyers.has(lawyer) }
}

spec fn is_overdue(ruling: Ruling, editions: [Edition], rules: Rules) -> Bool {
  any edition in editions { rules.has_run_out(ruling.issued, edition.available) }
}

fn status_of(history: History, outcome: Outcome, is_due: Bool) -> Status {
  match outcome {
    :stands(at) => if history.matches[at].notice.is_correction() { :corrected } else { :published }
    :lacks_lawyers(_) => :incomplete
    :unclear(_) => :unclear
    :unmatched => if is_due { :unpublished } else { :waiting }
  }
}

// For each case, the positions of the notices that mention it and matched none of its rulings.
type Mentions = Map<CaseNumber, List<Size>>

fn unmatched_mentions(histories: [History], notices: [Notice]) -> Mentions {
  var matched = Set<(CaseNumber, FileName, Int)>(), mentions = Mentions()
  for history in histories {
    for found in history.matches {
      matched.add((history.ruling.case, found.notice.edition.file, found.notice.line))
    }
  }

  for at, notice in notices {
    for case in notice.cases + notice.cited {
      if not matched.has((case, notice.edition.file, notice.line)) {
        mentions.get_or_insert(case, []).push(at)
      }
    }
  }

  mentions
}

// The earliest notice for each kind of miss.
fn leads_for(ruling: Ruling, notices: [Notice], mentions: Mentions) -> List<Lead> {
  from notices

  positions = mentions.get(ruling.case) else return []
  Miss.all.filter_map(miss => {
    at = try positions
      .filter(at => miss_of(ruling, notices[at]) == miss)
      .min_by(at => notices[at].edition.available)
    Lead { notice: notices[at], miss }
  })
}

fn miss_of(ruling: Ruling, notice: Notice) -> Miss? {
  is_own = notice.cases.has(ruling.case)
  if notice.edition.available >= ruling.issued {
    return if is_own { :other_text } else { :only_cited }
  }

  if is_own and notice.wording.has(ruling.wording) { :too_early } else { none }
}

// Looks from the day after the first ruling up to the last edition.
fn gaps_in(days: [Date], rulings: [Ruling], rules: Rules) -> List<Period> {
  earliest = rulings.map(ruling => ruling.issued).min() else return []
  first = earliest.plus_days(1) else return []
  last = days.max() else return []
  if first > last { return [] }
  rules.calendar().gaps(Period { first, last }, Set.of(days))
}
