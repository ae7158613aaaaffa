// Words the audit for a clerk. It quotes a ruling only in an excerpt, and never the gazette.
import time { Date }
import ./audit { Audit, Finding, Status }
import ./calendar { Period }
import ./docket { Ruling }
import ./gazette { Notice }
import ./history { History, Match }
import ./rules { Rules }
import ./secrecy { Caption, Seal }

pub fn as_text(
  audit: Audit,
  seal: Seal,
  blank_days: [Date] = [],
  with_excerpts: Bool = false,
) -> Text {
  var lines = [summary(audit)] + warnings(audit, blank_days).map(warning => "Warning: {warning}")
  for status in Status.all {
    count = audit.findings.count(finding => finding.status == status)
    if count == 0 { continue }
    lines.push("\n{status.title} ({count})")
    for finding in audit.findings {
      if finding.status != status { continue }
      ruling = finding.history.ruling
      caption = seal.caption(ruling)
      lines.push("  {ruling.case}, {label(ruling, caption)}, issued {ruling.issued}")
      for line in parties(caption) { lines.push("    {line}") }
      if with_excerpts and seal.excerpt(ruling) is some(text) { lines.push("    Text: {text}") }
      for detail in details(finding, audit, seal) { lines.push("    {detail}") }
    }
  }

  lines.join("\n") + "\n"
}

fn summary(audit: Audit) -> Text {
  rulings = audit.findings.size.with_noun("ruling", "rulings")
  editions = audit.editions.size.with_noun("edition", "editions")
  open = audit.findings.count(finding => finding.status.needs_action)
  "Checked {rulings} against {editions} ({span(audit.covered)}). Needing action: {open}."
}

fn span(period: Period) -> Text {
  if period.first == period.last { "{period.first}" } else { "{period.first} to {period.last}" }
}

fn warnings(audit: Audit, blank_days: [Date]) -> List<Text> {
  audit.gaps.map(gap => "no edition was supplied for {span(gap)}.") + blank_days.map(
    day => "no notice was found in an edition of {day}. Do the rules list its headings?"
  )
}

fn label(ruling: Ruling, caption: Caption) -> Text {
  id = caption.id else return "the ruling on line {ruling.line} of the list"
  "ruling {id}"
}

fn parties(caption: Caption) -> List<Text> {
  if caption.is_sealed { return ["Sealed case."] }
  names = caption.parties else return []
  ["Parties: {names}"]
}

fn details(finding: Finding, audit: Audit, seal: Seal) -> List<Text> {
  history = finding.history
  var lines: List<Text> = match finding.outcome {
    :stands(at) => {
      date = history.effective_date(at, audit.rules)
      ["Effective {date}, by {place(history.matches[at].notice, seal)}."]
    }
    :lacks_lawyers(at) | :unclear(at) => faults(history, history.matches[at], seal, audit.rules)
    :unmatched =>
      finding.leads.map(lead => "No match: {place(lead.notice, seal)} {lead.miss.explanation}.")
  }

  for replaced in history.replaced(finding.outcome) {
    verb = if replaced.is_sure { "replaced" } else { "may have replaced" }
    lines.push("A correction {verb} {place(replaced.notice, seal)}.")
  }

  if history.ruling.lawyers.is_empty() { lines.push("The list requires no lawyer.") }
  if not history.ruling.case.has_valid_check_digits() {
    lines.push("The case number's check digits are wrong: it may be mistyped in the list.")
  }

  if finding.status.needs_action and audit.gaps.any(gap => gap.last >= history.ruling.issued) {
    lines.push("Some editions since the ruling weren't supplied.")
  }

  lines
}

fn faults(history: History, found: Match, seal: Seal, rules: Rules) -> List<Text> {
  var lines: List<Text> = ["See {place(found.notice, seal)}."]
  if found.bearing.doubt is some(doubt) { lines.push("It may not count: {doubt.explanation}.") }

  if found.bearing.percent is some(percent) and percent < 100 {
    lines.push("It has {percent}% of the ruling's wording.")
  }

  for lawyer in history.missing_lawyers(found.notice) {
    lines.push(
      if not found.notice.unsure_lawyers.has(lawyer) {
        "It doesn't name {lawyer}."
      } else if rules.has_lawyers_in_headings() {
        "It names {lawyer} only outside its heading."
      } else {
        "It names {lawyer} only after a later case number, where the next notice may have begun."
      }
    )
  }

  lines
}

fn place(notice: Notice, seal: Seal) -> Text {
  prefix = if seal.file_name(notice.edition.file) is some(file) { "{file}:" } else { "line " }
  "the notice of {notice.edition.available} ({prefix}{notice.line})"
}
