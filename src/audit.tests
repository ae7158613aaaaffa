import ./samples { case_a, case_b, march, notices, ruling }

fn editions(days: [Int]) -> List<Edition> {
  days.map(day => Edition {
    file: FileName("{day}.txt"),
    available: march(day),
    published: march(day),
  })
}

test "a ruling is missed only once an edition is as late as the court allows" {
  rulings = [ruling(2, "Cite-se."), ruling(3, "Cite-se."), ruling(20, "Cite-se.")]
  rules = Rules { days_to_publish: 2, holidays: [march(4)] }
  expect audit(rulings, editions([5, 3]), [], rules).findings.map(finding => finding.status)
    == [:unpublished, :waiting, :waiting]
}

test "business days without an edition are noted" {
  expect audit([ruling(2, "Cite-se.")], editions([4, 10, 5]), [], Rules {}).gaps
    == [Period { first: march(3), last: march(3) }, Period { first: march(6), last: march(9) }]
  expect audit([], editions([4, 10]), [], Rules {}).gaps == []
}

test "an unmatched ruling lists its near misses, but not other rulings' notices" {
  rulings = [ruling(4, "Cite-se."), ruling(4, "Arquive-se.")]
  printed = notices([
    (2, "Processo {case_a} - Junte-se."),
    (3, "Processo {case_a} - Cite-se."),
    (4, "Processo {case_a} - Arquive-se. OAB/SP 1"),
    (6, "Processo {case_a} - Junte-se."),
    (5, "Processo {case_b} - Cite-se, como no {case_a}."),
  ])
  days = editions([6])
  findings = audit(rulings, days, printed, Rules {}).findings
  expect findings[0].leads.map(lead => (lead.miss, Int(lead.notice.edition.available.day)))
    == [(:too_early, 3), (:other_text, 6), (:only_cited, 5)]
  expect findings[1].status == :published and findings[1].leads.is_empty()
}
