import ./samples { case_a, case_b, notices, ruling }

// A notice's lawyers, how much of the wording it has, and any doubt about it.
type Printing = (Str, Percent, Doubt?)

fn outcome_of(printings: [Printing], rules: Rules = Rules {}) -> Outcome {
  issued = ruling(2, "Cite-se.", lawyers: "1/SP 2/SP")
  printed = notices([(3, printings.map(each => "Processo {case_a} - {each.0}.").join("\n"))])
  var history = History(issued)
  for at, (_, percent, doubt) in printings {
    history.add(Match { notice: printed[at], bearing: Bearing(percent, doubt) })
  }

  history.outcome(rules)
}

const both = "OAB/SP 2, OAB/SP 3, OAB/SP 1"

test "the first complete notice stands" {
  expect outcome_of([]) == :unmatched
  expect outcome_of([(both, 100, none), (both, 100, none), ("", 100, none)]) == :stands(0)
  expect outcome_of([("OAB/SP 1", 100, none), (both, 100, none)]) == :stands(1)
}

test "one notice has to name every lawyer, exactly" {
  named = each("", "OAB/SP 1", "OAB/SP 1, OAB/RJ 2", "OAB/SP 1, OAB/SP 22", "OAB/SP 1, OAB/SP 2-A")
  expect outcome_of([(named, 100, none)]) == :lacks_lawyers(0)
  expect outcome_of([(named, 100, none), ("OAB/SP 2", 100, none)]) == :lacks_lawyers(1)
}

test "a lawyer who may be the next notice's goes to a clerk" {
  expect outcome_of([("OAB/SP 1\nAgravo {each(case_a, case_b)} - OAB/SP 2", 100, none)])
    == :unclear(0)
  expect outcome_of([("OAB/SP 1\nAgravo {case_b} - OAB/SP 3", 100, none)]) == :lacks_lawyers(0)
}

test "a doubt, or less wording than the court accepts, goes to a clerk" {
  expect outcome_of([(both, 100, :same_wording)]) == :unclear(0)
  expect outcome_of([(both, 99, none), ("", 100, none)]) == :unclear(0)
  expect outcome_of([(both, 90, none)], Rules { complete_percent: 90 }) == :stands(0)
}
