// Republications and errata, and what the report says of the notices that they replace.
import server/scenarios { CommandResult }
import ../main { run_audit }
import ../samples { april, case_a, case_b, case_c, case_d, grant, march, reply }
import ./court {
  ana_and_ivo, daily, edition_of, entry, erratum_of, friday, full_notice_of, ivo, list_of,
  notice_of, row,
}

test "the court's rules say whether a correction moves the date" with scenarios {
  (restarts, first_lawyer, effective) =
    each((true, "1/SP", "2026-03-09"), (false, "1/SP", "2026-03-06"), (false, "9/SP", "2026-03-09"))
  result = run_audit(
    list_of([row(case_a, "Cite-se.", "1/SP", march(4), parties: "", id: "7")]),
    [
      friday("REPUBLICAÇÃO\nProcesso {case_a} - Cite-se. OAB 1/SP"),
      edition_of(march(5), ["Processo {case_a} - Cite-se. OAB {first_lawyer}"], "old.txt"),
    ],
    "\{\"correction_restarts\": {restarts}}",
  )
  expect result == CommandResult {
    stdout: """
      Checked 1 ruling against 2 editions (2026-03-05 to 2026-03-06). Needing action: 0.

      Published by a correction (1)
        {case_a}, ruling 7, issued 2026-03-04
          Effective {effective}, by the notice of 2026-03-06 (day.txt:2).
          A correction replaced the notice of 2026-03-05 (old.txt:2).

      """,
  }
}

test "a line break doesn't turn a case's subject into a correction" with scenarios {
  reprint = full_notice_of(case_a, grant).replace("Rui Melo", "Retificação de\nNome - Rui Melo")
  complete = "{reprint}, IVO REIS (OAB 22222/RJ)"
  list = list_of([row(case_a, grant, ana_and_ivo)])
  expect run_audit(list, daily([complete, reprint])) == CommandResult {
    stdout: """
      Checked 1 ruling against 2 editions (2026-03-03 to 2026-03-04). Needing action: 0.

      Published (1)
        {entry(case_a, 1)}
          Effective 2026-03-04, by the notice of 2026-03-03 (2026-03-03.txt:2).

      """,
  }
}

test "a note in capitals straight above a heading is that heading's title" with scenarios {
  all_four = [case_a, case_b, case_c, case_d]
  list = list_of(all_four.map(case => row(case, grant, issued: march(27))))
  first = edition_of(march(30), all_four.map(case => notice_of(case, grant)))
  second = edition_of(march(31), [
    notice_of(case_b, grant),
    "REPUBLICADO POR INCORREÇÃO",
    notice_of(case_a, grant, ivo),
    notice_of(case_c, grant),
    "(Republicado por incorreção)",
    notice_of(case_d, grant),
  ])
  result = run_audit(list, [first, second])
  expect result == CommandResult {
    exit_code: 1,
    stdout: """
      Checked 4 rulings against 2 editions (2026-03-30 to 2026-03-31). Needing action: 1.

      Published incompletely: needs republication (1)
        {case_a}, ruling 1, issued 2026-03-27
          Parties: Rui Melo
          See the notice of 2026-03-31 (2026-03-31.txt:3).
          It doesn't name OAB/SP 111111.
          A correction replaced the notice of 2026-03-30 (2026-03-30.txt:2).

      Published by a correction (1)
        {case_c}, ruling 3, issued 2026-03-27
          Parties: Rui Melo
          Effective 2026-04-01, by the notice of 2026-03-31 (2026-03-31.txt:5).
          A correction replaced the notice of 2026-03-30 (2026-03-30.txt:4).

      Published (2)
        {case_b}, ruling 2, issued 2026-03-27
          Parties: Rui Melo
          Effective 2026-03-31, by the notice of 2026-03-30 (2026-03-30.txt:3).
        {case_d}, ruling 4, issued 2026-03-27
          Parties: Rui Melo
          Effective 2026-03-31, by the notice of 2026-03-30 (2026-03-30.txt:5).

      """,
  }
}

test "an erratum's date may be one ruling's notice's, or another's date of issue" with scenarios {
  change = `No despacho de 03/03/2026, onde se lê "Rui Mello", leia-se "Rui Melo".`
  list = list_of([row(case_a, grant), row(case_a, reply, issued: march(3))])
  result = run_audit(list, daily([
    full_notice_of(case_a, grant),
    full_notice_of(case_a, reply),
    "ERRATA\n{full_notice_of(case_a, change)}",
  ]))
  expect result == CommandResult {
    exit_code: 1,
    stdout: """
      Checked 2 rulings against 3 editions (2026-03-03 to 2026-03-05). Needing action: 2.

      To check by hand (2)
        {entry(case_a, 1)}
          See the notice of 2026-03-05 (2026-03-05.txt:2).
          It may not count: it's a correction in this case, but doesn't print this ruling.
          A correction may have replaced the notice of 2026-03-03 (2026-03-03.txt:2).
        {entry(case_a, 2, issued: 3)}
          See the notice of 2026-03-05 (2026-03-05.txt:2).
          It may not count: it's a correction in this case, but doesn't print this ruling.
          A correction may have replaced the notice of 2026-03-04 (2026-03-04.txt:2).

      """,
  }
}

test "an erratum that takes back part of a date, or a denied word, goes to a clerk" with scenarios {
  hearing = "Designo audiência de conciliação para o dia 12 de maio de 2026, às 14 horas."
  rulings = [
    (case_a, hearing),
    (case_b, "Designo audiência de instrução para 12/05/2026, às 14 horas."),
    (case_c, "O réu não pagou a dívida."),
    (case_d, hearing),
  ]
  list = list_of(rulings.map(((case, text)) => row(case, text, issued: march(27))))
  originals = edition_of(march(30), rulings.map(((case, text)) => notice_of(case, text)))
  errata = edition_of(march(31), [
    erratum_of(case_a, "dia 12 de maio", "dia 19 de maio"),
    erratum_of(case_b, "12/05", "19/05"),
    erratum_of(case_c, "pagou", "contestou"),
    erratum_of(case_d, "Rui de Mello", "Rui de Melo"),
  ])
  result = run_audit(list, [originals, errata])
  expect result == CommandResult {
    exit_code: 1,
    stdout: """
      Checked 4 rulings against 2 editions (2026-03-30 to 2026-03-31). Needing action: 3.

      To check by hand (3)
        {case_a}, ruling 1, issued 2026-03-27
          Parties: Rui Melo
          See the notice of 2026-03-31 (2026-03-31.txt:2).
          It may not count: it's an erratum that takes back some of the ruling's own words.
          A correction may have replaced the notice of 2026-03-30 (2026-03-30.txt:2).
        {case_b}, ruling 2, issued 2026-03-27
          Parties: Rui Melo
          See the notice of 2026-03-31 (2026-03-31.txt:4).
          It may not count: it's an erratum that takes back some of the ruling's own words.
          A correction may have replaced the notice of 2026-03-30 (2026-03-30.txt:3).
        {case_c}, ruling 3, issued 2026-03-27
          Parties: Rui Melo
          See the notice of 2026-03-31 (2026-03-31.txt:6).
          It may not count: it's an erratum that takes back some of the ruling's own words.
          A correction may have replaced the notice of 2026-03-30 (2026-03-30.txt:4).

      Published by a correction (1)
        {case_d}, ruling 4, issued 2026-03-27
          Parties: Rui Melo
          Effective 2026-04-01, by the notice of 2026-03-31 (2026-03-31.txt:8).
          A correction replaced the notice of 2026-03-30 (2026-03-30.txt:5).

      """,
  }
}

test "a reprint doesn't make it known that a correction replaced a notice" with scenarios {
  list = list_of([row(case_a, grant, issued: march(27)), row(case_b, grant, issued: march(27))])
  both = [notice_of(case_a, grant), notice_of(case_b, grant)]
  corrections = edition_of(march(31), [
    "REPUBLICAÇÃO",
    notice_of(case_a, "Manifeste-se a parte autora sobre a contestação."),
    "REPUBLICAÇÃO",
    notice_of(case_b, grant, ivo),
  ])
  result = run_audit(list, [edition_of(march(30), both), corrections, edition_of(april(1), both)])
  expect result == CommandResult {
    stdout: """
      Checked 2 rulings against 3 editions (2026-03-30 to 2026-04-01). Needing action: 0.

      Published (2)
        {case_a}, ruling 1, issued 2026-03-27
          Parties: Rui Melo
          Effective 2026-04-02, by the notice of 2026-04-01 (2026-04-01.txt:2).
          A correction may have replaced the notice of 2026-03-30 (2026-03-30.txt:2).
        {case_b}, ruling 2, issued 2026-03-27
          Parties: Rui Melo
          Effective 2026-04-02, by the notice of 2026-04-01 (2026-04-01.txt:3).
          A correction replaced the notice of 2026-03-30 (2026-03-30.txt:3).

      """,
  }
}

// What a later edition has in a ruling's case, and whether that surely undoes its notices.
table Event     | title: Str | text: Str                              | surely_undoes: Bool {
  reprint       | ""         | "TEXT"                                 | false
  misprint      | ""         | "Não TEXT"                             | false
  other_ruling  | "ERRATA"   | "Junte-se o laudo."                    | false
  late_copy     | "ERRATA"   | "ADV: IVO (OAB 2/RJ) Agravo 1000002-36.2026.8.26.0100 - TEXT" | false
  republication | "ERRATA"   | "TEXT"                                 | true
  dated_erratum | "ERRATA"   | "Em 02/03/2026, onde se lê Lina, leia-se Lima." | true
  reversal      | "ERRATA"   | "Em 02/03/2026, onde se lê Defiro, leia-se Nego." | true
  withdrawal    | ""         | "Torno sem efeito a publicação retro." | true
}

type Events = List<Event> where it.size <= 6

test "a reprinted ruling's notice is called replaced just if a later one surely undid it" (
  later: Events,
) with scenarios {
  events = [Event.reprint] + later + [Event.reprint]
  editions = events.map(
    event => "{event.title}\n{full_notice_of(case_a, event.text.replace("TEXT", grant))}"
  )
  list = list_of([row(case_a, grant)])
  report = run_audit(list, daily(editions, first_day: 2)).stdout
  expect report.contains("Needing action: 0.")
  expect report.contains("replaced the notice of 2026-03-02")
    == later.any(event => event is not :reprint | :misprint)
  for at in 0..events.size {
    is_known = events[at + 1..].any(event => event.surely_undoes)
    wrong_verb = if is_known { "may have replaced" } else { "replaced" }
    expect not report.contains("A correction {wrong_verb} the notice of {march(at + 2)}")
  }
}

test "a correction that fits two rulings equally well only may have replaced a notice"
    with scenarios {
  notice = full_notice_of(case_a, grant)
  list = list_of([row(case_a, grant), row(case_a, grant, issued: march(4))])
  result = run_audit(list, daily([
    notice,
    notice,
    "ERRATA\n{notice}",
    "ERRATA DE 03/03/2026\n{notice}",
    notice,
  ]))
  expect result.stdout.contains("A correction replaced the notice of 2026-03-03")
  expect result.stdout.contains("A correction may have replaced the notice of 2026-03-04")
}

test "framed titles, notes and dated errata are followed, though the editions are out of order"
    with scenarios {
  list = list_of([
    row(case_a, grant, parties: ""),
    row(case_b, grant, parties: ""),
    row(case_c, grant, parties: ""),
    row(case_c, reply, parties: ""),
  ])
  editions = [
    edition_of(march(3), [
      notice_of(case_a, grant),
      notice_of(case_b, grant),
      notice_of(case_c, grant, ivo),
    ]),
    edition_of(march(5), [notice_of(case_c, reply)]),
    edition_of(march(4), [
      "*** REPUBLICAÇÃO ***",
      notice_of(case_a, grant),
      notice_of(case_b, grant, ivo),
      "* Republicado por incorreção.",
      notice_of(case_d, grant),
    ]),
    edition_of(march(6), [
      "RETIFICAÇÃO DA PUBLICAÇÃO DE 03/03/2026",
      notice_of(case_c, `Onde se lê "IVO REIS", leia-se "ANA LIMA".`),
    ]),
  ]
  result = run_audit(list, editions)
  expect result == CommandResult {
    exit_code: 1,
    stdout: """
      Checked 4 rulings against 4 editions (2026-03-03 to 2026-03-06). Needing action: 1.

      Published incompletely: needs republication (1)
        {case_b}, ruling 2, issued 2026-03-02
          See the notice of 2026-03-04 (2026-03-04.txt:4).
          It doesn't name OAB/SP 111111.
          A correction replaced the notice of 2026-03-03 (2026-03-03.txt:3).

      Published by a correction (2)
        {case_a}, ruling 1, issued 2026-03-02
          Effective 2026-03-05, by the notice of 2026-03-04 (2026-03-04.txt:2).
          A correction replaced the notice of 2026-03-03 (2026-03-03.txt:2).
        {case_c}, ruling 3, issued 2026-03-02
          Effective 2026-03-09, by the notice of 2026-03-06 (2026-03-06.txt:2).
          A correction replaced the notice of 2026-03-03 (2026-03-03.txt:4).

      Published (1)
        {case_c}, ruling 4, issued 2026-03-02
          Effective 2026-03-06, by the notice of 2026-03-05 (2026-03-05.txt:2).

      """,
  }
}
