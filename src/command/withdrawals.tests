// Notices that undo a publication.
import server/scenarios { CommandResult }
import ../main { run_audit }
import ../samples { case_a, case_b, grant, march, reply }
import ./court { daily, edition_of, entry, erratum_of, full_notice_of, list_of, notice_of, row }

// The report's lines on a notice of 3 March that one of the 4th withdrew, given each one's line.
fn withdrawn(notice: Int, withdrawal: Int) -> Text {
  """
    See the notice of 2026-03-04 (2026-03-04.txt:{withdrawal}).
        It may not count: it withdraws or changes a publication.
        A correction may have replaced the notice of 2026-03-03 (2026-03-03.txt:{notice}).
    """
}

test "a correction that quotes a ruling to undo it sends it to a clerk" with scenarios {
  voided = full_notice_of(case_a, "Fica sem efeito o despacho \"{grant}\"")
  changed =
    full_notice_of(case_b, "Onde constou \"{grant}\", passa a constar \"Indefiro o pedido.\"")
  list = list_of([row(case_a, grant), row(case_b, grant)])
  result = run_audit(list, daily([
    "{full_notice_of(case_a, grant)}\n{full_notice_of(case_b, grant)}",
    "ERRATA\n{voided}\nRETIFICAÇÃO\n{changed}",
  ]))
  expect result == CommandResult {
    exit_code: 1,
    stdout: """
      Checked 2 rulings against 2 editions (2026-03-03 to 2026-03-04). Needing action: 2.

      To check by hand (2)
        {entry(case_a, 1)}
          {withdrawn(2, 2)}
        {entry(case_b, 2)}
          {withdrawn(3, 4)}

      """,
  }
}

test "a ruling that voids a publication is published, and undoes the one before" with scenarios {
  list = list_of([
    row(case_a, grant),
    row(case_a, "Torno sem efeito a publicação retro.", issued: march(3)),
    row(case_b, grant),
  ])
  result = run_audit(list, daily([
    "{full_notice_of(case_a, grant)}\n{full_notice_of(case_b, grant)}",
    full_notice_of(case_a, "Torno sem efeito\na publicação retro."),
  ]))
  expect result == CommandResult {
    exit_code: 1,
    stdout: """
      Checked 3 rulings against 2 editions (2026-03-03 to 2026-03-04). Needing action: 1.

      To check by hand (1)
        {entry(case_a, 1)}
          {withdrawn(2, 2)}

      Published (2)
        {entry(case_a, 2, issued: 3)}
          Effective 2026-03-05, by the notice of 2026-03-04 (2026-03-04.txt:2).
        {entry(case_b, 3)}
          Effective 2026-03-04, by the notice of 2026-03-03 (2026-03-03.txt:3).

      """,
  }
}

test "a withdrawn ruling takes effect by its next complete notice" with scenarios {
  list = list_of([row(case_a, grant), row(case_a, reply, issued: march(4))])
  result = run_audit(
    list,
    daily(
      [
        full_notice_of(case_a, grant),
        full_notice_of(case_b, grant),
        full_notice_of(case_a, reply),
        full_notice_of(case_a, "Torno sem efeito a publicação de 02/03/2026."),
        full_notice_of(case_a, grant),
      ],
      first_day: 2,
    ),
    `{"days_to_publish": 1, "correction_restarts": false}`,
  )
  expect result == CommandResult {
    stdout: """
      Checked 2 rulings against 5 editions (2026-03-02 to 2026-03-06). Needing action: 0.

      Published (2)
        {entry(case_a, 1)}
          Effective 2026-03-09, by the notice of 2026-03-06 (2026-03-06.txt:2).
          A correction replaced the notice of 2026-03-02 (2026-03-02.txt:2).
        {entry(case_a, 2, issued: 4)}
          Effective 2026-03-05, by the notice of 2026-03-04 (2026-03-04.txt:2).

      """,
  }
}

test "the court's phrases make a withdrawal, but not as a ruling's own words" with scenarios {
  release = "Torno sem efeito a penhora do imóvel."
  disregard = full_notice_of(case_b, "DESCONSIDERAR o despacho \"{grant}\"")
  list = list_of([row(case_a, release), row(case_b, grant)])
  result = run_audit(
    list,
    daily([
      "{full_notice_of(case_a, release)}\n{full_notice_of(case_b, grant)}",
      "REPUBLICAÇÃO\n{full_notice_of(case_a, release)}\nERRATA\n{disregard}",
    ]),
    `{"days_to_publish": 1, "withdrawal_phrases": ["sem efeito", "desconsiderar"]}`,
  )
  expect result == CommandResult {
    exit_code: 1,
    stdout: """
      Checked 2 rulings against 2 editions (2026-03-03 to 2026-03-04). Needing action: 1.

      To check by hand (1)
        {entry(case_b, 2)}
          {withdrawn(3, 4)}

      Published by a correction (1)
        {entry(case_a, 1)}
          Effective 2026-03-05, by the notice of 2026-03-04 (2026-03-04.txt:2).
          A correction replaced the notice of 2026-03-03 (2026-03-03.txt:2).

      """,
  }
}

test "an erratum doesn't end a withdrawal's doubt, and a reprint ends an erratum's" with scenarios {
  list = list_of([row(case_a, grant, parties: ""), row(case_b, grant, parties: "")])
  editions = [
    edition_of(march(3), [
      notice_of(case_a, "Defiro o pedido de tutela de urgência em parte."),
      notice_of(case_b, grant),
    ]),
    edition_of(march(4), [
      erratum_of(case_a, "Rui Mello", "Rui Melo"),
      notice_of(case_b, "Torno sem efeito a publicação retro."),
    ]),
    edition_of(march(5), [
      notice_of(case_a, grant),
      "ERRATA DE 03/03/2026",
      notice_of(case_b, `Onde se lê "Rui Mello", leia-se "Rui Melo".`),
    ]),
  ]
  result = run_audit(list, editions)
  expect result == CommandResult {
    exit_code: 1,
    stdout: """
      Checked 2 rulings against 3 editions (2026-03-03 to 2026-03-05). Needing action: 1.

      To check by hand (1)
        {case_b}, ruling 2, issued 2026-03-02
          See the notice of 2026-03-05 (2026-03-05.txt:3).
          It may not count: it withdraws or changes a publication.
          A correction may have replaced the notice of 2026-03-03 (2026-03-03.txt:3).
          A correction may have replaced the notice of 2026-03-04 (2026-03-04.txt:4).

      Published (1)
        {case_a}, ruling 1, issued 2026-03-02
          Effective 2026-03-06, by the notice of 2026-03-05 (2026-03-05.txt:2).
          A correction replaced the notice of 2026-03-03 (2026-03-03.txt:2).

      """,
  }
}
