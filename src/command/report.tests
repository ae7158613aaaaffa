// The report's sections, dates and warnings.
import server/scenarios { CommandResult }
import ../main { run_audit }
import ../samples { april, case_a, case_b, case_c, case_d, grant, march, reply }
import ./court {
  EditionFile, ana_and_ivo, default_rules, edition_of, friday, ivo, list_of, notice_of, row,
}

test "a published ruling takes effect by the court's calendar" with scenarios {
  result = run_audit(
    list_of([row(case_a, "Cite-se.", "1/SP", march(5), parties: "", id: "7")]),
    [friday(notice_of(case_a, "Cite-se.", "ANA (OAB 1/SP)"))],
    `{"holidays": ["2026-03-09"]}`,
  )
  expect result == CommandResult {
    stdout: """
      Checked 1 ruling against 1 edition (2026-03-06). Needing action: 0.

      Published (1)
        {case_a}, ruling 7, issued 2026-03-05
          Effective 2026-03-10, by the notice of 2026-03-06 (day.txt:2).

      """,
  }
}

test "rulings that need action come first, each with its reason" with scenarios {
  list = list_of([
    row("1000004-00.2026.8.26.0100", "Cite-se.", "", march(6), parties: ""),
    row(case_c, grant, "1/SP", march(5), parties: ""),
    row(case_a, "Cite-se", "1/SP 2/RJ 3/MG", march(5), parties: ""),
    row(case_b, "Cite-se.", "1/SP", march(3), parties: ""),
  ])
  edition = friday("""
    {notice_of(case_c, "Indefiro o pedido de tutela de urgência.", "ANA (OAB 1/SP)")}
    {notice_of(case_a, "Cite-se, como no {case_b}.", "ANA (OAB 1/SP)")}
    Agravo 1000005-88.2026.8.26.0100 - Nego. - ADV: RUI (OAB 2/RJ)
    """)
  result = run_audit(list, [edition], `{"days_to_publish": 2}`)
  expect result == CommandResult {
    exit_code: 1,
    stdout: """
      Checked 4 rulings against 1 edition (2026-03-06). Needing action: 3.
      Warning: no edition was supplied for 2026-03-04 to 2026-03-05.

      Never published: needs publication (1)
        {case_b}, ruling 4, issued 2026-03-03
          No match: the notice of 2026-03-06 (day.txt:3) only cites this case.
          Some editions since the ruling weren't supplied.

      Published incompletely: needs republication (1)
        {case_a}, ruling 3, issued 2026-03-05
          See the notice of 2026-03-06 (day.txt:3).
          It names OAB/RJ 2 only after a later case number, where the next notice may have begun.
          It doesn't name OAB/MG 3.
          Some editions since the ruling weren't supplied.

      To check by hand (1)
        {case_c}, ruling 2, issued 2026-03-05
          See the notice of 2026-03-06 (day.txt:2).
          It has 71% of the ruling's wording.
          Some editions since the ruling weren't supplied.

      Not due yet (1)
        1000004-00.2026.8.26.0100, ruling 1, issued 2026-03-06
          The list requires no lawyer.
          The case number's check digits are wrong: it may be mistyped in the list.

      """,
  }
}

test "an edition in an unknown layout gets a warning" with scenarios {
  expect run_audit(list_of([]), [friday("Agravo {case_a} - Cite-se.")], default_rules).stdout
      .lines()[1]
    == "Warning: no notice was found in an edition of 2026-03-06. Do the rules list its headings?"
}

test "an edition of the 1º doesn't publish a ruling of the 2nd" with scenarios {
  edition = EditionFile("2026-04-01.txt", [
    "Disponibilização: 1º/04/2026 - Publicação: 02/04/2026",
    notice_of(case_a, grant),
    notice_of(case_b, grant),
  ])
  list = list_of([row(case_a, grant, issued: april(1)), row(case_b, grant, issued: april(2))])
  result = run_audit(list, [edition])
  expect result == CommandResult {
    stdout: """
      Checked 2 rulings against 1 edition (2026-04-01). Needing action: 0.

      Not due yet (1)
        {case_b}, ruling 2, issued 2026-04-02
          Parties: Rui Melo
          No match: the notice of 2026-04-01 (2026-04-01.txt:3) has its wording, but came out before it was issued.

      Published (1)
        {case_a}, ruling 1, issued 2026-04-01
          Parties: Rui Melo
          Effective 2026-04-02, by the notice of 2026-04-01 (2026-04-01.txt:2).

      """,
  }
}

test "holidays and recesses delay both a ruling's deadline and its effective date" with scenarios {
  rules = """
    \{
      "days_to_publish": 2,
      "publication_lag": 2,
      "holidays": ["2026-03-05"],
      "recesses": [\{"first": "2026-03-09", "last": "2026-03-10"}]
    }
    """
  list = list_of([
    row(case_a, grant, parties: ""),
    row(case_b, grant, issued: march(4), parties: ""),
    row(case_c, grant, issued: march(6), parties: ""),
  ])
  editions = [
    edition_of(march(4), [notice_of(case_a, grant)]),
    edition_of(march(11), [notice_of(case_d, grant)]),
  ]
  result = run_audit(list, editions, rules)
  expect result == CommandResult {
    exit_code: 1,
    stdout: """
      Checked 3 rulings against 2 editions (2026-03-04 to 2026-03-11). Needing action: 1.
      Warning: no edition was supplied for 2026-03-03.
      Warning: no edition was supplied for 2026-03-06.

      Never published: needs publication (1)
        {case_b}, ruling 2, issued 2026-03-04
          Some editions since the ruling weren't supplied.

      Not due yet (1)
        {case_c}, ruling 3, issued 2026-03-06

      Published (1)
        {case_a}, ruling 1, issued 2026-03-02
          Effective 2026-03-11, by the notice of 2026-03-04 (2026-03-04.txt:2).

      """,
  }
}

test "the report says why each ruling of a mixed edition needs action" with scenarios {
  case_e = "1000005-88.2026.8.26.0100"
  list = list_of([
    row(case_a, grant, parties: ""),
    row(case_a, grant, parties: ""),
    row(case_b, grant, parties: ""),
    row(case_b, "Intime-se.", parties: ""),
    row(case_c, grant, parties: ""),
    row(case_d, grant, ana_and_ivo, parties: ""),
    row(case_e, grant, parties: ""),
  ])
  edition = edition_of(march(3), [
    notice_of(case_a, grant),
    notice_of(case_b, "{grant} Intime-se."),
    notice_of(case_c, "Indefiro o pedido de tutela de urgência."),
    notice_of(case_d, grant),
    "Agravo 1000009-28.2026.8.26.0100 - Nego provimento. - ADV: {ivo}",
    notice_of(case_e, reply),
  ])
  result = run_audit(list, [edition])
  expect result == CommandResult {
    exit_code: 1,
    stdout: """
      Checked 7 rulings against 1 edition (2026-03-03). Needing action: 6.

      Never published: needs publication (1)
        1000005-88.2026.8.26.0100, ruling 7, issued 2026-03-02
          No match: the notice of 2026-03-03 (2026-03-03.txt:7) is for this case, but has other wording.

      To check by hand (5)
        {case_a}, ruling 1, issued 2026-03-02
          See the notice of 2026-03-03 (2026-03-03.txt:2).
          It may not count: it fits another ruling in this case just as well.
        {case_a}, ruling 2, issued 2026-03-02
          See the notice of 2026-03-03 (2026-03-03.txt:2).
          It may not count: it fits another ruling in this case just as well.
        {case_b}, ruling 4, issued 2026-03-02
          See the notice of 2026-03-03 (2026-03-03.txt:3).
          It may not count: it prints another ruling, and this one's few words may be part of that.
        {case_c}, ruling 5, issued 2026-03-02
          See the notice of 2026-03-03 (2026-03-03.txt:4).
          It has 71% of the ruling's wording.
        {case_d}, ruling 6, issued 2026-03-02
          See the notice of 2026-03-03 (2026-03-03.txt:5).
          It names OAB/RJ 22222 only after a later case number, where the next notice may have begun.

      Published (1)
        {case_b}, ruling 3, issued 2026-03-02
          Effective 2026-03-04, by the notice of 2026-03-03 (2026-03-03.txt:3).

      """,
  }
}
