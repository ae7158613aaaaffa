// What counts as the same words, and as the same lawyer.
import server/scenarios { CommandResult }
import ../main { run_audit }
import ../samples { case_a, case_b, case_c, case_d, grant, march, reply }
import ./court { daily, edition_of, entry, full_notice_of, list_of, notice_of, row }

test "a hyphenated word matches in any capitals, and a dash sets off a ruling" with scenarios {
  referral = "Remetam-se os autos ao Procurador-Geral de Justiça."
  in_capitals = "REMETAM-SE OS AUTOS AO PROCURADOR-GERAL DE JUSTIÇA."
  decree = `"Defiro a liminar, nos termos do Decreto-Lei 911/69."`
  edition = [
    full_notice_of(case_a, in_capitals),
    full_notice_of(case_b, "Defiro a liminar, nos termos do Decreto-\nlei 911/69."),
    full_notice_of(case_c, referral),
    notice_of(case_d, "Monitória - Rui Melo-{grant}"),
  ].join("\n")
  list = list_of([
    row(case_a, referral),
    row(case_b, decree),
    row(case_c, in_capitals),
    row(case_d, grant),
  ])
  result = run_audit(list, daily([edition]))
  expect result == CommandResult {
    stdout: """
      Checked 4 rulings against 1 edition (2026-03-03). Needing action: 0.

      Published (4)
        {entry(case_a, 1)}
          Effective 2026-03-04, by the notice of 2026-03-03 (2026-03-03.txt:2).
        {entry(case_b, 2)}
          Effective 2026-03-04, by the notice of 2026-03-03 (2026-03-03.txt:3).
        {entry(case_c, 3)}
          Effective 2026-03-04, by the notice of 2026-03-03 (2026-03-03.txt:5).
        {entry(case_d, 4)}
          Effective 2026-03-04, by the notice of 2026-03-03 (2026-03-03.txt:6).

      """,
  }
}

test "a notice whose sentence goes on past the ruling's full stop goes to a clerk" with scenarios {
  judgment = "Julgo o pedido procedente."
  award = "Condeno o réu a pagar à autora R$ 1.000."
  edition = [
    full_notice_of(case_a, "Julgo o pedido procedente\nem parte."),
    full_notice_of(case_b, "{award}000."),
    full_notice_of(case_c, grant),
    full_notice_of(case_d, "Julgo o pedido procedente"),
  ].join("\n")
  list = list_of([
    row(case_a, judgment),
    row(case_b, award),
    row(case_c, "Defiro o pedido de tutela"),
    row(case_d, judgment),
  ])
  result = run_audit(list, daily([edition]))
  expect result == CommandResult {
    exit_code: 1,
    stdout: """
      Checked 4 rulings against 1 edition (2026-03-03). Needing action: 2.

      To check by hand (2)
        {entry(case_a, 1)}
          See the notice of 2026-03-03 (2026-03-03.txt:2).
          It may not count: its sentence goes on where the ruling's ends.
        {entry(case_b, 2)}
          See the notice of 2026-03-03 (2026-03-03.txt:4).
          It may not count: its sentence goes on where the ruling's ends.

      Published (2)
        {entry(case_c, 3)}
          Effective 2026-03-04, by the notice of 2026-03-03 (2026-03-03.txt:5).
        {entry(case_d, 4)}
          Effective 2026-03-04, by the notice of 2026-03-03 (2026-03-03.txt:6).

      """,
  }
}

test "1/5 doesn't publish 1,5, and a lawyer may be written Oab or 8184/A/MT" with scenarios {
  alimony = "Fixo os alimentos provisórios em 1,5 salário mínimo mensal, devidos desde a citação."
  list = list_of([
    row(case_a, alimony, issued: march(27)),
    row(case_b, grant, issued: march(27)),
    row(case_c, grant, "OAB/MT 8184-A", issued: march(27)),
    row(case_d, grant, "OAB/MT 8184", issued: march(27)),
  ])
  first = edition_of(march(30), [
    notice_of(case_a, alimony.replace("1,5", "1/5")),
    notice_of(case_b, grant, "Ana Lima (Oab 111111/SP)"),
    notice_of(case_c, grant, "IVO REIS (OAB 8184/A/MT)"),
    notice_of(case_d, grant, "IVO REIS (OAB 8184/A/MT)"),
  ])
  result = run_audit(list, [first, edition_of(march(31), [notice_of(case_a, alimony)])])
  expect result == CommandResult {
    exit_code: 1,
    stdout: """
      Checked 4 rulings against 2 editions (2026-03-30 to 2026-03-31). Needing action: 1.

      Published incompletely: needs republication (1)
        {case_d}, ruling 4, issued 2026-03-27
          Parties: Rui Melo
          See the notice of 2026-03-30 (2026-03-30.txt:5).
          It doesn't name OAB/MT 8184.

      Published (3)
        {case_a}, ruling 1, issued 2026-03-27
          Parties: Rui Melo
          Effective 2026-04-01, by the notice of 2026-03-31 (2026-03-31.txt:2).
        {case_b}, ruling 2, issued 2026-03-27
          Parties: Rui Melo
          Effective 2026-03-31, by the notice of 2026-03-30 (2026-03-30.txt:3).
        {case_c}, ruling 3, issued 2026-03-27
          Parties: Rui Melo
          Effective 2026-03-31, by the notice of 2026-03-30 (2026-03-30.txt:4).

      """,
  }
}

test "a plain letter is dropped in the list and the gazette, and no other is" with scenarios {
  list = list_of([
    row(case_a, grant, "111111N-SP; 22222/RJ"),
    row(case_b, reply, "333-N/MG", parties: "Eva Rocha"),
  ])
  edition = edition_of(march(3), [
    notice_of(case_a, "Monitória - {grant}", "ANA LIMA - OAB 111111/SP, IVO REIS - OAB 22222N-RJ"),
    notice_of(case_b, "Monitória - {reply}", "LIA BRAGA - OAB 333A-MG"),
  ])
  result = run_audit(list, [edition], `{"days_to_publish": 1, "plain_letters": ["N"]}`)
  expect result == CommandResult {
    exit_code: 1,
    stdout: """
      Checked 2 rulings against 1 edition (2026-03-03). Needing action: 1.

      Published incompletely: needs republication (1)
        1000002-36.2026.8.26.0100, ruling 2, issued 2026-03-02
          Parties: Eva Rocha
          See the notice of 2026-03-03 (2026-03-03.txt:3).
          It doesn't name OAB/MG 333.

      Published (1)
        1000001-51.2026.8.26.0100, ruling 1, issued 2026-03-02
          Parties: Rui Melo
          Effective 2026-03-04, by the notice of 2026-03-03 (2026-03-03.txt:2).

      """,
  }
}

test "a plain letter doesn't change a ruling's wording" with scenarios {
  (listed, printed) = each(("7N-SP", "7/SP"), ("7/SP", "7N-SP"))
  list = list_of([row(case_a, "Nomeio Eva (OAB {listed}) curadora.")])
  result = run_audit(
    list,
    daily([full_notice_of(case_a, "Nomeio Eva (OAB {printed}) curadora.")]),
    `{"plain_letters": ["N"]}`,
  )
  expect result.stdout.contains("\nPublished (1)\n")
}
