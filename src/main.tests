// The runner for the tests in command/, and tests of how main reads or refuses its files.
import shlex
import server/scenarios { CommandResult, run_command, write_file }
import ./command/court {
  EditionFile, Treatment, ana, default_rules, due_next_day, edition_of, friday, ivo, list_of,
  notice_of, row,
}
import ./samples { april, case_a, case_b, case_c, case_d, grant, march, reply, summons }

// Runs the real main on a new simulated machine, which has just these files.
pub fn run_audit(
  list: Str,
  editions: [EditionFile],
  rules: Str = due_next_day,
  options: Str = "",
) -> CommandResult {
  var result = CommandResult {}
  scenarios.run(main, autostart: false, () => {
    write_file("rules.json", rules)
    write_file("list.csv", list)
    for edition in editions { write_file(edition.name, edition.contents) }
    names = shlex.join(editions.map(edition => edition.name))
    result = run_command("--rules rules.json list.csv {names} {options}")
  })

  result
}

fn refusal(message: Str) -> CommandResult {
  CommandResult { exit_code: 2, stderr: "gazette: {message}\n" }
}

test "bad input is refused, and nothing is reported" with scenarios {
  expect run_audit(list_of([row("1", "Cite-se.")]), [friday("")])
    == refusal("list.csv: line 2: \"case\" must be like 1000001-51.2026.8.26.0100")
  expect run_audit(list_of([]), [friday("Disponibilização: 09/03/2026")])
    == refusal("day.txt: line 2 gives another date, but a file holds one edition")
  expect run_audit(list_of([]), [friday("")], options: "gone.txt")
    == refusal("gone.txt: no such file or folder")
  expect run_audit(list_of([]), []).exit_code == 2
}

test "a list that repeats an id is refused" with scenarios {
  list = list_of([row(case_a, grant, id: "1"), row(case_b, grant, id: "1")])
  expect run_audit(list, [edition_of(march(3), [notice_of(case_a, grant)])])
    == refusal("list.csv: line 3: line 2 has the same id")
}

test "an edition whose own date can't be read is refused" with scenarios {
  edition = EditionFile("edition.txt", [
    "Disponibilização: 01.04.2026 - Publicação: 02/04/2026",
    notice_of(case_a, grant),
  ])
  result = run_audit(list_of([row(case_a, grant, issued: april(2))]), [edition])
  expect result
    == refusal("edition.txt: line 1 has no readable date after its label, such as 05/03/2026")
}

test "a mistake in the rules is refused" with scenarios {
  rules = each(
    `{"holiday": []}`,
    `{"holidays": ["2026-02-30"]}`,
    `{"recesses": [{"first": "2026-03-02", "last": "2026-03-01"}]}`,
    `{"publication_lag": -1}`,
    `{"headings": ["-"]}`,
    `{"match_percent": 0}`,
    `{"match_percent": 90, "complete_percent": 80}`,
  )
  result = run_audit(list_of([]), [friday("")], rules)
  expect result.exit_code == 2 and result.stdout == ""
  expect result.stderr.starts_with("gazette: rules.json: ")
}

test "a plain letter has to be one capital" with scenarios {
  letter = each("", "n", "NN", "1", "Ç", " N")
  expect run_audit(list_of([]), [friday("")], "\{\"plain_letters\": [\"A\", \"{letter}\"]}")
    == refusal("rules.json: \"plain_letters[1]\": must be one capital, from A to Z")
}

test "a form needs its case, after any lawyers, and has no other word in braces" with scenarios {
  misbraced = "has a lone brace, or an unknown or repeated word in braces"
  misplaced = `can't begin with {lawyers}, or have it after {case}`
  (form, fault) = each(
    ("", `must have {case} in it`),
    ("Processo", `must have {case} in it`),
    (`Processo {case} {vara}`, misbraced),
    (`Processo {CASE}`, misbraced),
    (`Processo {case} {}`, misbraced),
    (`Processo {case} e {case}`, misbraced),
    (`Processo {case} {class`, misbraced),
    (`Processo {case}}`, misbraced),
    (` {lawyers} - Processo {case}`, misplaced),
    (`Processo {case} - ADV: {lawyers}`, misplaced),
  )
  expect run_audit(list_of([]), [friday("")], "\{\"heading_forms\": [\"{form}\"]}")
    == refusal("rules.json: \"heading_forms[0]\": {fault}")
}

test "an inner heading is a form with no lawyers" with scenarios {
  (form, fault) = each(
    ("Processo:", `must have {case} in it`),
    (`{class} {class} {case}`, "has a lone brace, or an unknown or repeated word in braces"),
    (`ADV: {lawyers} Processo {case}`, `can't have {lawyers} in it`),
  )
  expect run_audit(list_of([]), [friday("")], "\{\"inner_headings\": [\"{form}\"]}")
    == refusal("rules.json: \"inner_headings[0]\": {fault}")
}

test "the rules' phrases work with marks, a first digit or a lower-case letter" with scenarios {
  rules = """
    \{
      "days_to_publish": 1,
      "correction_notes": ["Rep. por incorreção"],
      "correction_titles": ["2ª PUBLICAÇÃO"],
      "ignored_lines": ["Diário da Justiça - Caderno 3", "www.dje.jus.br"]
    }
    """
  rulings = [(case_a, grant), (case_b, summons), (case_c, grant), (case_d, grant)]
  list = list_of(rulings.map(((case, text)) => row(case, text, issued: march(27))))
  first = edition_of(march(30), [
    notice_of(case_a, grant),
    "Processo 1000005-88.2026.8.26.0100 - Cumpra-se o decidido no",
    "Diário da Justiça - Caderno 3",
    notice_of(case_b, summons),
    notice_of(case_c, "Defiro o pedido de\nwww.dje.jus.br\ntutela de urgência."),
    notice_of(case_d, grant),
  ])
  second = edition_of(march(31), [
    notice_of(case_a, "{grant} (Rep. por incorreção)", ivo),
    "2ª PUBLICAÇÃO",
    notice_of(case_d, grant),
  ])
  result = run_audit(list, [first, second], rules)
  expect result == CommandResult {
    exit_code: 1,
    stdout: """
      Checked 4 rulings against 2 editions (2026-03-30 to 2026-03-31). Needing action: 2.

      Never published: needs publication (1)
        {case_b}, ruling 2, issued 2026-03-27
          Parties: Rui Melo
          No match: the notice of 2026-03-30 (2026-03-30.txt:3) only cites this case.

      Published incompletely: needs republication (1)
        {case_a}, ruling 1, issued 2026-03-27
          Parties: Rui Melo
          See the notice of 2026-03-31 (2026-03-31.txt:2).
          It doesn't name OAB/SP 111111.
          A correction replaced the notice of 2026-03-30 (2026-03-30.txt:2).

      Published by a correction (1)
        {case_d}, ruling 4, issued 2026-03-27
          Parties: Rui Melo
          Effective 2026-04-01, by the notice of 2026-03-31 (2026-03-31.txt:3).
          A correction replaced the notice of 2026-03-30 (2026-03-30.txt:9).

      Published (1)
        {case_c}, ruling 3, issued 2026-03-27
          Parties: Rui Melo
          Effective 2026-03-31, by the notice of 2026-03-30 (2026-03-30.txt:6).

      """,
  }
}

test "a correction in UTF-8 is read under a page header in Latin-1" with scenarios {
  accents: [u8; 2] = [0xe7, 0xe3]
  contents =
    concat(["Disponibiliza", accents, "o: 09/03/2026\nREPUBLICAÇÃO\nProcesso {case_a} - Cite-se."])
  list = list_of([row(case_a, "Cite-se.", "1/SP", march(5))])
  first = friday("Processo {case_a} - Cite-se. OAB 1/SP")
  result = run_audit(list, [first, EditionFile { name: "new.txt", contents }])
  expect result.stdout.lines()[2] == "Published incompletely: needs republication (1)"
}

test "a correction doesn't replace itself if its edition is given twice" with scenarios {
  list = list_of([row(case_a, "Cite-se.", "1/SP", march(5))])
  edition = friday("REPUBLICAÇÃO\nProcesso {case_a} - Cite-se. OAB 1/SP")
  expect run_audit(list, [edition, edition]) == run_audit(list, [edition])
}

type Treatments = List<Treatment> where it.size <= 6

test "a copy of an edition changes nothing, but another file of its day counts" (
  treatments: Treatments,
) with scenarios {
  list = list_of([row(case_a, grant, "1/SP", march(5))])
  text =
    treatments.map(each => each.notices).join("\n").replace("CASE", case_a).replace("TEXT", grant)
  other = edition_of(march(6), [text], "other.txt")
  alone = run_audit(list, [friday(text)], default_rules)
  expect run_audit(list, [friday(text), other], default_rules) == alone

  divided = run_audit(list, [friday("Processo {case_b} - Nego."), other], default_rules)
  expect divided.stdout
    == alone.stdout.replace("day.txt", "other.txt").replace("1 edition", "2 editions")
}

test "a list may be in Portuguese, with semicolons and Windows line ends" with scenarios {
  list = """
    id;processo;data;segredo;partes;advogados;texto
    d-1;{case_a};02/03/2026;sim;Clara Prado;111111/SP;{grant}
    2;10000023620268260100;02/03/2026;não;Rui Melo;"111111/SP; 22222/RJ";{grant}
    3;1000003-00.2026.8.26.0100;02/03/2026;não;Eva Rocha;111111/SP;{grant}

    """
  edition = edition_of(march(3), [
    "Processos {case_a} e {case_b} - {grant} - ADV: {ana}",
    notice_of(case_c, grant),
  ])
  result = run_audit(list.replace("\n", "\r\n"), [edition])
  expect result == CommandResult {
    exit_code: 1,
    stdout: """
      Checked 3 rulings against 1 edition (2026-03-03). Needing action: 2.

      Never published: needs publication (1)
        1000003-00.2026.8.26.0100, ruling 3, issued 2026-03-02
          Parties: Eva Rocha
          The case number's check digits are wrong: it may be mistyped in the list.

      Published incompletely: needs republication (1)
        {case_b}, ruling 2, issued 2026-03-02
          Parties: Rui Melo
          See the notice of 2026-03-03 (2026-03-03.txt:2).
          It doesn't name OAB/RJ 22222.

      Published (1)
        {case_a}, the ruling on line 2 of the list, issued 2026-03-02
          Sealed case.
          Effective 2026-03-04, by the notice of 2026-03-03 (2026-03-03.txt:2).

      """,
  }
}

test "the rules' headings and date labels replace the defaults" with scenarios {
  rules = `{"complete_percent": 80, "headings": ["Feito"], "date_labels": ["Divulgação"]}`
  first = EditionFile("2026-03-03.txt", [
    "Divulgação: terça-feira, 3 de março de 2026",
    "Feito nº {case_a} - {reply.replace("dias", "dais")} - ADV: {ana}",
  ])
  second = EditionFile("2026-03-04.txt", ["Divulgação: 04/03/2026", notice_of(case_b, grant)])
  editions = [first, EditionFile { ..first, name: "copy.txt" }, second]
  result = run_audit(list_of([row(case_a, reply, parties: "")]), editions, rules)
  expect result == CommandResult {
    stdout: """
      Checked 1 ruling against 2 editions (2026-03-03 to 2026-03-04). Needing action: 0.
      Warning: no notice was found in an edition of 2026-03-04. Do the rules list its headings?

      Published (1)
        {case_a}, ruling 1, issued 2026-03-02
          Effective 2026-03-04, by the notice of 2026-03-03 (2026-03-03.txt:2).

      """,
  }
}
