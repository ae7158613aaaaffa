// These run the real main on a simulated machine.
import shlex
import server/scenarios { CommandResult, run_command, write_file }
import ./command/court {
  Treatment, two_parties, EditionFile, ana, ana_and_ivo, due_next_day, entry, full_notice_of,
  lawyers_in_headings, notice_under_lawyer,
}
import ./samples { case_a, case_b, case_c, case_d, grant, march, reply, summons }

// Runs the real main on a new simulated machine, which has just these files.
pub fn run_audit(
  list: Str,
  editions: [EditionFile],
  rules: Str = due_next_day,
  options: Str = "",
) -> CommandResult {
  var result = CommandResult {}
  scenarios.run(main, autostart: false, () => {
    write_file("rules.json", rules)
    write_file("list.csv", list)
    for edition in editions { write_file(edition.name, edition.contents) }
    names = shlex.join(editions.map(edition => edition.name))
    result = run_command("--rules rules.json list.csv {names} {options}")
  })

  result
}

const columns = "id,case,issued,lawyers,text,sealed,parties"

// Runs the command on a list with these rows, and on the edition of Friday 6 March.
fn check(rows: [Str], edition: Str, rules: Str = "\{}", options: Str = "") -> CommandResult {
  write_file("rules.json", rules)
  write_file("list.csv", "{columns}\n{rows.join("\n")}\n")
  write_file("day.txt", "Disponibilização: 06/03/2026\n{edition}\n")
  run_command("--rules rules.json list.csv day.txt {options}")
}

fn on_a_machine(scene: fn()) { scenarios.run(main, autostart: false, scene) }

fn refusal(message: Str) -> CommandResult {
  CommandResult { exit_code: 2, stderr: "gazette: {message}\n" }
}

test "bad input is refused, and nothing is reported" with scenarios {
  on_a_machine(() => {
    expect check(["7,1,05/03/2026,,Cite-se.,no,"], "")
      == refusal("list.csv: line 2: \"case\" must be like 1000001-51.2026.8.26.0100")
    expect check([], "Disponibilização: 09/03/2026")
      == refusal("day.txt: line 2 gives another date, but a file holds one edition")
    expect check([], "", options: "gone.txt") == refusal("gone.txt: no such file or folder")
    expect run_command("--rules rules.json list.csv").exit_code == 2
  })
}

test "a mistake in the rules is refused" with scenarios {
  rules = each(
    `{"holiday": []}`,
    `{"holidays": ["2026-02-30"]}`,
    `{"recesses": [{"first": "2026-03-02", "last": "2026-03-01"}]}`,
    `{"publication_lag": -1}`,
    `{"headings": ["-"]}`,
    `{"match_percent": 0}`,
    `{"match_percent": 90, "complete_percent": 80}`,
  )
  on_a_machine(() => {
    result = check([], "", rules)
    expect result.exit_code == 2 and result.stdout == ""
    expect result.stderr.starts_with("gazette: rules.json: ")
  })
}

// Runs the command on rulings, each a case and a text, and on daily editions in March. Each ruling
// requires Ana alone and is of the 2nd, unless `lawyers` or `issued` has an entry for it.
fn check_days(
  rulings: [(Str, Str)],
  editions: [Str],
  lawyers: [Str] = [],
  issued: [Int] = [],
  first_day: Int = 3,
  rules: Str = `{"days_to_publish": 1}`,
) -> CommandResult {
  var list = "id,case,issued,sealed,parties,lawyers,text\n", command = "--rules rules.json list.csv"
  for at, (case, text) in rulings {
    required = lawyers.get(at) else "111111/SP"
    list.add("{at + 1},{case},{march(issued.get(at) else 2)},no,Rui Melo,{required},{text}\n")
  }

  write_file("rules.json", rules)
  write_file("list.csv", list)
  for at, edition in editions {
    day = (at + first_day).zero_pad(2)
    write_file("2026-03-{day}.txt", "Disponibilização: {day}/03/2026\n{edition}\n")
    command.add(" 2026-03-{day}.txt")
  }

  run_command(command)
}

test "a correction in UTF-8 is read under a page header in Latin-1" with scenarios {
  on_a_machine(() => {
    accents: [u8; 2] = [0xe7, 0xe3]
    write_file("new.txt", concat([
      "Disponibiliza",
      accents,
      "o: 09/03/2026\nREPUBLICAÇÃO\nProcesso {case_a} - Cite-se.",
    ]))
    result = check(
      ["7,{case_a},05/03/2026,1/SP,Cite-se.,no,"],
      "Processo {case_a} - Cite-se. OAB 1/SP",
      options: "new.txt",
    )
    expect result.stdout.lines()[2] == "Published incompletely: needs republication (1)"
  })
}

test "a correction doesn't replace itself if its edition is given twice" with scenarios {
  on_a_machine(() => {
    row = "7,{case_a},05/03/2026,1/SP,Cite-se.,no,"
    edition = "REPUBLICAÇÃO\nProcesso {case_a} - Cite-se. OAB 1/SP"
    expect check([row], edition, options: "day.txt") == check([row], edition)
  })
}

type Treatments = List<Treatment> where it.size <= 6

test "a copy of an edition changes nothing, but another file of its day counts" (
  treatments: Treatments,
) with scenarios {
  on_a_machine(() => {
    row = "7,{case_a},05/03/2026,1/SP,{grant},no,"
    edition =
      treatments.map(each => each.notices).join("\n").replace("CASE", case_a).replace("TEXT", grant)
    alone = check([row], edition)
    write_file("other.txt", "Disponibilização: 06/03/2026\n{edition}\n")
    expect check([row], edition, options: "other.txt") == alone

    divided = check([row], "Processo {case_b} - Nego.", options: "other.txt")
    expect divided.stdout
      == alone.stdout.replace("day.txt", "other.txt").replace("1 edition", "2 editions")
  })
}

// Runs the command on the rows of a list, and on the editions that `arguments` names.
fn check_files(rules: Str, rows: Str, arguments: Str) -> CommandResult {
  write_file("rules.json", rules)
  write_file("list.csv", "id,case,issued,sealed,parties,lawyers,text\n{rows}\n")
  run_command("--rules rules.json list.csv {arguments}")
}

// The same, on daily editions from 3 March.
fn check_court(rules: Str, rows: Str, editions: [Str], options: Str = "") -> CommandResult {
  var arguments = "{options}"
  for at, edition in editions {
    write_file("{march(at + 3)}.txt", "Disponibilização: 0{at + 3}/03/2026\n{edition}\n")
    arguments.add(" {march(at + 3)}.txt")
  }

  check_files(rules, rows, arguments)
}

test "a plain letter has to be one capital" with scenarios {
  letter = each("", "n", "NN", "1", "Ç", " N")
  on_a_machine(() => {
    expect check([], "", "\{\"plain_letters\": [\"A\", \"{letter}\"]}")
      == refusal("rules.json: \"plain_letters[1]\": must be one capital, from A to Z")
  })
}

test "a form needs its case, after any lawyers, and has no other word in braces" with scenarios {
  misbraced = "has a lone brace, or an unknown or repeated word in braces"
  misplaced = `can't begin with {lawyers}, or have it after {case}`
  (form, fault) = each(
    ("", `must have {case} in it`),
    ("Processo", `must have {case} in it`),
    (`Processo {case} {vara}`, misbraced),
    (`Processo {CASE}`, misbraced),
    (`Processo {case} {}`, misbraced),
    (`Processo {case} e {case}`, misbraced),
    (`Processo {case} {class`, misbraced),
    (`Processo {case}}`, misbraced),
    (` {lawyers} - Processo {case}`, misplaced),
    (`Processo {case} - ADV: {lawyers}`, misplaced),
  )
  on_a_machine(() => {
    expect check([], "", "\{\"heading_forms\": [\"{form}\"]}")
      == refusal("rules.json: \"heading_forms[0]\": {fault}")
  })
}

test "an inner heading is a form with no lawyers" with scenarios {
  (form, fault) = each(
    ("Processo:", `must have {case} in it`),
    (`{class} {class} {case}`, "has a lone brace, or an unknown or repeated word in braces"),
    (`ADV: {lawyers} Processo {case}`, `can't have {lawyers} in it`),
  )
  on_a_machine(() => {
    expect check([], "", "\{\"inner_headings\": [\"{form}\"]}")
      == refusal("rules.json: \"inner_headings[0]\": {fault}")
  })
}

test "an edition whose own date can't be read is refused" with scenarios {
  on_a_machine(() => {
    write_file(
      "edition.txt",
      """
        Disponibilização: 01.04.2026 - Publicação: 02/04/2026
        Processo {case_a} - {grant} - ADV: {ana}
        """,
    )
    result = check_files(
      `{"days_to_publish": 1}`,
      """
        1,{case_a},2026-04-02,não,Rui Melo,OAB/SP 111111,{grant}
        """,
      "edition.txt",
    )
    expect result
      == refusal("edition.txt: line 1 has no readable date after its label, such as 05/03/2026")
  })
}

test "the rules' phrases work with marks, a first digit or a lower-case letter" with scenarios {
  on_a_machine(() => {
    write_file(
      "2026-03-30.txt",
      """
        Disponibilização: 30/03/2026
        Processo {case_a} - {grant} - ADV: {ana}
        Processo 1000005-88.2026.8.26.0100 - Cumpra-se o decidido no
        Diário da Justiça - Caderno 3
        Processo {case_b} - Cite-se o réu. - ADV: {ana}
        Processo {case_c} - Defiro o pedido de
        www.dje.jus.br
        tutela de urgência. - ADV: {ana}
        Processo {case_d} - {grant} - ADV: {ana}
        """,
    )
    write_file(
      "2026-03-31.txt",
      """
        Disponibilização: 31/03/2026
        Processo {case_a} - {grant} (Rep. por incorreção) - ADV: IVO REIS (OAB 22222/RJ)
        2ª PUBLICAÇÃO
        Processo {case_d} - {grant} - ADV: {ana}
        """,
    )
    result = check_files(
      `{"days_to_publish": 1, "correction_notes": ["Rep. por incorreção"], "correction_titles": ["2ª PUBLICAÇÃO"], "ignored_lines": ["Diário da Justiça - Caderno 3", "www.dje.jus.br"]}`,
      """
        1,{case_a},2026-03-27,não,Rui Melo,OAB/SP 111111,{grant}
        2,{case_b},2026-03-27,não,Rui Melo,OAB/SP 111111,Cite-se o réu.
        3,{case_c},2026-03-27,não,Rui Melo,OAB/SP 111111,{grant}
        4,{case_d},2026-03-27,não,Rui Melo,OAB/SP 111111,{grant}
        """,
      "2026-03-30.txt 2026-03-31.txt",
    )
    expect result == CommandResult {
      exit_code: 1,
      stdout: """
        Checked 4 rulings against 2 editions (2026-03-30 to 2026-03-31). Needing action: 2.

        Never published: needs publication (1)
          {case_b}, ruling 2, issued 2026-03-27
            Parties: Rui Melo
            No match: the notice of 2026-03-30 (2026-03-30.txt:3) only cites this case.

        Published incompletely: needs republication (1)
          {case_a}, ruling 1, issued 2026-03-27
            Parties: Rui Melo
            See the notice of 2026-03-31 (2026-03-31.txt:2).
            It doesn't name OAB/SP 111111.
            A correction replaced the notice of 2026-03-30 (2026-03-30.txt:2).

        Published by a correction (1)
          {case_d}, ruling 4, issued 2026-03-27
            Parties: Rui Melo
            Effective 2026-04-01, by the notice of 2026-03-31 (2026-03-31.txt:3).
            A correction replaced the notice of 2026-03-30 (2026-03-30.txt:9).

        Published (1)
          {case_c}, ruling 3, issued 2026-03-27
            Parties: Rui Melo
            Effective 2026-03-31, by the notice of 2026-03-30 (2026-03-30.txt:6).

        """,
    }
  })
}
