// The option --excerpts, which shows how each ruling begins.
import server/scenarios { CommandResult }
import ../main { run_audit }
import ../samples { case_a, case_b, case_c, grant, march }
import ./court {
  Row, daily, default_rules, edition_of, friday, lawyers_in_headings, list_of, ana, ana_and_ivo,
  notice_of, row, two_parties,
}

const long_reply = "Manifeste-se a parte autora sobre a contestação e os documentos juntados, no prazo de quinze dias."

fn without_excerpts(result: CommandResult) -> CommandResult {
  lines = result.stdout.split('\n').filter(line => not line.starts_with("    Text: "))
  CommandResult { ..result, stdout: lines.join("\n") }
}

test "an excerpt follows the parties under any status, if it's asked for" with scenarios {
  list = list_of([
    row(case_a, grant, parties: two_parties),
    row(case_a, long_reply, parties: two_parties),
    row(case_b, "Cite-se o réu por edital.", ana_and_ivo, parties: two_parties),
    row(case_c, "Arquivem-se os autos.", issued: march(3), parties: two_parties),
  ])
  edition = edition_of(march(3), [
    notice_of(case_a, "Monitória - Vistos. {grant}"),
    notice_of(case_b, "Monitória - Vistos. Cite-se o réu por edital."),
  ])
  result = run_audit(list, [edition], options: "--excerpts")
  expect result == CommandResult {
    exit_code: 1,
    stdout: """
      Checked 4 rulings against 1 edition (2026-03-03). Needing action: 2.

      Never published: needs publication (1)
        {case_a}, ruling 2, issued 2026-03-02
          Parties: {two_parties}
          Text: Manifeste-se a parte autora sobre a contestação e os documentos juntados, no [...]

      Published incompletely: needs republication (1)
        {case_b}, ruling 3, issued 2026-03-02
          Parties: {two_parties}
          Text: Cite-se o réu por edital.
          See the notice of 2026-03-03 (2026-03-03.txt:3).
          It doesn't name OAB/RJ 22222.

      Not due yet (1)
        {case_c}, ruling 4, issued 2026-03-03
          Parties: {two_parties}
          Text: Arquivem-se os autos.

      Published (1)
        {case_a}, ruling 1, issued 2026-03-02
          Parties: {two_parties}
          Text: {grant}
          Effective 2026-03-04, by the notice of 2026-03-03 (2026-03-03.txt:2).

      """,
  }

  expect run_audit(list, [edition]) == without_excerpts(result)
}

test "an excerpt has twelve words, and a lone dash is one" with scenarios {
  rulings = [
    (case_a, "Julgo extinta a execução, com fundamento no art. 924, II, do CPC."),
    (case_b, "Fls. 45 - Defiro o prazo de dez dias pedido pelo perito judicial."),
  ]
  list = list_of(rulings.map(((case, text)) => row(case, text, parties: two_parties)))
  notices = rulings.map(((case, text)) => notice_of(case, "Monitória - Vistos. {text}"))
  result = run_audit(list, [edition_of(march(3), notices)], default_rules, "--excerpts")
  expect result == CommandResult {
    stdout: """
      Checked 2 rulings against 1 edition (2026-03-03). Needing action: 0.

      Published (2)
        {case_a}, ruling 1, issued 2026-03-02
          Parties: {two_parties}
          Text: Julgo extinta a execução, com fundamento no art. 924, II, do CPC.
          Effective 2026-03-04, by the notice of 2026-03-03 (2026-03-03.txt:2).
        {case_b}, ruling 2, issued 2026-03-02
          Parties: {two_parties}
          Text: Fls. 45 - Defiro o prazo de dez dias pedido pelo perito [...]
          Effective 2026-03-04, by the notice of 2026-03-03 (2026-03-03.txt:3).

      """,
  }
}

test "an excerpt comes first if no parties do, and changes only the text's spacing" with scenarios {
  listed = "Anote-se   o\tsubstabelecimento\n\n(OAB 22222N-RJ),  \"SEM RESERVAS\"."
  printed = `Monitória - Vistos. Anote-se o substabelecimento (OAB 22222N-RJ), "sem reservas".`
  list = list_of([row(case_a, listed, lawyers: "", parties: "")])
  result =
    run_audit(list, daily([notice_of(case_a, printed)]), `{"plain_letters": ["N"]}`, "--excerpts")
  expect result == CommandResult {
    stdout: """
      Checked 1 ruling against 1 edition (2026-03-03). Needing action: 0.

      Published (1)
        {case_a}, ruling 1, issued 2026-03-02
          Text: Anote-se o substabelecimento (OAB 22222N-RJ), "SEM RESERVAS".
          Effective 2026-03-04, by the notice of 2026-03-03 (2026-03-03.txt:2).
          The list requires no lawyer.

      """,
  }
}

test "an excerpt has the list's words, and not the notice's" with scenarios {
  list = list_of([
    row(case_a, grant, parties: two_parties),
    row(case_b, long_reply, parties: two_parties),
  ])
  first = edition_of(march(3), [
    notice_of(case_a, "Monitória - Vistos. DEFIRO o pedido de tutela de urgência em parte."),
    notice_of(case_b, "Monitória - Vistos. {long_reply}"),
  ])
  in_capitals = "MANIFESTE-SE A PARTE AUTORA SOBRE A CONTESTAÇÃO E OS DOCUMENTOS JUNTADOS, NO PRAZO DE QUINZE DIAS."
  second =
    edition_of(march(4), ["REPUBLICAÇÃO", notice_of(case_b, "Monitória - Vistos. {in_capitals}")])
  result = run_audit(list, [first, second], default_rules, "--excerpts")
  expect result == CommandResult {
    exit_code: 1,
    stdout: """
      Checked 2 rulings against 2 editions (2026-03-03 to 2026-03-04). Needing action: 1.

      To check by hand (1)
        {case_a}, ruling 1, issued 2026-03-02
          Parties: {two_parties}
          Text: {grant}
          See the notice of 2026-03-03 (2026-03-03.txt:2).
          It may not count: its sentence goes on where the ruling's ends.

      Published by a correction (1)
        {case_b}, ruling 2, issued 2026-03-02
          Parties: {two_parties}
          Text: Manifeste-se a parte autora sobre a contestação e os documentos juntados, no [...]
          Effective 2026-03-05, by the notice of 2026-03-04 (2026-03-04.txt:2).
          A correction replaced the notice of 2026-03-03 (2026-03-03.txt:3).

      """,
  }
}

test "a ruling that a later bracket's case sends to a clerk has its excerpt" with scenarios {
  list = list_of([row(case_a, grant, parties: two_parties)])
  edition = """
    ADV: {ana} - Processo {case_a} (apensado ao processo {case_c}) - Cumprimento de sentença (processo principal {case_b}) - Vistos. {grant}
    """
  result = run_audit(list, daily([edition]), lawyers_in_headings, options: "--excerpts")
  expect result == CommandResult {
    exit_code: 1,
    stdout: """
      Checked 1 ruling against 1 edition (2026-03-03). Needing action: 1.

      To check by hand (1)
        {case_a}, ruling 1, issued 2026-03-02
          Parties: {two_parties}
          Text: {grant}
          See the notice of 2026-03-03 (2026-03-03.txt:2).
          It may not count: its wording comes after a later case number, where the next notice may have begun.

      """,
  }
}

test "the help gives the option for excerpts, and errors are the same with it" with scenarios {
  expect run_audit("", [], options: "--help").stdout.contains("--excerpts")
  list = list_of([each(row("1", "Cite-se."), row(case_a, "..."))])
  refused = run_audit(list, [friday("")])
  expect refused.exit_code == 2 and run_audit(list, [friday("")], options: "--excerpts") == refused
}

table ListedWord | listed: Str  | shown: Str {
  plain          | "réu"        | "réu"
  capitals       | "CITE-se,"   | "CITE-se,"
  dash           | "–"          | "–"
  quoted         | "\"Já\""     | "\"Já\""
  escape         | "\u{1b}[2J"  | "\u{fffd}[2J"
  reversed       | "a\u{202e}b" | "a\u{fffd}b"
  name           | "ZoéÁvila"   | "ZoéÁvila"
}

table Gap   | text: Str {
  space     | " "
  spaces    | " \t "
  hard      | "\u{a0}"
  wide      | "\u{3000}"
  line      | "\n"
  lines     | "\r\n\r\n"
  page      | "\u{c}"
  paragraph | "\u{2029}"
}

data ListedText { is_sealed: Bool, words: List<(Gap, ListedWord)> }
type ListedTexts = List<ListedText> where it.size <= 4

test "--excerpts adds to an entry just one line, of its own ruling's first words" (
  texts: ListedTexts,
) with scenarios {
  var rows: List<Row> = [row(case_a, "Junte-se.", "", march(5), "Zoé Ávila", "sim", id: "0")]
  var expected: List<(Int, Text)> = []
  for at, ListedText { is_sealed, words } in texts {
    text = words.map(((gap, word)) => "{gap.text}{word.listed}").join("")
    case = if is_sealed { case_a } else { case_b }
    rows.push(row(case, "Item{at}{text}", "", march(5), parties: "", id: "{at + 1}"))
    shown = words.first_items(11).map(((_, word)) => " {word.shown}").join("")
    if is_sealed or shown.contains("Zoé") { continue }
    expected.push((at + 1, "Item{at}{shown}{if words.size > 11 { " [...]" } else { "" }}"))
  }

  edition = friday("Processo {case_b} - Vistos. Item1 réu.")
  plain = run_audit(list_of(rows), [edition], default_rules)
  var stdout = plain.stdout
  for (id, excerpt) in expected {
    heading = "ruling {id}, issued 2026-03-05\n"
    stdout = stdout.replace(heading, "{heading}    Text: {excerpt}\n")
  }

  expect plain.stdout.count(", issued ") == rows.size
  expect run_audit(list_of(rows), [edition], default_rules, options: "--excerpts")
    == CommandResult { ..plain, stdout }
}
