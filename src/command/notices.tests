// Where one notice ends and the next begins, under the default headings.
import server/scenarios { CommandResult }
import ../main { run_audit }
import ../samples { case_a, case_b, case_c, grant, reply, summons }
import ./court { ana, ana_and_ivo, daily, entry, full_notice_of, list_of, notice_under_lawyer, row }

test "words under the next, unlisted heading go to a clerk" with scenarios {
  next = "Apelação Cível nº {case_b} - {reply} - ADV: IVO REIS (OAB 22222/RJ)"
  list = list_of([row(case_a, grant), row(case_a, reply)])
  result = run_audit(list, daily(["{full_notice_of(case_a, grant)}\n\n{next}"]))
  expect result == CommandResult {
    exit_code: 1,
    stdout: """
      Checked 2 rulings against 1 edition (2026-03-03). Needing action: 1.

      To check by hand (1)
        {entry(case_a, 2)}
          See the notice of 2026-03-03 (2026-03-03.txt:2).
          It may not count: its wording comes after a later case number, where the next notice may have begun.

      Published (1)
        {entry(case_a, 1)}
          Effective 2026-03-04, by the notice of 2026-03-03 (2026-03-03.txt:2).

      """,
  }
}

test "a ruling may run past a case number that follows its lawyers" with scenarios {
  text = "Determino o apensamento destes autos ao processo {case_b} para julgamento conjunto."
  edition = "Processo {case_a} - Procedimento Comum Cível\nAdvogado(s): {ana}\nVistos. {text}"
  list = list_of([row(case_a, text)])
  expect run_audit(list, daily([edition])) == CommandResult {
    stdout: """
      Checked 1 ruling against 1 edition (2026-03-03). Needing action: 0.

      Published (1)
        {entry(case_a, 1)}
          Effective 2026-03-04, by the notice of 2026-03-03 (2026-03-03.txt:2).

      """,
  }
}

test "a heading under a section's title opens a notice" with scenarios {
  list = list_of([row(case_a, grant), row(case_a, reply), row(case_b, reply)])
  result = run_audit(list, daily([
    "{full_notice_of(case_a, grant)}\n\nDESPACHOS:\n\n{full_notice_of(case_b, reply)}",
  ]))
  expect result == CommandResult {
    exit_code: 1,
    stdout: """
      Checked 3 rulings against 1 edition (2026-03-03). Needing action: 1.

      Never published: needs publication (1)
        {entry(case_a, 2)}

      Published (2)
        {entry(case_a, 1)}
          Effective 2026-03-04, by the notice of 2026-03-03 (2026-03-03.txt:2).
        {entry(case_b, 3)}
          Effective 2026-03-04, by the notice of 2026-03-03 (2026-03-03.txt:6).

      """,
  }
}

test "a section's title may have several lines, and end a page" with scenarios {
  edition = """
    {full_notice_of(case_a, grant)}
    2ª Vara Cível
    Juiz de Direito: Dr. Caio Mota
    Ficam as partes intimadas dos despachos abaixo:
    \u{c}Disponibilização: 03/03/2026
    {full_notice_of(case_b, reply)}
    """
  list = list_of([row(case_a, grant), row(case_b, reply)])
  expect run_audit(list, daily([edition])) == CommandResult {
    stdout: """
      Checked 2 rulings against 1 edition (2026-03-03). Needing action: 0.

      Published (2)
        {entry(case_a, 1)}
          Effective 2026-03-04, by the notice of 2026-03-03 (2026-03-03.txt:2).
        {entry(case_b, 2)}
          Effective 2026-03-04, by the notice of 2026-03-03 (2026-03-03.txt:7).

      """,
  }
}

// The answer when the first ruling's notice only cites the second's case.
fn second_only_cited() -> CommandResult {
  CommandResult {
    exit_code: 1,
    stdout: """
      Checked 2 rulings against 1 edition (2026-03-03). Needing action: 1.

      Never published: needs publication (1)
        {entry(case_b, 2)}
          No match: the notice of 2026-03-03 (2026-03-03.txt:2) only cites this case.

      Published (1)
        {entry(case_a, 1)}
          Effective 2026-03-04, by the notice of 2026-03-03 (2026-03-03.txt:2).

      """,
  }
}

test "a colon runs on once a sentence has ended since the lawyers" with scenarios {
  edition = """
    Processo {case_a} - Procedimento Comum Cível
    Advogado(s): {ana}
    Vistos. {grant}
    Nesse sentido:
    Processo {case_b} - "{reply}"
    """
  list = list_of([row(case_a, grant), row(case_b, reply)])
  expect run_audit(list, daily([edition])) == second_only_cited()
}

test "a precedent in brackets doesn't take over the notice" with scenarios {
  text = "Sigo o precedente (TJSP;\nProcesso {case_b} - Rel. Des. Lima). {grant}"
  list = list_of([row(case_a, grant), row(case_b, grant)])
  expect run_audit(list, daily([full_notice_of(case_a, text)])) == second_only_cited()
}

const deadline = "Manifeste-se a parte autora sobre a contestação em 15 dias."

fn above_another(notice: Str) -> Text {
  "{notice}\n{notice_under_lawyer(case_b, "Despacho: {grant}")}"
}

// The answer when each of two cases' rulings has its notice, the second at `line`.
fn both_published(line: Int) -> CommandResult {
  CommandResult {
    stdout: """
      Checked 2 rulings against 1 edition (2026-03-03). Needing action: 0.

      Published (2)
        {entry(case_a, 1)}
          Effective 2026-03-04, by the notice of 2026-03-03 (2026-03-03.txt:2).
        {entry(case_b, 2)}
          Effective 2026-03-04, by the notice of 2026-03-03 (2026-03-03.txt:{line}).

      """,
  }
}

test "an erratum under its lawyers is found, though another notice follows" with scenarios {
  original = notice_under_lawyer(case_a, "Vistos. {deadline}")
  erratum = notice_under_lawyer(case_a, "ERRATA\nOnde se lê 15 dias, leia-se 30 dias.")
  list = list_of([row(case_a, deadline)])
  expect run_audit(list, daily([original, above_another(erratum)])) == CommandResult {
    exit_code: 1,
    stdout: """
      Checked 1 ruling against 2 editions (2026-03-03 to 2026-03-04). Needing action: 1.

      To check by hand (1)
        {entry(case_a, 1)}
          See the notice of 2026-03-04 (2026-03-04.txt:2).
          It may not count: it's an erratum that takes back some of the ruling's own words.
          A correction may have replaced the notice of 2026-03-03 (2026-03-03.txt:2).

      """,
  }
}

test "a short ruling under its lawyers is published" with scenarios {
  edition = above_another(notice_under_lawyer(case_a, "Despacho: {summons}"))
  list = list_of([row(case_a, summons), row(case_b, grant)])
  expect run_audit(list, daily([edition])) == both_published(6)
}

test "a notice keeps a last line of one short word" with scenarios {
  edition = above_another("""
    Processo nº {case_a} - Monitória. Autor: Rui Almeida. Advogada:
    Ana Lima (OAB/SP 111111). Despacho: {deadline}
    Disponibilização: 03/03/2026
    Int.
    """)
  list = list_of([row(case_a, "{deadline} Int."), row(case_b, grant)])
  expect run_audit(list, daily([edition])) == both_published(6)
}

test "a title under a short ruling doesn't count, though it has a full stop inside" with scenarios {
  title = "Ficam as partes intimadas dos despachos do Dr. Caio Mota:"
  list =
    list_of([row(case_a, summons), row(case_a, "Ficam as partes intimadas."), row(case_b, grant)])
  result = run_audit(list, daily([
    above_another(notice_under_lawyer(case_a, "Despacho: {summons}\n{title}")),
  ]))
  expect result == CommandResult {
    exit_code: 1,
    stdout: """
      Checked 3 rulings against 1 edition (2026-03-03). Needing action: 1.

      Never published: needs publication (1)
        {entry(case_a, 2)}

      Published (2)
        {entry(case_a, 1)}
          Effective 2026-03-04, by the notice of 2026-03-03 (2026-03-03.txt:2).
        {entry(case_b, 3)}
          Effective 2026-03-04, by the notice of 2026-03-03 (2026-03-03.txt:7).

      """,
  }
}

test "an erratum or a ruling under its lawyers may end in a closing quote" with scenarios {
  edition = [
    notice_under_lawyer(case_a, "ERRATA\nOnde se lê \"quinze dias\", leia-se \"trinta dias.\""),
    notice_under_lawyer(case_b, "Despacho: “{summons}”"),
    notice_under_lawyer(case_c, grant),
  ].join("\n")
  list = list_of([row(case_a, reply), row(case_b, summons), row(case_c, grant)])
  result = run_audit(list, daily([notice_under_lawyer(case_a, reply), edition]))
  expect result == CommandResult {
    exit_code: 1,
    stdout: """
      Checked 3 rulings against 2 editions (2026-03-03 to 2026-03-04). Needing action: 1.

      To check by hand (1)
        {entry(case_a, 1)}
          See the notice of 2026-03-04 (2026-03-04.txt:2).
          It may not count: it's an erratum that takes back some of the ruling's own words.
          A correction may have replaced the notice of 2026-03-03 (2026-03-03.txt:2).

      Published (2)
        {entry(case_b, 2)}
          Effective 2026-03-05, by the notice of 2026-03-04 (2026-03-04.txt:7).
        {entry(case_c, 3)}
          Effective 2026-03-05, by the notice of 2026-03-04 (2026-03-04.txt:11).

      """,
  }
}

// Neither party's bracket is ever closed.
fn bracketed(case: Str, text: Str, defender: Str = "IVO REIS (OAB/RJ-022222)") -> Text {
  """
    Proc. {case} - RUI ALMEIDA (Adv(s). Dr(a). ANA LIMA (OAB/SP-111111) X
    BANCO AZUL S.A. (Adv(s). Dr(a). {defender} Despacho: {text}
    """
}

test "an open bracket around the lawyers doesn't hide the next notice" with scenarios {
  edition = "{bracketed(case_a, summons)}\n{bracketed(case_b, grant)}"
  list = list_of([row(case_a, summons, ana_and_ivo), row(case_b, grant, ana_and_ivo)])
  expect run_audit(list, daily([edition])) == both_published(4)
}

test "a lawyers' bracket needs no registration, and may end a page" with scenarios {
  referral = "Ao Ministério Público."
  edition = """
    {bracketed(case_a, referral, "DEFENSOR PÚBLICO")}
    Disponibilização: 03/03/2026
    {bracketed(case_b, grant)}
    """
  list = list_of([row(case_a, referral), row(case_b, grant, ana_and_ivo)])
  expect run_audit(list, daily([edition])) == both_published(5)
}

test "a precedent's bracket runs on from the lawyers' own line" with scenarios {
  text = "{grant} Sigo o precedente (TJSP;\nProcesso {case_b} - Rel. Des. Lima). Int."
  edition = bracketed(case_a, text)
  list = list_of([row(case_a, grant, ana_and_ivo), row(case_b, grant, ana_and_ivo)])
  expect run_audit(list, daily([edition])) == second_only_cited()
}
