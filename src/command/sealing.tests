// The names of a sealed case's parties stay out of the report.
import server/scenarios { CommandResult }
import ../main { run_audit }
import ../samples { case_a, case_b, case_c, grant, march, summons }
import ./court { Row, Treatment, default_rules, edition_of, friday, list_of, notice_of, row }

test "a sealed case's names stay out, wherever the inputs have them" with scenarios {
  list = list_of([
    row(case_a, "Cite-se Maria Sigilo.", "1/SP", march(4), "Maria Sigilo", "sim", id: "Sigilo 1"),
    row(case_b, "Cite-se.", "1/SP", march(4), "MARIA SIGILO; Banco Azul"),
  ])
  editions = [
    friday("Processo {case_b} - Maria Sigilo x Banco Azul - Cite-se. OAB 1/SP"),
    edition_of(march(5), ["Processo {case_a} - Cite-se Maria Sigilo."], "maria-sigilo.txt"),
  ]
  result = run_audit(list, editions, default_rules)
  expect result == CommandResult {
    exit_code: 1,
    stdout: """
      Checked 2 rulings against 2 editions (2026-03-05 to 2026-03-06). Needing action: 1.

      Published incompletely: needs republication (1)
        {case_a}, the ruling on line 2 of the list, issued 2026-03-04
          Sealed case.
          See the notice of 2026-03-05 (line 2).
          It doesn't name OAB/SP 1.

      Published (1)
        {case_b}, ruling 2, issued 2026-03-04
          Parties: Banco Azul
          Effective 2026-03-09, by the notice of 2026-03-06 (day.txt:2).

      """,
  }
}

test "a sealed name stays out, whatever stands beside it and with or without its da"
    with scenarios {
  sealed = "Apelante Clara Nunes Prado; Agravado Ivo Rocha; Maria da Silva; Davi Reis, criado pela tia Lia Torres Reis"
  open =
    "Rui Melo; Apelada Clara Nunes Prado; Agravante Ivo Rocha; Lia Torres Reis ME; Eva Nunes Prado"
  costs = "Intime-se Maria Silva para pagar as custas."
  list = list_of([
    row(case_b, summons, issued: march(27), parties: sealed, sealed: "sim"),
    row(case_a, costs, issued: march(27), parties: open),
    row(case_c, grant, issued: march(27)),
  ])
  notices = [notice_of(case_b, summons), notice_of(case_a, costs), notice_of(case_c, grant)]
  edition = edition_of(march(30), notices, "Clara Nunes Prado.txt")
  result = run_audit(list, [edition], options: "--excerpts")
  expect result == CommandResult {
    stdout: """
      Checked 3 rulings against 1 edition (2026-03-30). Needing action: 0.

      Published (3)
        {case_b}, ruling 1, issued 2026-03-27
          Sealed case.
          Effective 2026-03-31, by the notice of 2026-03-30 (line 2).
        {case_a}, ruling 2, issued 2026-03-27
          Parties: Rui Melo; Eva Nunes Prado
          Effective 2026-03-31, by the notice of 2026-03-30 (line 3).
        {case_c}, ruling 3, issued 2026-03-27
          Parties: Rui Melo
          Text: {grant}
          Effective 2026-03-31, by the notice of 2026-03-30 (line 4).

      """,
  }
}

table Mention | text: Str {
  absent      | ""
  alone       | "NAME"
  labeled     | "Ré: NAME (menor)"
  among       | "Rui Melo; NAME; Banco Azul"
}

data Listing { is_case_a: Bool, is_in_id: Bool, parties: Mention, treatment: Treatment }
type Listings = List<Listing> where it.size <= 6

// The first row seals case A, and the others don't say that it's sealed.
fn report_about(
  name: Str,
  listings: [Listing],
  is_in_file_name: Bool,
  options: Str,
) -> CommandResult {
  var rows: List<Row> = [row(case_a, "Junte-se.", "1/SP", march(4), name, "sim", id: "0")]
  var notices = List<Text>()
  for at, listing in listings {
    case = if listing.is_case_a { case_a } else { case_b }
    id = "{at + 1} {if listing.is_in_id { name } else { "" }}"
    text = "Cite-se {name} para que conteste em {at} dias."
    rows.push(row(case, text, "1/SP", march(4), listing.parties.text.replace("NAME", name), id: id))
    notices.push(
      listing.treatment.notices.replace("CASE", case).replace("TEXT", text).replace("NAME", name)
    )
  }

  file = if is_in_file_name { "{name.replace(" ", "_")}.txt" } else { "old.txt" }
  run_audit(
    list_of(rows),
    [friday(""), edition_of(march(5), notices, file)],
    default_rules,
    options,
  )
}

test "the report is the same whatever a sealed party is called" (
  listings: Listings,
  is_in_file_name: Bool,
) with scenarios {
  options = each("", "--excerpts")
  first = report_about("Maria Sigilo", listings, is_in_file_name, options)
  expect first.stdout.count(", issued ") == listings.size + 1
  expect report_about("ZOÉ ÁVILA", listings, is_in_file_name, options) == first
}

test "a sealed name stays out where it's run together, shortened or cut off" with scenarios {
  sealed = "Davi Reis, menor representado por sua mãe Lia Torres de Sá Prado; Espólio de Ivo Rocha"
  list = list_of([
    row(case_a, grant, parties: sealed, sealed: "sim"),
    row(
      case_b,
      "Tendo em vista a certidão retro, intime-se por carta a testemunha Ivo Rocha.",
      parties: "Torres de Sá; Rui Melo",
      id: "despachoIvoRocha",
    ),
    row(
      case_c,
      "Cite-se o menor representado por sua avó.",
      parties: "Caio Mota, menor representado por Eva Braga; Ivo Melo",
    ),
  ])
  edition = edition_of(march(3), [notice_of(case_a, grant)], "liatorressa.txt")
  result = run_audit(list, [edition], `{"days_to_publish": 5}`, "--excerpts")
  expect result == CommandResult {
    stdout: """
      Checked 3 rulings against 1 edition (2026-03-03). Needing action: 0.

      Not due yet (2)
        {case_b}, the ruling on line 3 of the list, issued 2026-03-02
          Parties: Rui Melo
        {case_c}, ruling 3, issued 2026-03-02
          Parties: Ivo Melo
          Text: Cite-se o menor representado por sua avó.

      Published (1)
        {case_a}, ruling 1, issued 2026-03-02
          Sealed case.
          Effective 2026-03-04, by the notice of 2026-03-03 (line 2).

      """,
  }
}
