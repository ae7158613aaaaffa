import ./samples { case_a, case_b, case_c, grant, notices, ruling }

const denial = "Indefiro o pedido de tutela de urgência."
const hearing = "Designo audiência de conciliação para abril."

fn printing(text: Str, lawyers: Str = "ANA (OAB 1/SP)") -> Text {
  "Processo {case_a} - Vistos. {text} - ADV: {lawyers}\n"
}

// Each ruling's outcome, with the day of the edition that decides it.
fn outcomes(rulings: [Ruling], editions: [(Int, Text)], rules: Rules = Rules {}) -> Text {
  printed = notices(editions)
  pair(rulings, printed, rules)
    .map(history => {
      (word, at) = match history.outcome(rules) {
        :stands(at) => ("stands", at)
        :lacks_lawyers(at) => ("incomplete", at)
        :unclear(at) => ("unclear", at)
        :unmatched => return "unmatched"
      }

      "{word} {history.matches[at].notice.edition.available.day}"
    })
    .join(", ")
}

test "a notice matches a ruling issued up to its own day" {
  editions = [(6, printing(grant))]
  expect outcomes([ruling(each(2, 6), grant)], editions) == "stands 6"

  // That edition counts as published on the 9th, but it had already been printed.
  expect outcomes([ruling(each(7, 9), grant)], editions) == "unmatched"
}

test "a cited case isn't published, even with its wording and its lawyer" {
  rulings = [ruling(2, grant, case: case_b)]
  expect outcomes(rulings, [(3, printing("Como no processo {case_b}: {grant}"))]) == "unmatched"
}

test "a joint notice is judged for each case by that case's lawyers" {
  rulings = [ruling(2, grant), ruling(2, grant, "2/SP", case_b), ruling(4, grant, case: case_c)]
  joint = "Processos {case_a}, {case_b} e {case_c} - {grant} ANA (OAB 1/SP)"
  expect outcomes(rulings, [(3, joint)]) == "stands 3, incomplete 3, unmatched"
}

test "rulings in one case are told apart by their wording" {
  rulings = [ruling(2, grant), ruling(2, denial)]
  expect outcomes(rulings, [(3, printing(denial))]) == "unmatched, stands 3"
  expect outcomes(rulings, [(4, printing(denial)), (3, printing(grant))]) == "stands 3, stands 4"
  expect outcomes(rulings, [(3, printing(grant)), (4, printing(grant))]) == "stands 3, unmatched"
}

test "a ruling inside another doesn't share its notice" {
  rulings = [ruling(2, grant), ruling(2, "{grant} {hearing}")]
  expect outcomes(rulings, [(3, printing("{grant} {hearing}"))]) == "unmatched, stands 3"
  expect outcomes(rulings, [(3, printing(grant))]) == "stands 3, unmatched"
}

test "a ruling's misprinted notice doesn't publish a shorter ruling inside it" {
  rulings = [ruling(2, grant), ruling(2, "{grant} Prazo de 15 dias.")]
  expect outcomes(rulings, [(3, printing("{grant} Prazo de 5 dias."))]) == "unclear 3, unclear 3"
}

test "no one slip in three or more added words makes a notice the shorter ruling's" {
  words = "Cite-se logo o réu por carta com aviso".words().list()
  added = words[..each(3..9)]
  var printed = copy added
  printed[each(0..added.size)] = each("errado", "")
  layout = each("{grant} @.", "@. {grant}")
  long = layout.replace("@", added.join(" "))
  misprint = layout.replace("@", printed.join(" "))
  rulings = [ruling(2, grant), ruling(2, long)]
  (earlier, notice) = each(("", printing(misprint)), (printing(long), republishing(misprint)))
  found = outcomes(rulings, [(3, earlier), (4, notice)])
  expect found is "unclear 4, unclear 4" | "unmatched, unclear 4"

  // The shorter ruling's own notice still stands, and so does the longer one's.
  expect outcomes(rulings, [(3, printing(grant)), (4, printing(misprint))]) == "stands 3, unclear 4"
  expect outcomes(rulings, [(3, printing(long)), (4, printing(grant))]) == "stands 4, stands 3"
}

test "the next notice's words don't make a ruling look like a longer one's misprint" {
  rulings = [ruling(2, grant), ruling(2, "{grant} Prazo de 15 dias.")]
  expect outcomes(rulings, [(3, printing(grant) + unlisted("Urgência. Prazo de 5 dias."))])
    == "stands 3, unmatched"
}

test "a second copy of a ruling in its notice doesn't publish another ruling" {
  long = "{grant} {hearing}"
  expect outcomes([ruling(2, grant), ruling(2, long)], [(3, printing("Ementa: {long} {long}"))])
    == "unmatched, stands 3"
  expect outcomes([ruling(2, grant), ruling(2, grant)], [(3, printing("Ementa: {grant} {grant}"))])
    == "unclear 3, unclear 3"
}

test "one notice may print two rulings, unless one is too short to be sure of" {
  expect outcomes([ruling(2, grant), ruling(2, hearing)], [(3, printing("{hearing} {grant}"))])
    == "stands 3, stands 3"
  expect outcomes(
    [ruling(2, grant), ruling(2, "Intime-se.")],
    [(3, printing("{grant} Intime-se."))],
  ) == "stands 3, unclear 3"
}

test "a notice that's only close to the wording goes to a clerk" {
  expect outcomes([ruling(2, grant)], [(3, printing(denial))]) == "unclear 3"
  expect outcomes([ruling(2, grant)], [(3, printing(hearing))]) == "unmatched"
}

test "a denial that's broken at a soft hyphen doesn't publish the grant" {
  expect outcomes([ruling(2, grant)], [(3, printing(denial.replace("In", "In\u{ad}\n")))])
    == "unclear 3"
}

test "a ruling is published though a line breaks inside its date" {
  text = "Audiência em 5 de novembro de 2026."
  expect outcomes([ruling(2, text)], [(3, printing(text.replace("bro", "-\nbro")))]) == "stands 3"
}

test "a ruling is published though it, or the sentence before it, ends in a não" {
  question = "Diga se aceita ou não."
  text = each(question, "Cite-se o réu.")
  expect outcomes([ruling(2, text)], [(3, printing("{question} Cite-se o réu."))]) == "stands 3"
}

test "the same wording twice is told apart by date, or not at all" {
  rulings = [ruling(2, grant), ruling(9, grant)]
  expect outcomes(rulings, [(3, printing(grant)), (10, printing(grant))]) == "stands 3, stands 10"
  expect outcomes(rulings, [(3, printing(grant))]) == "stands 3, unmatched"
  expect outcomes(rulings, [(10, printing(grant))]) == "unclear 10, unclear 10"
}

test "a hyphenated word's capitals don't tell a case's rulings apart" {
  words = ["Vice-Procurador-Geral", "VICE-PROCURADOR-GERAL", "Vice-procurador-Geral"]
  (first, second, printed) = (each(words), each(words), each(words))
  (more, expected) = each(("", "unclear 3, unclear 3"), (" substituto", "unmatched, stands 3"))
  rulings = docket.read("""
    id,case,issued,lawyers,text,sealed,parties
    1,{case_a},2/3/2026,1/SP,Vista ao {first}.,no,
    2,{case_a},2/3/2026,1/SP,Vista ao {second}{more}.,no,
    """)
  expect outcomes(rulings, [(3, printing("Vista ao {printed}{more}."))]) == expected
}

fn republishing(text: Str, lawyers: Str = "ANA (OAB 1/SP)") -> Text {
  "REPUBLICAÇÃO\n{printing(text, lawyers)}"
}

// Only the first makes a correction a withdrawal.
const disavowals = ["Sem efeito.", "Saiu com erro."]

fn erratum(preamble: Str = "", lawyers: Str = "ANA (OAB 1/SP)") -> Text {
  "ERRATA\n{printing("{preamble} onde se lê Ana Lina, leia-se Ana Lima.", lawyers)}"
}

test "a correction replaces the notice before it, for better or worse" {
  rulings = [ruling(2, grant)]
  expect outcomes(rulings, [(3, printing(grant, "")), (5, republishing(grant))]) == "stands 5"
  expect outcomes(rulings, [(3, printing(grant)), (5, republishing(grant))]) == "stands 5"
  expect outcomes(rulings, [(3, printing(grant)), (5, republishing(grant, ""))]) == "incomplete 5"
  expect outcomes(rulings, [(3, republishing(grant, "") + printing(grant))]) == "incomplete 3"
  expect outcomes(rulings, [(3, republishing(grant)), (5, republishing(grant))]) == "stands 5"
  expect outcomes(rulings, [(3, republishing(grant, "")), (5, printing(grant))]) == "stands 5"
}

test "a correction whose title or note has an asterisk or a frame replaces the notice before it" {
  correction =
    each("- REPUBLICAÇÃO -\n{printing(grant)}", "{printing(grant)}* Republicado por incorreção.")
  expect outcomes([ruling(2, grant)], [(3, printing(grant)), (5, correction)]) == "stands 5"
}

test "a correction leaves the case's other rulings alone" {
  editions = [(3, printing(grant) + printing(denial)), (5, republishing(denial))]
  expect outcomes([ruling(2, grant), ruling(2, denial)], editions) == "stands 3, stands 5"

  with_formula = [
    (3, printing(grant) + printing("Intime-se.")),
    (5, republishing("{grant} Intime-se.")),
  ]
  expect outcomes([ruling(2, grant), ruling(2, "Intime-se.")], with_formula) == "stands 5, stands 3"
}

test "a republication isn't taken for a newer ruling with the same wording" {
  rulings = [ruling(2, grant), ruling(4, grant)]
  expect outcomes(rulings, [(3, printing(grant)), (5, republishing(grant))])
    == "stands 5, unmatched"

  both = (3, printing(grant))
  expect outcomes(rulings, [both, (5, printing(grant)), (9, republishing(grant))])
    == "unclear 9, unclear 9"
  expect outcomes(rulings, [
    both,
    (5, printing(grant)),
    (9, republishing("De 03/03/2026: {grant}")),
  ]) == "stands 9, stands 5"
}

test "an erratum amends the only notice there is, but has to name every lawyer itself" {
  rulings = [ruling(2, grant, "1/SP 2/SP"), ruling(4, hearing)]
  first = (3, printing(grant))
  expect outcomes(rulings, [first, (5, erratum(lawyers: "OAB/SP 1, OAB/SP 2"))])
    == "stands 5, unmatched"
  expect outcomes(rulings, [first, (5, erratum(lawyers: "OAB/SP 2"))]) == "incomplete 5, unmatched"
  expect outcomes(rulings, [(5, erratum(lawyers: "OAB/SP 1, OAB/SP 2"))]) == "unmatched, unmatched"
}

test "an erratum is followed by the date that it gives, and otherwise isn't guessed at" {
  rulings = [ruling(2, grant), ruling(2, hearing)]
  first = (3, printing(grant))
  second = (6, printing(hearing))
  expect outcomes(rulings, [first, second, (10, erratum("Em 9 de março de 2026,"))])
    == "stands 3, stands 10"
  expect outcomes(rulings, [first, second, (10, erratum())]) == "unclear 10, unclear 10"
  expect outcomes(rulings[..1], [first, second, (10, erratum())]) == "unclear 10"
  expect outcomes(rulings[..1], [first, (10, erratum("Em 20/02/2026,"))]) == "unclear 10"
}

test "an erratum stands just if its date can mean only one of the rulings that have appeared" {
  (issued, given) = (each(2..=5), each(3, 4))  // The first notice counts as published on the 4th.
  rulings = [ruling(each(2, 3), grant), ruling(issued, hearing), ruling(2, denial)]
  editions = [(3, printing(grant)), (6, printing(denial)), (10, erratum("Em {given}/03/2026,"))]
  expect outcomes(rulings, editions) == "stands 10, unmatched, stands 6"
  expect outcomes(rulings, editions + [(5, printing(hearing))])
    == if issued == given {
      "unclear 10, unclear 10, stands 6"
    } else {
      "stands 10, stands 5, stands 6"
    }
}

test "a correction that withdraws a notice, or swaps its ruling, isn't taken for its publication" {
  first = (3, printing(grant))
  expect outcomes([ruling(2, grant)], [first, (5, republishing(each(disavowals)))]) == "unclear 5"

  swap = republishing(
    each("Em lugar da de 03/03/2026: {hearing}", "Onde se lê {grant} leia-se {hearing}")
  )
  expect outcomes([ruling(2, grant), ruling(2, hearing)], [first, (5, swap)])
    == "unclear 5, stands 5"
}

test "an erratum that changes the ruling's own words goes to a clerk" {
  reversal = republishing("Onde se lê Defiro, leia-se Indefiro.")
  expect outcomes([ruling(2, grant)], [(3, printing(grant)), (5, reversal)]) == "unclear 5"
}

test "an erratum that changes the ruling's words goes to a clerk, though it quotes the ruling first" {
  rulings = [ruling(2, grant)]
  earlier = (3, each("", printing(grant)))
  reversal = republishing("No despacho \"{grant}\", onde se lê Defiro, leia-se Indefiro.")
  expect outcomes(rulings, [earlier, (5, reversal)]) == "unclear 5"
  expect outcomes(rulings, [earlier, (5, erratum("No despacho \"{grant}\","))]) == "stands 5"

  completion = republishing("Onde se lê Defiro o pedido, leia-se {grant}")
  expect outcomes(rulings, [earlier, (5, completion)]) == "stands 5"
}

test "an erratum that takes back the ruling's words along with others goes to a clerk" {
  reversal = republishing("Onde se lê Vistos. Defiro, leia-se Vistos. Indefiro.")
  expect outcomes([ruling(2, grant)], [(3, printing(grant)), (5, reversal)]) == "unclear 5"
}

test "a verb in capitals keeps its pronoun" {
  expect outcomes([ruling(2, "Cite-se o réu.")], [(3, printing("CITE-se o réu."))]) == "stands 3"

  reversal = republishing("ONDE se lê {grant} LEIA-se Nego.")
  expect outcomes([ruling(2, grant)], [(3, printing(grant)), (5, reversal)]) == "unclear 5"
}

// An erratum that takes back the words from `start` up to `end` of a text.
fn striking(text: Str, start: Int, end: Int, replacement: Str) -> Text {
  words = text.words().list()[start..end].join(" ")
  passage = each(words, "\"{words}\"", "esta passagem, “{words}”, na segunda linha")
  republishing("Onde se lê {passage}, leia-se {replacement}")
}

test "an erratum goes to a clerk just if the stretch that it takes back reaches the ruling" {
  text = "Rui de Melo. {grant} Comarca de Santos."  // The ruling is words 3 to 9.
  start = each(0..13)
  end = each(start + 1..14)
  editions = [(3, printing(text)), (5, striking(text, start, end, "nada."))]

  // By itself, "de" may as well be the ruling's.
  is_reached = start < 10 and end > 3 or (start, end) is (1, 2) | (11, 12)
  expect outcomes([ruling(2, grant)], editions) == if is_reached { "unclear 5" } else { "stands 5" }
}

// A piece of a ruling as the list has it, and as a notice may. An erratum can cut it at each "|".
table Cuttable | listed: Str                 | printed: Str {
  plain        | "audiência"                 | "audiência"
  denied       | "não pagou"                 | "não |pagou"
  in_words     | "12 de maio de 2026"        | "12 |de |maio |de |2026"
  in_figures   | "12/05/2026"                | "12|/05|/2026"
  spelled_out  | "03/06/2026"                | "3 |de |junho |de |2026"
  padded       | "4 de julho de 2026"        | "04|/07|/2026"
  unpadded     | "09/08/2026"                | "9|/8|/2026"
  ordinal      | "01/09/2026"                | "1º |de |setembro |de |2026"
  weekday      | "terça-feira"               | "terça|-feira"
  office       | "vice-procurador-geral"     | "vice|-procurador|-geral"
  case         | "1000002-36.2026.8.26.0100" | "1000002|-36|.2026|.8|.26|.0100"
  lawyer       | "OAB/RJ 22222"              | "OAB |22222|/RJ"
  dotted       | "OAB/MG 33333"              | "OAB|/MG |33.333"
}

type Cuttables = List<Cuttable> where 1 <= it.size <= 4

test "an erratum that takes back any stretch of a ruling, as its notice has it, goes to a clerk" (
  pieces: Cuttables,
  first: u8,
  more: u8,
) {
  listed = pieces.map(piece => piece.listed).join(", ")
  cuts = pieces.map(piece => piece.printed).join(", |").split_text("|").map(cut => copy cut)
  stretch = cuts[Int(first) % cuts.size..].first_items(1 + Int(more) % 4).join("")
  editions = [
    (3, "Processo {case_a} - ADV: ANA (OAB 1/SP)\nDecido: {cuts.join("")}."),
    (5, republishing("Onde se lê “{stretch}”, leia-se “nada”.")),
  ]
  rulings = [ruling(2, "Decido: {listed}.")]
  expect outcomes(rulings, editions[..1]) == "stands 3"
  expect outcomes(rulings, editions) == "unclear 5"
}

test "an erratum may take back a date, a case or a lawyer that only resembles the ruling's" {
  text = "Ouça-se EVA (OAB 3/SP) em 12 de maio de 2026, no {case_b}."
  struck =
    each("30 de março de 2026", "11/05/2026", "19 de junho", case_c, "OAB/SP 4", "Cite-se Ivo")
  editions = [(3, printing(text)), (5, republishing("Onde se lê “{struck}”, leia-se “nada”."))]
  expect outcomes([ruling(2, text)], editions) == "stands 5"
}

test "an erratum that takes back a whole date reaches a ruling that has part of it" {
  text = "Designo audiência para 12 de maio, às 14 horas."
  change = republishing("Onde se lê {each("12 de maio de 2026", "12/05/2026")}, leia-se nada.")
  expect outcomes([ruling(2, text)], [(3, printing(text)), (5, change)]) == "unclear 5"
}

test "an erratum that prints a ruling undoes another whose date or undenied word it takes back" {
  (text, struck) = each(("Pague em 12/05/2026.", "12/05"), ("O réu pagou a dívida.", "pagou a"))
  other = "O réu não pagou a dívida."
  change = republishing("Onde se lê “{struck}”, leia-se {other}")
  editions = [(3, printing(text)), (4, printing(other)), (5, change)]
  expect outcomes([ruling(2, text), ruling(2, other)], editions) == "unclear 5, stands 5"
}

test "an erratum that puts one published ruling in place of another sends that one to a clerk" {
  swap = republishing("Onde se lê {grant} leia-se {hearing}")
  editions = [(3, printing(grant)), (4, printing(hearing)), (5, swap)]
  expect outcomes([ruling(2, grant), ruling(2, hearing)], editions) == "unclear 5, stands 5"
}

test "an erratum that prints a ruling undoes another just if it takes back that one's words" {
  other = each(hearing, denial)
  earlier = each("", printing(other), printing(other, ""))
  (struck, expected) = each((grant, "unclear 5, stands 5"), (other, "stands 3, stands 5"))
  editions = [(3, printing(grant)), (4, earlier), (5, striking(struck, 0, each(1..7), other))]
  expect outcomes([ruling(2, grant), ruling(2, other)], editions) == expected
}

test "an erratum that drops one of a notice's two rulings sends it to a clerk" {
  (kept, dropped) = each((grant, hearing), (hearing, grant))
  both = "{grant} {hearing}"
  editions = [(3, printing(both)), (5, republishing("Onde se lê {both} leia-se {kept}"))]
  expect outcomes([ruling(2, kept), ruling(2, dropped)], editions) == "stands 5, unclear 5"
}

test "an erratum to a notice with the wrong words doesn't borrow a later notice's" {
  editions = [(3, printing(denial, "")), (6, printing(grant, "")), (10, erratum("Em 03/03/2026,"))]
  expect outcomes([ruling(2, grant)], editions) == "unclear 10"
}

test "an erratum stands just if the notice that it amends, and each one since, has the ruling" {
  days = [2, 4, 9]
  amended = each(0..3)
  var editions: List<(Int, Text)> = [(11, erratum("Em {days[amended]}/03/2026,"))], stands = true
  for at, day in days {
    (notice, has_ruling) = each(
      (printing(grant, ""), true),
      (printing(denial, ""), false),
      (printing(hearing, "") + unlisted(grant), false),
    )
    editions.push((day, notice))
    if at >= amended and not has_ruling { stands = false }
  }

  expect outcomes([ruling(2, grant)], editions) == if stands { "stands 11" } else { "unclear 11" }
}

fn unlisted(text: Str) -> Text {
  "Apelação Cível nº {case_b} - {text} - ADV: IVO (OAB 2/RJ)\n"
}

test "words after the lawyers and a later case number go to a clerk, unless another notice stands" {
  rulings = [ruling(2, grant), ruling(2, hearing)]
  late = (4, each(printing(grant), republishing(grant)) + unlisted(hearing))
  expect outcomes(rulings, [late]) == "stands 4, unclear 4"
  expect outcomes(rulings, [(3, printing(hearing)), late]) == "stands 4, stands 3"
  expect outcomes(rulings, [late, (5, printing(hearing))]) == "stands 4, stands 5"
  expect outcomes(rulings, [late, (5, printing(hearing, ""))]) == "stands 4, unclear 4"
}

test "a ruling whose early words another ruling took has only late ones" {
  rulings = [ruling(2, grant), ruling(2, "{grant} {hearing}")]
  expect outcomes(rulings, [(3, printing("{grant} {hearing}") + unlisted(grant))])
    == "unclear 3, stands 3"
}

test "late words don't publish a ruling by way of a correction" {
  rulings = [ruling(2, grant)]
  late = (3, printing(hearing) + unlisted(grant))
  expect outcomes(rulings, [late, (5, erratum())]) == "unclear 5"
  expect outcomes([ruling(2, grant), ruling(4, grant)], [late, (5, republishing(grant))])
    == "unclear 5, unclear 5"

  next_erratum = printing(hearing) + unlisted("Errata: onde se lê Ivo Rei, leia-se Ivo Reis.")
  expect outcomes(rulings, [(3, printing(grant, "")), (5, next_erratum)]) == "unclear 5"
}

test "late words don't hide that a correction withdraws a notice" {
  rulings = [ruling(2, grant), ruling(2, hearing)]
  first = (3, printing(grant))
  withdrawal = republishing(each(disavowals))
  expect outcomes(rulings, [first, (5, withdrawal + unlisted(grant))]) == "unclear 5, unmatched"
  expect outcomes(rulings, [first, (5, withdrawal + unlisted(hearing))]) == "unclear 5, unclear 5"
}

test "late words don't say which notice a correction is for" {
  first = (3, printing(grant))
  late = unlisted(each("Julgado em 03/03/2026.", "Errata: onde se lê {grant} leia-se Nego."))
  twins = [first, (5, printing(grant)), (9, republishing(grant) + late)]
  expect outcomes([ruling(2, grant), ruling(4, grant)], twins) == "unclear 9, unclear 9"

  rulings = [ruling(2, grant), ruling(2, hearing)]
  withdrawal = [first, (5, printing(hearing)), (9, republishing(each(disavowals)) + late)]
  expect outcomes(rulings, withdrawal) == "unclear 9, unclear 9"

  // They may still be its own, so they're enough to raise a doubt.
  expect outcomes(rulings, [first, (9, republishing(hearing) + late)]) == "unclear 9, stands 9"
}

test "an erratum's change that isn't closed doesn't borrow the next notice's lawyer" {
  unclosed = republishing("Onde se lê Lina, conste Lima.") + unlisted("Onde se lê 1, leia-se 2.")
  expect outcomes([ruling(2, grant, "2/RJ")], [(3, printing(grant)), (5, unclosed)]) == "unclear 5"
}

test "no part of an erratum in the next, unlisted notice makes a correction stand" {
  pieces = [
    "Sem efeito.",
    "Saiu com erro.",
    "Onde se lê Lina",
    "leia-se Lima.",
    "Onde se lê Lina, leia-se Lima.",
  ]
  (own, next) = (each(pieces), each(pieces))
  correction = each(republishing(own), "ERRATA\nProcesso {case_a} - ADV: ANA (OAB 1/SP) {own}\n")
  rulings = [ruling(2, grant, each("1/SP", "2/RJ"))]
  first = (3, printing(grant, ""))
  expect outcomes(rulings, [first, (5, correction + unlisted(next))]).starts_with("stands")
    == outcomes(rulings, [first, (5, correction)]).starts_with("stands")
}

test "the next notice's note doesn't choose between rulings with the same wording" {
  late = printing(grant) + unlisted("Nego. (Republicado por incorreção)")
  expect outcomes([ruling(2, grant), ruling(4, grant)], [(3, printing(grant, "")), (5, late)])
    == "unclear 5, unclear 5"
}

test "the next notice's copy of a ruling doesn't excuse an erratum that reverses it" {
  reversal = republishing("No despacho \"{grant}\", onde se lê Defiro, leia-se Indefiro.")
  editions = [(3, printing(grant)), (5, reversal + unlisted(grant))]
  expect outcomes([ruling(2, grant)], editions) == "unclear 5"
}

test "a ruling that an erratum gives in full may run past a later case number" {
  joinder = "Apensem-se estes autos ao {case_b} para julgamento."
  completion = "ERRATA\nProcesso {case_a} - ANA (OAB 1/SP) Onde se lê Apensem-se, leia-se {joinder}"
  expect outcomes([ruling(2, joinder)], [(5, completion)]) == "stands 5"
}

const lenient = Rules { complete_percent: 70 }

test "a close match that the court accepts stands if it begins before the later case number" {
  joinder = "Apensem-se estes autos ao {case_b} para que haja julgamento conjunto das duas ações."
  notice = "Processo {case_a}\nAdvogada: ANA (OAB 1/SP)\n{joinder.replace("duas", "2")}"
  expect outcomes([ruling(2, joinder)], [(3, notice)], lenient) == "stands 3"

  misprint = printing(grant.replace("urgência", "urgênca"))
  expect outcomes([ruling(2, grant), ruling(2, denial)], [(3, misprint + unlisted(grant))], lenient)
    == "stands 3, unclear 3"
}

test "a close match doesn't begin at words that it shares with the notice by chance" {
  edition = printing("Defiro o prazo.") + unlisted(denial)
  expect outcomes([ruling(2, grant)], [(3, edition)], lenient) == "unclear 3"
}

// A ruling's last words, what follows them in a notice, and whether that goes straight on.
table Copied   | words: Str         | sequel: Str            | goes_on: Bool {
  word         | "a pagar"          | " em parte."           | true
  next_line    | "a pagar"          | "\n\nàs partes."       | true
  comma        | "A PAGAR"          | " , EM PARTE."         | true
  thousands    | "em R$ 1.000"      | ".000."                | true
  broken       | "em R$ 1.000"      | ".\n000."              | true
  spaced       | "em R$ 1 000"      | " 000."                | true
  cents        | "em R$ 1.000"      | ",50."                 | true
  year         | "pela Lei 911"     | "/\n69."               | true
  range        | "a fls. 12"        | "-15."                 | true
  letter       | "pelo art. 475"    | "-J."                  | true
  minutes      | "até as 14"        | ":30."                 | true
  date         | "até 05/05/2026"   | " ou depois."          | true
  percent      | "em 10%"           | " do valor."           | true
  bracket      | "a pagar (fls. 3)" | ", em parte."          | true
  quote        | "à “multa”"        | " em parte."           | true
  abbreviation | "e a Azul Ltda"    | ". a pagar."           | true
  initials     | "e a Azul S.A"     | "., em parte."         | true
  stop         | "a pagar"          | "."                    | false
  lower_case   | "a pagar"          | ". custas ao final."   | false
  item         | "em dez dias"      | ".\nb) Nego."          | false
  no_stop      | "a pagar"          | ""                     | false
  capital      | "a pagar"          | "\nIntime-se."         | false
  semicolon    | "a pagar"          | "; intime-se."         | false
  quoted       | "a pagar"          | ".”, diz o despacho."  | false
  bare_quoted  | "a pagar"          | "”, diz o despacho."   | false
  numbered     | "em R$ 1.000"      | ". 100 dias de prazo." | false
  paragraph    | "em R$ 1.000"      | ".\n2. Intime-se."     | false
  dash         | "em R$ 1.000"      | " - 2ª Vara"           | false
  percent_stop | "em 10%"           | ". custas ao final."   | false
}

test "a copy leaves a ruling in doubt just if it goes straight on past the ruling's full stop" {
  copied = each(Copied.all)
  text = "Condeno o réu {copied.words}"
  (ending, is_stop) = each((".", true), ("", false), ("...", false), (" (…)", false))
  notice = each(printing(text + copied.sequel), republishing(text + copied.sequel))
  expect outcomes([ruling(2, text + ending)], [(3, notice)], each(Rules {}, lenient))
    == if is_stop and copied.goes_on { "unclear 3" } else { "stands 3" }
}

const in_part = "Defiro o pedido de tutela de urgência em parte."

test "a ruling stands just if one of the notice's own copies ends where it does" (
  own: List<Bool>,
  late: List<Bool>,
) {
  texts =
    [own, late].map(copies => copies.map(ends => if ends { grant } else { in_part }).join(" "))
  found =
    outcomes([ruling(2, each(grant, "“{grant}”"))], [(3, printing(texts[0]) + unlisted(texts[1]))])
  expect (found == "stands 3") == own.has(true)
}

test "a copy that goes on isn't excused by one that another ruling took" {
  long = "{hearing} {grant}"
  expect outcomes([ruling(2, grant), ruling(2, long)], [(3, printing("{long} {in_part}"))])
    == "unclear 3, stands 3"
}

test "a copy that goes on leaves another notice standing, unless it's a correction" {
  rulings = [ruling(2, grant)]
  expect outcomes(rulings, [(4, printing(grant)), (each(3, 5), printing(in_part))]) == "stands 4"
  expect outcomes(rulings, [(4, printing(grant)), (5, republishing(in_part))]) == "unclear 5"
}

test "a copy that goes on doesn't publish a ruling by way of an erratum" {
  longer = republishing("No despacho “{grant}” Onde se lê urgência, leia-se {in_part}")
  (first, second) = each((printing(in_part), erratum()), (printing(grant), longer))
  expect outcomes([ruling(2, grant)], [(3, first), (5, second)]) == "unclear 5"
}

const retraction = "Torno sem efeito a publicação retro."
const release = "Torno sem efeito a penhora do imóvel e determino que se oficie ao registro."

test "each phrase makes a withdrawal of a correction, but only in its own words" {
  phrase = each(
    "Sem efeito",
    "SEM\nEFEI-\nTO",
    "Onde se lia",
    "onde consta",
    "Onde constou",
    "Passa a constar",
  )
  (notice, expected) = each(
    (republishing("{phrase}: {grant}"), "unclear 5"),
    (republishing("{grant} {phrase}."), "unclear 5"),
    (printing("{phrase}: {grant}"), "stands 3"),
    (republishing(grant) + unlisted(phrase), "stands 5"),
    (republishing("Onde se lê “{phrase}”, leia-se “Lima”."), "stands 5"),
    (printing(hearing) + unlisted(retraction), "stands 3"),
  )
  expect outcomes([ruling(2, grant)], [(3, printing(grant)), (5, notice)]) == expected
}

test "a phrase makes a withdrawal just if it's outside each ruling that's printed, in any case" {
  rulings = [ruling(2, grant), ruling(2, release, case: each(case_a, case_b))]
  printed = each(release, "{release} {release}", release.replace("registro", "cartório"))
  (outside, expected) = each(("", "stands 5, stands 5"), ("Sem efeito.", "unclear 5, unclear 5"))
  text = each("{outside} {printed} {grant}", "{grant} {printed} {outside}")
  joint = republishing(text).replace(case_a, "{case_a} e {case_b}")
  expect outcomes(rulings, [(5, joint)], lenient) == expected
}

test "a withdrawal sends what it prints and what it dates to a clerk, or else all that has appeared" {
  rulings = [
    ruling(2, grant),
    ruling(2, hearing),
    ruling(2, "Cite-se."),
    ruling(2, denial),
    ruling(11, grant),
  ]
  (words, expected) = each(
    ("", "unclear 10, unclear 10, unclear 10, unmatched"),
    ("Em 20/02/2026.", "unclear 10, unclear 10, unclear 10, unmatched"),
    ("Em 05/03/2026.", "stands 2, unclear 10, stands 6, unmatched"),
    ("Em 04/03/2026. {grant}", "unclear 10, unclear 10, stands 6, unmatched"),
    ("{hearing} Cite-se.", "stands 2, unclear 10, unclear 10, unmatched"),
    (in_part, "unclear 10, stands 4, stands 6, unmatched"),
    (denial, "stands 2, stands 4, stands 6, unclear 10"),
  )
  withdrawal = each(printing("{retraction} {words}"), republishing("Sem efeito. {words}"))
  editions = [
    (2, printing(grant)),
    (4, printing(hearing)),
    (6, printing("Cite-se.")),
    (10, withdrawal),
  ]
  expect outcomes(rulings, editions) == "{expected}, unmatched"
}

test "late words don't say what a withdrawal concerns" {
  withdrawal = printing(retraction) + unlisted(each(hearing, "Em 06/03/2026."))
  editions = [(3, printing(grant)), (6, printing(hearing)), (10, withdrawal)]
  expect outcomes([ruling(2, grant), ruling(2, hearing)], editions) == "unclear 10, unclear 10"
}

test "no late words spare a ruling that a withdrawal would otherwise send to a clerk" {
  lates: List<Text> = ["", unlisted(grant), unlisted(denial), unlisted(hearing)]
  quoted = each("", grant, grant.replace("urgência", "urgênca"))
  date = if quoted.is_empty() { "05/03/2026" } else { "09/03/2026" }
  editions = [
    (2, printing(grant)),
    (5, printing("Junte-se.") + each(lates)),
    (9, printing(hearing)),
    (11, printing("{retraction} Em {date}. {quoted}") + each(lates)),
  ]
  expect outcomes([ruling(2, grant), ruling(2, hearing), ruling(2, denial)], editions)
    .starts_with("unclear 11, unclear 11")
}

test "a withdrawal publishes neither of two rulings with the same wording" {
  editions = [(3, printing(grant)), (5, printing("{retraction} {grant}"))]
  expect outcomes([ruling(2, grant), ruling(4, grant)], editions) == "unclear 5, unclear 5"
}

test "an erratum that withdraws one ruling still takes back another's words" {
  both = republishing("Sem efeito: {hearing} Onde se lê Defiro, leia-se Indefiro.")
  editions = [(3, printing(grant) + printing(hearing)), (5, both)]
  expect outcomes([ruling(2, grant), ruling(2, hearing)], editions) == "unclear 5, unclear 5"
}

test "a ruling that voids a publication survives its reprint, but not another withdrawal" {
  text = "Torno sem efeito a publicação de 02/03/2026."
  (later, expected) = each((text, "stands 4"), (text.replace("02/", "04/"), "unclear 6"))
  expect outcomes([ruling(2, text)], [(4, printing(text)), (6, printing(later))]) == expected
}

test "only a later complete notice ends a withdrawal's doubt" {
  (day, notice, expected) = each(
    (5, printing(grant), "unclear 5"),
    (5, republishing(grant), "stands 5"),
    (6, printing(grant), "stands 6"),
    (6, printing(grant, ""), "unclear 5"),
    (6, erratum(), "unclear 6"),
    (6, erratum("Em 03/03/2026,"), "unclear 6"),
  )
  editions = [(3, printing(grant)), (5, printing(retraction)), (day, "\n{notice}")]
  expect outcomes([ruling(2, grant)], editions) == expected
}

test "an erratum to a withdrawn notice doesn't void the date of a later one" {
  rules = Rules { correction_restarts: false }
  rulings = [ruling(2, grant)]
  printed = notices([
    (2, printing(grant)),
    (4, printing(retraction)),
    (5, printing(grant)),
    (9, erratum("Em 02/03/2026,")),
    (10, republishing(grant)),
  ])
  expect pair(rulings, printed, rules)[0].effective_date(4, rules) == samples.march(6)
}
