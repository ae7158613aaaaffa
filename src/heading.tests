import ./plain
import ./samples { case_a, case_b, case_c, cases }

fn cases_of(text: Str) -> List<CaseNumber>? {
  ascii = plain.to_ascii(text)
  var tokens = Tokens(ascii)
  var openers = Openers(Phrases.of(["Processo", "Processos", "Apelação", "Apelação Cível"]))
  openers.read_at(edit tokens)
}

test "a heading gives its case" {
  text = each(
    "Processo {case_a} - Procedimento Comum",
    "Processo {case_a}: Monitória",
    "Processo {case_a} | Monitória",
    "Processo {case_a}",
    "Processo {case_a}\n\"Cite-se.\"",
    "PROCESSO DIGITAL N.º: {case_a}\nClasse: Execução",
    "Apelação Cível nº {case_a} (processo principal {case_b})",
    "Processo {case_a} - apenso ao processo {case_b}",
    "Processo {case_a}\nProcesso principal: {case_b}",
  )
  expect cases_of(text) == cases([case_a])
}

test "a joint heading gives all its cases" {
  text = each(
    "Processos nºs {case_a}, {case_b} e\n{case_c} - Vistos.",
    "Processo {case_a}\nProcesso {case_b}\nProcesso {case_c}\nVistos.",
    "Processos {case_a}; {case_b} / {case_c} - Vistos.",
    "Processos:\n{case_a}\n{case_b}\n{case_c}\nVistos.",
  )
  expect cases_of(text) == cases([case_a, case_b, case_c])
}

test "a sentence about a case is no heading" {
  text = each(
    "processo {case_a} - Rel. Des. Lima",
    "Processo {case_a}, Rel. Des. Lima",
    "Processo {case_a}\n, Rel. Des. Lima",
    "Processo {case_a}\n. Cite-se.",
    "Processo {case_a}\n). Cite-se.",
    "Processo {case_a}; Rel. Des. Lima",
    "Processo {case_a} foi extinto",
    "Processo {case_a}\nfoi extinto",
    "Processos {case_a} e {case_b}.",
    "Processo apenso {case_a} - ",
    "{case_a} - Rel. Des. Lima",
  )
  expect cases_of(text) is none
}
