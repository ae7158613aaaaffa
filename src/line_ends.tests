fn ends_unfinished(line: Str) -> Bool { ends_in_mid_sentence(Tokens(line).list()) }

test "a line runs on if its sentence can't end there" {
  expect ends_unfinished(each("decidido no", "AUTOS DO", "Nesse sentido:", "apensos,", "Sigo ("))
  expect not ends_unfinished(each("Intime-se.", "(OAB 1/SP)", "Banco S/A", "1a Vara Civel"))
  expect not ends_unfinished(each("- ADV:", "Advogado(a)(s):", "ANA (OAB 1/SP),"))
}
