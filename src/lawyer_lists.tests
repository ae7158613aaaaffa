import ./tokens { Tokens }

test "a lawyers' label in lower case needs a mark after it" {
  expect starts_with_lawyer_label(Tokens(each("adv. Ivo", "advogada: Eva", "adv(s) Ivo")).list())
  expect not starts_with_lawyer_label(Tokens(each("advogado ausente", "advogado, ausente")).list())
}
