fn shown(text: Str) -> Text? { parse(text).map(number => "{number}") }

test "a number reads the same with marks, without them or broken over lines" {
  written = each(
    "0710802-55.2018.8.02.0001",
    "07108025520188020001",
    "0710802-\n55.2018.8.02.0001",
    "0710802-55.2018.8.02.\n0001",
    "0710802-55.2018\n.8.02.0001",
  )
  expect shown(written) == "0710802-55.2018.8.02.0001"
}

test "a number with too few or too many digits isn't one" {
  written = each("", "710802-55.2018.8.02.0001", "0710802-55.2018.8.02.00012", "0710802-55.2018")
  expect parse(written) is none
}

test "any number reads back as it's printed" (number: CaseNumber) {
  expect parse("{number}") == number
}

test "the check digits catch any one wrong digit" {
  var number = try parse("0710802-55.2018.8.02.0001")
  expect number.has_valid_check_digits()

  at = each(0..20)
  number.digits[at] = if number.digits[at] == '9' { '0' } else { number.digits[at] + 1 }
  expect not number.has_valid_check_digits()
}
