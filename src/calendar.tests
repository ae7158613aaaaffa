import ./samples { march }

fn period(first: Int, last: Int) -> Period { Period { first: march(first), last: march(last) } }

test "business days leave out weekends, holidays and recesses" {
  calendar = Calendar { holidays: [march(9)], recesses: [period(12, 17)] }
  expect calendar.add_business_days(march(2), 0) == march(2)
  expect calendar.add_business_days(march(2), 1) == march(3)
  expect calendar.add_business_days(march(6), 1) == march(10)
  expect calendar.add_business_days(march(7), 1) == march(10)
  expect calendar.add_business_days(march(11), 1) == march(18)
  expect calendar.add_business_days(march(5), 4) == march(18)
}

test "there's no day after the last date" {
  expect Calendar {}.add_business_days(try Date.of(9999, 12, 30), 1) == Date.of(9999, 12, 31)
  expect Calendar {}.add_business_days(try Date.of(9999, 12, 31), 1) is none
}

test "a gap runs over closed days, and ends at a covered one" {
  covered = Set.of([march(2), march(5), march(11)])
  expect Calendar {}.gaps(period(1, 11), covered) == [period(3, 4), period(6, 10)]
}

test "dates are read day first" {
  expect parse_date(each("2026-03-05", "05/03/2026", "5/3/2026")) == march(5)
  expect parse_date(each("", "05/03/26", "31/02/2026", "03/25/2026")) is none
}
