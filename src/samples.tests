// Values that several modules' tests share.
import time { Date }
import ./case_number { CaseNumber }

// A day in March 2026, which began on a Sunday.
pub fn march(day: Int) -> Date { Date.of(2026, 3, day) else panic("March has no such day") }

pub const case_a = "1000001-51.2026.8.26.0100"
pub const case_b = "1000002-36.2026.8.26.0100"
pub const case_c = "1000003-21.2026.8.26.0100"

pub fn cases(texts: [Str]) -> List<CaseNumber> {
  texts.map(text => case_number.parse(text) else panic("that isn't a case number"))
}
