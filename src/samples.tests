// Values that several modules' tests share.
import time { Date }

// A day in March 2026, which began on a Sunday.
pub fn march(day: Int) -> Date { Date.of(2026, 3, day) else panic("March has no such day") }
