// The days on which the court works.
import json { Json }
import time { Date, DayNumber }

// Both ends are included.
pub data Period { first: Date, last: Date } where first <= last, "ends before it begins"

pub Period is Json

pub data Calendar { holidays: List<Date> = [], recesses: List<Period> = [] }

const last_day: DayNumber = 2_932_896  // 31 December 9999

pub fn Calendar.is_business_day(self, day: DayNumber) -> Bool {
  date = Date.from_day_number(day)
  date.weekday() <= 5
    and not @holidays.has(date)
    and not @recesses.any(recess => recess.first <= date <= recess.last)
}

// Returns none only if the dates run out, at the end of the year 9999.
fn Calendar.next_business_day(self, start: DayNumber) -> DayNumber? {
  claim if result is some(next) { start < next and @is_business_day(next) }
  claim every day in start + 1..(result else last_day + 1) { not @is_business_day(day) }

  for day in start + 1..last_day + 1 {
    if @is_business_day(day) { return day }
  }

  none
}

// Counts from the day after `start`. Returns none only if the dates run out.
pub fn Calendar.add_business_days(self, start: Date, count: Size) -> Date? {
  claim if count > 0 and result is some(end) {
    start.day_number() < end.day_number() and @is_business_day(end.day_number())
  }

  var day = start.day_number()
  for _ in 0..count { day = try @next_business_day(day) }
  Date.from_day_number(day)
}

// The stretches of business days in `period` that aren't in `covered`.
pub fn Calendar.gaps(self, period: Period, covered: Set<Date>) -> List<Period> {
  var gaps = List<Period>(), is_in_gap = false
  for date in period.first.through(period.last) {
    if not @is_business_day(date.day_number()) { continue }
    if covered.has(date) {
      is_in_gap = false
    } else if is_in_gap {
      gaps[gaps.size - 1].last = date
    } else {
      gaps.push(Period { first: date, last: date })
      is_in_gap = true
    }
  }

  gaps
}

// Reads 2026-03-05 or, day first as in Brazil, 05/03/2026.
pub fn parse_date(text: Str) -> Date? {
  [day, month, year] = text.split('/').list() else return Date.parse(text)
  if year.size != 4 { return none }
  Date.of(try year.to_int(), try month.to_int(), try day.to_int())
}
