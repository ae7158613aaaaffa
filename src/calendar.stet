// The days on which the court works.
import json { Json }
import time { Date, DayNumber }

// Both ends are included.
pub data Period { first: Date, last: Date } where first <= last, "ends before it begins"

pub Period is Json

pub data Calendar { holidays: List<Date> = [], recesses: List<Period> = [] }

const last_day: DayNumber = 2_932_896  // 31 December 9999

// Day 0 was a Thursday, so days 2 and 3 of each seven are the weekend.
pub spec fn Calendar.is_open(self, day: Int) -> Bool {
  day.floor_mod(7) != 2
    and day.floor_mod(7) != 3
    and every holiday in @holidays { holiday.day_number() != day }
    and every recess in @recesses {
      day < recess.first.day_number() or recess.last.day_number() < day
    }
}

// How many business days there are after `start`, up to and including `end`.
pub spec fn Calendar.open_days(self, start: Int, end: Int) -> Int {
  decreases end - start
  claim result >= 0

  if end <= start { 0 } else { @open_days(start, end - 1) + Int(@is_open(end)) }
}

// Whether `end` is the business day that's `count` after `start`.
pub spec fn Calendar.counts_to(self, start: Date, count: Int, end: Date) -> Bool {
  if count == 0 { return end == start }
  @is_open(end.day_number()) and @open_days(start.day_number(), end.day_number()) == count
}

pub fn Calendar.is_business_day(self, day: DayNumber) -> Bool {
  claim result == @is_open(day)

  date = Date.from_day_number(day)

  date.weekday() <= 5
    and not @holidays.has(date)
    and not @recesses.any(recess => recess.first <= date <= recess.last)
}

// Returns none only if the dates run out, at the end of the year 9999.
fn Calendar.next_business_day(self, start: DayNumber) -> DayNumber? {
  claim if result is some(next) {
    start < next and @is_open(next) and @open_days(start, next) == 1
  }

  claim if result is none { @open_days(start, last_day) == 0 }

  for day in start + 1..last_day + 1 {
    invariant @open_days(start, day - 1) == 0

    if @is_business_day(day) { return day }
  }

  none
}

proof fn open_days_add_up(calendar: Calendar, start: Int, middle: Int, end: Int) {
  require start <= middle <= end
  decreases end - middle
  claim calendar.open_days(start, end)
    == calendar.open_days(start, middle) + calendar.open_days(middle, end)

  if middle < end { open_days_add_up(calendar, start, middle, end - 1) }
}

// Counts from the day after `start`. Returns none only if the dates run out.
pub fn Calendar.add_business_days(self, start: Date, count: Size) -> Date? {
  claim if result is some(end) { @counts_to(start, count, end) }
  claim if result is none { @open_days(start.day_number(), last_day) < count }

  var day = start.day_number()
  for counted in 0..count {
    invariant start.day_number() <= day and @open_days(start.day_number(), day) == counted
    invariant if counted == 0 { day == start.day_number() } else { @is_open(day) }

    next = @next_business_day(day)
    proof open_days_add_up(self, start.day_number(), day, next else last_day)
    day = try next
  }

  Date.from_day_number(day)
}

// Whether `count` business days have passed since `start`, by the end of `today`.
pub spec fn Calendar.have_passed(self, start: Date, count: Int, today: Date) -> Bool {
  start <= today and @open_days(start.day_number(), today.day_number()) >= count
}

pub fn Calendar.is_time_up(self, start: Date, count: Size, today: Date) -> Bool {
  claim result == @have_passed(start, count, today)

  end = @add_business_days(start, count) else return false

  end <= today
}

// The stretches of business days in `period` that aren't in `covered`.
pub fn Calendar.gaps(self, period: Period, covered: Set<Date>) -> List<Period> {
  var gaps = List<Period>(), is_in_gap = false
  for date in period.first.through(period.last) {
    if not @is_business_day(date.day_number()) { continue }
    if covered.has(date) {
      is_in_gap = false
    } else if is_in_gap {
      gaps[gaps.size - 1].last = date
    } else {
      gaps.push(Period { first: date, last: date })
      is_in_gap = true
    }
  }

  gaps
}

// Reads 2026-03-05 or, day first as in Brazil, 05/03/2026.
pub fn parse_date(text: Str) -> Date? {
  [day, month, year] = text.split('/').list() else return Date.parse(text)
  if year.size != 4 { return none }
  Date.of(try year.to_int(), try month.to_int(), try day.to_int())
}
