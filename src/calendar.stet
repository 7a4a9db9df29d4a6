// The camp's days. Each runs from midnight to midnight in Jordan, which keeps UTC+3 all year.
import time

const utc_offset = 3h
const max_clock_lead = 10m
const first_day = time.Date { year: 2000, month: 1, day: 1 }

// An earlier year can only come from a clock that was reset.
pub type Day = time.Date where 2000 <= it.year <= 2999

pub fn day_of(moment: Moment) -> time.Date { time.date(moment + utc_offset) }

pub fn start_of(day: time.Date) -> Moment { day.start_of_day() - utc_offset }

// This is also the start of the next day.
pub fn end_of(day: time.Date) -> Moment { start_of(day) + 24h }

pub fn plus_days(day: time.Date, count: Int) -> time.Date {
  day.plus_days(count) else panic("days in use are far from the calendar's ends")
}

// Whether a time that a caller reports can be believed, given that their clock may be a bit fast.
pub fn has_happened(moment: Moment, now: Moment) -> Bool {
  start_of(first_day) <= moment <= now + max_clock_lead
}

test "a day begins at 21:00 UTC" (day: Day) {
  expect time.format(start_of(day)) == "{plus_days(day, -1)}T21:00:00.000Z"
  expect day_of(start_of(day)) == day
  expect day_of(end_of(day) - 1ms) == day
  expect end_of(day) == start_of(plus_days(day, 1))
}
