// Aligns readings that were taken at any time to the day's two midnights. Each function is given
// one sensor's readings in order of time, with some from the days on either side.
import time
import ./calendar
import ./network { GapMinutes, Liters, Mark, Meter, Tank }
import ./series { Reading }

// Why a meter or a tank can't be relied on for a day.
pub type Failure =
  | silent
  | ran_backward
  | too_fast
  | out_of_range
  | reported_faulty
  | possibly_stuck
  | contradicted

// A coarse dial counts in whole units, so its total may lag behind what has flowed by up to this
// many liters. If this changes, the saved leaps have to be remade.
const max_dial_unit = 1_000

// A tank's contents as the day starts and ends.
pub data Storage { opening: Liters, closing: Liters }

// Returns the value that's `part` of `whole` along the way from `start` to `end`.
fn interpolate(start: Liters, end: Liters, part: Int, whole: Int) -> Liters {
  require 0 <= part <= whole
  claim min(start, end) <= result <= max(start, end)

  if part == 0 { return start }
  start + ((end - start).mul_div(part, whole, :floor) else panic("a share of Liters fits"))
}

fn value_at(moment: Moment, before: Reading, after: Reading) -> Liters {
  elapsed = moment - before.at
  interpolate(before.value, after.value, elapsed.micros(), (after.at - before.at).micros())
}

// Whether a reading was taken at this moment, or one on each side of it within the sensor's gap.
spec fn is_read_around(readings: [Reading], moment: Moment, max_gap_minutes: GapMinutes) -> Bool {
  any before in readings {
    any after in readings {
      before.at <= moment <= after.at and after.at - before.at <= 1m * max_gap_minutes
    }
  }
}

// Returns the positions of the readings on each side of a moment, which are the same if one was
// taken just then. Fails if they're too far apart to say what happened between them.
fn bracket(readings: [Reading], moment: Moment, max_gap_minutes: GapMinutes) -> (Size, Size) {
  claim if succeeds { is_read_around(readings, moment, max_gap_minutes) }

  after = readings.find_where(reading => reading.at >= moment) else fail Failure.silent
  if readings[after].at == moment { return (after, after) }
  if after == 0 or readings[after].at - readings[after - 1].at > 1m * max_gap_minutes {
    fail Failure.silent
  }

  (after - 1, after)
}

// Returns the readings that the values at the day's two midnights are interpolated from. A midnight
// with a reading of its own needs none.
pub fn interpolated_from(
  readings: [Reading],
  day: time.Date,
  max_gap_minutes: GapMinutes,
) -> List<Reading> {
  var used = List<Reading>()
  for midnight in [calendar.start_of(day), calendar.end_of(day)] {
    (before, after) = bracket(readings, midnight, max_gap_minutes)
    if before != after { used.extend([readings[before], readings[after]]) }
  }

  used
}

// A running total loses nothing in a gap, so only the readings around each midnight are needed.
// The day's own readings may be just its outline. `own_leap` gives the steepest leap among all of
// them, and is called only if that's needed.
pub fn metered_liters(
  meter: Meter,
  readings: [Reading],
  day: time.Date,
  own_leap: fn() -> Rise,
) -> Liters {
  // No flow is made up for a meter that was silent around either midnight.
  claim if succeeds {
    is_read_around(readings, calendar.start_of(day), meter.max_gap_minutes)
      and is_read_around(readings, calendar.end_of(day), meter.max_gap_minutes)
  }

  // The allowances for a coarse dial's rises never add up to more than one in a day.
  claim if succeeds and meter.max_pause_minutes > 0 and meter.max_liters_per_hour is some(limit) {
    result <= 24 * limit + 1_000
  }

  (start, end) = (calendar.start_of(day), calendar.end_of(day))
  (first, after_start) = bracket(readings, start, meter.max_gap_minutes)
  (before_end, last) = bracket(readings, end, meter.max_gap_minutes)

  // Either reading of an impossible rise may be the wrong one. So this also tests the rise into the
  // first reading that's used, and the rise out of the last.
  tested = readings[max(first - 1, 0)..min(last + 2, readings.size)]
  opening = value_at(start, readings[first], readings[after_start])
  liters = value_at(end, readings[before_end], readings[last]) - opening
  if meter.is_coarse() and meter.max_liters_per_hour is not none {
    check_coarse_dial(meter, tested, day, own_leap())
    check_speed(meter, Rise { liters, micros: 24h.micros() }.leap())
  } else {
    check_each_rise(tested, rise => check_speed(meter, rise))
  }

  liters
}

// Fails at the first fall, unless `check` fails for an earlier rise.
fn check_each_rise(readings: [Reading], check: fn(Rise) fails Failure) {
  for next in 1..readings.size {
    rise = rise_into(readings, next)
    if rise.liters < 0 { fail Failure.ran_backward }

    check(rise)
  }
}

// A coarse dial is judged by its leaps. One rise in an outline may be the sum of many, each with an
// allowance of its own. So the day's own readings are only searched for a fall, and its steepest
// leap is tested in their place. The order matters, since the earliest failure is the one reported.
fn check_coarse_dial(meter: Meter, readings: [Reading], day: time.Date, own_leap: Rise) {
  (start, end) = (calendar.start_of(day), calendar.end_of(day))
  first_own = readings.partition_point(reading => reading.at < start)
  first_later = readings.partition_point(reading => reading.at < end)

  check_each_rise(readings[..first_own + 1], rise => check_speed(meter, rise.leap()))
  check_speed(meter, own_leap)
  check_each_rise(readings[first_own..first_later], _ => {})
  check_each_rise(readings[first_later - 1..], rise => check_speed(meter, rise.leap()))
}

fn check_speed(meter: Meter, rise: Rise) {
  limit = meter.max_liters_per_hour else return
  if is_steeper(rise, Rise { liters: limit, micros: 1h.micros() }) { fail Failure.too_fast }
}

// Returns at most eight of a day's readings, which align just as all of them do, whatever the
// sensor's limits are: two at each end, the first fall, and the steepest rise before that. A coarse
// dial also needs its leap.
pub fn outline(readings: [Reading]) -> List<Reading> {
  if readings.size <= 4 { return readings }

  var steepest = 1, fall = readings.size - 1
  for next in 1..readings.size {
    if readings[next].value < readings[next - 1].value {
      fall = next
      break
    }

    if is_steeper(rise_into(readings, next), rise_into(readings, steepest)) { steepest = next }
  }

  ends = [1, steepest, fall, readings.size - 1]
  Set.of(ends.flat_map(end => [end - 1, end])).keys().sorted().map(at => readings[at])
}

// Returns the steepest leap before the day's first fall, which is over a limit just when any of
// them is. It needn't be the outline's steepest rise.
pub fn steepest_leap(readings: [Reading]) -> Rise {
  var steepest = Rise { liters: 0, micros: 1 }
  for next in 1..readings.size {
    rise = rise_into(readings, next)
    if rise.liters < 0 { break }

    if is_steeper(rise.leap(), steepest) { steepest = rise.leap() }
  }

  steepest
}

// How much a total went up, and in how long. The liters are negative if it fell.
pub data Rise { liters: Int, micros: Int }

// A leap is a rise with a dial's unit taken off, which leaves the least that can have flowed.
fn Rise.leap(self) -> Rise { Rise { ..self, liters: @liters - max_dial_unit } }

fn rise_into(readings: [Reading], at: Int) -> Rise {
  (before, after) = (readings[at - 1], readings[at])
  Rise { liters: after.value - before.value, micros: (after.at - before.at).micros() }
}

fn is_steeper(rise: Rise, other: Rise) -> Bool {
  i128(rise.liters) * other.micros > i128(other.liters) * rise.micros
}

pub fn storage(tank: Tank, levels: [Reading], day: time.Date) -> Storage {
  claim if succeeds {
    is_read_around(levels, calendar.start_of(day), tank.max_gap_minutes)
      and is_read_around(levels, calendar.end_of(day), tank.max_gap_minutes)
  }

  Storage {
    opening: contents_at(tank, levels, calendar.start_of(day)),
    closing: contents_at(tank, levels, calendar.end_of(day)),
  }
}

fn contents_at(tank: Tank, levels: [Reading], moment: Moment) -> Liters {
  (before, after) = bracket(levels, moment, tank.max_gap_minutes)
  marks = tank.calibration
  value_at(moment, in_liters(levels[before], marks), in_liters(levels[after], marks))
}

fn in_liters(level: Reading, marks: [Mark]) -> Reading {
  for next in 1..marks.size {
    (below, above) = (marks[next - 1], marks[next])
    if below.level_mm <= level.value <= above.level_mm {
      (part, whole) = (level.value - below.level_mm, above.level_mm - below.level_mm)
      return Reading { at: level.at, value: interpolate(below.liters, above.liters, part, whole) }
    }
  }

  fail Failure.out_of_range
}
