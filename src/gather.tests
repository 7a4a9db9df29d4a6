// These tests draw when a meter and a tank were read, and for which days they're reported faulty.
// Time is in quarters of a day from the start of 2027-02-10, so many readings are at a midnight.
import random
import ./fixtures { date, line_camp, no_leap, put_readings, readings_of }
import ./network { Liters, Mark }
import ./state { Fault }

const day_count = 8

// A gap of nine quarters is too long, and a rise of 9 in one quarter is too fast.
type Quarters = Int where 1 <= it <= 9
type Increase = Int where -1 <= it <= 9
data Interval { quarters: Quarters, rise: Increase }
type Intervals = List<Interval> where 4 <= it.size <= 12

type DayNumber = Int where 0 <= it < day_count
type ExtraDays = Int where 0 <= it <= 2
data Report { first: DayNumber, extra_days: ExtraDays? }
type Reports = List<Report> where 1 <= it.size <= 2

data Taken { quarter: Int, value: Int }

fn take_readings(intervals: [Interval]) -> List<Taken> {
  var taken = List<Taken>(), quarter = -4, value = 12_000
  for interval in intervals {
    quarter += interval.quarters
    value += interval.rise * 1_000
    taken.push(Taken { quarter, value })
  }

  taken
}

fn covers(reports: [Report], day: Int) -> Bool {
  reports.any(report => {
    day >= report.first and (report.extra_days.map(extra => day <= report.first + extra) else true)
  })
}

fn Taken.is_suspect(self, reports: [Report]) -> Bool { covers(reports, @quarter.floor_div(4)) }

fn day_numbered(number: Int) -> time.Date { calendar.plus_days(date("2027-02-10"), number) }

// The meter `taps` and the tank `tower` get the same readings, and the same faults.
fn state_with_readings(taken: [Taken], reports: [Report]) -> State {
  var camp = line_camp()
  camp.meters[2].max_gap_minutes = 2_880
  camp.meters[2].max_liters_per_hour = 1_400
  calibration = [Mark { level_mm: 0, liters: 0 }, Mark { level_mm: 50_500, liters: 50_500 }]
  camp.tanks = [Tank { id: "tower", zone: "east", calibration, max_gap_minutes: 2_880 }]

  var state = State()
  state.networks.put(day_numbered(0), camp)
  readings = readings_of(taken.map(each => (each.quarter * 360, each.value)))
  for (kind, id) in [(SensorKind.meter, "taps"), (SensorKind.tank, "tower")] {
    put_readings(edit state, kind, id, readings)
    for report in reports {
      last_day = report.extra_days.map(extra => day_numbered(report.first + extra))
      state.faults.put((id, day_numbered(report.first)), Fault { last_day, note: "" })
    }
  }

  state
}

// A second report from the same day replaces the first.
fn in_force(reports: [Report]) -> List<Report> {
  Map.of(reports, report => (report.first, report)).values()
}

fn measured_on(state: State, day: Int) -> (MeterDay, TankDay) {
  survey = survey_on(state, day_numbered(day)) else panic("no network")
  (survey.meters[2], survey.tanks[0])
}

test "a wrong reading from a day that's reported faulty changes no flow or storage" (
  intervals: Intervals,
  drawn: Reports,
) {
  (taken, reports) = (take_readings(intervals), in_force(drawn))
  sound = state_with_readings(taken, [])
  for day in 0..day_count {
    // A reading that's taken just as the day starts or ends is believed, and is left right.
    misread = taken.map(each => {
      is_wrong =
        each.is_suspect(reports) and each.quarter != day * 4 and each.quarter != day * 4 + 4
      Taken { ..each, value: each.value + if is_wrong { 400 } else { 0 } }
    })

    (meter, tank) = measured_on(state_with_readings(misread, reports), day)
    (true_meter, true_tank) = measured_on(sound, day)
    if meter.flow is :known(_) { expect meter.flow == true_meter.flow }
    if tank.storage is :known(_) { expect tank.storage == true_tank.storage }
  }
}

// Whether no reading was taken at a day's first midnight, and the nearest on either side is
// suspect.
fn starts_in_doubt(taken: [Taken], reports: [Report], day: Int) -> Bool {
  if taken.any(each => each.quarter == day * 4) { return false }

  before = taken.last_where(each => each.quarter < day * 4)
  after = taken.first_where(each => each.quarter > day * 4)
  (before?.is_suspect(reports) else false) or (after?.is_suspect(reports) else false)
}

test "a fault fails its own days and those that lean on its readings, and changes no others" (
  intervals: Intervals,
  drawn: Reports,
) {
  (taken, reports) = (take_readings(intervals), in_force(drawn))
  (unreported, reported) = (state_with_readings(taken, []), state_with_readings(taken, reports))
  for day in 0..day_count {
    leans = starts_in_doubt(taken, reports, day) or starts_in_doubt(taken, reports, day + 1)
    var (meter, tank) = measured_on(unreported, day)
    if covers(reports, day) or (leans and meter.flow is :known(_)) {
      meter.flow = :failed(:reported_faulty)
    }

    if covers(reports, day) or (leans and tank.storage is :known(_)) {
      tank.storage = :failed(:reported_faulty)
    }

    expect measured_on(reported, day) == (meter, tank)
  }
}

// The meter's and the tank's failures on day 2. Takes each reading's quarter and value.
fn failures(pairs: [(Int, Int)], faulty_day: DayNumber) -> (Failure?, Failure?) {
  taken = pairs.map(((quarter, value)) => Taken { quarter, value })
  (meter, tank) =
    measured_on(state_with_readings(taken, [Report { first: faulty_day, extra_days: 0 }]), 2)
  (meter.flow.failure(), tank.storage.failure())
}

test "a fault goes by the day on which a reading was taken, however far off that is" {
  expect failures([(2, 0), (9, 0), (12, 0)], faulty_day: 0) == (:reported_faulty, :reported_faulty)
  expect failures([(2, 0), (9, 0), (12, 0)], faulty_day: 1) == (none, none)
  expect failures([(8, 0), (11, 0), (17, 0)], faulty_day: 4) == (:reported_faulty, :reported_faulty)

  // This midnight reading belongs to day 3, and day 2's start is interpolated from it.
  expect failures([(6, 0), (12, 0)], faulty_day: 3) == (:reported_faulty, :reported_faulty)
}

test "a sensor that fails by its own readings keeps that reason next to a fault" {
  expect failures([(7, 0), (9, 0)], faulty_day: 1) == (:silent, :silent)
  expect failures([(7, 5), (9, 5), (12, 0)], faulty_day: 1) == (:ran_backward, :reported_faulty)
  expect failures([(7, 0), (9, 0), (12, 60_000)], faulty_day: 1) == (:too_fast, :out_of_range)
}

// The next test has silences of up to five days, and a total that falls after one reading in four.
type Silence = Int where 1 <= it <= 20
type Change = Int where -1 <= it <= 2
type Changes = List<(Silence?, Change)> where 4 <= it.size <= 12

test "a day is measured as if all of a meter's readings were at hand" (changes: Changes) {
  var taken = List<Taken>(), quarter = -8, value = 12_000
  for (silence, change) in changes {
    quarter += silence else 4
    value += change * 1_000
    taken.push(Taken { quarter, value })
  }

  state = state_with_readings(taken, [])
  taps = (state.network_on(day_numbered(0)) else panic("no network")).meters[2]
  readings = readings_of(taken.map(each => (each.quarter * 360, each.value)))
  for day in 0..day_count {
    expect measured_on(state, day).0.flow == aligned(taps, readings, day)
  }
}

// About 16 readings a day. One total in 30 falls, and as many rise at about the limit of 1,400 an
// hour.
test "a day with many readings is measured as if all were at hand" (seed: u64) {
  var rng = random.new(seed), pairs = List<(Int, Int)>(), minutes = -300, value = 1_000
  while minutes < day_count * 1_440 + 300 {
    gap = 30 * (1 + rng.below(5))
    minutes += gap
    value += match rng.below(30) {
      0 => -1
      1 => gap * 1_400 / 60 + rng.below(3)
      else => rng.below(4) * gap * 2
    }

    pairs.push((minutes, value))
  }

  readings = readings_of(pairs)
  var state = state_with_readings([], [])
  put_readings(edit state, :meter, "taps", readings)
  put_readings(edit state, :tank, "tower", readings)
  camp = state.network_on(day_numbered(0)) else panic("no network")
  for day in 0..day_count {
    (meter, tank) = measured_on(state, day)
    expect meter.flow == aligned(camp.meters[2], readings, day)
    expect tank.storage == stored(camp.tanks[0], readings, day)
  }
}

fn stored(tank: Tank, readings: [Reading], day: Int) -> Measured<alignment.Storage> {
  :known(alignment.storage(tank, readings, day_numbered(day)) catch why { return :failed(why) })
}

fn aligned(meter: Meter, readings: [Reading], day: Int) -> Measured<Liters> {
  :known(alignment.metered_liters(meter, readings, day_numbered(day), no_leap) catch why {
    return :failed(why)
  })
}

test "a wild total isn't taken for flow because a long silence lies next to it" {
  // A failing meter posts a wild total as day 2 ends, and its true one a week later.
  expect failures([(8, 100), (12, 30_000), (40, 900)], faulty_day: 7).0 == :ran_backward

  // After a week's silence, it posts 0 as day 2 starts, and then its true total.
  expect failures([(-20, 29_000), (8, 0), (12, 30_000)], faulty_day: 7).0 == :ran_backward
}

// The tests below give `taps` a pause, which makes it a coarse dial.
fn state_with_dial(readings: [Reading], limit: Liters) -> State {
  var state = state_with_readings([], [])
  _ = state.networks.update(day_numbered(0), camp => {
    camp.meters[2].max_liters_per_hour = limit
    camp.meters[2].max_pause_minutes = 30
  })

  put_readings(edit state, :meter, "taps", readings)
  state
}

// Mostly a few minutes, so that a day has many readings and its steepest rise isn't its largest.
fn draw_gap(edit rng: random.Rng) -> Int { [1, 1, 2, 7, 30, 120][rng.below(6)] }

type DialUnit = Int where 1 <= it <= 1_000

test "a sound dial is never too fast while its flow is within its limit" (
  seed: u64,
  unit: DialUnit,
  limit: u16,
  is_ever_slower: Bool,
) {
  // What flowed is in sixtieths of a liter.
  var rng = random.new(seed), pairs = List<(Int, Int)>(), minutes = -300, flowed = rng.below(60_000)
  while minutes < 3 * 1_440 + 300 {
    gap = draw_gap(edit rng)
    minutes += gap
    flowed += gap
      * if is_ever_slower and rng.below(4) == 0 { rng.below(Int(limit) + 1) } else { Int(limit) }
    pairs.push((minutes, flowed / 60 / unit * unit))
  }

  state = state_with_dial(readings_of(pairs), limit)
  for day in 0..3 { expect measured_on(state, day).0.flow is :known(_) }
}

// A plain version of a coarse dial's day, at a limit of 1,400 liters an hour. Takes each reading's
// minute and total, with none missing around either midnight.
fn plain_dial_day(pairs: [(Int, Int)], day: Int) -> Measured<Liters> {
  (start, end) = (day * 1_440, (day + 1) * 1_440)
  first = pairs.find_last_where(pair => pair.0 <= start) else panic("no reading")
  last = pairs.find_where(pair => pair.0 >= end) else panic("no reading")
  for next in first..=last + 1 {
    (minutes, rise) = (pairs[next].0 - pairs[next - 1].0, pairs[next].1 - pairs[next - 1].1)
    if rise < 0 { return :failed(:ran_backward) }
    if (rise - 1_000) * 60 > 1_400 * minutes { return :failed(:too_fast) }
  }

  totals = [(start, first), (end, last - 1)].map(((midnight, at)) => {
    (before, after) = (pairs[at], pairs[at + 1])
    before.1 + (after.1 - before.1) * (midnight - before.0) / (after.0 - before.0)
  })

  liters = totals[1] - totals[0]
  if liters > 24 * 1_400 + 1_000 { :failed(:too_fast) } else { :known(liters) }
}

// The dial rises in bursts, and about as often in a day as its limit allows. One rise in 50 is
// within a liter or two of being too fast, and one in 200 falls.
test "a coarse dial is judged by each of its rises, and by its whole day" (seed: u64) {
  var rng = random.new(seed), pairs = List<(Int, Int)>(), minutes = -600, value = 1_000
  while minutes < day_count * 1_440 + 600 {
    gap = draw_gap(edit rng)
    minutes += gap
    value += match rng.below(200) {
      0 => -1
      1..=4 => 1_000 + gap * 1_400 / 60 - 1 + rng.below(3)
      5..=120 => 1_000
      else => 0
    }

    pairs.push((minutes, value))
  }

  state = state_with_dial(readings_of(pairs), 1_400)
  for day in 0..day_count {
    expect measured_on(state, day).0.flow == plain_dial_day(pairs, day)
  }
}
