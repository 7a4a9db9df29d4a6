import ./fixtures { date, no_leap, readings_of }

fn tenth() -> time.Date { date("2027-02-10") }

fn bore() -> Meter { Meter { id: "bore", from: "well", to: "station" } }

fn liters(pairs: [(Int, Int)], meter: Meter = bore()) -> Int {
  metered_liters(meter, readings_of(pairs), tenth(), no_leap)
}

test "totals are interpolated at each midnight, and a gap in the daytime loses nothing" {
  expect liters([(0, 100), (1440, 900)]) == 800
  expect liters([(-30, 100), (90, 500), (1380, 1000), (1500, 1101)]) == 850
}

test "a meter that's silent around either midnight has failed" {
  expect liters([]) fails :silent
  expect liters([(1, 0), (1440, 9)]) fails :silent
  expect liters([(0, 0), (1439, 9)]) fails :silent
  expect liters([(-180, 0), (181, 0), (1440, 9)]) fails :silent
  expect liters([(-180, 0), (180, 0), (1440, 9)]) == 9
}

test "a meter that's read by hand once a day works if its gap allows that" {
  daily = [(-960, 0), (480, 3000), (1920, 9000)]
  expect liters(daily) fails :silent
  expect liters(daily, Meter { ..bore(), max_gap_minutes: 1800 }) == 5000
}

test "a reset or a glitch is never taken for flow" {
  expect liters([(0, 500), (600, 0), (1440, 900)]) fails :ran_backward
  expect liters([(-30, 9000), (-15, 0), (15, 9010), (1440, 9500)]) fails :ran_backward
  expect liters([(0, 500), (1440, 999_999), (1455, 900)]) fails :ran_backward
  expect liters([(-30, 9000), (-15, 0), (0, 10), (1440, 500)]) == 490
}

test "a meter can't count faster than its pipe can carry" {
  limited = Meter { ..bore(), max_liters_per_hour: 1000 }
  expect liters([(0, 0), (30, 500), (1440, 600)], limited) == 600
  expect liters([(0, 0), (30, 501), (1440, 600)], limited) fails :too_fast
}

type Gap = Int where 1 <= it <= 360

test "rounding loses no liter from one day to the next" (steps: List<(Gap, u32)>) {
  var pairs: List<(Int, Int)> = [(0, 0)], minutes = 0, total = 0
  for (gap, added) in steps {
    minutes += gap
    total = min(total + added, 1_000_000_000_000)  // A higher total is refused.
    pairs.push((minutes, total))
  }

  day_count = minutes / 1440 + 1
  pairs.push((day_count * 1440, total))
  daily = List.filled_by(day_count, offset => {
    metered_liters(bore(), readings_of(pairs), calendar.plus_days(tenth(), offset), no_leap)
  })

  expect daily.sum() == total
}

// A tank that's wider above its first meter.
fn stored(pairs: [(Int, Int)]) -> Storage {
  calibration =
    [(0, 0), (1000, 10_000), (2000, 40_000)].map(((level_mm, liters)) => Mark { level_mm, liters })
  storage(Tank { id: "tower", zone: "station", calibration }, readings_of(pairs), tenth())
}

test "levels become liters by the calibration, and the liters are interpolated" {
  expect stored([(0, 500), (1440, 1500)]) == Storage { opening: 5000, closing: 25_000 }
  expect stored([(-60, 2000), (60, 0), (1440, 1000)])
    == Storage { opening: 20_000, closing: 10_000 }
  expect stored([(0, 500), (1440, 2001)]) fails :out_of_range
  expect stored([(0, 500)]) fails :silent
}
