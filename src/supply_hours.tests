import ./fixtures { date, readings_of }

fn flowing(
  first: [(Int, Int)],
  second: [(Int, Int)] = [],
  max_pause: PauseMinutes = 0,
) -> Duration? {
  day = date("2027-02-10")
  var spans = List<Span>()
  for pairs in [first, second] {
    spans.append(try flow_spans(readings_of(pairs), day, max_pause, _ => false))
  }

  time_flowing(spans, day)
}

test "only the day's own part of each rise counts" {
  expect time_flowing([], date("2027-02-10")) == 0s
  expect flowing([(0, 0), (600, 0), (660, 5), (675, 6), (1440, 6)]) == 75m
  expect flowing([(-900, 0), (-45, 1), (15, 2), (1430, 2), (1490, 3), (2000, 4)]) == 25m
}

test "meters that run together count once" {
  expect flowing([(0, 0), (60, 5), (1440, 5)], [(0, 0), (30, 0), (90, 5), (1440, 5)]) == 90m
  expect flowing([(0, 0), (60, 5), (1440, 5)], [(0, 0), (10, 0), (20, 5), (1440, 5)]) == 60m
}

test "a rise over a long gap can't be timed" {
  expect flowing([(0, 0), (76, 5), (1440, 5)]) is none
}

test "a standstill is a pause only between two rises" {
  expect flowing([(0, 0), (10, 0), (11, 1), (31, 1), (32, 2), (40, 2)], max_pause: 120) == 22m
  expect flowing([(-30, 5), (-20, 6), (-10, 0), (10, 0), (11, 1)], max_pause: 120) == 1m
}

test "a rise that can't be timed on another day still begins or ends a pause" {
  expect flowing([(-900, 0), (-10, 1), (10, 1), (11, 2)], max_pause: 20) == 11m
  expect flowing([(1429, 0), (1430, 1), (1450, 1), (2000, 2)], max_pause: 20) == 11m
}
