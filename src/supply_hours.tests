import ./fixtures { date, readings_of }

fn flowing(first: [(Int, Int)], second: [(Int, Int)] = []) -> Duration? {
  time_flowing([readings_of(first), readings_of(second)], date("2027-02-10"))
}

test "only the day's own part of each rise counts" {
  expect time_flowing([], date("2027-02-10")) == 0s
  expect flowing([(0, 0), (600, 0), (660, 5), (675, 6), (1440, 6)]) == 75m
  expect flowing([(-900, 0), (-45, 1), (15, 2), (1430, 2), (1490, 3), (2000, 4)]) == 25m
}

test "meters that run together count once" {
  expect flowing([(0, 0), (60, 5), (1440, 5)], [(0, 0), (30, 0), (90, 5), (1440, 5)]) == 90m
  expect flowing([(0, 0), (60, 5), (1440, 5)], [(0, 0), (10, 0), (20, 5), (1440, 5)]) == 60m
}

test "a rise over a long gap can't be timed" {
  expect flowing([(0, 0), (76, 5), (1440, 5)]) is none
}
