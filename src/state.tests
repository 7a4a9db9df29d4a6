// Each test breaks a rule on purpose, so that it's noticed if the rule is weakened.
import ./delivery { Trip }
import ./fixtures { date, moment, put_readings, readings_of, small_camp }
import ./series { Reading }

fn allows(before: State, change: fn(edit State)) -> Bool {
  var after = copy before, tx = saved_state.fake_tx("", Moment.epoch())
  change(edit after)
  saved_state.run_rules(before, after, edit tx)
  tx.broken_rule is none
}

test "a saved network has no flaw" {
  flawed = Network { ..small_camp(), zones: [] }
  expect allows(State {}, state => state.networks.put(date("2027-02-01"), small_camp()))
  expect not allows(State {}, state => state.networks.put(date("2027-02-01"), flawed))
}

test "a reading is filed under its own day" {
  var series = Series()
  _ = series.add(Reading { at: moment("2027-02-10T00:00"), value: 1 })
  expect allows(State {}, state => state.put_series(:meter, "bore", date("2027-02-10"), series))
  expect not allows(State {}, state => state.put_series(:meter, "bore", date("2027-02-09"), series))
}

fn put_days(edit state: State, day_count: Int, per_day: Int) {
  for age in 0..day_count {
    day = calendar.plus_days(date("2027-02-10"), -age)
    var series = Series()
    for at in 0..per_day {
      _ = series.add(Reading { at: calendar.start_of(day) + 1s * at, value: 0 })
    }

    state.put_series(:meter, "bore", day, series)
  }
}

test "a change rewrites a limited number of readings" {
  expect allows(State {}, state => put_days(edit state, 100, per_day: 1_000))
  expect not allows(State {}, state => put_days(edit state, 101, per_day: 1_000))
}

test "a day's outline changes with its readings" {
  var before = State {}
  put_days(edit before, 1, per_day: 20)
  expect allows(before, state => state.put_series(:meter, "bore", date("2027-02-10"), Series()))
  expect not allows(
    before,
    state => state.readings.put(("meter", "bore", date("2027-02-10")), Series()),
  )
}

test "a day that was saved with no outline gives the same one, and can be given it" {
  var state = State {}
  put_days(edit state, 1, per_day: 20)
  saved = state.outline(:meter, "bore", date("2027-02-10"))
  state.outlines.remove(("meter", "bore", date("2027-02-10")))
  expect saved.size == 4 and state.outline(:meter, "bore", date("2027-02-10")) == saved

  state.save_outlines_and_leaps(:all)
  expect state.outlines.all().values() == [saved]
}

// Its steepest rise is the first, and its steepest leap the second.
fn with_leap() -> State {
  var state = State {}
  put_readings(edit state, :meter, "bore", readings_of([
    (0, 0),
    (1, 1_000),
    (11, 2_500),
    (12, 0),
    (13, 9_000),
  ]))
  state
}

test "a day's leap changes with its readings" {
  key: (Text, Id, time.Date) = ("meter", "bore", date("2027-02-10"))
  expect not allows(with_leap(), state => {
    state.readings.put(key, Series())
    state.outlines.put(key, [])
  })
}

test "a day that was saved with an outline but no leap gives the same one, and can be given it" {
  var state = with_leap()
  leap = Rise { liters: 500, micros: 10m.micros() }
  expect state.leaps.all().values() == [leap]

  state.leaps.remove(("meter", "bore", date("2027-02-10")))
  expect state.steepest_leap("bore", date("2027-02-10")) == leap

  state.save_outlines_and_leaps(:all)
  expect state.leaps.all().values() == [leap]
}

test "a delivery changes only by being voided" {
  noon = moment("2027-02-10T12:00")
  trip = Trip {
    truck: "blue",
    from: :zone("east"),
    to: :zone("station"),
    liters: 5,
    loaded_at: noon,
    delivered_at: noon,
  }

  delivery = Delivery { trip, posted_by: "lina" }
  from_well = Delivery { ..delivery, trip: Trip { ..trip, from: :source("well") } }
  var before = State {}
  before.deliveries.insert("t-1", delivery)

  expect allows(before, state => state.deliveries.put("t-1", Delivery {
    ..delivery,
    is_void: true,
  }))

  expect not allows(before, state => state.deliveries.put("t-1", from_well))
  expect not allows(before, state => state.deliveries.remove("t-1"))
}
