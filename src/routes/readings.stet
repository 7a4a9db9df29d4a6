// Meters' running totals and tanks' levels.
import error
import json { Json }
import time
import server/http { Request, Response }
import server/verbs { Verbs }
import /src/access { Engineer, Reader, Sensor }
import /src/calendar { Day }
import /src/network { Id, Liters, Millimeters, SensorKind }
import /src/series { Reading, Series }
import /src/state { State, database, max_readings_per_change }
import ./refusals

// A reading every 30 seconds fits. This bounds a stored row, and the work of a report.
const max_readings_per_day = 3_000
const max_batch_size = 5_000

pub fn add_routes(edit router: http.Router<Text>) {
  router.with(http.Options { max_body: 1 << 20 }, group => {
    group.write("POST /meters/:id/readings", post_totals)
    group.write("POST /tanks/:id/readings", post_levels)
  })

  router.read("GET /meters/:id/readings", list_totals)
  router.read("GET /tanks/:id/readings", list_levels)
  router.write("DELETE /meters/:id/readings/:at", remove_total)
  router.write("DELETE /tanks/:id/readings/:at", remove_level)
}

data Total { at: Moment, total_liters: Liters }
data Totals is Json { readings: List<Total> }
data Level { at: Moment, level_mm: Millimeters }
data Levels is Json { readings: List<Level> }
data Receipt is Json { added: Int = 0, repeated: Int = 0 }
data OnDay is http.Query { date: Day }

fn post_totals(sensor: Sensor, request: Request, batch: Totals) -> Response {
  readings = batch.readings.map(total => Reading { at: total.at, value: total.total_liters })
  post(sensor, request, :meter, readings)
}

fn post_levels(sensor: Sensor, request: Request, batch: Levels) -> Response {
  readings = batch.readings.map(level => Reading { at: level.at, value: level.level_mm })
  post(sensor, request, :tank, readings)
}

fn post(sensor: Sensor, request: Request, kind: SensorKind, readings: [Reading]) -> Response {
  if readings.size > max_batch_size {
    fail error.new(413, "a batch has at most {max_batch_size} readings")
  }

  database.write(request, sensor.caller, (state, tx) => {
    if not state.has_sensor(kind, sensor.id) { fail error.not_found() }

    if readings.find_where(reading => not calendar.has_happened(reading.at, tx.now)) is some(at) {
      fail refusals.wrong_clock("readings[{at}].at")
    }

    http.json_of(200, add_all(edit state, kind, sensor.id, readings))
  })
}

fn add_all(edit state: State, kind: SensorKind, id: Id, readings: [Reading]) -> Receipt {
  var receipt = Receipt {}, rewritten = 0
  for day, of_day in readings.group_by(reading => calendar.day_of(reading.at)) {
    var series = state.series(kind, id, day)
    for reading in of_day {
      match series.add(reading) {
        :added => receipt.added += 1
        :repeated => receipt.repeated += 1
        :conflicting => {
          fail error.conflict("{reading.at} has a different reading", code: "conflicting_reading")
        }
      }
    }

    if series.readings.size > max_readings_per_day {
      fail error.conflict(
        "a sensor has at most {max_readings_per_day} readings a day",
        code: "too_many_readings",
      )
    }

    rewritten += series.readings.size
    if rewritten > max_readings_per_change {
      fail error.new(413, "these days hold too many readings for one batch, so send fewer days")
    }

    state.put_series(kind, id, day, series)
  }

  receipt
}

fn list_totals(_: Reader, request: Request, id: Id, wanted: OnDay) -> Totals {
  refusals.check_names(request, wanted)
  series = list(request, :meter, id, wanted.date)
  Totals { readings: series.readings.map(each => Total { at: each.at, total_liters: each.value }) }
}

fn list_levels(_: Reader, request: Request, id: Id, wanted: OnDay) -> Levels {
  refusals.check_names(request, wanted)
  series = list(request, :tank, id, wanted.date)
  Levels { readings: series.readings.map(each => Level { at: each.at, level_mm: each.value }) }
}

fn list(request: Request, kind: SensorKind, id: Id, day: time.Date) -> Series {
  database.read(request, state => {
    if not state.has_sensor(kind, id) { fail error.not_found() }

    state.series(kind, id, day)
  })
}

fn remove_total(caller: Engineer, request: Request, id: Id, at: Moment) -> Response {
  remove(caller, request, :meter, id, at)
}

fn remove_level(caller: Engineer, request: Request, id: Id, at: Moment) -> Response {
  remove(caller, request, :tank, id, at)
}

fn remove(caller: Engineer, request: Request, kind: SensorKind, id: Id, at: Moment) -> Response {
  database.write(request, caller, (state, tx) => {
    if not calendar.has_happened(at, tx.now) { fail error.not_found() }

    day = calendar.day_of(at)
    var series = state.series(kind, id, day)
    if not series.remove(at) { fail error.not_found() }

    state.put_series(kind, id, day, series)
    http.empty(204)
  })
}
