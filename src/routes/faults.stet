// Engineers' word that a meter or a tank is wrong, though its readings may look sound.
import error
import json { Json }
import time
import server/http { Request, Response }
import server/verbs { Verbs }
import /src/access { Engineer, Reader }
import /src/calendar { Day }
import /src/network { Id, SensorKind }
import /src/state { Fault, Note, database }
import ./refusals

pub fn add_routes(edit router: http.Router<Text>) {
  router.read("GET /faults", list)
  router.write("PUT /faults/:sensor/:first_day", put)
  router.write("DELETE /faults/:sensor/:first_day", remove)
}

data FaultView { sensor: Id, first_day: time.Date, last_day: time.Date?, note: Note }
data Faults is Json { faults: List<FaultView> }

fn list(_: Reader, request: Request) -> Faults {
  rows = database.read(request, state => state.faults.all().to_list())
  faults = rows.map((((sensor, first_day), fault)) => {
    FaultView { sensor, first_day, last_day: fault.last_day, note: fault.note }
  })

  Faults { faults }
}

data Reported is Json { last_day: Day?, note: Note = "" }

fn put(
  caller: Engineer,
  request: Request,
  sensor: Id,
  first_day: Day,
  fault: Reported,
) -> Response {
  if fault.last_day is some(last_day) and last_day < first_day {
    fail refusals.invalid("last_day", "can't be before the first day")
  }

  database.write(request, caller, (state, _) => {
    if not SensorKind.all.any(kind => state.has_sensor(kind, sensor)) { fail error.not_found() }

    state.faults.put((sensor, first_day), Fault { last_day: fault.last_day, note: fault.note })
    http.empty(204)
  })
}

fn remove(caller: Engineer, request: Request, sensor: Id, first_day: Day) -> Response {
  database.write(request, caller, (state, _) => {
    if not state.faults.has((sensor, first_day)) { fail error.not_found() }

    state.faults.remove((sensor, first_day))
    http.empty(204)
  })
}
