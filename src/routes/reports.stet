// What coordinators read. Each report is worked out from the stored readings as it's asked for.
// This file has what the reports share, and each has a part of its own.
import error
import json { Json }
import time
import server/http { Request }
import server/verbs { Verbs }
import /src/access { Reader }
import /src/alignment { Failure }
import /src/area_totals { AreaTotal }
import /src/areas { Area, Verdict }
import /src/calendar { Day }
import /src/delivery { Load }
import /src/district_totals { DistrictTotal }
import /src/districts { Standing, Supply, Tenths }
import /src/ledger
import /src/losses { BalancedDay, PersistentLoss }
import /src/network { District, Id, Liters, Percent }
import /src/state { State, database }
import /src/supply_hours
import /src/survey { Survey }
import /src/unchecked
import ./refusals
import ../gather

part balance_report, district_report, loss_report, period_report

// How far back one report looks, which bounds its work.
const max_days = 366

pub fn add_routes(edit router: http.Router<Text>) {
  // The work is in `database.read`, so a long report doesn't hold up other requests.
  router.with(http.Options { cpu: 30s }, group => {
    group.read("GET /balance", show_balance)
    group.read("GET /districts", show_districts)
    group.read("GET /losses", show_losses)
    group.read("GET /period", show_period)
  })
}

// A report is about a day that has ended, by default the latest.
fn report_day(wanted: Day?) -> time.Date {
  today = calendar.day_of(Clock.now())
  day = wanted else return calendar.plus_days(today, -1)
  if day >= today {
    fail refusals.invalid("date", "must be a day that has ended")
  }

  day
}

fn required_survey(state: State, day: time.Date) -> Survey {
  gather.survey_on(state, day) else fail error.not_found("no network was in effect on that day")
}
