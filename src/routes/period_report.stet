// A week, a month or any other run of days, added up from what the daily reports say.
part of reports

data PeriodQuery is http.Query { from: Day, to: Day, percent: Percent = 5 }

data PeriodReport is Json {
  from: time.Date,
  to: time.Date,
  camp: CampTotal,
  districts: List<DistrictTotal>,
  areas: List<AreaTotal>,
}

data CampTotal {
  supply_liters: Int,
  to_districts_liters: Int,
  to_outlets_liters: Int,
  on_trucks_change_liters: Int,
  storage_change_liters: Int,
  unexplained_liters: Int,
  days_incomplete: Int,
}

fn show_period(_: Reader, request: Request, wanted: PeriodQuery) -> PeriodReport {
  refusals.check_names(request, wanted)
  PeriodQuery { from, to, percent } = wanted
  if to >= calendar.day_of(Clock.now()) {
    fail refusals.invalid("to", "must be a day that has ended")
  }

  if from > to { fail refusals.invalid("from", "can't be after to") }
  if calendar.plus_days(from, max_days) <= to {
    fail refusals.invalid("from", "must begin a period of at most {max_days} days")
  }

  database.read(request, state => period_report(state, from, to, percent))
}

fn period_report(state: State, from: time.Date, to: time.Date, percent: Percent) -> PeriodReport {
  var camp_days = List<CampView>(), district_days = Map<Id, List<Supply>>()
  var rows = area_totals.Rows(), day = from
  while day <= to {
    measured = required_survey(state, day)
    balanced = areas.balance(measured)
    camp_days.push(camp_view(measured))
    for district in measured.network.districts {
      district_days.get_or_insert(district.id, [])
        .push(districts.supply(measured, balanced, district))
    }

    area_totals.add_day(edit rows, BalancedDay(day, balanced, measured.meters))
    day = calendar.plus_days(day, 1)
  }

  latest = state.network_on(to) else panic("a day that was surveyed has a network")
  PeriodReport {
    from,
    to,
    camp: camp_total(camp_days),
    districts: district_totals.worst_first(district_days),
    areas: area_totals.largest_first(rows, percent, latest.loss_rule),
  }
}

fn camp_total(days: [CampView]) -> CampTotal {
  CampTotal {
    supply_liters: days.sum(day => day.supply_liters),
    to_districts_liters: days.sum(day => day.to_districts_liters),
    to_outlets_liters: days.sum(day => day.to_outlets_liters),
    on_trucks_change_liters: days.sum(day => day.on_trucks_change_liters),
    storage_change_liters: days.sum(day => day.storage_change_liters),
    unexplained_liters: days.sum(day => day.unexplained_liters),
    days_incomplete: days.count(day => not day.is_complete),
  }
}
