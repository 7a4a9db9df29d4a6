// Which districts receive too little.
part of reports

data DistrictQuery is http.Query { date: Day?, truck_liters: Load = 8_000 }

data DistrictReport is Json {
  date: time.Date,
  needed_loads: Int,
  districts_unknown: Int?,  // How many that order leaves out, if it leaves out any.
  districts: List<DistrictView>,
}

data DistrictView {
  id: Id,
  population: Int,
  piped_liters: Int,
  trucked_liters: Int,
  doubtful_liters: Int,
  is_complete: Bool,
  percent_of_supply: Tenths?,
  liters_per_person: Tenths,
  target_liters_per_person: Int,
  hours_of_supply: Hours?,
  standing: Standing,
  consecutive_days_below_target: Int,
  days_unknown: Int,
  may_be_longer: Bool,
  needed_liters: Int?,
  needed_loads: Int?,
}

spec fn DistrictView.is_true_to(
  self,
  measured: Survey,
  balanced: [Area],
  district: District,
) -> Bool {
  id = district.id
  has_failed_meter =
    measured.meters.any(meter => meter.to == :district(id) and meter.flow is :failed(_))
  liters = @piped_liters + @trucked_liters
  needed = district.population * district.target_liters_per_person

  @id == id
    and @population == district.population
    and @target_liters_per_person == district.target_liters_per_person
    and @piped_liters == districts.piped_to(measured, id)
    and @trucked_liters == districts.trucked_to(measured, id)
    and @doubtful_liters == balanced.sum(area => districts.doubtful_from(measured, area, id))
    and @doubtful_liters <= @piped_liters
    and @is_complete == not has_failed_meter
    and @liters_per_person.units == (liters * 10).floor_div(district.population)
    and (@standing is :met) == (liters - @doubtful_liters >= needed)
    and (@standing is :below) == (liters < needed and not has_failed_meter)
    and (@needed_liters is none) == (@standing is :unknown)
    and if @needed_liters is some(more) { more == max(needed - liters, 0) }
}

// Its loads carry what it needed, with less than one load to spare.
spec fn DistrictView.has_right_loads(self, truck_liters: Int) -> Bool {
  more = @needed_liters else return @needed_loads is none
  @needed_loads is some(loads) and 0 <= loads * truck_liters - more < truck_liters
}

type Hours = Decimal(2)

fn show_districts(_: Reader, request: Request, wanted: DistrictQuery) -> DistrictReport {
  refusals.check_names(request, wanted)
  day = report_day(wanted.date)
  database.read(request, state => district_report(state, day, wanted.truck_liters))
}

fn district_report(state: State, date: time.Date, truck_liters: Load) -> DistrictReport {
  claim if succeeds {
    every view in result.districts { view.has_right_loads(truck_liters) }
  }

  // The order is the sum of the loads that are shown, and never leaves a district out unsaid.
  claim if succeeds {
    result.needed_loads == result.districts.sum(view => view.needed_loads else 0)
      and (result.districts_unknown else 0)
        == result.districts.count(view => view.needed_loads is none)
  }

  views = worst_first(state, required_survey(state, date), date, truck_liters)
  unknown = views.count(view => view.needed_loads is none)
  DistrictReport {
    date,
    needed_loads: views.filter_map(view => view.needed_loads).sum(),
    districts_unknown: if unknown > 0 { unknown } else { none },
    districts: views,
  }
}

fn worst_first(
  state: State,
  measured: Survey,
  date: time.Date,
  truck_liters: Load,
) -> List<DistrictView> {
  // No district is left out, and each is shown with its own liters and the standing that they give.
  claim result.size == measured.network.districts.size
  claim every district in measured.network.districts {
    result.any(view => view.is_true_to(measured, areas.balance(measured), district))
  }

  claim every view in result { view.has_right_loads(truck_liters) }

  balanced = areas.balance(measured)
  camp_supply = measured.known_supply()
  histories = standings_until_met(state, measured.network.districts, date)

  var views = List<DistrictView>()
  for at, district in measured.network.districts {
    invariant views.size == at
    invariant every view in views { view.has_right_loads(truck_liters) }
    invariant every done in 0..at {
      views[done].is_true_to(measured, balanced, measured.network.districts[done])
    }

    supply = districts.supply(measured, balanced, district)
    proof districts.only_piped_liters_are_doubtful(measured, balanced, district.id)
    shortfall = districts.shortfall(histories[at])
    views.push(DistrictView {
      id: district.id,
      population: district.population,
      piped_liters: supply.piped,
      trucked_liters: supply.trucked,
      doubtful_liters: supply.doubtful,
      is_complete: supply.is_complete,
      percent_of_supply: supply.percent_of(camp_supply),
      liters_per_person: supply.liters_per_person(),
      target_liters_per_person: district.target_liters_per_person,
      hours_of_supply: hours_of_supply(state, measured, supply, date),
      standing: supply.standing(),
      consecutive_days_below_target: shortfall.days_below,
      days_unknown: shortfall.days_unknown,
      may_be_longer: histories[at].size == max_days and not histories[at].has(:met),
      needed_liters: supply.needed_liters(),
      needed_loads: supply.needed_loads(truck_liters),
    })
  }

  views.sort_by(view => (-view.consecutive_days_below_target, view.liters_per_person.units))
  views
}

// Returns each district's standings from `last_day` backward, as far as a day on which it met its
// target or wasn't in the network. Each day goes by its own population and target.
fn standings_until_met(
  state: State,
  wanted: [District],
  last_day: time.Date,
) -> List<List<Standing>> {
  var histories = List.filled(wanted.size, List<Standing>())
  var unfinished = List.filled_by(wanted.size, at => at)
  for age in 0..max_days {
    if unfinished.is_empty() { break }

    measured = gather.survey_on(state, calendar.plus_days(last_day, -age)) else break
    balanced = areas.balance(measured)
    for at in replace(edit unfinished, []) {
      district =
        measured.network.districts.first_where(each => each.id == wanted[at].id) else continue
      standing = districts.supply(measured, balanced, district).standing()
      histories[at].push(standing)
      if standing is not :met { unfinished.push(at) }
    }
  }

  histories
}

fn hours_of_supply(state: State, measured: Survey, supply: Supply, day: time.Date) -> Hours? {
  if not supply.is_complete { return none }

  var spans = List<supply_hours.Span>()
  for meter in measured.network.meters {
    if meter.to != supply.district.id { continue }

    readings = gather.readings_for_hours(state, meter, day)
    spans.append(try supply_hours.flow_spans(readings, day, meter.max_pause_minutes, other => {
      state.is_faulty(meter.id, other)
    }))
  }

  flowing = supply_hours.time_flowing(spans, day)
  Hours.units(flowing.ms() * 100 / 1h.ms())
}
