// Where one day's water went, in the camp and in each area.
part of reports

data BalanceQuery is http.Query { date: Day? }

data BalanceReport {
  date: time.Date,
  camp: CampView,
  areas: List<AreaView>,
  meters: List<MeterView>,
  tanks: List<TankView>,
}

BalanceReport is Json

data CampView {
  supply_liters: Int,
  to_districts_liters: Int,
  to_outlets_liters: Int,
  on_trucks_change_liters: Int,
  storage_change_liters: Int,
  unexplained_liters: Int,
  is_complete: Bool,
}

data AreaView {
  zones: List<Id>,
  inflow_liters: Int,
  outflow_liters: Int,
  storage_change_liters: Int,
  unexplained_liters: Int,
  verdict: Verdict,
}

spec fn AreaView.is_true_to(self, measured: Survey) -> Bool {
  (inflow, outflow) = (measured.inflow(@zones), measured.outflow(@zones))
  change = measured.storage_change(@zones)
  verdict: Verdict = if areas.is_unmeasured(measured, @zones) {
    :unknown
  } else {
    areas.verdict_by(measured.network.loss_rule, inflow, outflow, change)
  }

  @inflow_liters == inflow
    and @outflow_liters == outflow
    and @storage_change_liters == change
    and inflow == outflow + change + @unexplained_liters
    and @verdict == verdict
}

data MeterView { id: Id, liters: Liters?, failure: Failure? }
data TankView { id: Id, opening_liters: Liters?, closing_liters: Liters?, failure: Failure? }

fn show_balance(_: Reader, request: Request, wanted: BalanceQuery) -> BalanceReport {
  refusals.check_names(request, wanted)
  day = report_day(wanted.date)
  database.read(request, state => balance_report(day, required_survey(state, day)))
}

fn balance_report(date: time.Date, measured: Survey) -> BalanceReport {
  // Each zone is shown in just one area, and each area with its own zones' figures and verdict.
  claim every zone in measured.network.zones {
    result.areas.count(view => view.zones.has(zone)) == 1
  }

  claim every view in result.areas { view.is_true_to(measured) }

  // No area that's shown ends at a failed meter between zones.
  claim every view in result.areas {
    every meter in measured.meters {
      if meter.flow is :failed(_)
          and meter.from.is_among(measured.network.zones)
          and meter.to.is_among(measured.network.zones) {
        meter.from.is_among(view.zones) == meter.to.is_among(view.zones)
      }
    }
  }

  meters = measured.meters.map(meter => {
    MeterView { id: meter.id, liters: meter.flow.value(), failure: meter.flow.failure() }
  })

  tanks = measured.tanks.map(tank => TankView {
    id: tank.id,
    opening_liters: tank.storage.value()?.opening,
    closing_liters: tank.storage.value()?.closing,
    failure: tank.storage.failure(),
  })

  area_views = areas.balance(measured).map(area => area_view(area))
  BalanceReport { date, camp: camp_view(measured), areas: area_views, meters, tanks }
}

fn camp_view(measured: Survey) -> CampView {
  claim result.supply_liters
    == result.to_districts_liters
      + result.to_outlets_liters
      + result.on_trucks_change_liters
      + result.storage_change_liters
      + result.unexplained_liters

  // Only water that left a source is supply, so a load from a zone never is.
  claim result.supply_liters == measured.moved((from, _) => from is :source(_))
  claim result.to_districts_liters == measured.moved((_, to) => to is :district(_))
  claim result.to_outlets_liters == measured.moved((_, to) => to is :outlet(_))
  claim result.on_trucks_change_liters
    == measured.moved((_, to) => to is :road) - measured.moved((from, _) => from is :road)
  claim result.storage_change_liters == measured.tanks.sum(tank => tank.rise())

  // They're complete just when every sensor that they depend on works.
  claim result.is_complete
    == not (measured.tanks.any(tank => tank.storage is :failed(_))
      or measured.meters.any(meter => meter.flow is :failed(_) and not meter.joins_zones()))

  totals = ledger.totals(measured.transfers(), measured.stocks())
  CampView {
    supply_liters: totals.supply,
    to_districts_liters: totals.to_districts,
    to_outlets_liters: totals.to_outlets,
    on_trucks_change_liters: totals.on_trucks_change,
    storage_change_liters: totals.storage_change,
    unexplained_liters: totals.unexplained(),
    is_complete: measured.covers_camp(),
  }
}

fn area_view(area: Area) -> AreaView {
  claim result.inflow_liters
    == result.outflow_liters + result.storage_change_liters + result.unexplained_liters

  AreaView {
    zones: area.zones,
    inflow_liters: area.balance.inflow,
    outflow_liters: area.balance.outflow,
    storage_change_liters: area.balance.storage_change,
    unexplained_liters: area.balance.unexplained(),
    verdict: area.verdict,
  }
}
