// Where water keeps going missing.
part of reports

type DayCount = Int where 1 <= it <= max_days

data LossQuery is http.Query { date: Day?, days: DayCount = 30 }
data LossReport is Json { date: time.Date, losses: List<LossView>, unjudged_zones: List<Id> }

data LossView {
  zones: List<Id>,
  days_with_loss: Int,
  first_day: time.Date,
  last_day: time.Date,
  unexplained_liters: Int,
  idle_meters: List<Id>,
  unchecked_meters: List<Id>,
}

fn show_losses(_: Reader, request: Request, wanted: LossQuery) -> LossReport {
  refusals.check_names(request, wanted)
  day = report_day(wanted.date)
  database.read(request, state => loss_report(state, day, wanted.days))
}

fn loss_report(state: State, date: time.Date, day_count: DayCount) -> LossReport {
  latest = required_survey(state, date)
  min_days = latest.network.loss_rule.days
  if day_count < min_days {
    fail refusals.invalid("days", "must be at least the {min_days} that a loss takes to persist")
  }

  var history = List<BalancedDay>()
  for age in 0..day_count {
    day = calendar.plus_days(date, -age)
    measured = gather.survey_on(state, day) else break

    // A loss can name no other meter, and a year of them all would take much memory.
    nameable = measured.meters.filter(meter => {
      meter.flow is :known(0) or (meter.from, meter.to) is (:zone(_), :zone(_))
    })

    history.push(BalancedDay(day, areas.balance(measured), nameable))
  }

  views = losses.find(history, min_days).map(loss => loss_view(loss, history))

  LossReport {
    date,
    losses: views.sorted_by(view => -view.unexplained_liters),
    unjudged_zones: unjudged_zones(areas.balance(latest)),
  }
}

// Without these, a camp whose meters had all failed would seem to have no losses. A dry day
// can't show a leak, so it's among them, though /period counts it as judged.
fn unjudged_zones(balanced: [Area]) -> List<Id> {
  // A zone passes for checked just when its area lost water, or was balanced and not dry.
  claim every zone: Id {
    result.has(zone) == balanced.any(
      area => area.zones.has(zone) and (area.verdict is not :balanced | :loss or area.is_dry)
    )
  }

  balanced
    .filter(area => area.verdict is :surplus | :unknown or area.is_dry)
    .flat_map(area => area.zones)
}

fn loss_view(loss: PersistentLoss, history: [BalancedDay]) -> LossView {
  // Its idle meters counted nothing, and could have let water out of these zones.
  claim any day in history {
    day.date == result.last_day and every id in result.idle_meters {
      any meter in day.meters {
        meter.id == id
          and meter.flow is :known(0)
          and ledger.enters(meter.to, meter.from, result.zones)
      }
    }
  }

  // It names just the meters that were unchecked on its last day.
  claim any day in history {
    day.date == result.last_day
      and result.unchecked_meters == unchecked.meter_ids(result.zones, day)
  }

  latest = loss.days.first() else panic("a persistent loss has a day")
  earliest = loss.days.last() else panic("a persistent loss has a day")
  last_day = history.first_where(day => day.date == latest.date)
    else panic("a loss is on a day that was balanced")

  LossView {
    zones: loss.zones,
    days_with_loss: loss.day_count(),
    first_day: earliest.date,
    last_day: latest.date,
    unexplained_liters: loss.liters(),
    idle_meters: survey.idle_out_of(last_day.meters, loss.zones),
    unchecked_meters: unchecked.meter_ids(loss.zones, last_day),
  }
}
