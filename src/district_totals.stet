// What a district received over a period, in which each day has its own population and target.
import ./districts { Supply, Tenths }
import ./network { Id }

pub data DistrictTotal {
  id: Id,
  piped_liters: Int,
  trucked_liters: Int,
  doubtful_liters: Int,
  days_met: Int,
  days_below: Int,
  days_unknown: Int,
  shortfall_liters: Int,
  days_measured: Int,
  liters_per_person: Tenths?,
}

pub fn worst_first(by_id: Map<Id, List<Supply>>) -> List<DistrictTotal> {
  by_id
    .map((id, days) => total(id, days))
    .sorted_by(each => (-each.days_below, -each.days_unknown, each.id[..]))
}

fn total(id: Id, days: [Supply]) -> DistrictTotal {
  measured = days.filter(day => day.is_complete and day.doubtful == 0)
  DistrictTotal {
    id,
    piped_liters: days.sum(day => day.piped),
    trucked_liters: days.sum(day => day.trucked),
    doubtful_liters: days.sum(day => day.doubtful),
    days_met: days.count(day => day.standing() is :met),
    days_below: days.count(day => day.standing() is :below),
    days_unknown: days.count(day => day.standing() is :unknown),
    shortfall_liters: days.sum(day => lacked(day)),
    days_measured: measured.size,
    liters_per_person: liters_per_person(measured),
  }
}

// Water that came on a good day doesn't make up for a bad one.
fn lacked(day: Supply) -> Int {
  if day.standing() is :below { day.target_liters() - day.liters() } else { 0 }
}

fn liters_per_person(days: [Supply]) -> Tenths? {
  if days.is_empty() { return none }

  people = days.sum(day => Int(day.district.population))
  Tenths.units((days.sum(day => day.liters()) * 10).floor_div(people))
}
