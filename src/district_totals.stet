// What a district received over a period, in which each day has its own population and target.
import ./districts { Supply, Tenths }
import ./network { Id }

pub data DistrictTotal {
  id: Id,
  piped_liters: Int,
  trucked_liters: Int,
  doubtful_liters: Int,
  days_met: Int,
  days_below: Int,
  days_unknown: Int,
  shortfall_liters: Int,
  days_measured: Int,
  liters_per_person: Tenths?,
}

pub fn worst_first(by_id: Map<Id, List<Supply>>) -> List<DistrictTotal> {
  claim result.size == by_id.size
  claim every id, days in by_id { result.has(total(id, days)) }

  by_id
    .map((id, days) => total(id, days))
    .sorted_by(each => (-each.days_below, -each.days_unknown, each.id[..]))
}

// What all its liters left of its target, which is negative if it got more.
spec fn gap(day: Supply) -> Int {
  day.district.population * day.district.target_liters_per_person - day.piped - day.trucked
}

fn total(id: Id, days: [Supply]) -> DistrictTotal {
  claim result.id == id
  claim result.piped_liters == days.sum(day => day.piped)
  claim result.trucked_liters == days.sum(day => day.trucked)
  claim result.doubtful_liters == days.sum(day => day.doubtful)

  claim result.days_met == days.count(day => gap(day) + day.doubtful <= 0)
  claim result.days_below == days.count(day => day.is_complete and gap(day) > 0)
  claim result.days_met + result.days_below + result.days_unknown == days.size

  // A day with a failed meter never adds to a shortfall, and a good day never takes from it.
  claim result.shortfall_liters
    == days.sum(day => if day.is_complete { max(gap(day), 0) } else { 0 })

  // Neither a failed meter nor a doubtful liter reaches the average.
  spec sure = days.filter(day => day.is_complete and day.doubtful == 0)
  claim result.days_measured == sure.size
  claim (result.liters_per_person is none) == (sure.size == 0)
  claim if result.liters_per_person is some(average) {
    people = sure.sum(day => day.district.population)
    tenths = sure.sum(day => day.piped + day.trucked) * 10
    average.units * people <= tenths < (average.units + 1) * people
  }

  measured = days.filter(day => day.is_complete and day.doubtful == 0)
  DistrictTotal {
    id,
    piped_liters: days.sum(day => day.piped),
    trucked_liters: days.sum(day => day.trucked),
    doubtful_liters: days.sum(day => day.doubtful),
    days_met: days.count(day => day.standing() is :met),
    days_below: days.count(day => day.standing() is :below),
    days_unknown: days.count(day => day.standing() is :unknown),
    shortfall_liters: days.sum(day => day.needed_liters() else 0),  // An unknown day adds nothing.
    days_measured: measured.size,
    liters_per_person: liters_per_person(measured),
  }
}

fn liters_per_person(days: [Supply]) -> Tenths? {
  if days.is_empty() { return none }

  people = days.sum(day => Int(day.district.population))
  Tenths.units((days.sum(day => day.liters()) * 10).floor_div(people))
}
