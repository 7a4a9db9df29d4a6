// What each district received, and how that compares with its target.
import ./network { District, Place }
import ./survey { Survey }

pub type Tenths = Decimal(1)

// If one of the district's meters failed, it isn't complete, and the district got at least this.
pub data Supply { district: District, piped: Int, trucked: Int, is_complete: Bool }

pub fn supply(survey: Survey, district: District) -> Supply {
  claim result.is_complete == not survey.meters.any(
    meter => meter.to == :district(district.id) and meter.flow is :failed(_)
  )

  place = Place.district(district.id)
  meters = survey.meters.filter(meter => meter.to == place)
  Supply {
    district,
    piped: meters.filter_map(meter => meter.flow.value()).sum(liters => Int(liters)),
    trucked: survey.trucked.filter(load => load.to == place).sum(load => Int(load.liters)),
    is_complete: meters.all(meter => meter.flow is :known(_)),
  }
}

pub fn Supply.liters(self) -> Int { @piped + @trucked }

// This rounds down, so that a district that's just short doesn't seem to have reached its target.
pub fn Supply.liters_per_person(self) -> Tenths {
  Tenths.units((@liters() * 10).floor_div(@district.population))
}

pub fn Supply.percent_of(self, camp_supply: Int?) -> Tenths? {
  whole = try camp_supply
  if whole == 0 or not @is_complete { return none }

  Tenths.from_ratio(@liters() * 100, whole, :half_even)
}

pub type Standing = met | below | unknown

pub fn Supply.standing(self) -> Standing {
  // The figure that's shown agrees with the standing, and a failed meter never makes a district
  // short.
  claim (result is :met)
    == (@piped + @trucked >= @district.population * @district.target_liters_per_person)
  claim (result is :met) == (@liters_per_person().units >= @district.target_liters_per_person * 10)
  claim if result is not :met { (result is :below) == @is_complete }

  if @liters() >= @district.population * @district.target_liters_per_person { return :met }

  if @is_complete { :below } else { :unknown }
}

// The days since a district last met its target, from the first on which it's known not to have.
pub data Shortfall { days_below: Int, days_unknown: Int }

// Takes a district's standings, latest first.
pub fn shortfall(standings: [Standing]) -> Shortfall {
  since_met = standings[..standings.find(:met) else standings.size]
  earliest = since_met.find_last_where(standing => standing is :below) else 0
  Shortfall {
    days_below: since_met.count(standing => standing is :below),
    days_unknown: since_met[..earliest].count(standing => standing is :unknown),
  }
}
