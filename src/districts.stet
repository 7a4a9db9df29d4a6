// What each district received, and how that compares with its target.
import ./areas { Area }
import ./delivery { Load }
import ./network { District, Id, Place }
import ./survey { MeterDay, Survey }

pub type Tenths = Decimal(1)

// If one of the district's meters failed, it isn't complete, and leaves out what passed that one.
// The doubtful liters are among the piped ones: they were counted, but may never have flowed.
pub data Supply { district: District, piped: Int, trucked: Int, doubtful: Int, is_complete: Bool }
  where doubtful >= 0

pub spec fn piped_to(survey: Survey, id: Id) -> Int {
  survey.meters.sum(meter => if meter.to == :district(id) { meter.counted() } else { 0 })
}

pub spec fn trucked_to(survey: Survey, id: Id) -> Int {
  survey.trucked.sum(load => if load.to == :district(id) { load.liters } else { 0 })
}

spec fn fed_by(meter: MeterDay, area: Area, id: Id) -> Int {
  if meter.from.is_among(area.zones) and meter.to == :district(id) { meter.counted() } else { 0 }
}

pub spec fn doubtful_from(survey: Survey, area: Area, id: Id) -> Int {
  surplus = area.balance.outflow + area.balance.storage_change - area.balance.inflow
  fed = survey.meters.sum(meter => fed_by(meter, area, id))
  if area.verdict is :surplus { min(surplus, fed) } else { 0 }
}

// `balanced` is the balance of the same survey.
pub fn supply(survey: Survey, balanced: [Area], district: District) -> Supply {
  claim result.district == district
  claim result.piped == piped_to(survey, district.id)
  claim result.trucked == trucked_to(survey, district.id)
  claim result.doubtful == balanced.sum(area => doubtful_from(survey, area, district.id))
  claim result.is_complete == not survey.meters.any(
    meter => meter.to == :district(district.id) and meter.flow is :failed(_)
  )

  place = Place.district(district.id)
  meters = survey.meters.filter(meter => meter.to == place)
  prove every area in balanced {
    meters.sum(meter => if meter.from.is_among(area.zones) { meter.counted() } else { 0 })
      == survey.meters.sum(meter => fed_by(meter, area, district.id))
  }

  Supply {
    district,
    piped: counted(meters),
    trucked: survey.trucked.filter(load => load.to == place).sum(load => Int(load.liters)),
    doubtful: balanced.sum(area => put_in_doubt(area, meters)),
    is_complete: meters.all(meter => meter.flow is :known(_)),
  }
}

// No liter is doubted twice and no trucked liter at all, so trucks can always meet a target.
pub proof fn only_piped_liters_are_doubtful(survey: Survey, balanced: [Area], id: Id) {
  require every zone: Id { balanced.count(area => area.zones.has(zone)) <= 1 }
  claim balanced.sum(area => doubtful_from(survey, area, id)) <= piped_to(survey, id)

  sum_by_rows_or_columns(
    balanced,
    survey.meters,
    (area, meter) => fed_by(meter, area, id),
    area => survey.meters.sum(meter => fed_by(meter, area, id)),
    meter => balanced.sum(area => fed_by(meter, area, id)),
  )
  prove every meter in survey.meters {
    balanced.sum(area => fed_by(meter, area, id))
      <= if meter.to == :district(id) { meter.counted() } else { 0 }
  } by {
    feeds_once(meter, balanced, id)
  }
}

proof fn feeds_once(meter: MeterDay, balanced: [Area], id: Id) {
  require balanced.count(area => meter.from.is_among(area.zones)) <= 1
  claim balanced.sum(area => fed_by(meter, area, id))
    == if meter.to == :district(id)
        and balanced.count(area => meter.from.is_among(area.zones)) == 1 {
          meter.counted()
        } else {
          0
        }
}

fn counted(meters: [MeterDay]) -> Int {
  claim result == meters.sum(meter => meter.counted())

  meters.filter_map(meter => meter.flow.value()).sum(liters => Int(liters))
}

// Takes one district's meters. The readings can't say which meter made an area's surplus, so each
// district that the area feeds may have been credited with all of it.
fn put_in_doubt(area: Area, meters: [MeterDay]) -> Int {
  spec surplus = area.balance.outflow + area.balance.storage_change - area.balance.inflow
  spec fed = meters.sum(meter => if meter.from.is_among(area.zones) { meter.counted() } else { 0 })
  claim result == if area.verdict is :surplus { min(surplus, fed) } else { 0 }

  if area.verdict is not :surplus { return 0 }

  from_area = meters.filter(meter => meter.from is :zone(zone) and area.zones.has(zone))
  min(-area.balance.unexplained(), counted(from_area))
}

pub fn Supply.liters(self) -> Int { @piped + @trucked }

pub fn Supply.target_liters(self) -> Int {
  @district.population * @district.target_liters_per_person
}

// This rounds down, so that a district that's just short doesn't seem to have reached its target.
pub fn Supply.liters_per_person(self) -> Tenths {
  claim (result.units >= @district.target_liters_per_person * 10)
    == (@piped + @trucked >= @district.population * @district.target_liters_per_person)

  Tenths.units((@liters() * 10).floor_div(@district.population))
}

pub fn Supply.percent_of(self, camp_supply: Int?) -> Tenths? {
  whole = try camp_supply
  if whole == 0 or not @is_complete { return none }

  Tenths.from_ratio(@liters() * 100, whole, :half_even)
}

pub type Standing = met | below | unknown

pub fn Supply.standing(self) -> Standing {
  // Doubtful liters never help a district to meet its target. Neither they nor a failed meter ever
  // make it short.
  spec needed = @district.population * @district.target_liters_per_person
  claim (result is :met) == (@piped + @trucked - @doubtful >= needed)
  claim (result is :below) == (@is_complete and @piped + @trucked < needed)

  // The figure that's shown never contradicts the standing.
  spec seems_enough = @liters_per_person().units >= @district.target_liters_per_person * 10
  claim if result is :met { seems_enough }
  claim if result is :below { not seems_enough }

  if @liters() - @doubtful >= @target_liters() { return :met }

  if @is_complete and @liters() < @target_liters() { :below } else { :unknown }
}

// How much more it needed to reach its target, or none if that can't be told. Going by what was
// counted, a failed meter would pass for a shortage, and doubtful liters for having had enough.
pub fn Supply.needed_liters(self) -> Int? {
  // Water is never ordered because a meter failed, nor withheld because of liters in doubt.
  spec target = @district.population * @district.target_liters_per_person
  claim if result is some(liters) and liters > 0 {
    @is_complete and @piped + @trucked + liters <= target
  }

  claim if result == some(0) { @piped + @trucked - @doubtful >= target }

  match @standing() {
    :met => 0
    :below => @target_liters() - @liters()
    :unknown => none
  }
}

pub fn Supply.needed_loads(self, truck_liters: Load) -> Int? {
  @needed_liters().map(liters => liters.ceil_div(truck_liters))
}

// The days since a district last met its target, from the first on which it's known not to have.
pub data Shortfall { days_below: Int, days_unknown: Int }

// Whether the district was short on this day, and hasn't met its target since.
spec fn is_still_owed(standings: [Standing], age: Int) -> Bool {
  0 <= age < standings.size
    and standings[age] is :below
    and every later in 0..age { standings[later] is not :met }
}

// Takes a district's standings, latest first.
pub fn shortfall(standings: [Standing]) -> Shortfall {
  // The run is the latest days as far as the earliest that's still owed. It's empty if none is.
  claim every length in 0..=standings.size {
    if (length == 0 or is_still_owed(standings, length - 1))
        and every age in length..standings.size { not is_still_owed(standings, age) } {
      result.days_below == standings[..length].count(standing => standing is :below)
        and result.days_unknown == standings[..length].count(standing => standing is :unknown)
    }
  }

  since_met = standings[..standings.find(:met) else standings.size]
  earliest = since_met.find_last_where(standing => standing is :below) else 0
  Shortfall {
    days_below: since_met.count(standing => standing is :below),
    days_unknown: since_met[..earliest].count(standing => standing is :unknown),
  }
}
