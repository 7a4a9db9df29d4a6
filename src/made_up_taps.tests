// Makes up what really reached each district, and how much more its meters counted.
import ./fixtures { date, put_readings, readings_of }
import ./network { District, LossRule, Meter, Network }
import ./state { State }

pub type ZoneNumber = Int where 0 <= it < 3
pub type DistrictNumber = Int where 0 <= it < 2
pub type Need = Int where 1 <= it <= 300
pub data Tap { zone: ZoneNumber, district: DistrictNumber, liters: u8, overcount: u8 }
pub type Taps = List<Tap> where it.size <= 8

// The zones are in a row. Nothing leaks, and no difference is tolerated. No water flows on
// 2027-02-10, and the taps run on the 11th.
pub fn state_with_taps(taps: [Tap], needs: [Need; 2], silent_inlet: ZoneNumber?) -> State {
  var counts = List<(Meter, Int)>()
  for zone in 0..3 {
    from = if zone == 0 { "well" } else { "zone-{zone - 1}" }
    passed = taps.filter(tap => tap.zone >= zone).sum(tap => Int(tap.liters))
    counts.push((Meter { id: "inlet-{zone}", from, to: "zone-{zone}" }, passed))
  }

  for at, tap in taps {
    meter = Meter { id: "tap-{at}", from: "zone-{tap.zone}", to: "district-{tap.district}" }
    counts.push((meter, Int(tap.liters) + tap.overcount))
  }

  var state = State()
  state.networks.put(date("2027-02-10"), Network {
    sources: ["well"],
    zones: ["zone-0", "zone-1", "zone-2"],
    districts: List.filled_by(2, at => {
      District { id: "district-{at}", population: needs[at], target_liters_per_person: 1 }
    }),
    meters: counts.map(((meter, _)) => copy meter),
    loss_rule: LossRule { percent: 0, liters: 0 },
  })

  for (meter, liters) in counts {
    // The first inlet always posts, since no area is judged if a meter on its edge has failed.
    if silent_inlet is some(zone) and zone > 0 and meter.id == "inlet-{zone}" { continue }

    put_readings(edit state, :meter, meter.id, readings_of([(0, 0), (1440, 0), (2880, liters)]))
  }

  state
}
