// Whether a meter between zones could have made a loss by miscounting. /losses asks that of one
// day, and /period of many.
import ./areas { Area }
import ./network { Id }
import ./survey { MeterDay }

// The zones at the two ends of a meter that's on the edge of some zones.
pub data Ends { inside: read Id, outside: read Id }

// Returns none unless the meter works, joins these zones to another, and could have made a loss in
// them.
pub fn ends_of(meter: MeterDay, zones: [Id]) -> Ends? {
  (:known(liters), :zone(from), :zone(to)) = (meter.flow, meter.from, meter.to) else return none
  match (zones.has(from), zones.has(to)) {
    (true, false) => Ends { inside: from, outside: to }

    // A meter into the zones makes a loss only by counting too much.
    (false, true) if liters > 0 => Ends { inside: to, outside: from }
    else => none
  }
}

// How much of the water that's missing inside may have turned up outside. An unknown area could
// have taken all of it.
pub fn spare_liters(inside: Area, outside: Area) -> Int {
  if outside.verdict is :unknown {
    inside.balance.unexplained()
  } else {
    -outside.balance.unexplained()
  }
}
