// Groups zones into areas. An area is one zone, or several that no working meter tells apart.
import graph
import ./network { Id, Place }

// Areas are numbered from 0 up to `count`, and a merge leaves one number unused.
pub type Grouping { pub readonly count: Size, positions: Map<Id, Size>, numbers: List<Size> }

// Two places with a pipe between them whose flow isn't known.
pub data Link { from: Id, to: Id }

spec fn is_cut_off(side: [Id], links: [Link]) -> Bool {
  every link in links { side.has(link.from) == side.has(link.to) }
}

// Links to places that aren't zones merge nothing.
pub fn merge(zones: [Id], links: [Link]) -> Grouping {
  claim every zone: Id { (result.find(zone) is not none) == zones.has(zone) }
  claim every link in links {
    if zones.has(link.from) and zones.has(link.to) {
      result.find(link.from) == result.find(link.to)
    }
  }

  // Zones that no link joins to the rest share no area with the rest.
  claim every side: List<Id> {
    if is_cut_off(side, links) {
      every a in zones {
        every b in zones {
          if result.find(a) == result.find(b) { side.has(a) == side.has(b) }
        }
      }
    }
  }

  var positions = Map<Id, Size>()
  for at, zone in zones {
    invariant every done in zones[..at] { positions.has(done) }
    invariant every id, position in positions { position < at and zones[position] == id }

    positions[zone] = at
  }

  var sets = graph.UnionFind()
  for at, link in links {
    invariant every done in links[..at] {
      if positions.get(done.from) is some(a) and positions.get(done.to) is some(b) {
        sets.smallest_in_set(a) == sets.smallest_in_set(b)
      }
    }

    invariant every k in 0..zones.size { 0 <= sets.smallest_in_set(k) <= k }
    invariant every side: List<Id> {
      if is_cut_off(side, links) {
        every k in 0..zones.size {
          side.has(zones[k]) == side.has(zones[sets.smallest_in_set(k)])
        }
      }
    }

    if positions.get(link.from) is some(from) and positions.get(link.to) is some(to) {
      _ = sets.union(from, to)
    }
  }

  Grouping { count: zones.size, positions, numbers: sets.labels(zones.size) }
}

pub fn Grouping.find(self, zone: Id) -> Size? { @numbers.get(try @positions.get(zone)) }

pub spec fn Grouping.is_made_of(self, area: Int, zones: [Id]) -> Bool {
  every zone: Id {
    zones.has(zone) == (@find(zone) is some(found) and found == area)
  }
}

// Takes the zones that were merged, and returns those of each area by its number.
pub fn Grouping.members(self, zones: [Id]) -> Map<Size, List<Id>> {
  proved require every zone: Id { (@find(zone) is not none) == zones.has(zone) }
  claim every area, members in result { members.size > 0 and @is_made_of(area, members) }
  claim every zone in zones {
    result.entry_list().count(entry => entry.value.has(zone)) == 1
  }

  zones.group_by(zone => @area_of(zone))
}

pub fn Grouping.area_of(self, zone: Id) -> Size {
  @find(zone) else panic("a day's meters, tanks and trips name only that day's zones")
}

// Returns none for a place that isn't a zone.
pub fn Grouping.area_around(self, place: Place) -> Size? {
  if place is :zone(id) { @area_of(id) } else { none }
}

test "linked zones share an area, however long the chain, and no others do" {
  links =
    [("c", "d"), ("a", "c"), ("well", "a"), ("well", "b")].map(((from, to)) => Link { from, to })
  areas = merge(["a", "b", "c", "d"], links)
  expect ["a", "b", "c", "d"].map(zone => areas.area_of(zone)) == [0, 1, 0, 0]
}
