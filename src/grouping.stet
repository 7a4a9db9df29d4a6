// Groups zones into areas. An area is one zone, or several that no working meter tells apart.
import graph
import ./network { Id, Place }

// Areas are numbered from 0 up to `count`, and a merge leaves one number unused.
pub type Grouping { pub readonly count: Size, numbers: Map<Id, Size> }

// Two places with a pipe between them whose flow isn't known.
pub data Link { from: Id, to: Id }

// Links to places that aren't zones merge nothing.
pub fn merge(zones: [Id], links: [Link]) -> Grouping {
  tested claim every link in links {
    if zones.has(link.from) and zones.has(link.to) {
      result.area_of(link.from) == result.area_of(link.to)
    }
  }

  var positions = Map<Id, Size>()
  for at, zone in zones { positions[zone] = at }

  var sets = graph.UnionFind()
  for link in links {
    if positions.get(link.from) is some(from) and positions.get(link.to) is some(to) {
      _ = sets.union(from, to)
    }
  }

  roots = sets.labels(zones.size)
  var numbers = Map<Id, Size>()
  for zone, at in positions { numbers[zone] = roots[at] }

  Grouping { count: zones.size, numbers }
}

pub fn Grouping.area_of(self, zone: Id) -> Size {
  @numbers.get(zone) else panic("a day's meters, tanks and trips name only that day's zones")
}

// Returns none for a place that isn't a zone.
pub fn Grouping.area_around(self, place: Place) -> Size? {
  if place is :zone(id) { @area_of(id) } else { none }
}

test "linked zones share an area, however long the chain, and no others do" {
  links =
    [("c", "d"), ("a", "c"), ("well", "a"), ("well", "b")].map(((from, to)) => Link { from, to })
  areas = merge(["a", "b", "c", "d"], links)
  expect ["a", "b", "c", "d"].map(zone => areas.area_of(zone)) == [0, 1, 0, 0]
}
