// A plain version of the rules in NOTES.md on persistent losses, for the zones a, b and c.
//
// A day is a text such as "ab! c=", in which each letter is a zone and each word an area. A word
// ends with ! for a loss, ~ for one within the tolerance, = for none, _ for dry, - for a surplus,
// or ? for unknown. Days come latest first, so a day's position is its age.

pub data PlainLoss { age: Int, zones: Text }
pub data PlainRun { zones: Text, losses: List<PlainLoss> }

pub fn PlainRun.day_count(self) -> Int { Set.of(@losses.map(loss => loss.age)).size }

fn zones_of(word: Str) -> Text { ["a", "b", "c"].filter(zone => word.contains(zone)).join("") }

fn is_inside(word: Str, zones: Str) -> Bool { zones_of(word).bytes.all(zone => zones.has(zone)) }

// Whether this day finds one of a run's zones sound.
fn is_sound(day: Str, zone: u8, zones: Str) -> Bool {
  day.words().any(word => {
    word.bytes.has(zone) and (word.has('=') or (word.has('~') and is_inside(word, zones)))
  })
}

fn losses_since_sound(days: [Text], zones: Str) -> List<PlainLoss> {
  var losses = List<PlainLoss>()
  for age, day in days {
    for word in day.words() {
      area = zones_of(word)
      is_over = area.bytes.all(zone => days[..age].any(later => is_sound(later, zone, zones)))
      if word.has('!') and is_inside(word, zones) and not is_over {
        losses.push(PlainLoss { age, zones: area })
      }
    }
  }

  losses
}

pub fn plain_runs(days: [Text], min_days: Int) -> List<PlainRun> {
  var turns = List<(Int, Int, Text)>()
  for zones in ["a", "b", "c", "ab", "ac", "bc", "abc"] {
    losses = losses_since_sound(days, zones)
    as_one_area = losses.first_where(loss => loss.zones == zones) else continue
    turns.push((zones.size, as_one_area.age, zones))
  }

  var runs = List<PlainRun>()
  for (_, _, zones) in turns.sorted() {
    run = left_over(days, zones, runs)
    if run.day_count() >= min_days { runs.push(run) }
  }

  // With three zones, areas that overlap and aren't one inside the other make up all three.
  rest = left_over(days, "abc", runs)
  is_shared = ["a", "b", "c"].any(zone => {
    latest = losses_of(days, zone)
    ties = latest.first_items(min_days)
    ties.size == min_days
      and zones_of(ties.map(tie => copy tie.zones).join("")) == "abc"
      and ties.all(tie => rest.losses.has(tie))
  })

  if is_shared { runs.push(rest) }
  runs
}

fn left_over(days: [Text], zones: Str, runs: [PlainRun]) -> PlainRun {
  losses = losses_since_sound(days, zones)
  PlainRun { zones, losses: losses.filter(loss => runs.all(run => not run.losses.has(loss))) }
}

fn losses_of(days: [Text], zone: Str) -> List<PlainLoss> {
  var losses = List<PlainLoss>()
  for age, day in days {
    word = day.words().first_where(each => each.contains(zone) and each.has('!')) else continue
    losses.push(PlainLoss { age, zones: zones_of(word) })
  }

  losses
}
