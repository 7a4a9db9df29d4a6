// A plain version of the rules in NOTES.md on persistent losses, for the zones a, b and c.
//
// A day is a text such as "ab! c=", in which each letter is a zone and each word an area. A word
// ends with ! for a loss, ~ for one within the tolerance, = for none, - for a surplus, or ? for
// unknown. Days come latest first, so a day's position is its age.

pub data PlainLoss { age: Int, zones: Text }
pub data PlainRun { zones: Text, losses: List<PlainLoss> }

pub fn PlainRun.day_count(self) -> Int { Set.of(@losses.map(loss => loss.age)).size }

fn zones_of(word: Str) -> Text { ["a", "b", "c"].filter(zone => word.contains(zone)).join("") }

fn losses_since_sound(days: [Text], zones: Str) -> List<PlainLoss> {
  var losses = List<PlainLoss>()
  for age, day in days {
    var is_sound = true
    for word in day.words() {
      area = zones_of(word)
      if not area.bytes.any(zone => zones.has(zone)) { continue }

      is_inside = area.bytes.all(zone => zones.has(zone))
      if word.has('!') or word.has('?') or (word.has('~') and not is_inside) { is_sound = false }
      if word.has('!') and is_inside { losses.push(PlainLoss { age, zones: area }) }
    }

    if is_sound { break }
  }

  losses
}

pub fn plain_runs(days: [Text], min_days: Int) -> List<PlainRun> {
  var turns = List<(Int, Int, Text)>()
  for zones in ["a", "b", "c", "ab", "ac", "bc", "abc"] {
    losses = losses_since_sound(days, zones)
    as_one_area = losses.first_where(loss => loss.zones == zones) else continue
    turns.push((zones.size, as_one_area.age, zones))
  }

  var runs = List<PlainRun>()
  for (_, _, zones) in turns.sorted() {
    losses =
      losses_since_sound(days, zones).filter(loss => runs.all(run => not run.losses.has(loss)))
    run = PlainRun { zones, losses }
    if run.day_count() >= min_days { runs.push(run) }
  }

  runs
}
