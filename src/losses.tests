import ./areas { Verdict }
import ./calendar
import ./fixtures { date }
import ./ledger { Balance }
import ./plain_losses { plain_runs }

// Each letter is a zone, and each word an area. It ends with ! for a loss of 100 liters, ~ for one
// within the tolerance, = for none, _ for dry, - for a surplus, or ? for unknown.
fn area_of(word: Str) -> Area {
  (verdict, inflow) = match word[word.size - 1] {
    '!' => (Verdict.loss, 100)
    '~' => (Verdict.balanced, 100)
    '=' | '_' => (Verdict.balanced, 0)
    '-' => (Verdict.surplus, -100)
    else => (Verdict.unknown, 100)
  }

  zones = word[..word.size - 1].char_list().map(letter => Id("{letter}"))
  Area { zones, balance: Balance { inflow }, verdict, is_dry: word.has('_') }
}

// Takes the days latest first.
fn history_of(days: [Str]) -> List<BalancedDay> {
  List.filled_by(days.size, age => {
    balanced = days[age].words().map(word => area_of(word))
    BalancedDay(calendar.plus_days(date("2027-02-28"), -age), balanced, meters: [])
  })
}

fn persistent(days: [Str], min_days: Int = 3) -> Text {
  find(history_of(days), min_days)
    .map(loss => "{loss.zones.join("")} {loss.day_count()} {loss.liters()}")
    .join(", ")
}

test "a loss persists after three days, until a sound one" {
  expect persistent([]) == ""
  expect persistent(["a! b=", "a! b!", "a! b!"]) == "a 3 300"
  expect persistent(["a!", "a!", "a~", "a!"]) == ""
  expect persistent(["a~", "a!", "a!", "a!"]) == ""
}

test "a day that can't tell neither counts nor ends the run" {
  expect persistent(["a!", "a?", "a!"]) == ""
  expect persistent(["a?", "a!", "ab~", "a!", "ab?", "a!"]) == "a 3 300"
  expect persistent(["ab=", "a!", "a!", "a!"]) == ""
}

test "a merged day's loss is never put on one of its zones" {
  expect persistent(["ab!", "ba!", "ab!"]) == "ab 3 300"
  expect persistent(["a! b=", "ab!", "a! b="]) == "ab 3 300"
  expect persistent(["a! b=", "ab!", "a! b=", "a! b="]) == "a 3 300"
}

test "no liter is reported twice, and no day is counted twice" {
  expect persistent(["ab!", "ab!", "ab!", "a! b=", "a! b=", "a! b="]) == "a 3 300, ab 3 300"
  expect persistent(["ab!", "a! b!"]) == ""
  expect persistent(["ab!", "a! b!", "a! b!"]) == "ab 3 500"
}

test "areas that overlap share a loss, unless one has enough days or their common zone was sound" {
  expect persistent(["ab! c=", "a= bc!", "ab! c="]) == "abc 3 300"
  expect persistent(["ab! c=", "a= bc!", "ab! c=", "ab! c="]) == "ab 3 300"
  expect persistent(["ab! c=", "a= bc!", "a= b= c=", "ab! c="]) == ""
}

test "a zone that has left the network isn't reported" {
  expect persistent(["b=", "a! b=", "a! b=", "a! b="]) == ""
}

// The tests below draw how three zones were merged on each day, and what each area showed.
const mergings: List<Text> = ["a b c", "ab c", "a cb", "ca b", "abc"]
const marks = "!!!!?~=-_"

type Merging = Int where 0 <= it < 5
type Mark = Int where 0 <= it < 9
data DrawnDay { merging: Merging, shown: [Mark; 3] }
type DrawnDays = List<DrawnDay> where it.size <= 10
type MinDays = Int where 1 <= it <= 4

fn spelled(drawn: [DrawnDay]) -> List<Text> {
  drawn.map(day => {
    groups = mergings[day.merging].words().list()
    List.filled_by(groups.size, at => "{groups[at]}{Char(marks[day.shown[at]])}").join(" ")
  })
}

test "the smallest area with enough days in its run gets each loss" (
  drawn: DrawnDays,
  min_days: MinDays,
) {
  days = spelled(drawn)
  expected =
    plain_runs(days, min_days).map(run => "{run.zones} {run.day_count()} {run.losses.size * 100}")
  expect persistent(days.map(day => day[..]), min_days) == expected.join(", ")
}

test "a day with no readings changes no persistent loss" (
  later: DrawnDays,
  earlier: DrawnDays,
  min_days: MinDays,
) {
  texts = spelled(later) + spelled(earlier)
  var days = texts.map(text => text[..])
  without = persistent(days, min_days)
  days.insert(later.size, "abc?")
  expect persistent(days, min_days) == without
}

test "a surplus or a dry day counts just as an unknown day does" (
  drawn: DrawnDays,
  min_days: MinDays,
) {
  days = spelled(drawn)
  as_unknown = days.map(day => day.replace("-", "?").replace("_", "?"))
  expect persistent(days.map(day => day[..]), min_days)
    == persistent(as_unknown.map(day => day[..]), min_days)
}

test "nothing before a day on which every zone was sound changes a persistent loss" (
  later: DrawnDays,
  earlier: DrawnDays,
  min_days: MinDays,
) {
  texts = spelled(later) + ["a= b~ c="] + spelled(earlier)
  days = texts.map(text => text[..])
  expect persistent(days, min_days) == persistent(days[..later.size], min_days)
}

test "a mended leak isn't brought back by a merged day from an earlier run" {
  // The leak in a was mended two days ago, and b's tank has been silent since before then.
  expect persistent(["a= b?", "a= b?", "a! b?", "a! b=", "a! b=", "a= b=", "ab!"]) == ""
}

test "a mended leak isn't added to a neighbor's new one" {
  expect persistent(["a= b!", "a! b=", "a! b=", "ab!"]) == ""
  expect persistent(["a= b!", "ab!", "ab!", "a! b="]) == "ab 3 300"
}

// The zone a leaks every day. Each other zone is in its area, number 0, or in one of two others.
type AreaNumber = Int where 0 <= it < 3
data LeakyDay { numbers: [AreaNumber; 5], shown: [Mark; 3] }
type LeakyDays = List<LeakyDay> where 4 <= it.size <= 10

fn LeakyDay.spelled(self) -> Text {
  var groups: List<Text> = ["a", "", ""]
  for at, number in @numbers { groups[number].push_char(Char("bcdef"[at])) }

  var day = "{groups[0]}!"
  for number in 1..3 {
    if not groups[number].is_empty() { day.add(" {groups[number]}{Char(marks[@shown[number]])}") }
  }

  day
}

test "a zone whose area lost water on each of the last few days is in a persistent loss" (
  leaky: LeakyDays,
  earlier: DrawnDays,
  min_days: MinDays,
) {
  for count in min_days..=leaky.size {
    texts = leaky[..count].map(day => day.spelled()) + spelled(earlier)
    expect find(history_of(texts.map(text => text[..])), min_days).any(loss => loss.zones.has("a"))
  }
}
