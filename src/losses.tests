import ./areas { Verdict }
import ./calendar
import ./fixtures { date }
import ./ledger { Balance }

// Each letter is a zone, and each word an area. It ends with ! for a loss of 100 liters, ~ for one
// within the tolerance, = for none, or ? for unknown.
fn area_of(word: Str) -> Area {
  (verdict, inflow) = match word[word.size - 1] {
    '!' => (Verdict.loss, 100)
    '~' => (Verdict.balanced, 100)
    '=' => (Verdict.balanced, 0)
    else => (Verdict.unknown, 100)
  }

  zones = word[..word.size - 1].char_list().map(letter => Id("{letter}"))
  Area { zones, balance: Balance { inflow }, verdict }
}

// Takes the days latest first.
fn persistent(days: [Str]) -> Text {
  history = List.filled_by(days.size, age => {
    balanced = days[age].words().map(word => area_of(word))
    BalancedDay(calendar.plus_days(date("2027-02-28"), -age), balanced)
  })

  find(history, 3)
    .map(loss => "{loss.zones.join("")} {loss.day_count()} {loss.liters()}")
    .join(", ")
}

test "a loss persists after three days, until a sound one" {
  expect persistent([]) == ""
  expect persistent(["a! b=", "a! b!", "a! b!"]) == "a 3 300"
  expect persistent(["a!", "a!", "a~", "a!"]) == ""
  expect persistent(["a~", "a!", "a!", "a!"]) == ""
}

test "a day that can't tell neither counts nor ends the run" {
  expect persistent(["a!", "a?", "a!"]) == ""
  expect persistent(["a?", "a!", "ab~", "a!", "ab?", "a!"]) == "a 3 300"
  expect persistent(["ab=", "a!", "a!", "a!"]) == ""
}

test "a merged day's loss is never put on one of its zones" {
  expect persistent(["ab!", "ba!", "ab!"]) == "ab 3 300"
  expect persistent(["a! b=", "ab!", "a! b="]) == "ab 3 300"
  expect persistent(["a! b=", "ab!", "a! b=", "a! b="]) == "a 3 300"
}

test "no liter is reported twice, and no day is counted twice" {
  expect persistent(["ab!", "ab!", "ab!", "a! b=", "a! b=", "a! b="]) == "a 3 300, ab 3 300"
  expect persistent(["ab!", "a! b!"]) == ""
  expect persistent(["ab!", "a! b!", "a! b!"]) == "ab 3 500"
}

test "a zone that has left the network isn't reported" {
  expect persistent(["b=", "a! b=", "a! b=", "a! b="]) == ""
}
