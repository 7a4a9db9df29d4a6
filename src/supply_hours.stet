// How long piped water reached a district on one day.
import time
import ./calendar
import ./network { PauseMinutes }
import ./series { Reading }

// Water is taken to have flowed for all of an interval in which a total rose. That's fair for
// hourly readings, even late ones, but would give a meter that's read once a day 24 hours.
const max_interval = 75m

pub data Span { start: Moment, end: Moment }

fn Span.overlap(self, other: Span) -> Span? {
  common = Span { start: max(@start, other.start), end: min(@end, other.end) }
  if common.start < common.end { common } else { none }
}

// Takes the spans of all the meters into the district. Returns the time that any of them covers.
pub fn time_flowing(take spans: List<Span>, day: time.Date) -> Duration {
  spans.sort_by(span => span.start)

  var total = 0s, covered_until = calendar.start_of(day)
  for span in spans {
    if span.end <= covered_until { continue }

    total += span.end - max(span.start, covered_until)
    covered_until = span.end
  }

  total
}

// Returns the day's part of each of a meter's rises, and of each short pause between two of them.
// Returns none if a rise on that day can't be timed.
pub fn flow_spans(
  readings: [Reading],
  day: time.Date,
  max_pause_minutes: PauseMinutes,
  is_faulty_on: fn(time.Date) -> Bool,
) -> List<Span>? {
  whole_day = Span { start: calendar.start_of(day), end: calendar.end_of(day) }
  var spans = List<Span>(), rose_until: Moment? = none
  for next in 1..readings.size {
    (before, after) = (readings[next - 1], readings[next])
    if after.value < before.value { rose_until = none }
    if after.value <= before.value { continue }

    if rose_until is some(start) and before.at - start <= 1m * max_pause_minutes {
      pause = Span { start, end: before.at }
      if pause.overlap(whole_day) is some(own_part) {
        crosses_into_fault = (pause.start < whole_day.start
            and is_faulty_on(calendar.plus_days(day, -1)))
          or (pause.end > whole_day.end and is_faulty_on(calendar.plus_days(day, 1)))
        if not crosses_into_fault { spans.push(own_part) }
      }
    }

    rise = Span { start: before.at, end: after.at }
    if rise.overlap(whole_day) is some(own_part) {
      if rise.end - rise.start > max_interval { return none }

      spans.push(own_part)
    }

    rose_until = rise.end
  }

  spans
}
