// How long piped water reached a district on one day.
import time
import ./calendar
import ./series { Reading }

// Water is taken to have flowed for all of an interval in which a total rose. That's fair for
// hourly readings, even late ones, but would give a meter that's read once a day 24 hours.
const max_interval = 75m

data Span { start: Moment, end: Moment }

// Takes the readings of each meter into the district. Returns the time for which any of them was
// counting, or none if that can't be told.
pub fn time_flowing(meters: [List<Reading>], day: time.Date) -> Duration? {
  var spans = List<Span>()
  for readings in meters { spans.append(try flow_spans(readings, day)) }
  spans.sort_by(span => span.start)

  var total = 0s, covered_until = calendar.start_of(day)
  for span in spans {
    if span.end <= covered_until { continue }

    total += span.end - max(span.start, covered_until)
    covered_until = span.end
  }

  total
}

fn flow_spans(readings: [Reading], day: time.Date) -> List<Span>? {
  (day_start, day_end) = (calendar.start_of(day), calendar.end_of(day))
  var spans = List<Span>()
  for next in 1..readings.size {
    (before, after) = (readings[next - 1], readings[next])
    span = Span { start: max(before.at, day_start), end: min(after.at, day_end) }
    if after.value == before.value or span.start >= span.end { continue }
    if after.at - before.at > max_interval { return none }

    spans.push(span)
  }

  spans
}
