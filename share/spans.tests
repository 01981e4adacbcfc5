import time
import ./wall_time

// Reads a span that's written as "09:00-10:30".
pub fn span(text: Str) -> Span {
  (start, end) = text.cut('-')
  Span { start: minute(start), end: minute(end else panic("a span has a dash")) }
}

pub fn minute(text: Str) -> Minute {
  wall_time.minute_of(time.TimeOfDay.parse(text) else panic("that isn't a time"))
}

// Reads several, with spaces between them.
pub fn spans(text: Str) -> List<Span> {
  text.split(' ').list().filter(word => not word.is_empty()).map(word => span(word))
}

test "spans that only touch don't overlap" {
  expect not span("09:00-10:00").overlaps(span("10:00-11:00"))
  expect not span("10:00-11:00").overlaps(span("09:00-10:00"))
  expect span("09:00-10:01").shared_with(span("10:00-11:00")) == span("10:00-10:01")
}
