import ./spans { span, spans }
import ./terms { usual_terms }

// The usual terms are $60 an hour, for at least two hours, in steps of 15 minutes. The solo limit
// is an hour, and a sufficient break is 15 minutes.

test "a break of exactly the sufficient length ends a stretch, and a minute less doesn't" {
  expect group(spans("09:00-09:30 09:45-10:00"), usual_terms) == spans("09:00-09:30 09:45-10:00")
  expect group(spans("09:00-09:30 09:44-10:00"), usual_terms) == spans("09:00-10:00")
}

test "meetings are grouped whatever their order, even if one is inside another" {
  expect group([], usual_terms).is_empty()
  expect group(spans("14:00-15:00 09:00-12:00 12:10-12:30 09:30-10:00"), usual_terms)
    == spans("09:00-12:30 14:00-15:00")
}

test "a stretch needs a pair only beyond the solo limit" {
  expect interpreters_needed(span("09:00-10:00"), usual_terms) == 1
  expect interpreters_needed(span("09:00-10:01"), usual_terms) == 2
}

test "the gaps in a stretch count toward the solo limit" {
  expect cost_of_day(spans("09:00-09:30 09:30-10:00"), usual_terms) == 120
  expect cost_of_day(spans("09:00-09:30 09:35-10:05"), usual_terms) == 240
}

test "a pair's stretch costs two fees" { expect cost(span("09:00-11:15"), usual_terms) == 270 }

// This goes through the day a minute at a time, counting how long she has been free.
fn group_slowly(meetings: [Span], terms: Terms) -> List<Span> {
  var found = List<Span>(), free_for = 1_440
  for minute in 0..1_440 {
    if not meetings.any(meeting => meeting.start <= minute < meeting.end) {
      free_for += 1
      continue
    }

    start = if free_for >= terms.sufficient_break { minute } else { (found.pop() else never).start }
    found.push(Span { start, end: minute + 1 })
    free_for = 0
  }

  found
}

test "grouping agrees with a walk through the day" (parts: List<(u8, u8)>, terms: Terms) {
  meetings = parts.map(((at, length)) => {
    Span { start: Int(at) * 5, end: Int(at) * 5 + Int(length) % 60 + 1 }
  })

  expect group(meetings, terms) == group_slowly(meetings, terms)
}
