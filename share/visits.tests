import ./spans { span, spans }
import ./terms { usual_terms }

pub const sharing = Terms { ..usual_terms, shares_fees: true }

fn fees(bookings: Str, terms: Terms = sharing) -> List<Money> {
  charges(spans(bookings), terms).map(it => it.fee)
}

fn billed(bookings: Str, terms: Terms = sharing) -> List<Int> {
  charges(spans(bookings), terms).map(it => it.billed_minutes)
}

test "each interpreter is paid the minimum, and then by whole steps" {
  expect fee(span("09:00-09:10"), usual_terms) == 120
  expect fee(span("09:00-11:00"), usual_terms) == 120
  expect fee(span("09:00-11:01"), usual_terms) == 135
}

test "a minimum that isn't a whole number of steps is charged as it is" {
  odd = Terms { ..usual_terms, minimum_period: 90, billing_step: 60 }
  expect billed_minutes(span("09:00-10:30"), odd) == 90
  expect billed_minutes(span("09:00-10:31"), odd) == 120
}

test "a fee is rounded to the nearest cent" {
  by_minute = Terms { ..usual_terms, hourly_rate: 100, minimum_period: 0, billing_step: 1 }
  expect fee(span("09:00-09:01"), by_minute) == 1.67
  expect fee(span("09:00-09:02"), by_minute) == 3.33
}

test "three half hours within one minimum are one fee, or three with sharing off" {
  day = "11:30-12:00 10:00-10:30 10:45-11:15"
  expect fees(day) == [120, 0, 0] and billed(day) == [120, 0, 0]
  expect fees(day, usual_terms) == [120, 120, 120]
  expect pay(spans(day), sharing) == 120 and pay(spans(day), usual_terms) == 360
  expect pay([], sharing) == 0 and fees("").is_empty()
}

test "a later booking can take an earlier one out of its visit" {
  day = "09:00-09:30 12:00-12:30 13:30-14:00 17:30-18:00"
  expect fees(day) == [120, 90, 30, 120] and billed(day) == [120, 90, 30, 120]
  expect charges(spans(day), sharing).map(it => it.shares_a_fee) == [false, true, true, false]
}

test "of two splits that cost the same, the one that bills fewer minutes is used" {
  free = Terms { ..sharing, hourly_rate: 0 }
  expect billed("10:00-10:30 11:00-11:30 17:00-17:30", free) == [120, 0, 120]
}

test "each visit is rounded by itself, and cost comes before minutes" {
  cents = Terms { ..sharing, hourly_rate: 0.01, minimum_period: 25, billing_step: 1 }
  expect fees("10:00-10:05 10:30-10:35", cents) == [0, 0]
  expect billed("10:00-10:05 10:30-10:35", cents) == [25, 25]
}

test "the fullest day there can be is one visit" {
  day = List.filled_by(180, i => Span { start: 300 + i * 6, end: 305 + i * 6 })
  expect pay(day, sharing) == 1_080
  expect pay(day, Terms { ..sharing, hourly_rate: 100_000, minimum_period: 480 }) == 1_800_000
}

// Tries every split. Each bit of `cuts` says whether a visit ends after that booking.
fn pay_slowly(bookings: [Span], terms: Terms) -> (Money, Int) {
  var totals = List<(Money, Int)>()
  for cuts in 0..1 << bookings.size {
    var visits = List<Span>()
    for i, booking in bookings {
      is_joined = i > 0 and terms.shares_fees and ((cuts >> (i - 1)) & 1) == 0
      start = if is_joined { (visits.pop() else never).start } else { booking.start }
      visits.push(Span { start, end: booking.end })
    }

    totals.push((visits.sum(it => fee(it, terms)), visits.sum(it => billed_minutes(it, terms))))
  }

  totals.min() else never
}

test "each fee is what its booking adds to the cheapest of all the splits" (
  parts: [(u8, u8); 7],
  terms: Terms,
) {
  var day = List<Span>()
  for (gap, length) in parts {
    start = (day.last()?.end else 0) + 1 + Int(gap) % 140
    day.push(Span { start, end: start + 1 + Int(length) % 60 })
  }

  found = charges(day.reversed(), terms)
  expect found.map(it => it.span) == day
  for count in 0..=day.size {
    (so_far, expected) = (found[..count], pay_slowly(day[..count], terms))
    expect (so_far.sum(it => it.fee), so_far.sum(it => it.billed_minutes)) == expected
    expect pay(day[..count].reversed(), terms) == expected.0
  }
}
