import ../share/spans { span, spans }
import ../share/terms { usual_terms }

fn priced(others: Str, hours: Str, terms: Terms = usual_terms) -> (Effect, Money) {
  (impact(spans(others), span(hours), terms).effect, extra_cost(spans(others), span(hours), terms))
}

test "a meeting by itself pays the minimum, twice if it's long" {
  expect priced("", "10:00-10:15") == (:stands_alone, 120)
  expect priced("09:00-09:45", "10:00-11:30") == (:stands_alone, 240)
}

test "an adjoining meeting is free while the stretch stays within the solo limit" {
  expect priced("10:00-10:30", "10:30-11:00") == (:costs_no_more, 0)
  expect priced("10:00-10:30", "09:30-09:50") == (:costs_no_more, 0)
}

test "a minute beyond the solo limit brings a second interpreter for the whole stretch" {
  expect priced("10:00-10:30", "10:31-11:01") == (:needs_a_second, 120)
}

test "a pair's stretch can grow for nothing up to the minimum, and then both are paid more" {
  expect priced("10:00-11:30", "11:30-12:00") == (:costs_no_more, 0)
  expect priced("10:00-11:30", "11:30-12:30") == (:lengthens, 60)
}

test "a meeting that joins two stretches can save a fee" {
  expect priced("10:00-10:15 10:45-11:00", "10:20-10:40") == (:costs_no_more, -120)
  expect priced("10:00-10:30 11:00-11:30", "10:30-11:00") == (:needs_a_second, 0)
  expect impact(spans("10:00-10:30 11:00-11:30 14:00-15:00"), span("10:30-11:00"), usual_terms)
    == Impact { effect: :needs_a_second, stretch: span("10:00-11:30"), needed: 2, neighbors: 2 }
}
