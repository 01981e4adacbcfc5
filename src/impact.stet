// What one more meeting would do to a day's interpreting.
import ../share/spans { Span }
import ../share/stretch_lemmas
import ../share/stretches {
  are_the_stretches, cost, cost_of_day, group, has_break, interpreters_needed, is_stretch,
  total_cents,
}
import ../share/terms { Money, Terms }
import ../share/visits { takes_in }
import ./day { Day }

// With sharing off, this is negative if the meeting joins stretches that each paid a minimum.
pub fn extra_cost(others: [Span], span: Span, terms: Terms) -> Money {
  claim result == cost_of_day(others + [span], terms) - cost_of_day(others, terms)

  // With sharing off, that's the cost of the meeting's stretch, less that of those it takes in.
  spec before = group(others, terms)
  claim every joined: Span {
    if not terms.shares_fees
        and joined.contains(span)
        and is_stretch(joined, others + [span], terms) {
      result.units
        == cost(joined, terms).units - total_cents(before.filter(it => joined.contains(it)), terms)
    }
  }

  // So nobody is charged for the rest of the day, or for a gap that's already paid for.
  claim if others.all(other => has_break(other, span, terms)) {
    if terms.shares_fees { result <= cost(span, terms) } else { result == cost(span, terms) }
  }

  claim if before.any(stretch => stretch.contains(span)) { result == 0 }

  // With sharing on, no meeting makes a day cheaper, so canceling one never makes it dearer.
  claim if terms.shares_fees { result >= 0 }

  meetings = others + [span]
  (was, now) = (cost_of_day(others, terms), cost_of_day(meetings, terms))
  extra = now - was
  spec after = group(meetings, terms)
  prove terms.shares_fees or extra.units == total_cents(after, terms) - total_cents(before, terms)
  prove every joined: Span {
    if not terms.shares_fees and joined.contains(span) and is_stretch(joined, meetings, terms) {
      extra.units
        == cost(joined, terms).units - total_cents(before.filter(it => joined.contains(it)), terms)
    }
  } by {
    stretch_lemmas.joining(others, span, joined, before, after, terms)
  }

  proof stretch_lemmas.standing_alone(others, span, before, after, terms)
  proof stretch_lemmas.filling_a_gap(others, span, before, after, terms)
  prove takes_in(after, before) by {
    if after.first_where(it => it.contains(span)) is some(joined) {
      stretch_lemmas.joining(others, span, joined, before, after, terms)
    }
  }

  proof stretch_lemmas.sharing(was.units, before, now.units, after, span, terms)
  extra
}

pub type Effect =
  | stands_alone
  | costs_no_more   // It joins other meetings, and the day costs no more than without it.
  | needs_a_second  // It joins meetings that one interpreter could have worked alone.
  | lengthens       // It joins other meetings, and takes them past the time that's paid for.

// `stretch` is the one that the meeting would be in, and `neighbors` how many others are in that.
pub data Impact { effect: Effect, stretch: Span, needed: Int, neighbors: Int }

pub fn impact(others: [Span], span: Span, terms: Terms) -> Impact {
  claim result.stretch.contains(span) and is_stretch(result.stretch, others + [span], terms)

  stretch = group(others + [span], terms).first_where(it => it.contains(span))
    else panic("every meeting is in a stretch")
  needed = interpreters_needed(stretch, terms)
  joined = group(others, terms).filter(it => stretch.contains(it))
  effect: Effect = if joined.is_empty() {
    :stands_alone
  } else if joined.all(it => interpreters_needed(it, terms) < needed) {
    :needs_a_second
  } else if extra_cost(others, span, terms) <= 0 {
    :costs_no_more
  } else {
    :lengthens
  }

  Impact { effect, stretch, needed, neighbors: others.count(other => stretch.contains(other)) }
}

// How many of the other meetings in `stretch` are covered on this day as it is.
pub fn cover_at_stake(day: Day, others: [Span], stretch: Span, terms: Terms) -> Int {
  covered = day.stretches(terms).filter(it => day.is_covered(it, terms))
  others.count(other => stretch.contains(other) and covered.any(it => it.contains(other)))
}
