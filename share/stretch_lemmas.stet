// Facts about stretches that the proofs of what a day and a meeting cost rest on. Nothing here
// runs.
import ./spans { Span }
import ./stretches {
  are_the_stretches, beyond_solo_limit, cost, has_break, is_cost, is_stretch, is_unbroken,
  total_cents,
}
import ./terms { Terms }
import ./visit_lemmas
import ./visits { cents_for, is_pay, takes_in }

// If no meeting straddles or adjoins a span, then no stretch does.
proof fn is_inside_or_apart(stretch: Span, span: Span, meetings: [Span], terms: Terms) {
  require is_unbroken(stretch, meetings, terms)
  require meetings.all(meeting => span.contains(meeting) or has_break(span, meeting, terms))
  claim span.contains(stretch) or has_break(span, stretch, terms)

  // Any other stretch would have one of these minutes, and no meeting is near enough to them.
  prove every minute in [span.start - 1, span.end + terms.sufficient_break - 1] {
    not (stretch.start <= minute < stretch.end)
  }
}

pub proof fn none_is_missing(found: [Span], meetings: [Span], terms: Terms) {
  require every meeting in meetings { found.any(stretch => stretch.contains(meeting)) }
  require every j in 0..found.size {
    every i in 0..j { found[i].end + terms.sufficient_break <= found[j].start }
  }

  require every stretch in found { is_unbroken(stretch, meetings, terms) }
  claim are_the_stretches(found, meetings, terms)

  prove every span in found { is_stretch(span, meetings, terms) }
  prove every span: Span {
    if is_stretch(span, meetings, terms) { found.has(span) }
  } by {
    if found.first_where(it => it.overlaps(span)) is some(other) {
      is_inside_or_apart(span, other, meetings, terms)
      is_inside_or_apart(other, span, meetings, terms)
    }
  }
}

pub proof fn order_is_ignored(a: [Span], b: [Span], meetings: [Span], terms: Terms) {
  require are_the_stretches(a, meetings, terms), are_the_stretches(b, meetings, terms)
  claim total_cents(a, terms) == total_cents(b, terms)

  prove is_permutation(a, b)
}

// One more meeting replaces the stretches inside `joined` with that one, and leaves the rest alone.
pub proof fn joining(
  others: [Span],
  span: Span,
  joined: Span,
  before: [Span],
  after: [Span],
  terms: Terms,
) {
  require are_the_stretches(before, others, terms), are_the_stretches(after, others + [span], terms)
  require joined.contains(span), is_stretch(joined, others + [span], terms)
  claim total_cents(after, terms) - total_cents(before, terms)
    == cost(joined, terms).units - total_cents(before.filter(it => joined.contains(it)), terms)
  claim takes_in(after, before) and takes_in(before + [joined], after)

  meetings = others + [span]
  prove every it: Span {
    if is_stretch(it, others, terms) and not joined.contains(it) { is_stretch(it, meetings, terms) }
  } by {
    is_inside_or_apart(it, joined, others, terms)
  }

  prove every it: Span {
    if is_stretch(it, meetings, terms) and it != joined {
      is_stretch(it, others, terms) and not joined.contains(it)
    }
  } by {
    is_inside_or_apart(it, joined, meetings, terms)
    is_inside_or_apart(joined, it, meetings, terms)
  }

  order_is_ignored(after, before.filter(it => not joined.contains(it)) + [joined], meetings, terms)
  filter_sum(before, it => joined.contains(it), it => cost(it, terms).units)
}

pub proof fn standing_alone(
  others: [Span],
  span: Span,
  before: [Span],
  after: [Span],
  terms: Terms,
) {
  require are_the_stretches(before, others, terms), are_the_stretches(after, others + [span], terms)
  claim if others.all(other => has_break(other, span, terms)) {
    total_cents(after, terms) == total_cents(before, terms) + cost(span, terms).units
      and takes_in(before + [span], after)
  }

  if others.all(other => has_break(other, span, terms)) {
    prove before.filter(it => span.contains(it)).is_empty()
    joining(others, span, span, before, after, terms)
  }
}

pub proof fn filling_a_gap(
  others: [Span],
  span: Span,
  before: [Span],
  after: [Span],
  terms: Terms,
) {
  require are_the_stretches(before, others, terms), are_the_stretches(after, others + [span], terms)
  claim if before.any(it => it.contains(span)) {
    total_cents(after, terms) == total_cents(before, terms) and takes_in(before, after)
  }

  if before.first_where(it => it.contains(span)) is some(joined) {
    prove is_stretch(joined, others, terms)
    prove every it in before {
      if joined.contains(it) { it == joined }
    } by {
      is_inside_or_apart(joined, it, others, terms)
    }

    prove is_permutation(before.filter(it => joined.contains(it)), [joined])
    joining(others, span, joined, before, after, terms)
  }
}

proof fn seat_by_seat(stretches: [Span], terms: Terms) {
  claim total_cents(stretches, terms)
    == cents_for(stretches, terms) + cents_for(beyond_solo_limit(stretches, terms), terms)

  if stretches.size > 0 { seat_by_seat(stretches[..stretches.size - 1], terms) }
}

pub proof fn two_seats(first: Int, second: Int, stretches: [Span], terms: Terms) {
  require is_pay(first, stretches, terms),
    is_pay(second, beyond_solo_limit(stretches, terms), terms)
  require first <= Int.max_value() and first >= Int.min_value()
  claim is_cost(first + second, stretches, terms)
  claim total_cents(stretches, terms)
    == cents_for(stretches, terms) + cents_for(beyond_solo_limit(stretches, terms), terms)

  seat_by_seat(stretches, terms)
}

// With sharing on, time that's inside `b` or `extra` costs no more than `b` and `extra` alone.
proof fn more_time_costs_more(
  less: Int,
  a: [Span],
  more: Int,
  b: [Span],
  extra: [Span],
  terms: Terms,
) {
  require terms.shares_fees,
    is_cost(less, a, terms),
    is_cost(more, b, terms),
    takes_in(b + extra, a)
  require b.size + extra.size <= Size.max_items()
  claim less <= more + total_cents(extra, terms)

  (pairs_a, pairs_b, pairs_extra) =
    (beyond_solo_limit(a, terms), beyond_solo_limit(b, terms), beyond_solo_limit(extra, terms))
  prove takes_in(pairs_b + pairs_extra, pairs_a)
  seat_by_seat(extra, terms)
  prove every first_a: Int {
    every first_b: Int {
      if is_pay(first_a, a, terms)
          and is_pay(less - first_a, pairs_a, terms)
          and is_pay(first_b, b, terms)
          and is_pay(more - first_b, pairs_b, terms) {
        less <= more + total_cents(extra, terms)
      }
    }
  } by {
    visit_lemmas.more_time_pays_more(first_a, a, first_b, b, extra, terms)
    visit_lemmas.more_time_pays_more(
      less - first_a,
      pairs_a,
      more - first_b,
      pairs_b,
      pairs_extra,
      terms,
    )
  }
}

// What one more meeting does to a day's cost with sharing on.
pub proof fn sharing(was: Int, before: [Span], now: Int, after: [Span], span: Span, terms: Terms) {
  require is_cost(was, before, terms), is_cost(now, after, terms), takes_in(after, before)
  require before.size < Size.max_items(), after.size <= Size.max_items()
  claim if terms.shares_fees {
    was <= now
      and (if takes_in(before + [span], after) { now <= was + cost(span, terms).units })
      and if takes_in(before, after) { now == was }
  }

  if terms.shares_fees {
    more_time_costs_more(was, before, now, after, [], terms)
    if takes_in(before + [span], after) {
      more_time_costs_more(now, after, was, before, [span], terms)
    }

    if takes_in(before, after) { more_time_costs_more(now, after, was, before, [], terms) }
  }
}
