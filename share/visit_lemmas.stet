// Facts about visits that the proofs of pay rest on. Nothing here runs.
import ./spans { Span }
import ./terms { Terms }
import ./visits {
  billed_minutes, cents_for, fee, is_enough, is_in_order, is_least, is_pay, Pay, takes_in,
}

proof fn fee_grows(short: Span, long: Span, terms: Terms) {
  require long.contains(short)
  claim 0 <= fee(short, terms).units <= fee(long, terms).units

  prove billed_minutes(short, terms) <= billed_minutes(long, terms)
}

pub proof fn longer_costs_more(visit: Span, terms: Terms) {
  claim every long: Span {
    if long.contains(visit) { fee(visit, terms).units <= fee(long, terms).units }
  } by {
    fee_grows(visit, long, terms)
  }
}

proof fn never_negative(visits: [Span], terms: Terms) {
  claim cents_for(visits, terms) >= 0

  prove every it in visits { fee(it, terms).units >= 0 } by { fee_grows(it, it, terms) }
}

proof fn is_paid_by(visits: List<Span>, bookings: [Span], terms: Terms) {
  require visits.size <= bookings.size, takes_in(visits, bookings)
  claim is_enough(cents_for(visits, terms), bookings, terms) by {
    unfold is_enough(cents_for(visits, terms), bookings, terms) 1
  }
}

pub proof fn nothing_booked(bookings: [Span], terms: Terms) {
  require bookings.is_empty()
  claim is_pay(0, bookings, terms)

  is_paid_by([], bookings, terms)
  prove every visits: List<Span> { cents_for(visits, terms) >= 0 } by {
    never_negative(visits, terms)
  }
}

pub proof fn one_more_visit(earlier: Int, bookings: [Span], first: Int, visit: Span, terms: Terms) {
  require 0 <= first < bookings.size, is_enough(earlier, bookings[..first], terms)
  require every i in first..bookings.size { visit.contains(bookings[i]) }
  claim is_enough(earlier + fee(visit, terms).units, bookings, terms)

  prove every visits: List<Span> {
    if visits.size <= first
        and takes_in(visits, bookings[..first])
        and earlier == cents_for(visits, terms) {
      is_enough(earlier + fee(visit, terms).units, bookings, terms)
    }
  } by {
    prove every i in 0..first { bookings[i] == bookings[..first][i] }
    is_paid_by(visits + [visit], bookings, terms)
  }
}

// Whether it's no more than `earlier` and one visit for all the bookings from `first` on.
pub spec fn beats(cents: Int, earlier: Int, bookings: [Span], first: Int, terms: Terms) -> Bool {
  every visit: Span {
    if every i in 0..bookings.size { i < first or visit.contains(bookings[i]) } {
      cents <= earlier + fee(visit, terms).units
    }
  }
}

pub proof fn none_is_cheaper(cents: Int, bookings: [Span], earlier: [Pay], terms: Terms) {
  require is_in_order(bookings), 0 < bookings.size == earlier.size
  require every i in 0..earlier.size { is_least(earlier[i].fee.units, bookings[..i], terms) }
  require every i in 0..earlier.size { beats(cents, earlier[i].fee.units, bookings, i, terms) }
  claim is_least(cents, bookings, terms)

  prove every visits: List<Span> {
    if takes_in(visits, bookings) { cents <= cents_for(visits, terms) }
  } by {
    // The visit that ends last has all the bookings from some point on, and the rest have the rest.
    if bookings.max_by(it => it.end) is some(latest)
        and visits.find_where(it => it.contains(latest)) is some(at)
        and bookings.find_where(it => it.start >= visits[at].start) is some(first) {
      prove every i in first..bookings.size { visits[at].contains(bookings[i]) }
      prove cents <= earlier[first].fee.units + fee(visits[at], terms).units
      without_one(visits, at, bookings[..first], earlier[first].fee.units, terms)
    }
  }
}

proof fn without_one(visits: List<Span>, at: Int, bookings: [Span], cents: Int, terms: Terms) {
  require 0 <= at < visits.size, takes_in(visits, bookings), is_least(cents, bookings, terms)
  require bookings.all(it => not visits[at].contains(it))
  claim cents + fee(visits[at], terms).units <= cents_for(visits, terms)

  prove takes_in(visits.without(at), bookings)

  costs_at_least(cents, visits.without(at), bookings, terms)
  sum_without(visits, at, it => fee(it, terms).units)
}

proof fn costs_at_least(cents: Int, visits: List<Span>, bookings: [Span], terms: Terms) {
  require is_least(cents, bookings, terms), takes_in(visits, bookings)
  claim cents <= cents_for(visits, terms) by { unfold is_least(cents, bookings, terms) 1 }
}

pub proof fn order_is_ignored(cents: Int, a: [Span], b: [Span], terms: Terms) {
  require is_permutation(a, b)
  claim if is_pay(cents, a, terms) { is_pay(cents, b, terms) }

  prove every visits: List<Span> { takes_in(visits, a) == takes_in(visits, b) }
}

pub proof fn bounds(cents: Int, bookings: [Span], terms: Terms) {
  require is_pay(cents, bookings, terms)
  claim cents <= cents_for(bookings, terms)
  claim every booking in bookings { cents >= fee(booking, terms).units }

  if terms.shares_fees { costs_at_least(cents, bookings, bookings, terms) }
  prove every visits: List<Span> {
    every booking in bookings {
      if takes_in(visits, bookings) { cents_for(visits, terms) >= fee(booking, terms).units }
    }
  } by {
    pays_for_each(visits, booking, terms)
  }

  prove every booking in bookings { cents_for(bookings, terms) >= fee(booking, terms).units } by {
    pays_for_each(bookings, booking, terms)
  }
}

proof fn pays_for_each(visits: [Span], booking: Span, terms: Terms) {
  require visits.any(it => it.contains(booking))
  claim cents_for(visits, terms) >= fee(booking, terms).units

  if visits.find_where(it => it.contains(booking)) is some(at) {
    fee_grows(booking, visits[at], terms)
    never_negative(visits.without(at), terms)
    sum_without(visits, at, it => fee(it, terms).units)
  }
}

// With sharing on, time that's inside `b` or `extra` pays no more than `b` and `extra`'s own fees.
pub proof fn more_time_pays_more(
  less: Int,
  a: [Span],
  more: Int,
  b: [Span],
  extra: [Span],
  terms: Terms,
) {
  require terms.shares_fees, is_pay(less, a, terms), is_pay(more, b, terms), takes_in(b + extra, a)
  require b.size + extra.size <= Size.max_items()
  claim less <= more + cents_for(extra, terms)

  prove every visits: List<Span> {
    if visits.size <= b.size and takes_in(visits, b) {
      less <= cents_for(visits, terms) + cents_for(extra, terms)
    }
  } by {
    prove takes_in(visits + extra, a)
    costs_at_least(less, visits + extra, a, terms)
  }
}
