// What one interpreter is paid for a day's bookings. They're paid by the visit, from its first
// start to its last end. With sharing off each booking is a visit, and with it on, several in a row
// can be.
import ./spans { Span }
import ./terms { Money, Terms }
import ./visit_lemmas

// The time that a visit is paid for.
pub fn billed_minutes(visit: Span, terms: Terms) -> Int {
  // An interpreter is paid for all of the visit, and for at least the minimum period.
  claim result >= visit.end - visit.start and result >= terms.minimum_period

  // Nobody pays for more than the minimum, or beyond that, for more whole steps than it takes.
  claim if visit.end - visit.start <= terms.minimum_period {
    result == terms.minimum_period
  } else {
    result % terms.billing_step == 0 and result - terms.billing_step < visit.end - visit.start
  }

  if visit.minutes() <= terms.minimum_period { return terms.minimum_period }
  visit.minutes().ceil_div(terms.billing_step) * terms.billing_step
}

// What one interpreter charges for a visit.
pub fn fee(visit: Span, terms: Terms) -> Money {
  // That's the hourly rate for the billed time, to the nearest cent.
  claim -30 < result.units * 60 - terms.hourly_rate.units * billed_minutes(visit, terms) <= 30

  Money.units((terms.hourly_rate.units * billed_minutes(visit, terms) + 30) / 60)
}

pub data Pay { fee: Money, billed_minutes: Int }

pub fn Pay.of(visit: Span, terms: Terms) -> Pay {
  Pay { fee: fee(visit, terms), billed_minutes: billed_minutes(visit, terms) }
}

fn Pay.plus(self, other: Pay) -> Pay {
  Pay { fee: @fee + other.fee, billed_minutes: @billed_minutes + other.billed_minutes }
}

fn Pay.is_less_than(self, other: Pay) -> Bool {
  @fee < other.fee or (@fee == other.fee and @billed_minutes < other.billed_minutes)
}

// The bookings may come in any order.
pub fn pay(bookings: [Span], terms: Terms) -> Money {
  claim is_pay(result.units, bookings, terms)

  // Sharing never costs more, and never pays less than any one of the bookings would alone.
  claim result.units <= cents_for(bookings, terms)
  claim every booking in bookings { result >= fee(booking, terms) }

  total = if terms.shares_fees {
    running_pay(by_start(bookings), terms)[bookings.size].fee
  } else {
    bookings.sum(booking => fee(booking, terms))
  }

  proof visit_lemmas.order_is_ignored(total.units, by_start(bookings), bookings, terms)
  proof visit_lemmas.bounds(total.units, bookings, terms)
  total
}

// What pay is, with no word of how to find it.
pub spec fn is_pay(cents: Int, bookings: [Span], terms: Terms) -> Bool {
  if terms.shares_fees {
    is_enough(cents, bookings, terms) and is_least(cents, bookings, terms)
  } else {
    cents == cents_for(bookings, terms)
  }
}

// Whether it's the fees of some visits that take in all of the booked time.
pub spec fn is_enough(cents: Int, bookings: [Span], terms: Terms) -> Bool {
  opaque
  any visits: List<Span> {
    visits.size <= bookings.size
      and takes_in(visits, bookings)
      and cents == cents_for(visits, terms)
  }
}

// Whether no such visits cost less. Every split of the bookings is one of those that this tries.
pub spec fn is_least(cents: Int, bookings: [Span], terms: Terms) -> Bool {
  opaque
  every visits: List<Span> {
    if takes_in(visits, bookings) { cents <= cents_for(visits, terms) }
  }
}

pub spec fn takes_in(visits: [Span], bookings: [Span]) -> Bool {
  bookings.all(booking => visits.any(visit => visit.contains(booking)))
}

pub spec fn cents_for(visits: [Span], terms: Terms) -> Int {
  visits.sum(it => fee(it, terms).units)
}

pub spec fn is_in_order(bookings: [Span]) -> Bool {
  every j in 0..bookings.size {
    every i in 0..j { bookings[i].start <= bookings[j].start }
  }
}

// What the booking at `span` adds to the pay for the earlier ones.
pub data Charge { span: Span, fee: Money, billed_minutes: Int, shares_a_fee: Bool }

// Divides the pay among the bookings, from the earliest to the latest.
pub fn charges(bookings: [Span], terms: Terms) -> List<Charge> {
  // The fees up to each booking are the pay for just those, and all of them are the day's pay.
  spec sorted = by_start(bookings)
  claim result.size == sorted.size and every i in 0..result.size { result[i].span == sorted[i] }
  claim every count in 0..=result.size {
    is_pay(result[..count].sum(it => it.fee.units), sorted[..count], terms)
  }

  claim is_pay(result.sum(it => it.fee.units), bookings, terms)

  in_order = by_start(bookings)
  totals = running_pay(in_order, terms)
  var found = List<Charge>()
  for i, span in in_order {
    invariant found.size == i and every k in 0..i { found[k].span == in_order[k] }
    invariant every count in 0..=i {
      found[..count].sum(it => it.fee.units) == totals[count].fee.units
    }

    added = totals[i + 1].fee - totals[i].fee
    found.push(Charge {
      span,
      fee: added,
      billed_minutes: totals[i + 1].billed_minutes - totals[i].billed_minutes,
      shares_a_fee: added < fee(span, terms),
    })
  }

  proof visit_lemmas.order_is_ignored(totals[in_order.size].fee.units, in_order, bookings, terms)
  found
}

fn by_start(bookings: [Span]) -> List<Span> {
  claim is_in_order(result) and is_permutation(result, bookings)

  bookings.sorted_by(booking => booking.start)
}

// The pay for none of the bookings, for the first, for the first two, and so on.
fn running_pay(in_order: [Span], terms: Terms) -> List<Pay> {
  proved require is_in_order(in_order)
  claim result.size == in_order.size + 1 and result[0].fee == 0
  claim every count in 0..result.size { is_pay(result[count].fee.units, in_order[..count], terms) }

  proof visit_lemmas.nothing_booked(in_order[..0], terms)
  var totals: List<Pay> = [Pay { fee: 0, billed_minutes: 0 }]
  for last, booking in in_order {
    invariant totals.size == last + 1 and totals[0].fee == 0
    invariant every count in 0..=last { is_pay(totals[count].fee.units, in_order[..count], terms) }

    total = if terms.shares_fees {
      cheapest(in_order[..last + 1], totals, terms)
    } else {
      totals[last].plus(Pay.of(booking, terms))
    }

    prove is_pay(total.fee.units, in_order[..last + 1], terms)
    totals.push(total)
  }

  totals
}

// Tries each booking as the start of the last visit. `earlier` has the pay for those before each.
fn cheapest(in_order: [Span], earlier: [Pay], terms: Terms) -> Pay {
  proved require terms.shares_fees and is_in_order(in_order) and 0 < in_order.size == earlier.size
  proved require every count in 0..earlier.size {
    is_pay(earlier[count].fee.units, in_order[..count], terms)
  }

  claim is_pay(result.fee.units, in_order, terms)

  last = in_order.size - 1
  var visit = in_order[last], best = earlier[last].plus(Pay.of(visit, terms))
  proof visit_lemmas.one_more_visit(earlier[last].fee.units, in_order, last, visit, terms)
  proof visit_lemmas.longer_costs_more(visit, terms)
  for first in reverse 0..last {
    invariant visit.start == in_order[first].start
      and every i in first..=last { visit.contains(in_order[i]) }
    invariant any i in first..=last { visit.end == in_order[i].end }
    invariant is_enough(best.fee.units, in_order, terms)
    invariant every i in first..=last {
      visit_lemmas.beats(best.fee.units, earlier[i].fee.units, in_order, i, terms)
    }

    visit = Span { start: in_order[first].start, end: max(visit.end, in_order[first].end) }
    total = earlier[first].plus(Pay.of(visit, terms))
    proof visit_lemmas.one_more_visit(earlier[first].fee.units, in_order, first, visit, terms)
    proof visit_lemmas.longer_costs_more(visit, terms)
    prove visit_lemmas.beats(total.fee.units, earlier[first].fee.units, in_order, first, terms)
    if total.is_less_than(best) { best = total }
  }

  proof visit_lemmas.none_is_cheaper(best.fee.units, in_order, earlier, terms)
  best
}
