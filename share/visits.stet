// What one interpreter is paid for a day's bookings. With sharing on, several in a row can be one
// visit, which is paid like a booking from its first start to its last end.
import ./spans { Span }
import ./stretches { billed_minutes, fee }
import ./terms { Money, Terms }

pub data Pay { fee: Money, billed_minutes: Int }

pub fn Pay.of(visit: Span, terms: Terms) -> Pay {
  Pay { fee: fee(visit, terms), billed_minutes: billed_minutes(visit, terms) }
}

fn Pay.plus(self, other: Pay) -> Pay {
  Pay { fee: @fee + other.fee, billed_minutes: @billed_minutes + other.billed_minutes }
}

fn Pay.is_less_than(self, other: Pay) -> Bool {
  @fee < other.fee or (@fee == other.fee and @billed_minutes < other.billed_minutes)
}

// The bookings may come in any order.
pub fn pay(bookings: [Span], terms: Terms) -> Money {
  if not terms.shares_fees { return bookings.sum(booking => fee(booking, terms)) }
  running_pay(bookings.sorted_by(booking => booking.start), terms)[bookings.size].fee
}

// What the booking at `span` adds to the pay for the earlier ones.
pub data Charge { span: Span, fee: Money, billed_minutes: Int, shares_a_fee: Bool }

// Divides the pay among the bookings, from the earliest to the latest.
pub fn charges(bookings: [Span], terms: Terms) -> List<Charge> {
  in_order = bookings.sorted_by(booking => booking.start)
  totals = running_pay(in_order, terms)
  var found = List<Charge>()
  for i, span in in_order {
    added = totals[i + 1].fee - totals[i].fee
    found.push(Charge {
      span,
      fee: added,
      billed_minutes: totals[i + 1].billed_minutes - totals[i].billed_minutes,
      shares_a_fee: added < fee(span, terms),
    })
  }

  found
}

// The pay for none of the bookings, for the first, for the first two, and so on.
fn running_pay(in_order: [Span], terms: Terms) -> List<Pay> {
  var totals: List<Pay> = [Pay { fee: 0, billed_minutes: 0 }]
  for last, booking in in_order {
    total = if terms.shares_fees {
      cheapest(in_order[..last + 1], totals, terms)
    } else {
      totals[last].plus(Pay.of(booking, terms))
    }

    totals.push(total)
  }

  totals
}

// Tries each booking as the start of the last visit. `earlier` has the pay for those before each.
fn cheapest(in_order: [Span], earlier: [Pay], terms: Terms) -> Pay {
  last = in_order.size - 1
  var visit = in_order[last], best = earlier[last].plus(Pay.of(visit, terms))
  for first in reverse 0..last {
    visit = Span { start: in_order[first].start, end: max(visit.end, in_order[first].end) }
    total = earlier[first].plus(Pay.of(visit, terms))
    if total.is_less_than(best) { best = total }
  }

  best
}
