// Which interpreters are booked for what, and when that covers a stretch.
import ../share/spans { Span }
import ../share/stretches { interpreters_needed }
import ../share/terms { Money, Terms }
import ../share/visit_lemmas
import ../share/visits

// Time that an interpreter has agreed to. It isn't tied to a stretch, since those are regrouped
// whenever a meeting or the terms change, and nobody may be taken to have agreed to more.
pub data Booking {
  interpreter: Text,
  span: Span,
  is_remote_only: Bool = false,  // The stretch was all remote when they claimed it.
  has_left: Bool = false,        // They left its stretch partway, and `span` had passed by then.
}

// Whether it counts toward a stretch's cover. `is_remote` says that none of that is on site.
pub fn Booking.counts(self, stretch: Span, is_remote: Bool) -> Bool {
  claim result == (spans_all(self, stretch) and if @is_remote_only { is_remote })

  @span.contains(stretch) and (is_remote or not @is_remote_only)
}

// The interpreters who count toward the stretch's cover.
pub fn team(bookings: [Booking], stretch: Span, is_remote: Bool) -> List<Text> {
  claim every booking in bookings {
    if booking.counts(stretch, is_remote) { result.has(booking.interpreter) }
  }

  claim every id in result {
    bookings.any(it => it.interpreter == id and it.counts(stretch, is_remote))
  }

  claim every j in 0..result.size {
    every i in 0..j { result[i] != result[j] }
  }

  var found = List<Text>()
  for booking in bookings {
    if booking.counts(stretch, is_remote) and not found.has(booking.interpreter) {
      found.push(booking.interpreter)
    }
  }

  found
}

pub fn is_covered(bookings: [Booking], stretch: Span, is_remote: Bool, terms: Terms) -> Bool {
  claim result
    == if stretch.end - stretch.start > terms.solo_limit {
      any first in bookings {
        any second in bookings {
          first.counts(stretch, is_remote)
            and second.counts(stretch, is_remote)
            and first.interpreter != second.interpreter
        }
      }
    } else {
      any booking in bookings { booking.counts(stretch, is_remote) }
    }

  team(bookings, stretch, is_remote).size >= interpreters_needed(stretch, terms)
}

spec fn spans_all(booking: Booking, stretch: Span) -> Bool {
  booking.span.start <= stretch.start and stretch.end <= booking.span.end
}

// Whether the same people span the stretch in both lists, for the same venues.
pub spec fn has_same_team(a: [Booking], b: [Booking], stretch: Span) -> Bool {
  a.all(it => not spans_all(it, stretch) or is_on(b, it, stretch))
    and b.all(it => not spans_all(it, stretch) or is_on(a, it, stretch))
}

spec fn is_on(bookings: [Booking], other: Booking, stretch: Span) -> Bool {
  bookings.any(it => {
    it.interpreter == other.interpreter
      and it.is_remote_only == other.is_remote_only
      and spans_all(it, stretch)
  })
}

pub proof fn same_team_same_cover(
  a: [Booking],
  b: [Booking],
  stretch: Span,
  is_remote: Bool,
  terms: Terms,
) {
  require has_same_team(a, b, stretch)
  claim if is_covered(a, stretch, is_remote, terms) returns first
      and is_covered(b, stretch, is_remote, terms) returns second {
    first == second
  }
}

// Gives back any booked time that's no longer in a stretch. If it were kept, a meeting that was
// added there later would look covered, by someone who had been told that they were free.
pub fn trimmed(bookings: [Booking], stretches: [Span]) -> List<Booking> {
  claim every piece in result {
    bookings.any(booking => booking.includes(piece))
      and stretches.any(stretch => stretch.contains(piece.span))
  }

  claim every piece in result { is_piece(piece, bookings, stretches) }

  // Nobody loses time that's still needed.
  claim every booking in bookings {
    every stretch in stretches {
      if booking.span.shared_with(stretch) is some(span) { result.has(Booking { ..booking, span }) }
    }
  }

  // So this neither gives a stretch its cover, nor takes that away.
  claim every stretch in stretches { has_same_team(result, bookings, stretch) }

  // Bookings that already fit stay as they are.
  spec all_fit = fit(bookings, stretches)
  claim if all_fit { identical(result, bookings) }

  var pieces = List<Booking>()
  for done, booking in bookings {
    invariant if all_fit { identical(pieces, bookings[..done]) }

    for tried, stretch in stretches {
      invariant if all_fit {
        is_added = stretches[..tried].any(it => it.contains(booking.span))
        identical(pieces, bookings[..done + if is_added { 1 } else { 0 }])
      }

      if booking.span.shared_with(stretch) is some(span) {
        pieces.push(Booking { ..booking, span })
      }
    }
  }

  pieces
}

// Whether the stretches are apart and in order, and each booking is inside one. It overlaps with
// day_rules.is_fitted, but has to be opaque, or the proofs of the store's rules get lost inside it.
pub spec fn fit(bookings: [Booking], stretches: [Span]) -> Bool {
  opaque
  bookings.all(booking => stretches.any(it => it.contains(booking.span)))
    and every j in 0..stretches.size {
      every i in 0..j { stretches[i].end <= stretches[j].start }
    }
}

// Whether it's all that one of the bookings has of one of the stretches.
pub spec fn is_piece(piece: Booking, bookings: [Booking], stretches: [Span]) -> Bool {
  any booking in bookings {
    any stretch in stretches {
      booking.includes(piece) and booking.span.shared_with(stretch) == piece.span
    }
  }
}

pub fn booked_by(bookings: [Booking], interpreter: Str) -> List<Span> {
  claim every booking in bookings {
    booking.interpreter != interpreter or result.has(booking.span)
  }

  claim every span in result {
    bookings.any(it => it.interpreter == interpreter and it.span == span)
  }

  bookings.filter(booking => booking.interpreter == interpreter).map(booking => booking.span)
}

// How much more that interpreter is paid for a day that has the bookings `after`.
pub fn pay_rise(before: [Booking], after: [Booking], interpreter: Str, terms: Terms) -> Money {
  claim result
    == visits.pay(booked_by(after, interpreter), terms)
      - visits.pay(booked_by(before, interpreter), terms)
  claim if terms.shares_fees and keeps_all_time(before, after) { result >= 0 }

  (had, has) = (booked_by(before, interpreter), booked_by(after, interpreter))
  (old_pay, new_pay) = (visits.pay(had, terms), visits.pay(has, terms))
  prove if terms.shares_fees and keeps_all_time(before, after) { old_pay <= new_pay } by {
    prove visits.takes_in(has, had)
    visit_lemmas.more_time_pays_more(old_pay.units, had, new_pay.units, has, [], terms)
  }

  new_pay - old_pay
}

pub spec fn keeps_all_time(before: [Booking], after: [Booking]) -> Bool {
  before.all(booking => after.any(it => it.has_time_of(booking)))
}

// Whether whoever agreed to this has agreed to that too.
pub fn Booking.includes(self, other: Booking) -> Bool {
  @has_time_of(other)
    and @is_remote_only == other.is_remote_only
    and (other.has_left or not @has_left)
}

pub fn Booking.has_time_of(self, other: Booking) -> Bool {
  @interpreter == other.interpreter and @span.contains(other.span)
}

// Whether this is that interpreter's, and is for any of that time.
pub fn Booking.is_for(self, interpreter: Str, span: Span) -> Bool {
  @interpreter == interpreter and @span.overlaps(span)
}
