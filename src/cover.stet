// Which interpreters are booked for what, and when that covers a stretch.
import ../share/spans { Span }
import ../share/stretches { interpreters_needed }
import ../share/terms { Terms }

// Time that an interpreter has agreed to. It isn't tied to a stretch, since those are regrouped
// whenever a meeting or the terms change, and nobody may be taken to have agreed to more.
pub data Booking { interpreter: Text, span: Span }

// The interpreters who each span all of the stretch.
pub fn team(bookings: [Booking], stretch: Span) -> List<Text> {
  claim every booking in bookings {
    if spans_all(booking, stretch) { result.has(booking.interpreter) }
  }

  claim every id in result {
    bookings.any(it => it.interpreter == id and spans_all(it, stretch))
  }

  claim every j in 0..result.size {
    every i in 0..j { result[i] != result[j] }
  }

  var found = List<Text>()
  for booking in bookings {
    if booking.span.contains(stretch) and not found.has(booking.interpreter) {
      found.push(booking.interpreter)
    }
  }

  found
}

pub fn is_covered(bookings: [Booking], stretch: Span, terms: Terms) -> Bool {
  claim result
    == if stretch.end - stretch.start > terms.solo_limit {
      any first in bookings {
        any second in bookings {
          spans_all(first, stretch)
            and spans_all(second, stretch)
            and first.interpreter != second.interpreter
        }
      }
    } else {
      any booking in bookings { spans_all(booking, stretch) }
    }

  team(bookings, stretch).size >= interpreters_needed(stretch, terms)
}

spec fn spans_all(booking: Booking, stretch: Span) -> Bool {
  booking.span.start <= stretch.start and stretch.end <= booking.span.end
}

// Whether the same people span the stretch in both lists.
pub spec fn has_same_team(a: [Booking], b: [Booking], stretch: Span) -> Bool {
  a.all(it => not spans_all(it, stretch) or is_on(b, it.interpreter, stretch))
    and b.all(it => not spans_all(it, stretch) or is_on(a, it.interpreter, stretch))
}

spec fn is_on(bookings: [Booking], interpreter: Str, stretch: Span) -> Bool {
  bookings.any(it => it.interpreter == interpreter and spans_all(it, stretch))
}

pub proof fn same_team_same_cover(a: [Booking], b: [Booking], stretch: Span, terms: Terms) {
  require has_same_team(a, b, stretch)
  claim if is_covered(a, stretch, terms) returns first
      and is_covered(b, stretch, terms) returns second {
    first == second
  }
}

// Gives back any booked time that's no longer in a stretch. If it were kept, a meeting that was
// added there later would look covered, by someone who had been told that they were free.
pub fn trimmed(bookings: [Booking], stretches: [Span]) -> List<Booking> {
  claim every piece in result {
    bookings.any(booking => booking.includes(piece))
      and stretches.any(stretch => stretch.contains(piece.span))
  }

  claim every piece in result { is_piece(piece, bookings, stretches) }

  // Nobody loses time that's still needed.
  claim every booking in bookings {
    every stretch in stretches {
      if booking.span.shared_with(stretch) is some(span) {
        result.has(Booking { interpreter: booking.interpreter, span })
      }
    }
  }

  // So this neither gives a stretch its cover, nor takes that away.
  claim every stretch in stretches { has_same_team(result, bookings, stretch) }

  var pieces = List<Booking>()
  for booking in bookings {
    for stretch in stretches {
      if booking.span.shared_with(stretch) is some(span) {
        pieces.push(Booking { interpreter: booking.interpreter, span })
      }
    }
  }

  pieces
}

// Whether it's all that one of the bookings has of one of the stretches.
pub spec fn is_piece(piece: Booking, bookings: [Booking], stretches: [Span]) -> Bool {
  any booking in bookings {
    any stretch in stretches {
      piece.interpreter == booking.interpreter and booking.span.shared_with(stretch) == piece.span
    }
  }
}

pub fn Booking.includes(self, other: Booking) -> Bool {
  @interpreter == other.interpreter and @span.contains(other.span)
}

// Whether this is that interpreter's, and is for any of that time.
pub fn Booking.is_for(self, interpreter: Str, span: Span) -> Bool {
  @interpreter == interpreter and @span.overlaps(span)
}
