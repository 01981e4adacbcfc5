// The steps from a claim, or from ending someone's bookings, to the store's rules. Nothing here
// runs.
//
// Those rules are about a day as it's saved, with its bookings fitted to its stretches, while the
// code changes the day before that. These lemmas carry what it knows across the save.
import time { Date }
import ../share/spans { Span }
import ../share/terms { Terms }
import ../share/wall_time { WallTime }
import ./cover
import ./cover { Booking }
import ./day { Day }
import ./day_rules

// Claims

// Whether it's one of that day's stretches, is neither covered nor over, and isn't too late for
// them.
pub spec fn is_open(
  day: Day,
  terms: Terms,
  interpreter: Str,
  now: WallTime,
  date: Date,
  span: Span,
) -> Bool {
  day.stretches(terms).has(span)
    and not day.is_covered(span, terms)
    and not now.has_reached(date, span.end)
    and day_rules.may_join(day, interpreter, span, date, now)
}

// If all that's new on a day is this interpreter's open stretches, it keeps the rules about claims.
pub proof fn only_open_are_booked(
  earlier: Day,
  saved: Day,
  interpreter: Str,
  spans: [Span],
  terms: Terms,
  date: Date,
  now: WallTime,
) {
  require identical(saved.meetings, earlier.meetings)
  require spans.all(span => is_open(earlier, terms, interpreter, now, date, span))
  require every piece in saved.bookings {
    earlier.bookings.any(agreed => agreed.includes(piece))
      or (spans.has(piece.span)
        and piece.interpreter == interpreter
        and piece.is_remote_only == earlier.is_remote(piece.span))
  }

  claim day_rules.books_only_open_stretches(earlier, saved, terms, date, now)
  claim day_rules.books_no_latecomer(earlier, saved, date, now)
  claim day_rules.books_the_venue_claimed(earlier, saved)
  claim day_rules.books_nobody_else(earlier, saved, interpreter)

  prove identical(saved.stretches(terms), earlier.stretches(terms))
}

// A save that keeps the claimed bookings also keeps the earlier ones, whose time those take in.
pub proof fn time_is_kept(earlier: Day, claimed: Day, saved: Day, terms: Terms) {
  require cover.keeps_all_time(earlier.bookings, claimed.bookings)
  require day_rules.keeps_all_bookings(claimed, saved, terms)
  claim day_rules.keeps_all_bookings(earlier, saved, terms)
}

// Leaving

// Whether `ended` has all the booked time that has passed, and has marked whoever left a stretch.
pub spec fn is_proper_leaving(
  before: Day,
  ended: Day,
  terms: Terms,
  date: Date,
  now: WallTime,
) -> Bool {
  every booking in before.bookings {
    (if now.passed(date, booking.span) is some(span) {
      ended.bookings.any(it => it.has_time_of(Booking { ..booking, span }))
    })
      and (ended.bookings.any(it => it.has_time_of(booking))
        or every stretch in before.stretches(terms) {
          if stretch.contains(booking.span) and now.has_reached(date, stretch.start) {
            ended.bookings.all(it => not it.is_for(booking.interpreter, stretch) or it.has_left)
          }
        })
  }
}

// Both of those still hold once the bookings have been fitted to their stretches, which gives
// `after`.
pub proof fn leaving_is_saved(
  before: Day,
  ended: Day,
  after: Day,
  terms: Terms,
  date: Date,
  now: WallTime,
) {
  require is_proper_leaving(before, ended, terms, date, now)
    and identical(after.meetings, before.meetings)
  require day_rules.books_nobody(ended, after) and day_rules.keeps_all_bookings(ended, after, terms)
  claim day_rules.keeps_passed_time(before, after, terms, date, now)
  claim day_rules.marks_leavers(before, after, terms, date, now)

  prove identical(after.stretches(terms), before.stretches(terms))
  prove every part: Booking {
    if ended.bookings.any(it => it.has_time_of(part)) { day_rules.is_kept(part, after, terms) }
  }
}
