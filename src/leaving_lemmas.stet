// The steps from ending someone's bookings to the store's rules about leaving. Nothing here runs.
//
// Those rules are about the day as it's saved, with its bookings fitted to its stretches.
// `after_leaving` returns the day before it has been fitted, so it claims `is_proper_leaving`.
import time { Date }
import ../share/terms { Terms }
import ../share/wall_time { WallTime }
import ./cover { Booking }
import ./day { Day }
import ./day_rules { books_nobody, is_kept, keeps_all_bookings, keeps_passed_time, marks_leavers }

// Whether `ended` has all the booked time that has passed, and has marked whoever left a stretch.
pub spec fn is_proper_leaving(
  before: Day,
  ended: Day,
  terms: Terms,
  date: Date,
  now: WallTime,
) -> Bool {
  every booking in before.bookings {
    (if now.passed(date, booking.span) is some(span) {
      ended.bookings.any(it => it.has_time_of(Booking { ..booking, span }))
    })
      and (ended.bookings.any(it => it.has_time_of(booking))
        or every stretch in before.stretches(terms) {
          if stretch.contains(booking.span) and now.has_reached(date, stretch.start) {
            ended.bookings.all(it => not it.is_for(booking.interpreter, stretch) or it.has_left)
          }
        })
  }
}

// Both of those still hold once the bookings have been fitted to their stretches, which gives
// `after`.
pub proof fn leaving_is_saved(
  before: Day,
  ended: Day,
  after: Day,
  terms: Terms,
  date: Date,
  now: WallTime,
) {
  require is_proper_leaving(before, ended, terms, date, now)
    and identical(after.meetings, before.meetings)
  require books_nobody(ended, after) and keeps_all_bookings(ended, after, terms)
  claim keeps_passed_time(before, after, terms, date, now)
  claim marks_leavers(before, after, terms, date, now)

  prove identical(after.stretches(terms), before.stretches(terms))
  prove every part: Booking {
    if ended.bookings.any(it => it.has_time_of(part)) { is_kept(part, after, terms) }
  }
}
