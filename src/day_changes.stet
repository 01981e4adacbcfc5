// Saves a day, and tells whoever that affects. Every mutation changes the calendar through this.
import time { Date }
import server/backend { Tx }
import ../share/news { News, Occasion }
import ../share/spans { Span }
import ../share/terms { Terms }
import ./cover
import ./cover { Booking }
import ./day { Day }
import ./state { State }
import ./updates

// A day, with the stretches that its terms give it.
data Grouped { day: Day, stretches: List<Span>, covered: List<Span> }

fn Grouped.new(day: Day, terms: Terms) -> Grouped {
  stretches = day.stretches(terms)
  Grouped {
    day,
    covered: stretches.filter(it => cover.is_covered(day.bookings, it, terms)),
    stretches,
  }
}

// Pass `old_terms` if this change has replaced the day's terms.
pub fn save(edit db: State, edit tx: Tx, date: Date, day: Day, old_terms: Terms? = none) {
  terms = db.terms_on(date)
  before = Grouped(db.day(date), old_terms else terms)
  db.put_day(date, day)
  after = Grouped(db.day(date), terms)

  for booking in before.day.bookings {
    if news_of_booking(date, booking, before, after) is some(news) {
      updates.tell(edit db, edit tx, booking.interpreter, news)
    }
  }

  for span in after.stretches {
    if has_lost_cover(span, before, after) {
      updates.tell_owner(edit db, edit tx, :cover_lost(Occasion { date, span }))
    }
  }
}

fn news_of_booking(date: Date, booking: Booking, before: Grouped, after: Grouped) -> News? {
  was = Occasion { date, span: booking.span }
  left =
    after.day.bookings.filter(it => it.is_for(booking.interpreter, booking.span)).map(it => it.span)
  stretches = after.stretches.filter(stretch => stretch.overlaps(booking.span))
  if stretches.is_empty() { return :booking_canceled(was) }
  if left.is_empty() { return :booking_released(was) }

  for stretch in stretches {
    if not booking.span.contains(stretch) and not before.stretches.has(stretch) {
      return :booking_outgrown(was, stretch)
    }
  }

  if left != [booking.span] { return :booking_shortened(was, left) }
  is_altered = before.day.meetings_in(booking.span) != after.day.meetings_in(booking.span)
  if is_altered { :booking_altered(was) } else { none }
}

fn has_lost_cover(stretch: Span, before: Grouped, after: Grouped) -> Bool {
  not after.covered.has(stretch) and before.covered.any(it => it.overlaps(stretch))
}
