// What a change may do to one day. `State.rules` applies these to each day that has changed, and no
// mutation calls them, so a slip in a mutation isn't repeated here.
import ../share/terms { Terms }
import ./cover { Booking }
import ./day { Day }

pub fn keeps_others_meetings(before: Day, after: Day, user_id: Str) -> Bool {
  before.meetings.all(meeting => meeting.organizer() == user_id or after.meetings.has(meeting))
    and after.meetings.all(
      meeting => meeting.organizer() == user_id or before.meetings.has(meeting)
    )
}

pub fn adds_no_clash(before: Day, after: Day) -> Bool {
  after.meetings.all(meeting => {
    before.meetings.has(meeting)
      or after.meetings.all(other => other == meeting or not other.span.overlaps(meeting.span))
  })
}

pub fn books_nobody_else(before: Day, after: Day, user_id: Str) -> Bool {
  after.bookings.all(booking => booking.interpreter == user_id or was_agreed(before, booking))
}

pub fn books_nobody(before: Day, after: Day) -> Bool {
  after.bookings.all(booking => was_agreed(before, booking))
}

fn was_agreed(before: Day, booking: Booking) -> Bool {
  before.bookings.any(agreed => agreed.includes(booking))
}

pub fn keeps_others_bookings(before: Day, after: Day, terms: Terms, user_id: Str) -> Bool {
  before.bookings.all(booking => booking.interpreter == user_id or is_kept(booking, after, terms))
}

// A change to a meeting may take time from a booking, but only if no stretch has that time any
// more.
pub fn is_kept(booking: Booking, after: Day, terms: Terms) -> Bool {
  after.stretches(terms).all(stretch => match booking.span.shared_with(stretch) {
    some(span) => after.bookings.any(it => it.includes(Booking { ..booking, span }))
    none => true
  })
}
