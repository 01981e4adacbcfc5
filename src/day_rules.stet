// What a change may do to one day. store_rules.stet applies these to each day that has changed, and
// claims use them too. No mutation runs them, so a slip in one isn't repeated here.
import time { Date }
import ../share/spans { Span }
import ../share/terms { Terms }
import ../share/wall_time { WallTime }
import ./cover
import ./cover { Booking }
import ./day { Day, Meeting }

// Meetings

pub fn keeps_others_meetings(before: Day, after: Day, user_id: Str) -> Bool {
  before.meetings.all(meeting => meeting.organizer() == user_id or after.meetings.has(meeting))
    and after.meetings.all(
      meeting => meeting.organizer() == user_id or before.meetings.has(meeting)
    )
}

// The past

// Nor is one added at a time that has passed.
pub fn keeps_begun_meetings(before: Day, after: Day, date: Date, now: WallTime) -> Bool {
  before.meetings.all(it => not now.has_reached(date, it.span.start) or after.meetings.has(it))
    and after.meetings.all(
      it => not now.has_reached(date, it.span.start) or before.meetings.has(it)
    )
}

pub fn is_all_ahead(day: Day, date: Date, now: WallTime) -> Bool {
  day.meetings.all(it => not now.has_reached(date, it.span.start))
}

pub fn has_same_progress(day: Day, date: Date, was: WallTime, now: WallTime) -> Bool {
  day.meetings.all(it => was.progress(date, it.span) == now.progress(date, it.span))
    and day.bookings.all(it => was.progress(date, it.span) == now.progress(date, it.span))
}

// Claims

pub fn books_nobody(before: Day, after: Day) -> Bool {
  after.bookings.all(booking => was_agreed(before, booking))
}

pub fn books_nobody_else(before: Day, after: Day, user_id: Str) -> Bool {
  after.bookings.all(booking => booking.interpreter == user_id or was_agreed(before, booking))
}

pub fn books_only_open_stretches(
  before: Day,
  after: Day,
  terms: Terms,
  date: Date,
  now: WallTime,
) -> Bool {
  after.bookings.all(booking => {
    was_agreed(before, booking)
      or (after.stretches(terms).has(booking.span)
        and not cover.is_covered(
          before.bookings,
          booking.span,
          after.is_remote(booking.span),
          terms,
        )
        and not now.has_reached(date, booking.span.end))
  })
}

// With `marks_leavers`, this keeps anyone from rejoining a stretch that they left after it began.
// Either they have a booking in it that's marked, or they have none, and weren't there at its
// start.
pub fn books_no_latecomer(before: Day, after: Day, date: Date, now: WallTime) -> Bool {
  after.bookings.all(
    it => was_agreed(before, it) or may_join(before, it.interpreter, it.span, date, now)
  )
}

pub fn may_join(day: Day, interpreter: Str, stretch: Span, date: Date, now: WallTime) -> Bool {
  not day.bookings.any(it => it.is_for(interpreter, stretch) and it.has_left)
    and (not now.has_reached(date, stretch.start)
      or day.bookings.any(
        it => it.interpreter == interpreter and it.span.start <= stretch.start < it.span.end
      ))
}

pub fn books_the_venue_claimed(before: Day, after: Day) -> Bool {
  after.bookings.all(it => was_agreed(before, it) or it.is_remote_only == after.is_remote(it.span))
}

fn was_agreed(before: Day, booking: Booking) -> Bool {
  before.bookings.any(agreed => agreed.includes(booking))
}

// Leaving

pub fn keeps_all_bookings(before: Day, after: Day, terms: Terms) -> Bool {
  before.bookings.all(booking => is_kept(booking, after, terms))
}

pub fn keeps_others_bookings(before: Day, after: Day, terms: Terms, user_id: Str) -> Bool {
  before.bookings.all(booking => booking.interpreter == user_id or is_kept(booking, after, terms))
}

// Whoever loses time that a stretch still has, once it has begun, has left whatever they keep of
// it.
pub fn marks_leavers(before: Day, after: Day, terms: Terms, date: Date, now: WallTime) -> Bool {
  before.bookings.all(booking => {
    is_kept(booking, after, terms) or after.stretches(terms).all(stretch => {
      not (stretch.contains(booking.span) and now.has_reached(date, stretch.start))
        or after.bookings.all(it => not it.is_for(booking.interpreter, stretch) or it.has_left)
    })
  })
}

pub fn keeps_passed_time(before: Day, after: Day, terms: Terms, date: Date, now: WallTime) -> Bool {
  // Keeping all of a booking keeps what has passed too. Saying so lets most proofs stop there.
  before.bookings.all(booking => {
    is_kept(booking, after, terms) or match now.passed(date, booking.span) {
      some(span) => is_kept(Booking { ..booking, span }, after, terms)
      none => true
    }
  })
}

// A change to a meeting may take time from a booking, but only if no stretch has that time any
// more.
pub fn is_kept(booking: Booking, after: Day, terms: Terms) -> Bool {
  after.stretches(terms).all(stretch => match booking.span.shared_with(stretch) {
    some(span) => after.bookings.any(it => it.has_time_of(Booking { ..booking, span }))
    none => true
  })
}

// Every day

pub fn are_apart(meetings: [Meeting]) -> Bool {
  every j in 0..meetings.size {
    every i in 0..j { not meetings[i].span.overlaps(meetings[j].span) }
  }
}

// Booked time that's in no stretch would make a meeting that's added there later look covered.
pub fn is_fitted(day: Day, terms: Terms) -> Bool {
  stretches = day.stretches(terms)
  day.bookings.all(booking => stretches.any(stretch => stretch.contains(booking.span)))
}
