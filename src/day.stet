// One day of the calendar, as it's saved. Everything that decides a stretch is in this one row.
import time { Date }
import server/private_rows { Private }
import ../share/spans { Span, whole_day }
import ../share/stretches
import ../share/terms { Money, Terms }
import ../share/timing { working_hours }
import ../share/wall_time { Progress, WallTime }
import ./booking_lemmas
import ./cover
import ./cover { Booking }
import ./day_rules

// A form shows the message that follows each `where`.
pub type Title = Text
  where not it.is_blank() and it.char_count() <= 100, "Enter a title of up to 100 characters."

pub type Place = Text where it.char_count() <= 300, "Keep this to 300 characters."
pub type Notes = Text where it.char_count() <= 2_000, "Keep the notes to 2,000 characters."
pub type Format = on_site | remote

pub data Details { title: Title, place: Place, notes: Notes }

// Only access.stet can look inside `details`, whose owner is the meeting's organizer.
pub data Meeting { id: Text, span: Span, format: Format, details: Private<Details> }
  where working_hours.contains(span)

pub fn Meeting.organizer(self) -> Str { @details.owner }

pub data Day { meetings: List<Meeting> = [], bookings: List<Booking> = [] }

pub fn Day.busy(self) -> List<Span> { @meetings.map(meeting => meeting.span) }

pub fn Day.stretches(self, terms: Terms) -> List<Span> { stretches.group(@busy(), terms) }

pub fn Day.meetings_in(self, span: Span) -> List<Meeting> {
  @meetings.filter(meeting => meeting.span.overlaps(span)).sorted_by(meeting => meeting.span.start)
}

// Whether no meeting in that time is on site.
pub fn Day.is_remote(self, span: Span) -> Bool {
  claim result == every meeting in @meetings {
    meeting.format is not :on_site
      or meeting.span.end <= span.start
      or span.end <= meeting.span.start
  }

  @meetings.all(meeting => meeting.format is :remote or not meeting.span.overlaps(span))
}

pub fn Day.team(self, stretch: Span) -> List<Text> {
  cover.team(@bookings, stretch, @is_remote(stretch))
}

pub fn Day.is_covered(self, stretch: Span, terms: Terms) -> Bool {
  // At each meeting on site, as many as it needs have agreed to be there in person.
  claim every meeting in @meetings {
    if result and meeting.format is :on_site and stretch.contains(meeting.span) {
      any first in @bookings {
        any second in @bookings {
          is_in_person(first, meeting)
            and is_in_person(second, meeting)
            and if stretch.minutes() > terms.solo_limit { first.interpreter != second.interpreter }
        }
      }
    }
  }

  cover.is_covered(@bookings, stretch, @is_remote(stretch), terms)
}

// A meeting is covered when its stretch is.
pub fn Day.has_cover(self, meeting: Meeting, terms: Terms) -> Bool {
  @stretches(terms).any(stretch => stretch.contains(meeting.span) and @is_covered(stretch, terms))
}

spec fn is_in_person(booking: Booking, meeting: Meeting) -> Bool {
  booking.span.contains(meeting.span) and not booking.is_remote_only
}

pub fn Day.has_booking(self, interpreter: Str, span: Span) -> Bool {
  @bookings.any(booking => booking.is_for(interpreter, span))
}

pub fn Day.was_left_by(self, interpreter: Str, stretch: Span) -> Bool {
  @bookings.any(booking => booking.is_for(interpreter, stretch) and booking.has_left)
}

// The day's bookings once that interpreter has claimed these stretches, each for its own venue.
// That takes the place of what they had there.
pub fn Day.bookings_with(self, interpreter: Str, claimed: [Span]) -> List<Booking> {
  claim every span in claimed {
    result.has(Booking { interpreter, span, is_remote_only: @is_remote(span) })
  }

  claim every it in result {
    @bookings.has(it)
      or (it.interpreter == interpreter
        and claimed.has(it.span)
        and it.is_remote_only == @is_remote(it.span))
  }

  claim cover.keeps_all_time(@bookings, result)

  added = claimed.map(span => Booking { interpreter, span, is_remote_only: @is_remote(span) })
  @bookings.filter(booking => not added.any(whole => whole.has_time_of(booking))) + added
}

// With sharing off this can be negative, since one booking may take the place of two.
pub fn Day.pay_change(self, interpreter: Str, claimed: [Span], terms: Terms) -> Money {
  cover.pay_rise(@bookings, @bookings_with(interpreter, claimed), interpreter, terms)
}

// This day once that interpreter's bookings in `span` have been ended at this minute.
pub fn Day.after_leaving(
  take self,
  interpreter: Str,
  span: Span,
  terms: Terms,
  date: Date,
  now: WallTime,
) -> Day {
  claim identical(result.meetings, (old self).meetings) and day_rules.books_nobody(old self, result)

  // They have no time to come there, and keep what has passed. No other booking changes.
  claim every it in result.bookings {
    not it.is_for(interpreter, span) or now.has_reached(date, it.span.end)
  }

  claim every booking in (old self).bookings {
    if not booking.is_for(interpreter, span) {
      result.bookings.has(booking)
    } else if now.passed(date, booking.span) is some(passed) {
      result.bookings.any(it => it.interpreter == interpreter and it.span == passed)
    }
  }

  // If they lose time in a stretch that has begun, they've left it.
  claim if span == whole_day or (old self).stretches(terms).has(span) {
    booking_lemmas.is_proper_leaving(old self, result, terms, date, now)
  }

  // They may be between two bookings, so it's the stretch that they leave, with all they have in
  // it.
  ending =
    @bookings.filter(it => it.is_for(interpreter, span) and not now.has_reached(date, it.span.end))
  begun = @stretches(terms).filter(stretch => {
    now.has_reached(date, stretch.start) and ending.any(it => it.span.overlaps(stretch))
  })

  bookings = @bookings.filter_map(booking => {
    if not booking.is_for(interpreter, span) { return some(copy booking) }
    passed = try now.passed(date, booking.span)
    Booking {
      ..booking,
      span: passed,
      has_left: booking.has_left or begun.any(it => it.overlaps(passed)),
    }
  })

  Day { ..self, bookings }
}

// Whether any meeting or booking is neither ahead by both clocks, nor over by both.
pub fn Day.is_busy_between(self, date: Date, first: WallTime, second: WallTime) -> Bool {
  claim result or day_rules.has_same_progress(self, date, first, second)

  @meetings.any(it => is_between(date, it.span, first, second))
    or @bookings.any(it => is_between(date, it.span, first, second))
}

fn is_between(date: Date, span: Span, first: WallTime, second: WallTime) -> Bool {
  (first.has_reached(date, span.start) or second.has_reached(date, span.start))
    and not (first.has_reached(date, span.end) and second.has_reached(date, span.end))
}

pub fn Day.plus(self, meeting: Meeting) -> Day {
  claim identical(result.busy(), @busy() + [meeting.span])
  claim every around: Span {
    if around.contains(meeting.span) {
      result.is_remote(around) == (meeting.format is :remote and @is_remote(around))
    }
  }

  claim if day_rules.are_apart(@meetings)
      and not @meetings.any(it => it.span.overlaps(meeting.span)) {
    day_rules.are_apart(result.meetings)
  }

  var day = copy self
  day.meetings.push(meeting)
  day
}

pub fn Day.without(self, meeting: Meeting) -> Day {
  claim if day_rules.are_apart(@meetings) { day_rules.are_apart(result.meetings) }

  Day { ..self, meetings: @meetings.filter(other => other != meeting) }
}

// There's no case for cost, or for a lack of interpreters.
pub type Obstacle = out_of_hours | already_begun | clash

// Says why a meeting can't be at this time, if it can't.
pub fn Day.obstacle(self, date: Date, span: Span, now: WallTime) -> Obstacle? {
  spec is_ahead = date > now.date or (date == now.date and span.start > now.minute)
  spec is_free = every other in @meetings {
    other.span.end <= span.start or span.end <= other.span.start
  }

  claim (result is none) == (5 * 60 <= span.start and span.end <= 23 * 60 and is_ahead and is_free)

  if not working_hours.contains(span) { return :out_of_hours }
  if now.has_reached(date, span.start) { return :already_begun }
  if @meetings.any(other => other.span.overlaps(span)) { return :clash }
  none
}

pub table Obstacle.message(self) -> Str {
  :out_of_hours  => "A meeting has to be between 5:00 in the morning and 11:00 at night."
  :already_begun => "That time has already passed."
  :clash         => "There's already a meeting at that time."
}

pub type ClaimRefusal = over | already_booked | already_covered | has_left | under_way

// Says why this interpreter can't claim this stretch, if they can't.
pub fn Day.claim_refusal(
  self,
  interpreter: Str,
  stretch: Span,
  terms: Terms,
  progress: Progress,
) -> ClaimRefusal? {
  // A stretch that's ahead can be claimed just if it isn't covered, by anyone who isn't on it and
  // hasn't left it.
  spec is_covered = @is_covered(stretch, terms)
  spec is_on_it =
    @bookings.any(it => it.interpreter == interpreter and it.counts(stretch, @is_remote(stretch)))
  spec is_open = not is_covered and not is_on_it and not @was_left_by(interpreter, stretch)
  claim if not is_open or progress is :over { result is not none }
  claim if progress is :ahead and is_open { result is none }

  // Once it has begun, they also have to have been booked for its start.
  claim if progress is :under_way and is_open {
    (result is none) == @bookings.any(
      it => it.interpreter == interpreter and it.span.start <= stretch.start < it.span.end
    )
  }

  if progress is :over { return :over }
  if @team(stretch).has(interpreter) { return :already_booked }
  if @is_covered(stretch, terms) { return :already_covered }
  if @was_left_by(interpreter, stretch) { return :has_left }

  // Someone who joins late can't span all of it.
  first_minute = Span { start: stretch.start, end: stretch.start + 1 }
  if progress is :under_way and not @has_booking(interpreter, first_minute) { return :under_way }
  none
}

pub table ClaimRefusal.message(self) -> Str {
  :over            => "That stretch is over."
  :already_booked  => "You're already booked for that stretch."
  :already_covered => "That stretch is already covered."
  :has_left        => "Your booking in that stretch has been ended, so you can't rejoin it."
  :under_way       => "That stretch has begun, so it's too late to work all of it."
}
