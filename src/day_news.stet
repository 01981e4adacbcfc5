// Decides who is told what, by comparing a day that has just been saved with what it was.
import time { Date }
import server/backend { Tx }
import ../share/news { News, Occasion }
import ../share/spans { Span }
import ../share/terms { Terms }
import ../share/wall_time { WallTime }
import ./access
import ./cover { Booking }
import ./day { Day, Meeting }
import ./state { State }
import ./updates

// Why a day was saved, for what comparing it with its earlier self wouldn't show.
pub type Cause =
  | direct
  | new_terms(old_terms: Terms)
  | move(to: Span, had_cover: Bool)  // The meeting may have come from another day.

// What a save has done to a day.
data Change { date: Date, now: WallTime, cause: Cause, before: Grouped, after: Grouped }

// Call this once the day has been saved, with what it `was`.
pub fn tell(edit db: State, edit tx: Tx, date: Date, was: Day, cause: Cause) {
  claim identical(db, State { ..old db, updates: db.updates })

  terms = db.terms_on(date)
  change = Change {
    date,
    now: db.wall_time(tx.now),
    cause,
    before: Grouped(was, if cause is :new_terms(old_terms) { old_terms } else { terms }),
    after: Grouped(db.day(date), terms),
  }

  for booking in was.bookings {
    for news in change.news_of(booking, access.still_interprets(tx, booking.interpreter)) {
      updates.tell(edit db, edit tx, booking.interpreter, news)
    }
  }

  for span in change.after.stretches {
    if change.has_lost_cover(span) {
      updates.tell_owner(edit db, edit tx, :cover_lost(Occasion { date, span }))
    }
  }
}

// Whether it isn't covered, though some of its time was, or a meeting that has been moved into it.
fn Change.has_lost_cover(self, stretch: Span) -> Bool {
  if @after.covered.has(stretch) { return false }
  @before.covered.any(it => it.overlaps(stretch))
    or (@cause is :move(to, had_cover) and had_cover and stretch.contains(to))
}

// First comes all that remains of the booking, and then whether each piece of that counts.
fn Change.news_of(self, booking: Booking, still_interprets: Bool) -> List<News> {
  was = Occasion { date: @date, span: booking.span }
  pieces = @after.day.bookings.filter(it => it.is_for(booking.interpreter, booking.span))
  last = pieces.last() else {
    is_needed = @after.stretches.any(stretch => stretch.overlaps(was.span))
    return [if is_needed { :booking_released(was) } else { :booking_canceled(was) }]
  }

  if last.has_left {
    return news_for_leaver(was, last.span, had_left: booking.has_left)
  }

  remaining = pieces.map(it => it.span)
  is_shorter = remaining != [was.span]
  var news = List<News>()
  if is_shorter { news.push(:booking_shortened(was, remaining)) }
  for piece in pieces {
    // News of a shorter or outgrown booking already accounts for a meeting's new time.
    meetings = @after.day.meetings_in(piece.span)
    is_altered = if is_shorter or @has_outgrown(piece) {
      meetings.any(it => is_new_or_edited(it, @before.day))
    } else {
      meetings != @before.day.meetings_in(piece.span)
    }

    if is_altered {
      news.push(:booking_altered(Occasion { ..was, span: piece.span }))
    }

    if @news_of_cover(booking, piece, still_interprets) is some(it) { news.push(it) }
  }

  news
}

// Someone who has left can't claim the stretch again, so they only hear of time that they lose.
fn news_for_leaver(was: Occasion, kept: Span, had_left: Bool) -> List<News> {
  if kept == was.span { return [] }
  if had_left { return [:booking_shortened(was, [kept])] }
  [:booking_released(Occasion { ..was, span: Span { ..was.span, start: kept.end } })]
}

// `piece` is what remains of the booking in one stretch.
fn Change.news_of_cover(self, booking: Booking, piece: Booking, still_interprets: Bool) -> News? {
  (occasion, stretch) = (Occasion { date: @date, span: piece.span }, @after.stretch_of(piece.span))
  if @after.counts(piece) {
    if @before.counts(booking) or @now.has_reached(@date, piece.span.end) { return none }
    return :booking_counts_again(occasion)
  }

  is_outgrown = @has_outgrown(piece)
  has_gone_on_site = @after.has_wrong_venue(piece) and not @before.has_wrong_venue(booking)
  if not (is_outgrown or has_gone_on_site) { return none }

  progress = @now.progress(@date, stretch)
  refusal = @after.day.claim_refusal(piece.interpreter, stretch, @after.terms, progress)
  if not still_interprets or refusal is not none { return :booking_not_counted(occasion) }
  if is_outgrown { :booking_outgrown(occasion, stretch) } else { :booking_on_site(occasion) }
}

// Whether it's now just part of a stretch that wasn't there before.
fn Change.has_outgrown(self, piece: Booking) -> Bool {
  stretch = @after.stretch_of(piece.span)
  piece.span != stretch and not @before.stretches.has(stretch)
}

fn is_new_or_edited(meeting: Meeting, earlier: Day) -> Bool {
  not earlier.meetings.any(it => Meeting { ..it, span: meeting.span } == meeting)
}

// A day, with the stretches that its terms give it.
data Grouped { day: Day, terms: Terms, stretches: List<Span>, covered: List<Span> }

fn Grouped.new(day: Day, terms: Terms) -> Grouped {
  stretches = day.stretches(terms)
  Grouped { day, terms, covered: stretches.filter(it => day.is_covered(it, terms)), stretches }
}

fn Grouped.stretch_of(self, span: Span) -> Span {
  @stretches.first_where(it => it.contains(span))
    else panic("every meeting and booking is in a stretch")
}

fn Grouped.counts(self, booking: Booking) -> Bool {
  stretch = @stretch_of(booking.span)
  booking.counts(stretch, @day.is_remote(stretch))
}

// Whether it spans its stretch, but is only for remote work and the stretch has a meeting on site.
fn Grouped.has_wrong_venue(self, booking: Booking) -> Bool {
  @stretches.has(booking.span) and not @counts(booking)
}
