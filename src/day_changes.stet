// Saves a day, and tells whoever that affects. Every mutation changes the calendar through this.
import time { Date }
import server/backend { Tx }
import ../share/news { News, Occasion }
import ../share/spans { Span, whole_day }
import ../share/terms { Terms }
import ../share/wall_time { WallTime }
import ./access
import ./cover
import ./cover { Booking }
import ./dated_terms
import ./dated_terms { DatedTerms }
import ./day { Day, Meeting }
import ./day_rules
import ./state { State }
import ./updates

// A day, with the stretches that its terms give it.
data Grouped { day: Day, terms: Terms, stretches: List<Span>, covered: List<Span> }

fn Grouped.new(day: Day, terms: Terms) -> Grouped {
  stretches = day.stretches(terms)
  Grouped { day, terms, covered: stretches.filter(it => day.is_covered(it, terms)), stretches }
}

fn Grouped.stretch_of(self, span: Span) -> Span {
  @stretches.first_where(it => it.contains(span))
    else panic("every meeting and booking is in a stretch")
}

fn Grouped.counts(self, booking: Booking) -> Bool {
  stretch = @stretch_of(booking.span)
  booking.counts(stretch, @day.is_remote(stretch))
}

// Whether it spans its stretch and doesn't count, since that has a meeting on site.
fn Grouped.is_out_of_reach(self, booking: Booking) -> Bool {
  @stretches.has(booking.span) and not @counts(booking)
}

// What a save has done to a day.
data Change { date: Date, now: WallTime, before: Grouped, after: Grouped }

// Pass `old_terms` if this change has replaced the day's terms.
pub fn save(edit db: State, edit tx: Tx, date: Date, day: Day, old_terms: Terms? = none) {
  claim db.days.differs_only_at(old db.days, date)
  claim identical(db.day(date).meetings, day.meetings) and is_within(db.day(date), day)
  claim day_rules.is_fitted(db.day(date), db.terms_on(date))
  claim every piece in db.day(date).bookings {
    cover.is_piece(piece, day.bookings, day.stretches(db.terms_on(date)))
  }

  claim every booking in day.bookings {
    day_rules.is_kept(booking, db.day(date), db.terms_on(date))
  }

  claim every stretch in day.stretches(db.terms_on(date)) {
    cover.has_same_team(db.day(date).bookings, day.bookings, stretch)
  }

  claim if cover.fit(day.bookings, day.stretches(db.terms_on(date))) {
    identical(db.day(date).bookings, day.bookings)
  }

  terms = db.terms_on(date)
  before = Grouped(db.day(date), old_terms else terms)
  db.put_day(date, day)
  after = Grouped(db.day(date), terms)
  tell_of_change(edit db, edit tx, Change { date, now: db.wall_time(tx.now), before, after })
}

fn tell_of_change(edit db: State, edit tx: Tx, change: Change) {
  claim identical(db, State { ..old db, updates: db.updates })

  Change { date, before, after, .. } = change
  for booking in before.day.bookings {
    for news in change.news_of(booking, access.still_interprets(tx, booking.interpreter)) {
      updates.tell(edit db, edit tx, booking.interpreter, news)
    }
  }

  for span in after.stretches {
    if has_lost_cover(span, before, after) {
      updates.tell_owner(edit db, edit tx, :cover_lost(Occasion { date, span }))
    }
  }
}

// Call this once a move has been saved, with the days as they were. `save` only notices lost cover
// where a stretch overlaps a covered one, and a meeting may have been moved well away from its own.
pub fn tell_of_move(edit db: State, edit tx: Tx, earlier: State, was: Occasion, moved: Occasion) {
  before = Grouped(earlier.day(was.date), earlier.terms_on(was.date))
  if not before.covered.any(it => it.contains(was.span)) { return }

  (date, terms) = (moved.date, db.terms_on(moved.date))
  (old_day, new_day) = (Grouped(earlier.day(date), terms), Grouped(db.day(date), terms))
  span = new_day.stretch_of(moved.span)
  if not new_day.covered.has(span) and not has_lost_cover(span, old_day, new_day) {
    updates.tell_owner(edit db, edit tx, :cover_lost(Occasion { date, span }))
  }
}

// Saves today and every later day again, with any leaver's bookings ended at this minute. That also
// fits the bookings to the stretches that each day now has.
pub fn save_ahead(edit db: State, edit tx: Tx, old_terms: DatedTerms, leaver: Str?) {
  spec clock = (old db).wall_time((old tx).now)
  spec first = clock.date
  claim every date: Date {
    if date < first { identical(db.days.row(date), (old db).days.row(date)) }
  }

  claim every date: Date {
    identical(db.day(date).meetings, (old db).day(date).meetings)
  }

  claim every date: Date { is_within(db.day(date), (old db).day(date)) }
  claim every date: Date {
    if date >= first { is_saved_again(db, (old db).day(date), date, clock, leaver) }
  }

  now = db.wall_time(tx.now)
  dates = db.days.keys_in(:all)
  for done, date in dates {
    invariant every it: Date {
      if not dates[..done].has(it) { identical(db.days.row(it), (old db).days.row(it)) }
    }

    invariant every i in 0..done {
      if dates[i] >= first {
        is_saved_again(db, (old db).day(dates[i]), dates[i], clock, leaver)
      }
    }

    invariant every it: Date {
      if it < first { identical(db.days.row(it), (old db).days.row(it)) }
    }

    invariant every it: Date { identical(db.day(it).meetings, (old db).day(it).meetings) }
    invariant every it: Date { is_within(db.day(it), (old db).day(it)) }

    if date < now.date { continue }
    save_again(edit db, edit tx, date, dated_terms.on(old_terms, date), now, leaver)
  }
}

fn save_again(
  edit db: State,
  edit tx: Tx,
  date: Date,
  old_terms: Terms,
  now: WallTime,
  leaver: Str?,
) {
  spec earlier = (old db).day(date)
  claim db.days.differs_only_at(old db.days, date)
  claim identical(db.day(date).meetings, earlier.meetings) and is_within(db.day(date), earlier)
  claim is_saved_again(db, earlier, date, now, leaver)

  var day = db.day(date)
  if leaver is some(id) {
    day = day.after_leaving(id, whole_day, db.terms_on(date), date, now)
  }

  save(edit db, edit tx, date, day, old_terms: old_terms)
  proof day_rules.leaving_is_saved(earlier, day, db.day(date), db.terms_on(date), date, now)
}

// Whether a day's bookings fit its stretches, and all that has gone is the leaver's time to come.
spec fn is_saved_again(db: State, earlier: Day, date: Date, now: WallTime, leaver: Str?) -> Bool {
  day = db.day(date)
  day.bookings.all(it => leaver != it.interpreter or now.has_reached(date, it.span.end))
    and if db.terms_on(date) returns terms {
      day_rules.is_fitted(day, terms)
        and earlier.bookings.all(
          it => leaver == it.interpreter or day_rules.is_kept(it, day, terms)
        )
        and day_rules.keeps_passed_time(earlier, day, terms, date, now)
        and day_rules.marks_leavers(earlier, day, terms, date, now)
    }
}

// Whether each of a day's bookings is part of one that it had earlier.
spec fn is_within(day: Day, earlier: Day) -> Bool {
  day.bookings.all(booking => earlier.bookings.any(agreed => agreed.includes(booking)))
}

// First comes all that's left of the booking, and then whether each piece of that counts.
fn Change.news_of(self, booking: Booking, still_interprets: Bool) -> List<News> {
  was = Occasion { date: @date, span: booking.span }
  pieces = @after.day.bookings.filter(it => it.is_for(booking.interpreter, booking.span))
  last = pieces.last() else {
    is_needed = @after.stretches.any(stretch => stretch.overlaps(was.span))
    return [if is_needed { :booking_released(was) } else { :booking_canceled(was) }]
  }

  if last.has_left {
    return news_for_leaver(was, last.span, had_left: booking.has_left)
  }

  left = pieces.map(it => it.span)
  is_shorter = left != [was.span]
  var news = List<News>()
  if is_shorter { news.push(:booking_shortened(was, left)) }
  for piece in pieces {
    // News of a shorter or outgrown booking already accounts for a meeting's new time.
    meetings = @after.day.meetings_in(piece.span)
    is_altered = if is_shorter or @has_outgrown(piece) {
      meetings.any(it => is_new_or_edited(it, @before.day))
    } else {
      meetings != @before.day.meetings_in(piece.span)
    }

    if is_altered {
      news.push(:booking_altered(Occasion { ..was, span: piece.span }))
    }

    if @news_of_cover(booking, piece, still_interprets) is some(it) { news.push(it) }
  }

  news
}

// Someone who has left can't claim the stretch again, so they only hear of time that they lose.
fn news_for_leaver(was: Occasion, kept: Span, had_left: Bool) -> List<News> {
  if kept == was.span { return [] }
  if had_left { return [:booking_shortened(was, [kept])] }
  [:booking_released(Occasion { ..was, span: Span { ..was.span, start: kept.end } })]
}

// `piece` is what's left of the booking in one stretch.
fn Change.news_of_cover(self, booking: Booking, piece: Booking, still_interprets: Bool) -> News? {
  (occasion, stretch) = (Occasion { date: @date, span: piece.span }, @after.stretch_of(piece.span))
  if @after.counts(piece) {
    if @before.counts(booking) or @now.has_reached(@date, piece.span.end) { return none }
    return :booking_counts_again(occasion)
  }

  is_outgrown = @has_outgrown(piece)
  has_gone_on_site = @after.is_out_of_reach(piece) and not @before.is_out_of_reach(booking)
  if not (is_outgrown or has_gone_on_site) { return none }

  progress = @now.progress(@date, stretch)
  refusal = @after.day.claim_refusal(piece.interpreter, stretch, @after.terms, progress)
  if not still_interprets or refusal is not none { return :booking_not_counted(occasion) }
  if is_outgrown { :booking_outgrown(occasion, stretch) } else { :booking_on_site(occasion) }
}

// Whether it's now just part of a stretch that wasn't there before.
fn Change.has_outgrown(self, piece: Booking) -> Bool {
  stretch = @after.stretch_of(piece.span)
  piece.span != stretch and not @before.stretches.has(stretch)
}

fn is_new_or_edited(meeting: Meeting, earlier: Day) -> Bool {
  not earlier.meetings.any(it => Meeting { ..it, span: meeting.span } == meeting)
}

fn has_lost_cover(stretch: Span, before: Grouped, after: Grouped) -> Bool {
  not after.covered.has(stretch) and before.covered.any(it => it.overlaps(stretch))
}
