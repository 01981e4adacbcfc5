// Saves days, with their bookings fitted to their stretches, and has day_news.stet tell whoever
// that affects. Every mutation changes the calendar through this.
import time { Date }
import server/backend { Tx }
import ../share/spans { Span, whole_day }
import ../share/terms { Terms }
import ../share/wall_time { WallTime }
import ./cover
import ./dated_terms
import ./dated_terms { DatedTerms }
import ./day { Day, Format, Meeting }
import ./day_news
import ./day_news { Cause }
import ./day_rules
import ./state { State }

// Saves one day. Other modules leave `cause` out, and call the functions below that give one.
pub fn save(edit db: State, edit tx: Tx, date: Date, day: Day, cause: Cause = :direct) {
  claim db.days.differs_only_at(old db.days, date)
  claim identical(db.day(date).meetings, day.meetings) and is_within(db.day(date), day)
  claim day_rules.is_fitted(db.day(date), db.terms_on(date))
  claim every piece in db.day(date).bookings {
    cover.is_piece(piece, day.bookings, day.stretches(db.terms_on(date)))
  }

  claim every booking in day.bookings {
    day_rules.is_kept(booking, db.day(date), db.terms_on(date))
  }

  claim every stretch in day.stretches(db.terms_on(date)) {
    cover.has_same_team(db.day(date).bookings, day.bookings, stretch)
  }

  claim if cover.fit(day.bookings, day.stretches(db.terms_on(date))) {
    identical(db.day(date).bookings, day.bookings)
  }

  before = db.day(date)
  db.put_day(date, day)
  day_news.tell(edit db, edit tx, date, before, cause)
}

// Takes `meeting` off the day `from`, and puts `moved` on the day `to`, which may be the same.
pub fn move(edit db: State, edit tx: Tx, from: Date, meeting: Meeting, to: Date, moved: Meeting) {
  claim every date: Date {
    date == from or date == to or identical(db.days.row(date), (old db).days.row(date))
  }

  spec old_day = (old db).day(from).without(meeting)
  spec rest = if to == from { old_day } else { (old db).day(to) }
  claim to == from or identical(db.day(from).meetings, old_day.meetings)
  claim rest.meetings.all(it => db.day(to).meetings.has(it))
  claim (old db).day(from).meetings.all(it => it == meeting or db.day(from).meetings.has(it))
  claim is_placed(db, to, rest, moved.span, moved.format)
  claim db.has_fitted_bookings(from) and db.has_fitted_bookings(to)
  claim if db.is_fitted_since(old db) returns is_fitted { is_fitted }

  day = db.day(from)
  cause = Cause.move(moved.span, had_cover: day.has_cover(meeting, db.terms_on(from)))
  if to == from {
    // This is one save, so that its interpreters keep the time that it still has.
    save(edit db, edit tx, to, day.without(meeting).plus(moved), cause)
  } else {
    save(edit db, edit tx, from, day.without(meeting))
    save(edit db, edit tx, to, db.day(to).plus(moved), cause)
  }
}

// Whether that day is `rest` with a meeting at this time and in this format, and with the
// interpreters that `rest` gives it.
pub spec fn is_placed(db: State, date: Date, rest: Day, span: Span, format: Format) -> Bool {
  (day, terms) = (db.day(date), db.terms_on(date))
  identical(day.busy(), rest.busy() + [span])
    and (every around: Span {
      if around.contains(span) {
        day.is_remote(around) == (format is :remote and rest.is_remote(around))
      }
    })
    and every stretch in day.stretches(terms) {
      cover.has_same_team(day.bookings, rest.bookings, stretch)
    }
}

// Saves today and every later day again, with any leaver's bookings ended at this minute. That also
// fits the bookings to the stretches that each day now has.
pub fn save_ahead(edit db: State, edit tx: Tx, old_terms: DatedTerms, leaver: Str?) {
  spec clock = (old db).wall_time((old tx).now)
  spec first = clock.date
  claim every date: Date {
    if date < first { identical(db.days.row(date), (old db).days.row(date)) }
  }

  claim every date: Date {
    identical(db.day(date).meetings, (old db).day(date).meetings)
  }

  claim every date: Date { is_within(db.day(date), (old db).day(date)) }
  claim every date: Date {
    if date >= first { is_saved_again(db, (old db).day(date), date, clock, leaver) }
  }

  now = db.wall_time(tx.now)
  dates = db.days.keys_in(:all)
  for done, date in dates {
    invariant every it: Date {
      if not dates[..done].has(it) { identical(db.days.row(it), (old db).days.row(it)) }
    }

    invariant every i in 0..done {
      if dates[i] >= first {
        is_saved_again(db, (old db).day(dates[i]), dates[i], clock, leaver)
      }
    }

    invariant every it: Date {
      if it < first { identical(db.days.row(it), (old db).days.row(it)) }
    }

    invariant every it: Date { identical(db.day(it).meetings, (old db).day(it).meetings) }
    invariant every it: Date { is_within(db.day(it), (old db).day(it)) }

    if date < now.date { continue }
    save_again(edit db, edit tx, date, dated_terms.on(old_terms, date), now, leaver)
  }
}

fn save_again(
  edit db: State,
  edit tx: Tx,
  date: Date,
  old_terms: Terms,
  now: WallTime,
  leaver: Str?,
) {
  spec earlier = (old db).day(date)
  claim db.days.differs_only_at(old db.days, date)
  claim identical(db.day(date).meetings, earlier.meetings) and is_within(db.day(date), earlier)
  claim is_saved_again(db, earlier, date, now, leaver)

  var day = db.day(date)
  if leaver is some(id) {
    day = day.after_leaving(id, whole_day, db.terms_on(date), date, now)
  }

  save(edit db, edit tx, date, day, cause: :new_terms(old_terms))
  proof day_rules.leaving_is_saved(earlier, day, db.day(date), db.terms_on(date), date, now)
}

// Whether a day's bookings fit its stretches, and all that has gone is the leaver's time to come.
spec fn is_saved_again(db: State, earlier: Day, date: Date, now: WallTime, leaver: Str?) -> Bool {
  day = db.day(date)
  day.bookings.all(it => leaver != it.interpreter or now.has_reached(date, it.span.end))
    and if db.terms_on(date) returns terms {
      day_rules.is_fitted(day, terms)
        and earlier.bookings.all(
          it => leaver == it.interpreter or day_rules.is_kept(it, day, terms)
        )
        and day_rules.keeps_passed_time(earlier, day, terms, date, now)
        and day_rules.marks_leavers(earlier, day, terms, date, now)
    }
}

// Whether each of a day's bookings is part of one that it had earlier.
spec fn is_within(day: Day, earlier: Day) -> Bool {
  day.bookings.all(booking => earlier.bookings.any(agreed => agreed.includes(booking)))
}
