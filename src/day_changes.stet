// Saves days, with their bookings fitted to their stretches, and has day_news.stet tell whoever
// that affects. Every mutation changes the calendar through this.
import time { Date }
import server/backend { Tx }
import ../share/spans { Span }
import ./cover
import ./dated_terms
import ./dated_terms { DatedTerms }
import ./day { Day, Format, Meeting }
import ./day_news
import ./day_news { Cause }
import ./day_rules
import ./state { State }

// Saves one day. Other modules leave `cause` out, and call the functions below that give one.
pub fn save(edit db: State, edit tx: Tx, date: Date, day: Day, cause: Cause = :direct) {
  claim db.days.differs_only_at(old db.days, date)
  claim identical(db.day(date).meetings, day.meetings) and day_rules.books_nobody(day, db.day(date))
  claim day_rules.is_fitted(db.day(date), db.terms_on(date))
  claim every piece in db.day(date).bookings {
    cover.is_piece(piece, day.bookings, day.stretches(db.terms_on(date)))
  }

  claim day_rules.keeps_all_bookings(day, db.day(date), db.terms_on(date))
  claim every stretch in day.stretches(db.terms_on(date)) {
    cover.has_same_team(db.day(date).bookings, day.bookings, stretch)
  }

  claim if cover.fit(day.bookings, day.stretches(db.terms_on(date))) {
    identical(db.day(date).bookings, day.bookings)
  }

  before = db.day(date)
  db.put_day(date, day)
  day_news.tell(edit db, edit tx, date, before, cause)
}

// Takes `meeting` off the day `from`, and puts `moved` on the day `to`, which may be the same.
pub fn move(edit db: State, edit tx: Tx, from: Date, meeting: Meeting, to: Date, moved: Meeting) {
  claim every date: Date {
    date == from or date == to or identical(db.days.row(date), (old db).days.row(date))
  }

  spec old_day = (old db).day(from).without(meeting)
  spec rest = if to == from { old_day } else { (old db).day(to) }
  claim to == from or identical(db.day(from).meetings, old_day.meetings)
  claim identical(db.day(to).meetings, rest.plus(moved).meetings)
  claim is_placed(db, to, rest, moved.span, moved.format)

  // The proofs of the store's rules don't look inside this function, so it says what they need.
  claim rest.meetings.all(it => db.day(to).meetings.has(it))
  claim (old db).day(from).meetings.all(it => it == meeting or db.day(from).meetings.has(it))
  claim fits_without_loss(db, (old db).day(from), from)
    and fits_without_loss(db, (old db).day(to), to)
  claim day_rules.books_nobody((old db).day(from), db.day(from))
    and day_rules.books_nobody((old db).day(to), db.day(to))
  claim if db.is_fitted_since(old db) returns is_fitted { is_fitted }

  day = db.day(from)
  cause = Cause.move(moved.span, had_cover: day.has_cover(meeting, db.terms_on(from)))
  if to == from {
    // This is one save, so that its interpreters keep the time that it still has.
    save(edit db, edit tx, to, day.without(meeting).plus(moved), cause)
  } else {
    save(edit db, edit tx, from, day.without(meeting))
    save(edit db, edit tx, to, db.day(to).plus(moved), cause)
  }
}

// Whether that day is `rest` with a meeting at this time and in this format, and with the
// interpreters that `rest` gives it.
pub spec fn is_placed(db: State, date: Date, rest: Day, span: Span, format: Format) -> Bool {
  (day, terms) = (db.day(date), db.terms_on(date))
  identical(day.busy(), rest.busy() + [span])
    and (every around: Span {
      if around.contains(span) {
        day.is_remote(around) == (format is :remote and rest.is_remote(around))
      }
    })
    and every stretch in day.stretches(terms) {
      cover.has_same_team(day.bookings, rest.bookings, stretch)
    }
}

// Saves today and every later day again once the terms have changed, which fits their bookings to
// the stretches that they now have.
pub fn refit_ahead(edit db: State, edit tx: Tx, old_terms: DatedTerms) {
  spec first = (old db).wall_time((old tx).now).date
  claim only_trims_bookings(db, old db, first)
  claim every date: Date {
    if date >= first { fits_without_loss(db, (old db).day(date), date) }
  }

  today = db.wall_time(tx.now).date
  dates = db.days.keys_in(:all)
  for done, date in dates {
    invariant only_trims_bookings(db, old db, first)
    invariant every it: Date {
      if not dates[..done].has(it) { identical(db.days.row(it), (old db).days.row(it)) }
    }

    invariant every i in 0..done {
      if dates[i] >= first { fits_without_loss(db, (old db).day(dates[i]), dates[i]) }
    }

    if date < today { continue }
    save(edit db, edit tx, date, db.day(date), :new_terms(dated_terms.on(old_terms, date)))
  }
}

// Whether a day's bookings fit its stretches, and nobody has lost time that those still have.
spec fn fits_without_loss(db: State, earlier: Day, date: Date) -> Bool {
  if db.terms_on(date) returns terms {
    day_rules.is_fitted(db.day(date), terms)
      and day_rules.keeps_all_bookings(earlier, db.day(date), terms)
  }
}

// Whether no day before `first` has changed, and the rest have at most lost booked time.
pub spec fn only_trims_bookings(db: State, earlier: State, first: Date) -> Bool {
  every date: Date {
    (date >= first or identical(db.days.row(date), earlier.days.row(date)))
      and identical(db.day(date).meetings, earlier.day(date).meetings)
      and day_rules.books_nobody(earlier.day(date), db.day(date))
  }
}
