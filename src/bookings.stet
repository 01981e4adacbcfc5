// Claiming stretches, and giving them up.
import calls { Seen }
import time { Date }
import server/backend { Now, Staff, Tx, User }
import ../share/news { Occasion }
import ../share/spans { Span, whole_day }
import ../share/terms { Money }
import ../share/wall_time { WallTime }
import ./access
import ./access { Viewer }
import ./account
import ./agenda
import ./agenda { Offer }
import ./booking_lemmas
import ./cover
import ./cover { Booking }
import ./day { Day }
import ./day_changes
import ./day_rules
import ./roles { Role }
import ./state { State }
import ./updates

const no_stretch = "That stretch's meetings have been moved or canceled."
const new_stretch = "That stretch has changed. Please look at it again."

// What claiming some stretches would do to the viewer's pay for their day.
pub data PayChange { each_alone: List<Money>, together: Money }

// One or more of a day's stretches, in order.
pub data Choice { date: Date, offers: List<Offer>, pay: PayChange }

// A refusal is an answer, since a page would keep showing the last result of a query that failed.
pub type Availability = open(Choice) | refused(Text)

export query choose(
  user: User,
  db: State,
  now: Now,
  date: Date,
  times: List<Span>,
) -> Availability {
  viewer = access.viewer(user)
  viewer.check_may_claim()
  choice = current_choice(db, viewer, db.wall_time(now), date, times) catch refusal {
    return :refused(refusal.message)
  }

  :open(choice)
}

// They get all of the stretches or none. Someone who is booked for part of one, or only for remote
// work, claims it in the same way.
export mutation claim_stretches(
  edit db: State,
  edit tx: Tx,
  date: Date,
  offers: Seen<List<Offer>>,
  pay: Seen<PayChange>,
) {
  // They get each stretch that they saw.
  claim if succeeds {
    offers.value.all(offer => offer.date == date and db.day(date).team(offer.span).has(tx.user_id))
  }

  // Their pay changes by just what they saw, and with sharing on, nobody's falls. The store's
  // invariant says that the bookings fitted, but a proof starts from any rows at all.
  spec earlier = (old db).day(date)
  claim if succeeds and db.terms_on(date) returns terms and day_rules.is_fitted(earlier, terms) {
    cover.pay_rise(earlier.bookings, db.day(date).bookings, tx.user_id, terms) == pay.value.together
  }

  claim every anyone: Text {
    if succeeds
        and db.terms_on(date) returns terms
        and terms.shares_fees
        and day_rules.is_fitted(earlier, terms)
        and cover.pay_rise(earlier.bookings, db.day(date).bookings, anyone, terms) returns rise {
      rise >= 0
    }
  }

  // The rest is what the store's rules ask of a claim, since their proofs don't look inside this
  // function. It's for open stretches on the day that they saw, and nobody loses any time by it.
  claim if succeeds {
    tx.role == Role.interpreter.rank()
      and db.days.differs_only_at((old db).days, date)
      and identical(db.day(date).meetings, earlier.meetings)
      and day_rules.books_nobody_else(earlier, db.day(date), tx.user_id)
      and day_rules.books_the_venue_claimed(earlier, db.day(date))
  }

  claim if succeeds and db.wall_time(tx.now) returns now {
    date >= now.date and day_rules.books_no_latecomer(earlier, db.day(date), date, now)
  }

  claim if succeeds and db.terms_on(date) returns terms and db.wall_time(tx.now) returns now {
    day_rules.books_only_open_stretches(earlier, db.day(date), terms, date, now)
  }

  claim if succeeds and db.terms_on(date) returns terms {
    day_rules.is_fitted(db.day(date), terms)
      and day_rules.keeps_all_bookings(earlier, db.day(date), terms)
  }

  viewer = access.interpreter(tx)
  choice =
    current_choice(db, viewer, db.wall_time(tx.now), date, offers.value.map(offer => offer.span))
  offers.check_unchanged(choice.offers, message: new_stretch)
  pay.check_unchanged(
    choice.pay,
    message: "What that would do to your pay has changed. Please look at it again.",
  )

  book(edit db, edit tx, date, choice.offers.map(offer => offer.span))
  prove if day_rules.is_fitted(earlier, db.terms_on(date)) {
    cover.keeps_all_time(earlier.bookings, db.day(date).bookings)
  }
}

fn book(edit db: State, edit tx: Tx, date: Date, spans: [Span]) {
  spec earlier = (old db).day(date)
  proved require are_open(db, tx.user_id, db.wall_time(tx.now), date, spans)
  claim db.days.differs_only_at((old db).days, date)
    and identical(db.day(date).meetings, earlier.meetings)
  claim if db.terms_on(date) returns terms and db.wall_time(tx.now) returns now {
    day_rules.is_fitted(db.day(date), terms)
      and day_rules.books_only_open_stretches(earlier, db.day(date), terms, date, now)
      and day_rules.books_no_latecomer(earlier, db.day(date), date, now)
  }

  claim day_rules.books_the_venue_claimed(earlier, db.day(date))
  claim day_rules.books_nobody_else(earlier, db.day(date), tx.user_id)
  claim if db.terms_on(date) returns terms {
    day_rules.keeps_all_bookings(earlier, db.day(date), terms)
  }

  claim spans.all(span => db.day(date).team(span).has(tx.user_id))
  claim if day_rules.is_fitted(earlier, db.terms_on(date)) {
    identical(db.day(date).bookings, earlier.bookings_with(tx.user_id, spans))
  }

  day = db.day(date)
  bookings = day.bookings_with(tx.user_id, spans)
  spec claimed = bookings
  day_changes.save(edit db, edit tx, date, Day { ..day, bookings })

  // Fitting the bookings leaves the new ones whole, since no other stretch overlaps them.
  spec stretches = earlier.stretches(db.terms_on(date))
  prove every span in spans {
    stretches.has(span) and stretches.all(it => it == span or not it.overlaps(span))
  }

  prove if day_rules.is_fitted(earlier, db.terms_on(date)) { cover.fit(claimed, stretches) }
  prove identical(db.day(date).stretches(db.terms_on(date)), stretches)
  proof booking_lemmas.only_open_are_booked(
    earlier,
    db.day(date),
    tx.user_id,
    spans,
    db.terms_on(date),
    date,
    db.wall_time(tx.now),
  )
  prove every span in spans {
    db.day(date).bookings
      .any(it => it.interpreter == tx.user_id and it.counts(span, db.day(date).is_remote(span)))
  } by {
    prove claimed.has(Booking {
      interpreter: tx.user_id,
      span,
      is_remote_only: earlier.is_remote(span),
    })

    prove cover.has_same_team(db.day(date).bookings, claimed, span)
    prove db.day(date).is_remote(span) == earlier.is_remote(span)
  }

  proof booking_lemmas.time_is_kept(
    earlier,
    Day { ..earlier, bookings: claimed },
    db.day(date),
    db.terms_on(date),
  )
}

spec fn are_open(db: State, interpreter: Str, now: WallTime, date: Date, spans: [Span]) -> Bool {
  (day, terms) = (db.day(date), db.terms_on(date))
  spans.all(span => booking_lemmas.is_open(day, terms, interpreter, now, date, span))
}

// The stretches that are now at those times. It refuses unless they could claim each one.
fn current_choice(db: State, viewer: Viewer, now: WallTime, date: Date, times: [Span]) -> Choice {
  claim if succeeds {
    date >= now.date
      and result.offers.all(offer => offer.date == date)
      and are_open(db, viewer.id, now, date, result.offers.map(offer => offer.span))
  }

  claim if succeeds {
    result.pay.together == db.day(date)
      .pay_change(viewer.id, result.offers.map(offer => offer.span), db.terms_on(date))
  }

  (day, terms) = (db.day(date), db.terms_on(date))
  if times.is_empty() { fail calls.invalid("Choose a stretch to claim.") }
  spans = day.stretches(terms).filter(span => times.any(it => it.overlaps(span)))
  if not times.all(it => spans.any(span => it.overlaps(span))) { fail calls.invalid(no_stretch) }
  for done, span in spans {
    invariant are_open(db, viewer.id, now, date, spans[..done])

    if day.claim_refusal(viewer.id, span, terms, now.progress(date, span)) is some(refusal) {
      fail calls.invalid(refusal.message())
    }
  }

  Choice {
    date,
    offers: spans.map(span => agenda.offer(db, viewer, date, span)),
    pay: PayChange {
      each_alone: spans.map(span => day.pay_change(viewer.id, [span], terms)),
      together: day.pay_change(viewer.id, spans, terms),
    },
  }
}

export mutation withdraw(edit db: State, edit tx: Tx, seen: Seen<Offer>) {
  viewer = access.interpreter(tx)
  offer = current_offer(db, viewer, seen)
  (date, now, name) = (offer.date, db.wall_time(tx.now), account.name_of(db, viewer.id))
  for booking in take_off(edit db, edit tx, viewer.id, offer) {
    left_at = now.passed(date, booking.span)?.end
    updates.tell_owner(
      edit db,
      edit tx,
      :withdrawal(name, Occasion { date, span: booking.span }, left_at),
    )
  }
}

// The owner takes an interpreter off a stretch.
export mutation release(
  _: Staff,
  edit db: State,
  edit tx: Tx,
  seen: Seen<Offer>,
  interpreter: Text,
) {
  viewer = access.writer(tx)
  _ = take_off(edit db, edit tx, interpreter, current_offer(db, viewer, seen))
}

// Refuses unless the stretch is still as it was seen, so nobody agrees to another time or fee.
fn current_offer(db: State, viewer: Viewer, seen: Seen<Offer>) -> Offer {
  date = seen.value.date
  (day, terms) = (db.day(date), db.terms_on(date))
  span = day.stretches(terms).first_where(stretch => stretch.overlaps(seen.value.span))
    else fail calls.invalid(no_stretch)
  offer = agenda.offer(db, viewer, date, span)
  seen.check_unchanged(offer, message: new_stretch)
  offer
}

// Returns the bookings that it ended, as they were.
fn take_off(edit db: State, edit tx: Tx, interpreter: Str, offer: Offer) -> List<Booking> {
  proved require db.day(offer.date).stretches(db.terms_on(offer.date)).has(offer.span)

  // Their time to come in that stretch goes, and nothing else does.
  spec earlier = (old db).day(offer.date)
  claim if succeeds { db.days.differs_only_at((old db).days, offer.date) }
  claim if succeeds and db.wall_time(tx.now) returns clock { offer.date >= clock.date }
  claim if succeeds {
    identical(db.day(offer.date).meetings, earlier.meetings)
      and day_rules.books_nobody(earlier, db.day(offer.date))
  }

  claim if succeeds and db.wall_time(tx.now) returns clock {
    is_taken_off(db, earlier, interpreter, offer.date, offer.span, clock)
  }

  Offer { date, span, .. } = offer
  (day, now) = (db.day(date), db.wall_time(tx.now))
  if not day.has_booking(interpreter, span) { fail calls.invalid("That booking has already gone.") }

  // A booking for the first part of a stretch can be over before the stretch is.
  ending = day.bookings.filter(
    it => it.is_for(interpreter, span) and not now.has_reached(date, it.span.end)
  )
  if ending.is_empty() {
    fail calls.invalid("That booking is over, so it stays as it was.")
  }

  end_bookings(edit db, edit tx, interpreter, date, span, now)
  ending
}

// Someone who can no longer work here mustn't make a stretch look covered.
pub fn release_all(edit db: State, edit tx: Tx, interpreter: Str) {
  spec clock = (old db).wall_time((old tx).now)
  claim is_released(db, interpreter, clock)
  claim day_changes.only_trims_bookings(db, old db, clock.date)
  claim every date: Date {
    if date >= clock.date {
      is_taken_off(db, (old db).day(date), interpreter, date, whole_day, clock)
    }
  }

  now = db.wall_time(tx.now)
  dates = db.days.keys_in(:all)
  for done, date in dates {
    invariant day_changes.only_trims_bookings(db, old db, clock.date)
    invariant every it: Date {
      if not dates[..done].has(it) { identical(db.days.row(it), (old db).days.row(it)) }
    }

    invariant every i in 0..done {
      if dates[i] >= clock.date {
        is_taken_off(db, (old db).day(dates[i]), interpreter, dates[i], whole_day, clock)
      }
    }

    if date >= now.date {
      end_bookings(edit db, edit tx, interpreter, date, whole_day, now)
    }
  }
}

// Ends their bookings at this minute. `span` is one of that day's stretches, or all of the day.
fn end_bookings(
  edit db: State,
  edit tx: Tx,
  interpreter: Str,
  date: Date,
  span: Span,
  now: WallTime,
) {
  proved require span == whole_day or db.day(date).stretches(db.terms_on(date)).has(span)
  spec earlier = (old db).day(date)
  claim db.days.differs_only_at((old db).days, date)
  claim identical(db.day(date).meetings, earlier.meetings)
    and day_rules.books_nobody(earlier, db.day(date))
  claim is_taken_off(db, earlier, interpreter, date, span, now)

  ended = db.day(date).after_leaving(interpreter, span, db.terms_on(date), date, now)
  day_changes.save(edit db, edit tx, date, ended)
  proof booking_lemmas.leaving_is_saved(earlier, ended, db.day(date), db.terms_on(date), date, now)
}

// Whether their time to come in `span` has gone from that day, and nothing else that's needed has.
spec fn is_taken_off(
  db: State,
  earlier: Day,
  interpreter: Str,
  date: Date,
  span: Span,
  now: WallTime,
) -> Bool {
  day = db.day(date)
  day.bookings.all(it => not it.is_for(interpreter, span) or now.has_reached(date, it.span.end))
    and if db.terms_on(date) returns terms {
      day_rules.is_fitted(day, terms)
        and day_rules.keeps_others_bookings(earlier, day, terms, interpreter)
        and day_rules.keeps_passed_time(earlier, day, terms, date, now)
        and day_rules.marks_leavers(earlier, day, terms, date, now)
    }
}

// Whether all of their bookings are over.
pub spec fn is_released(db: State, interpreter: Str, now: WallTime) -> Bool {
  every date: Date {
    every booking in db.day(date).bookings {
      booking.interpreter != interpreter or now.has_reached(date, booking.span.end)
    }
  }
}
