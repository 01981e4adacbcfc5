// What the owner sets: her name, her time zone, her currency, and the terms.
import calls { Edit }
import time { Date }
import tzdata
import server/backend { Now, Staff, Tx, User }
import ../share/terms { Currency, Terms }
import ../share/wall_time { WallTime }
import ./access
import ./account
import ./account { UserName }
import ./dated_terms
import ./day_changes
import ./day_rules
import ./state { State }
import ./updates

// The calendar goes by UTC until it has a `zone`.
pub data Profile { name: UserName, zone: Text?, currency: Currency }

// Terms that have been saved, and whose `first` day hasn't come.
pub data Waiting { terms: Terms, first: Date }

pub data Setup {
  profile: Profile,
  terms: Terms,  // These are today's. They're the usual ones until she has her own.
  waiting: Waiting?,
  has_own_terms: Bool,
  next_start: Date,  // when terms that were saved now would start
  now: WallTime,
}

fn profile_of(db: State) -> Profile {
  name = db.names.get(db.owner_id) else panic("only the owner can let anyone in")
  Profile { name, zone: db.zone, currency: db.currency }
}

export query current(user: User, db: State, now: Now) -> Setup {
  _ = access.viewer(user)
  wall_time = db.wall_time(now)
  Setup {
    profile: profile_of(db),
    terms: db.terms_on(wall_time.date),
    waiting: waiting_terms(db, wall_time.date),
    has_own_terms: db.terms.size() > 0,
    next_start: next_start(db, wall_time),
    now: wall_time,
  }
}

fn waiting_terms(db: State, today: Date) -> Waiting? {
  first = try db.terms.keys_in(:all).last()
  terms = db.terms_on(first)
  if terms == db.terms_on(today) { none } else { Waiting { terms, first } }
}

fn next_start(db: State, now: WallTime) -> Date {
  claim every date: Date { (date < result) == is_settled(db, now, date) }

  has_begun = db.day(now.date).meetings.any(it => now.has_reached(now.date, it.span.start))
  if has_begun { now.date.plus_days(1) else panic("there's no tomorrow") } else { now.date }
}

// Whether the day is over, or one of its meetings has begun.
spec fn is_settled(db: State, now: WallTime, date: Date) -> Bool {
  date < now.date
    or (date == now.date and db.day(date).meetings.any(it => it.span.start <= now.minute))
}

export query zones(_: Staff) -> List<Text> { tzdata.names() }

export mutation set_profile(
  _: Staff,
  edit db: State,
  edit tx: Tx,
  change: Edit<Profile>,
) -> Profile {
  claim if succeeds and db.is_fitted_since(old db) returns is_fitted { is_fitted }
  claim if succeeds {
    identical(db.terms, (old db).terms) and identical(db.days, (old db).days)
      or is_refitted(db, old db, db.wall_time(tx.now).date)
  }

  // No meeting changes, nobody is booked, and nobody loses time that a stretch still has.
  claim every date: Date {
    if succeeds {
      identical(db.day(date).meetings, (old db).day(date).meetings)
        and day_rules.books_nobody((old db).day(date), db.day(date))
    }
  }

  claim every date: Date {
    if succeeds and db.terms_on(date) returns new {
      identical(db.days.row(date), (old db).days.row(date))
        or day_rules.keeps_all_bookings((old db).day(date), db.day(date), new)
    }
  }

  claim every date: Date {
    if succeeds
        and (old db).days.row(date) is not none
        and db.terms_on(date) returns new
        and (old db).terms_on(date) returns was {
      new == was
    }
  }

  claim if succeeds
      and (old db).wall_time(tx.now) returns was
      and db.wall_time(tx.now) returns new {
    was == new or every date in (old db).days.keys_in(:all) {
      day_rules.has_same_progress((old db).day(date), date, was, new)
    }
  }

  old_profile = profile_of(db)
  profile = change.over(old_profile)
  if tzdata.load(profile.zone else "") is none {
    fail calls.invalid("Choose a time zone from the list.", field: "zone")
  }

  earlier = db.wall_time(tx.now)
  db.names.put(db.owner_id, profile.name)
  db.zone = profile.zone
  db.currency = profile.currency

  // Moving back over a meeting would reopen finished work, and moving forward would finish it.
  (now, dates) = (db.wall_time(tx.now), db.days.keys_in(:all))
  if earlier != now and dates.any(date => db.day(date).is_busy_between(date, earlier, now)) {
    fail calls.invalid(
      "A meeting falls between the two clocks. Change the zone once it's over by both.",
      field: "zone",
    )
  }

  tell_of_new_profile(edit db, edit tx, old_profile, now)

  // In the new zone it may still be the day before she set her terms. They then begin at once,
  // unless that day's meetings were worked on other terms.
  if db.terms.keys_in(:all).last() is some(first) and first > now.date {
    terms = db.terms_on(first)
    if dates.all(date => date < now.date or db.terms_on(date) == terms) {
      apply_terms(edit db, edit tx, now.date, terms)
    }
  }

  profile
}

// allow(mass-assignment): the owner is meant to set all of the terms.
export mutation set_terms(_: Staff, edit db: State, edit tx: Tx, change: Edit<Terms>) -> Terms {
  // A day that's settled keeps its terms, and every other day has the new ones.
  spec clock = (old db).wall_time((old tx).now)
  claim every date: Date {
    if succeeds and db.terms_on(date) returns new and (old db).terms_on(date) returns was {
      new == if is_settled(old db, clock, date) { was } else { result }
    }
  }

  claim if succeeds { is_refitted(db, old db, clock.date) }
  claim every date: Date {
    if succeeds and date >= clock.date and db.terms_on(date) returns new {
      day_rules.keeps_all_bookings((old db).day(date), db.day(date), new)
    }
  }

  now = db.wall_time(tx.now)
  terms = change.over(waiting_terms(db, now.date)?.terms else db.terms_on(now.date))
  apply_terms(edit db, edit tx, next_start(db, now), terms)
  terms
}

fn apply_terms(edit db: State, edit tx: Tx, first: Date, terms: Terms) {
  spec today = (old db).wall_time((old tx).now).date
  proved require first >= db.wall_time(tx.now).date
  claim identical(db, State { ..old db, terms: db.terms, days: db.days, updates: db.updates })
  claim is_refitted(db, old db, today)
  claim if db.is_fitted_since(old db) returns is_fitted { is_fitted }
  claim every date: Date {
    if db.terms_on(date) returns new and (old db).terms_on(date) returns was {
      new == if date < first { was } else { terms }
    }
  }

  claim every date: Date {
    identical(db.day(date).meetings, (old db).day(date).meetings)
      and day_rules.books_nobody((old db).day(date), db.day(date))
  }

  claim every date: Date {
    if date >= today and db.terms_on(date) returns new {
      day_rules.keeps_all_bookings((old db).day(date), db.day(date), new)
    }
  }

  old_terms = copy db.terms
  dated_terms.set_from(edit db.terms, first, terms)
  day_changes.refit_ahead(edit db, edit tx, old_terms)
  ahead = db.days.all().from(first).keys()
  repriced = ahead.filter(date => dated_terms.on(old_terms, date) != db.terms_on(date))
  tell_of_new_fees(edit db, edit tx, repriced)
}

// Whether nothing changed before that day, and the bookings from then on fit their stretches.
spec fn is_refitted(db: State, earlier: State, first: Date) -> Bool {
  every date: Date {
    if date < first {
      identical(db.terms.row(date), earlier.terms.row(date))
        and identical(db.days.row(date), earlier.days.row(date))
    } else if db.has_fitted_bookings(date) returns is_fitted {
      is_fitted
    }
  }
}

fn tell_of_new_profile(edit db: State, edit tx: Tx, was: Profile, now: WallTime) {
  claim identical(db, State { ..old db, updates: db.updates })

  if db.zone_name() != (was.zone else "UTC") { tell_of_new_zone(edit db, edit tx, now) }
  if db.currency != was.currency {
    ahead = db.days.all().from(now.date).keys()
    tell_of_new_fees(edit db, edit tx, ahead)
  }
}

fn tell_of_new_fees(edit db: State, edit tx: Tx, dates: [Date]) {
  booked = dates.flat_map(date => db.day(date).bookings)
  for interpreter in Set.of(booked.map(booking => booking.interpreter)) {
    updates.tell(edit db, edit tx, interpreter, :new_terms)
  }
}

// Whatever is still to come has kept its time on her clock, and so has moved on everyone else's.
fn tell_of_new_zone(edit db: State, edit tx: Tx, now: WallTime) {
  var told = Set<Text>()
  for date in db.days.all().from(now.date).keys() {
    day = db.day(date)
    commitments = day.meetings.map(it => (Text(it.organizer()), it.span))
      + day.bookings.map(it => (it.interpreter, it.span))
    for (person, span) in commitments {
      if now.has_reached(date, span.end) or told.has(person) { continue }
      told.add(person)
      updates.tell(edit db, edit tx, person, :new_zone(db.zone_name(), date))
    }
  }
}
