// What the owner sets: her name, her time zone, her currency, and the terms.
import calls { Edit }
import time { Date }
import tzdata
import server/backend { Now, Staff, Tx, User }
import ../share/terms { Currency, Terms }
import ../share/wall_time { WallTime }
import ./access
import ./account
import ./account { UserName }
import ./dated_terms
import ./dated_terms { DatedTerms }
import ./day_changes
import ./day_rules
import ./state { State }
import ./updates

// The calendar goes by UTC until it has a `zone`.
pub data Profile { name: UserName, zone: Text?, currency: Currency }

// `terms` are today's. They're the usual ones until `has_own_terms`.
pub data Setup { profile: Profile, terms: Terms, has_own_terms: Bool, now: WallTime }

fn profile_of(db: State) -> Profile {
  name = db.names.get(db.owner_id) else panic("only the owner can let anyone in")
  Profile { name, zone: db.zone, currency: db.currency }
}

export query current(user: User, db: State, now: Now) -> Setup {
  _ = access.viewer(user)
  wall_time = db.wall_time(now)
  Setup {
    profile: profile_of(db),
    terms: db.terms_on(wall_time.date),
    has_own_terms: db.terms.size() > 0,
    now: wall_time,
  }
}

export query zones(_: Staff) -> List<Text> { tzdata.names() }

export mutation set_profile(
  _: Staff,
  edit db: State,
  edit tx: Tx,
  change: Edit<Profile>,
) -> Profile {
  profile = change.over(profile_of(db))
  if tzdata.load(profile.zone else "") is none {
    fail calls.invalid("Choose a time zone from the list.", field: "zone")
  }

  terms = db.terms_on(db.wall_time(tx.now).date)
  db.names.put(db.owner_id, profile.name)
  db.zone = profile.zone
  db.currency = profile.currency

  // In the new zone it may still be the day before she set these terms.
  today = db.wall_time(tx.now).date
  if db.terms.all().keys().any(first => first > today) { apply_terms(edit db, edit tx, terms) }
  profile
}

// allow(mass-assignment): the owner is meant to set all of the terms.
export mutation set_terms(_: Staff, edit db: State, edit tx: Tx, change: Edit<Terms>) -> Terms {
  terms = change.over(db.terms_on(db.wall_time(tx.now).date))
  apply_terms(edit db, edit tx, terms)
  terms
}

// Makes these the terms for today and every later day.
fn apply_terms(edit db: State, edit tx: Tx, terms: Terms) {
  // Earlier days keep their terms and their bookings.
  spec first = (old db).wall_time((old tx).now).date
  claim every date: Date {
    if date < first { identical(db.terms.row(date), (old db).terms.row(date)) }
  }

  claim every date: Date {
    if date < first { identical(db.days.row(date), (old db).days.row(date)) }
  }

  claim db.wall_time(tx.now).date == first
  claim every date: Date {
    if db.terms_on(date) returns new and (old db).terms_on(date) returns was {
      new == if date < first { was } else { terms }
    }
  }

  claim every date: Date {
    if date >= first and db.days.row(date) is some(day) and db.terms_on(date) returns new {
      day_rules.is_fitted(day, new)
    }
  }

  today = db.wall_time(tx.now).date
  old_terms = copy db.terms
  dated_terms.set_from(edit db.terms, today, terms)
  day_changes.save_ahead(edit db, edit tx, old_terms, (_, _) => true)
  tell_of_new_terms(edit db, edit tx, today, old_terms)
}

fn tell_of_new_terms(edit db: State, edit tx: Tx, today: Date, old_terms: DatedTerms) {
  ahead = db.days.all().from(today).keys()
  repriced = ahead.filter(date => dated_terms.on(old_terms, date) != db.terms_on(date))
  bookings = repriced.flat_map(date => db.day(date).bookings)
  for interpreter in Set.of(bookings.map(booking => booking.interpreter)) {
    updates.tell(edit db, edit tx, interpreter, :new_terms)
  }
}
