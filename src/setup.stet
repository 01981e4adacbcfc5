// What the owner sets: her name, her time zone, her currency, and the terms.
import calls { Edit }
import time { Date }
import tzdata
import server/backend { Now, Staff, Tx, User }
import ../share/terms { Currency, Terms }
import ../share/wall_time { WallTime }
import ./access
import ./account
import ./account { UserName }
import ./bookings
import ./dated_terms
import ./dated_terms { DatedTerms }
import ./day_changes
import ./state { State }
import ./updates

// The calendar goes by UTC until it has a `zone`.
pub data Profile { name: UserName, zone: Text?, currency: Currency }

// `terms` are today's. They're the usual ones until `has_own_terms`.
pub data Setup { profile: Profile, terms: Terms, has_own_terms: Bool, now: WallTime }

fn profile_of(db: State) -> Profile {
  name = db.names.get(db.owner_id) else panic("only the owner can let anyone in")
  Profile { name, zone: db.zone, currency: db.currency }
}

export query current(user: User, db: State, now: Now) -> Setup {
  _ = access.viewer(user)
  wall_time = db.wall_time(now)
  Setup {
    profile: profile_of(db),
    terms: db.terms_on(wall_time.date),
    has_own_terms: db.terms.size() > 0,
    now: wall_time,
  }
}

export query zones(_: Staff) -> List<Text> { tzdata.names() }

export mutation set_profile(
  _: Staff,
  edit db: State,
  edit tx: Tx,
  change: Edit<Profile>,
) -> Profile {
  claim if succeeds { is_refitted(db, old db, db.wall_time(tx.now).date) }

  profile = change.over(profile_of(db))
  if tzdata.load(profile.zone else "") is none {
    fail calls.invalid("Choose a time zone from the list.", field: "zone")
  }

  (old_terms, terms) = (copy db.terms, db.terms_on(db.wall_time(tx.now).date))
  db.names.put(db.owner_id, profile.name)
  db.zone = profile.zone
  db.currency = profile.currency

  // In the new zone it may still be the day before she set these terms.
  today = db.wall_time(tx.now).date
  if db.terms.keys_in(:all).any(first => first > today) {
    dated_terms.set_from(edit db.terms, today, terms)
  }

  // And the last booking of someone who has left may be ahead again.
  bookings.release_leavers(edit db, edit tx, old_terms)
  tell_of_new_terms(edit db, edit tx, today, old_terms)
  profile
}

// allow(mass-assignment): the owner is meant to set all of the terms.
export mutation set_terms(_: Staff, edit db: State, edit tx: Tx, change: Edit<Terms>) -> Terms {
  // Earlier days keep their terms, and today and every later day have the new ones.
  spec first = (old db).wall_time((old tx).now).date
  claim every date: Date {
    if succeeds and db.terms_on(date) returns new and (old db).terms_on(date) returns was {
      new == if date < first { was } else { result }
    }
  }

  claim if succeeds { is_refitted(db, old db, first) }

  (old_terms, today) = (copy db.terms, db.wall_time(tx.now).date)
  terms = change.over(db.terms_on(today))
  dated_terms.set_from(edit db.terms, today, terms)
  day_changes.save_ahead(edit db, edit tx, old_terms, (_, _) => true)
  tell_of_new_terms(edit db, edit tx, today, old_terms)
  terms
}

// Whether no terms changed before that day, and the bookings from then on fit their stretches.
spec fn is_refitted(db: State, earlier: State, first: Date) -> Bool {
  every date: Date {
    if date < first {
      identical(db.terms.row(date), earlier.terms.row(date))
    } else if db.has_fitted_bookings(date) returns is_fitted {
      is_fitted
    }
  }
}

fn tell_of_new_terms(edit db: State, edit tx: Tx, today: Date, old_terms: DatedTerms) {
  ahead = db.days.all().from(today).keys()
  repriced = ahead.filter(date => dated_terms.on(old_terms, date) != db.terms_on(date))
  booked = repriced.flat_map(date => db.day(date).bookings)
  for interpreter in Set.of(booked.map(booking => booking.interpreter)) {
    updates.tell(edit db, edit tx, interpreter, :new_terms)
  }
}
