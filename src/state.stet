// What the server saves, and the rules that it follows. Rows are held in memory, and each change is
// synced to a log on disk before the reply is sent.
import time { Date }
import tzdata
import server/members
import server/saved_state
import server/store
import ../share/news { News }
import ../share/terms { Currency, Terms }
import ../share/wall_time { minute_of, WallTime }
import ./cover
import ./dated_terms
import ./day { Day, Meeting }
import ./day_rules
import ./roles { Role }

// A form shows the message that follows each `where`.
pub type UserName = Text
  where not it.is_blank() and it.char_count() <= 100, "Enter a name of up to 100 characters."

pub type State {
  pub owner_id: Text = "",  // This is empty until the server has been given ADMIN_EMAIL.
  pub zone: Text? = none,
  pub currency: Currency = :usd,

  // By user id. Show these to others, and not email addresses.
  pub names: store.Table<Text, UserName> = store.Table(),

  // By the day from which they apply, so that new terms don't change what earlier days cost.
  pub terms: store.Table<Date, Terms> = store.Table(),

  pub days: store.Table<Date, Day, store.InMemory, DayIndexes> = store.Table(),
  pub updates: store.Table<(Text, Text), Update> = store.Table(),  // by person and id
}

pub data Update { news: News, at: Moment, is_read: Bool = false }

pub data DayIndexes { meeting: store.Index<Text> }

pub DayIndexes is store.Indexes<Date, Day> {
  fn add_keys(edit self, _date: Date, day: Day) {
    for meeting in day.meetings { @meeting.add_unique(meeting.id) }
  }
}

pub State is store.Tables

pub const database = saved_state.Database<State>.new()

// Users sign in with an email address that they've shown is theirs. Their session is in a cookie.
pub const store_options: saved_state.Options = saved_state.Options {
  members: members.Options { token_transport: :cookie, names: :confirmed_emails },
}

pub State is saved_state.Stored {
  keeps_members = true
  keeps_jobs = true
  staff_role = Role.owner.rank()  // So an export that takes `Staff` is only for the owner.

  // These are proved for every mutation, including any that's added later. They also run after
  // each change, and if one is broken, nothing is saved.
  fn rules(before: State, after: State, edit tx: saved_state.Tx) {
    State { owner_id, zone, currency, names, terms, days, updates: _ } = after
    is_owner = tx.role >= Role.owner.rank()

    keeps_owner = before.owner_id.is_empty() or owner_id == before.owner_id
    kept_owner = tx.keeps_rule("the calendar never changes hands", keeps_owner)
    proved require kept_owner

    // This one is only checked. The claim that proves it of every call is in main.stet.
    only_one_owner =
      tx.members.new_roles().all(given => given.role < Role.owner.rank() or given.id == owner_id)
    tx.guard_rule("there's never a second owner", only_one_owner)

    only_own_name = names.all_changes(before.names, (member_id, _, _) => member_id == tx.user_id)
    kept_names =
      tx.keeps_rule("only the owner can set someone else's name", is_owner or only_own_name)
    proved require kept_names

    keeps_terms = terms.all_changes(before.terms, (_, _, _) => false)
      and zone == before.zone
      and currency == before.currency
    kept_terms = tx.keeps_rule("only the owner sets the terms", is_owner or keeps_terms)
    proved require kept_terms

    only_own_meetings = days.all_changes(before.days, (_, old_day, new_day) => {
      day_rules.keeps_others_meetings(old_day else Day {}, new_day else Day {}, tx.user_id)
    })

    kept_meetings =
      tx.keeps_rule("a colleague changes only their own meetings", is_owner or only_own_meetings)
    proved require kept_meetings

    same_meetings = days.all_changes(before.days, (_, old_day, new_day) => {
      (old_day else Day {}).meetings == (new_day else Day {}).meetings
    })

    may_organize = is_owner or tx.role == Role.colleague.rank()
    kept_organizers =
      tx.keeps_rule("only the owner and colleagues change meetings", may_organize or same_meetings)
    proved require kept_organizers

    only_agreed_time = days.all_changes(before.days, (_, old_day, new_day) => {
      day_rules.books_nobody_else(old_day else Day {}, new_day else Day {}, tx.user_id)
    })

    kept_bookings =
      tx.keeps_rule("nobody is booked for time that they didn't agree to", only_agreed_time)
    proved require kept_bookings

    no_new_time = days.all_changes(before.days, (_, old_day, new_day) => {
      day_rules.books_nobody(old_day else Day {}, new_day else Day {})
    })

    is_interpreter = tx.role == Role.interpreter.rank()
    kept_claimants = tx.keeps_rule("only an interpreter is booked", is_interpreter or no_new_time)
    proved require kept_claimants

    only_own_bookings = days.all_changes(before.days, (date, old_day, new_day) => {
      day_rules.keeps_others_bookings(
        old_day else Day {},
        new_day else Day {},
        after.terms_on(date),
        tx.user_id,
      )
    })

    kept_others_time =
      tx.keeps_rule("only the owner releases someone else", is_owner or only_own_bookings)
    proved require kept_others_time

    now = after.wall_time(tx.now)
    today = now.date
    keeps_the_past = terms.all_changes(before.terms, (date, _, _) => date >= today)
      and days.all_changes(before.days, (date, _, _) => date >= today)
    kept_past = tx.keeps_rule("a day that's over never changes", keeps_the_past)
    proved require kept_past

    keeps_begun = days.all_changes(before.days, (date, old_day, new_day) => {
      day_rules.keeps_begun_meetings(old_day else Day {}, new_day else Day {}, date, now)
    })

    kept_begun = tx.keeps_rule("a meeting that has begun never changes", keeps_begun)
    proved require kept_begun

    // Earlier days' terms can't change at all, so this only has to look at today's.
    keeps_begun_terms = terms.all_changes(before.terms, (_, _, _) => {
      day_rules.is_all_ahead(before.day(today), today, now)
        or after.terms_on(today) == before.terms_on(today)
    })

    kept_begun_terms =
      tx.keeps_rule("a meeting's terms never change once it has begun", keeps_begun_terms)
    proved require kept_begun_terms

    only_open_seats = days.all_changes(before.days, (date, old_day, new_day) => {
      day_rules.books_only_open_stretches(
        old_day else Day {},
        new_day else Day {},
        after.terms_on(date),
        date,
        now,
      )
    })

    kept_seats =
      tx.keeps_rule("a claim is for a whole stretch that isn't covered or over", only_open_seats)
    proved require kept_seats

    records_leaving = days.all_changes(before.days, (date, old_day, new_day) => {
      day_rules.marks_leavers(
        old_day else Day {},
        new_day else Day {},
        after.terms_on(date),
        date,
        now,
      )
    })

    kept_leavers =
      tx.keeps_rule("whoever is taken off a stretch that has begun has left it", records_leaving)
    proved require kept_leavers

    no_late_claims = days.all_changes(before.days, (date, old_day, new_day) => {
      day_rules.books_no_latecomer(old_day else Day {}, new_day else Day {}, date, now)
    })

    kept_out = tx.keeps_rule("nobody joins a stretch late, or rejoins one", no_late_claims)
    proved require kept_out

    only_agreed_venues = days.all_changes(before.days, (_, old_day, new_day) => {
      day_rules.books_the_venue_claimed(old_day else Day {}, new_day else Day {})
    })

    kept_venues =
      tx.keeps_rule("a claim is for remote work just if its stretch is remote", only_agreed_venues)
    proved require kept_venues

    keeps_work_done = days.all_changes(before.days, (date, old_day, new_day) => {
      day_rules.keeps_passed_time(
        old_day else Day {},
        new_day else Day {},
        after.terms_on(date),
        date,
        now,
      )
    })

    kept_work = tx.keeps_rule("nobody loses booked time that has passed", keeps_work_done)
    proved require kept_work

    // Those rules go by her clock, so moving the clock mustn't be a way around them.
    keeps_progress = zone == before.zone or before.days.keys_in(:all).all(date => {
      day_rules.has_same_progress(before.day(date), date, before.wall_time(tx.now), now)
    })

    kept_progress =
      tx.keeps_rule("a new zone doesn't change what has begun or is over", keeps_progress)
    proved require kept_progress

    keeps_prices = zone == before.zone
      or before.days.keys_in(:all).all(date => after.terms_on(date) == before.terms_on(date))
    kept_prices = tx.keeps_rule("a new zone doesn't change any meeting's terms", keeps_prices)
    proved require kept_prices
  }

  // These are proved too, and a new release tests them on all the rows that it starts with.
  fn invariants(before: State, after: State, edit checks: saved_state.Checks) {
    State { days, .. } = after

    // A proof starts from any rows at all, so this excuses a day that already had a clash. A start
    // excuses none, since every row is new to it.
    no_clashes = days.all_changes(before.days, (_, old_day, new_day) => {
      day_rules.are_apart((new_day else Day {}).meetings)
        or not day_rules.are_apart((old_day else Day {}).meetings)
    })

    kept_apart = checks.keeps_rule("she is never in two meetings at once", no_clashes)
    proved require kept_apart

    all_fit = after.is_fitted_since(before)
    kept_fit = checks.keeps_rule("every booking lies inside a stretch", all_fit)
    proved require kept_fit
  }
}

// A day's stretches change with its row, and with the terms of that day or an earlier one.
pub fn State.is_fitted_since(self, before: State) -> Bool {
  @days.all_changes(before.days, (date, _, _) => @has_fitted_bookings(date))
    and @terms.all_changes(before.terms, (first, _, _) => {
      @days.keys_in(:all).all(date => date < first or @has_fitted_bookings(date))
    })
}

pub fn State.has_fitted_bookings(self, date: Date) -> Bool {
  day_rules.is_fitted(@day(date), @terms_on(date))
}

pub fn State.day(self, date: Date) -> Day { @days.get(date) else Day {} }

// Saves a day, with its bookings cut down to the stretches that it now has.
pub fn State.put_day(edit self, date: Date, day: Day) {
  if day.meetings.is_empty() { return @days.remove(date) }
  bookings = cover.trimmed(day.bookings, day.stretches(@terms_on(date)))
  @days.put(date, Day { ..day, bookings })
}

pub fn State.find_meeting(self, id: Str) -> (Date, Meeting)? {
  (date, _) = try @days.find(it => it.meeting, id)
  (date, try @day(date).meetings.first_where(meeting => meeting.id == id))
}

pub fn State.terms_on(self, date: Date) -> Terms { dated_terms.on(@terms, date) }

pub fn State.zone_name(self) -> Text { copy @zone else "UTC" }

pub fn State.wall_time(self, now: Moment) -> WallTime { wall_time_in(@zone, now) }

fn wall_time_in(zone_name: Text?, now: Moment) -> WallTime {
  zone = tzdata.load(zone_name else "UTC") else panic("a zone is looked up before it's saved")
  local = zone.to_local(now)
  WallTime { date: local.date, minute: minute_of(local.time) }
}
