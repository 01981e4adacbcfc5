// What the server saves. Rows are held in memory, and each change is synced to a log on disk before
// the reply is sent.
import time { Date }
import tzdata
import server/members
import server/saved_state
import server/store
import ../share/news { News }
import ../share/terms { Currency, Terms }
import ../share/wall_time { minute_of, WallTime }
import ./cover
import ./dated_terms
import ./day { Day, Meeting }
import ./day_rules
import ./roles { Role }
import ./store_rules

// A form shows the message that follows each `where`.
pub type UserName = Text
  where not it.is_blank() and it.char_count() <= 100, "Enter a name of up to 100 characters."

pub type State {
  pub owner_id: Text = "",  // This is empty until the server has been given ADMIN_EMAIL.
  pub zone: Text? = none,
  pub currency: Currency = :usd,

  // By user id. Show these to others, and not email addresses.
  pub names: store.Table<Text, UserName> = store.Table(),

  // By the day from which they apply, so that new terms don't change what earlier days cost.
  pub terms: store.Table<Date, Terms> = store.Table(),

  pub days: store.Table<Date, Day, store.InMemory, DayIndexes> = store.Table(),
  pub updates: store.Table<(Text, Text), Update> = store.Table(),  // by person and id
}

pub data Update { news: News, at: Moment, is_read: Bool = false }

pub data DayIndexes { meeting: store.Index<Text> }

pub DayIndexes is store.Indexes<Date, Day> {
  fn add_keys(edit self, _date: Date, day: Day) {
    for meeting in day.meetings { @meeting.add_unique(meeting.id) }
  }
}

pub State is store.Tables

pub const database = saved_state.Database<State>.new()

// Users sign in with an email address that they've shown is theirs. Their session is in a cookie.
pub const store_options: saved_state.Options = saved_state.Options {
  members: members.Options { token_transport: :cookie, names: :confirmed_emails },
}

pub State is saved_state.Stored {
  keeps_members = true
  keeps_jobs = true
  staff_role = Role.owner.rank()  // So an export that takes `Staff` is only for the owner.

  // These are proved for every mutation, including any that's added later. They also run after
  // each change, and if one is broken, nothing is saved.
  fn rules(before: State, after: State, edit tx: saved_state.Tx) {
    // A new field won't compile until it's listed here, so that someone thinks about its rules.
    State { owner_id, zone: _, currency: _, names: _, terms: _, days: _, updates: _ } = after

    // This rule has to stay here. Without a `proved require` of its own, this function would have
    // to prove those in store_rules.stet of any two States, and couldn't leave them to each
    // mutation.
    keeps_owner = before.owner_id.is_empty() or owner_id == before.owner_id
    kept_owner = tx.keeps_rule("the calendar never changes hands", keeps_owner)
    proved require kept_owner

    now = after.wall_time(tx.now)
    store_rules.about_the_owner(before, after, edit tx)
    store_rules.about_meetings(before, after, edit tx)
    store_rules.about_the_past(before, after, edit tx, now)
    store_rules.about_claims(before, after, edit tx, now)
    store_rules.about_leaving(before, after, edit tx, now)
  }

  // These are proved too, and a new release tests them on all the rows that it starts with.
  fn invariants(before: State, after: State, edit checks: saved_state.Checks) {
    // A proof starts from any rows at all, so this excuses a day that already had a clash. A start
    // excuses none, since every row is new to it.
    no_clashes = store_rules.all_changed_days(before, after, (_, was, day) => {
      day_rules.are_apart(day.meetings) or not day_rules.are_apart(was.meetings)
    })

    kept_apart = checks.keeps_rule("she is never in two meetings at once", no_clashes)
    proved require kept_apart

    all_fit = after.is_fitted_since(before)
    kept_fit = checks.keeps_rule("every booking lies inside a stretch", all_fit)
    proved require kept_fit
  }
}

// A day's stretches change with its row, and with the terms of that day or an earlier one.
pub fn State.is_fitted_since(self, before: State) -> Bool {
  @days.all_changes(before.days, (date, _, _) => @has_fitted_bookings(date))
    and @terms.all_changes(before.terms, (first, _, _) => {
      @days.keys_in(:all).all(date => date < first or @has_fitted_bookings(date))
    })
}

pub fn State.has_fitted_bookings(self, date: Date) -> Bool {
  day_rules.is_fitted(@day(date), @terms_on(date))
}

pub fn State.day(self, date: Date) -> Day { @days.get(date) else Day {} }

// Saves a day, with its bookings cut down to the stretches that it now has.
pub fn State.put_day(edit self, date: Date, day: Day) {
  if day.meetings.is_empty() { return @days.remove(date) }
  bookings = cover.trimmed(day.bookings, day.stretches(@terms_on(date)))
  @days.put(date, Day { ..day, bookings })
}

pub fn State.find_meeting(self, id: Str) -> (Date, Meeting)? {
  (date, _) = try @days.find(it => it.meeting, id)
  (date, try @day(date).meetings.first_where(meeting => meeting.id == id))
}

pub fn State.terms_on(self, date: Date) -> Terms { dated_terms.on(@terms, date) }

pub fn State.zone_name(self) -> Text { copy @zone else "UTC" }

pub fn State.wall_time(self, now: Moment) -> WallTime { wall_time_in(@zone, now) }

fn wall_time_in(zone_name: Text?, now: Moment) -> WallTime {
  zone = tzdata.load(zone_name else "UTC") else panic("a zone is looked up before it's saved")
  local = zone.to_local(now)
  WallTime { date: local.date, minute: minute_of(local.time) }
}
