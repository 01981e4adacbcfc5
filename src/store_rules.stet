// The rules that every change to the State has to keep, by subject. `State.rules` runs them, and
// day_rules.stet has what they ask of each day, in the same order.
//
// Each rule ends in two lines. `keeps_rule` checks it as a change is saved, and `proved require`
// has it proved for every mutation. The pair is written out each time so that a failed proof names
// its rule.
import time { Date }
import server/saved_state { Tx }
import ../share/wall_time { WallTime }
import ./day { Day }
import ./day_rules
import ./roles { Role }
import ./state { State }

pub fn about_the_owner(before: State, after: State, edit tx: Tx) {
  // This one is only checked. The claim that proves it of every call is in main.stet.
  only_one_owner = tx.members.new_roles()
    .all(given => given.role < Role.owner.rank() or given.id == after.owner_id)
  tx.guard_rule("there's never a second owner", only_one_owner)

  only_own_name = after.names.all_changes(before.names, (id, _, _) => id == tx.user_id)
  kept_names =
    tx.keeps_rule("only the owner can set someone else's name", is_owner(tx) or only_own_name)
  proved require kept_names

  keeps_terms = after.terms.all_changes(before.terms, (_, _, _) => false)
    and after.zone == before.zone
    and after.currency == before.currency
  kept_terms = tx.keeps_rule("only the owner sets the terms", is_owner(tx) or keeps_terms)
  proved require kept_terms
}

pub fn about_meetings(before: State, after: State, edit tx: Tx) {
  only_own = all_changed_days(before, after, (_, was, day) => {
    day_rules.keeps_others_meetings(was, day, tx.user_id)
  })

  kept_own = tx.keeps_rule("a colleague changes only their own meetings", is_owner(tx) or only_own)
  proved require kept_own

  same_meetings = all_changed_days(before, after, (_, was, day) => was.meetings == day.meetings)
  may_organize = is_owner(tx) or tx.role == Role.colleague.rank()
  kept_organizers =
    tx.keeps_rule("only the owner and colleagues change meetings", may_organize or same_meetings)
  proved require kept_organizers
}

pub fn about_the_past(before: State, after: State, edit tx: Tx, now: WallTime) {
  today = now.date
  keeps_the_past = after.terms.all_changes(before.terms, (date, _, _) => date >= today)
    and after.days.all_changes(before.days, (date, _, _) => date >= today)
  kept_past = tx.keeps_rule("a day that's over never changes", keeps_the_past)
  proved require kept_past

  keeps_begun = all_changed_days(before, after, (date, was, day) => {
    day_rules.keeps_begun_meetings(was, day, date, now)
  })

  kept_begun = tx.keeps_rule("a meeting that has begun never changes", keeps_begun)
  proved require kept_begun

  // Earlier days' terms can't change at all, so this only has to look at today's.
  keeps_begun_terms = after.terms.all_changes(before.terms, (_, _, _) => {
    day_rules.is_all_ahead(before.day(today), today, now)
      or after.terms_on(today) == before.terms_on(today)
  })

  kept_begun_terms =
    tx.keeps_rule("a meeting's terms never change once it has begun", keeps_begun_terms)
  proved require kept_begun_terms

  // Those rules go by her clock, so moving the clock mustn't be a way around them.
  keeps_progress = after.zone == before.zone or before.days.keys_in(:all).all(date => {
    day_rules.has_same_progress(before.day(date), date, before.wall_time(tx.now), now)
  })

  kept_progress =
    tx.keeps_rule("a new zone doesn't change what has begun or is over", keeps_progress)
  proved require kept_progress

  keeps_prices = after.zone == before.zone
    or before.days.keys_in(:all).all(date => after.terms_on(date) == before.terms_on(date))
  kept_prices = tx.keeps_rule("a new zone doesn't change any meeting's terms", keeps_prices)
  proved require kept_prices
}

pub fn about_claims(before: State, after: State, edit tx: Tx, now: WallTime) {
  only_agreed_time = all_changed_days(before, after, (_, was, day) => {
    day_rules.books_nobody_else(was, day, tx.user_id)
  })

  kept_agreed =
    tx.keeps_rule("nobody is booked for time that they didn't agree to", only_agreed_time)
  proved require kept_agreed

  no_new_time = all_changed_days(before, after, (_, was, day) => day_rules.books_nobody(was, day))
  is_interpreter = tx.role == Role.interpreter.rank()
  kept_claimants = tx.keeps_rule("only an interpreter is booked", is_interpreter or no_new_time)
  proved require kept_claimants

  only_open_seats = all_changed_days(before, after, (date, was, day) => {
    day_rules.books_only_open_stretches(was, day, after.terms_on(date), date, now)
  })

  kept_seats =
    tx.keeps_rule("a claim is for a whole stretch that isn't covered or over", only_open_seats)
  proved require kept_seats

  no_late_claims = all_changed_days(before, after, (date, was, day) => {
    day_rules.books_no_latecomer(was, day, date, now)
  })

  kept_out = tx.keeps_rule("nobody joins a stretch late, or rejoins one", no_late_claims)
  proved require kept_out

  only_agreed_venues = all_changed_days(before, after, (_, was, day) => {
    day_rules.books_the_venue_claimed(was, day)
  })

  kept_venues =
    tx.keeps_rule("a claim is for remote work just if its stretch is remote", only_agreed_venues)
  proved require kept_venues
}

pub fn about_leaving(before: State, after: State, edit tx: Tx, now: WallTime) {
  only_own = all_changed_days(before, after, (date, was, day) => {
    day_rules.keeps_others_bookings(was, day, after.terms_on(date), tx.user_id)
  })

  kept_others = tx.keeps_rule("only the owner releases someone else", is_owner(tx) or only_own)
  proved require kept_others

  records_leaving = all_changed_days(before, after, (date, was, day) => {
    day_rules.marks_leavers(was, day, after.terms_on(date), date, now)
  })

  kept_leavers =
    tx.keeps_rule("whoever is taken off a stretch that has begun has left it", records_leaving)
  proved require kept_leavers

  keeps_work_done = all_changed_days(before, after, (date, was, day) => {
    day_rules.keeps_passed_time(was, day, after.terms_on(date), date, now)
  })

  kept_work = tx.keeps_rule("nobody loses booked time that has passed", keeps_work_done)
  proved require kept_work
}

fn is_owner(tx: Tx) -> Bool { tx.role >= Role.owner.rank() }

// `rule` is given each changed day's date, what it was and what it is. A day with no row is empty.
pub inline fn all_changed_days(
  before: State,
  after: State,
  rule: fn(Date, Day, Day) -> Bool,
) -> Bool {
  after.days.all_changes(before.days, (date, was, day) => {
    rule(date, was else Day {}, day else Day {})
  })
}
