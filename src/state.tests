// These tests break each of the State's rules and invariants on purpose. The mutations never do, so
// nothing else would notice if a rule were weakened or removed. Each names the rule that it
// expects, so that another can't stand in for it.
import server/password_reset
import ../share/spans { minute, spans }
import ../share/terms { Money, usual_terms }
import ./cover { Booking, booking }
import ./day { Format, meeting }

const today = time.date(Moment.epoch())
const yesterday = time.date(Moment.epoch() - 24h)
const tomorrow = time.date(Moment.epoch() + 24h)

// Returns the first rule that's broken when this person edits a State that has just this day, at
// that time today.
fn rule_broken_on(
  day: Day,
  user_id: Str,
  role: Role,
  make_edit: fn(edit State),
  at: Str = "00:00",
  date: Date = today,
) -> Text? {
  var before = State { owner_id: "maya" }
  before.days.put(date, day)

  now = Moment.epoch() + 1m * minute(at)
  var after = copy before, tx = saved_state.fake_tx(user_id, now, role.rank())
  make_edit(edit after)
  saved_state.run_rules(before, after, edit tx)
  tx.broken_rule.map(error => Text(error.text()))
}

// Ann has a meeting from 10:00 to 11:00.
fn day_with(bookings: List<Booking>) -> Day {
  Day { meetings: [meeting("ann", "10:00-11:00")], bookings }
}

// Starts from Ann's meeting, for which Ivy is `booked`.
fn broken_rule(
  user_id: Str,
  role: Role,
  make_edit: fn(edit State),
  booked: Str = "10:00-11:00",
  at: Str = "00:00",
) -> Text? {
  rule_broken_on(day_with([booking("ivy", booked)]), user_id, role, make_edit, at: at)
}

test "the calendar never changes hands" {
  expect broken_rule("maya", each(:owner, :colleague), db => { db.owner_id = "bo" })
    == "the calendar never changes hands"
}

test "there's never a second owner" {
  (db, role) = (State { owner_id: "maya" }, each(Role.colleague, :owner))
  var tx = saved_state.fake_tx("maya", Moment.epoch(), Role.owner.rank())
  invited = password_reset.invite(edit tx, "mal@example.com", members.allowed_by_app(), database)
  members.set_role(edit tx, invited.id, role.rank(), members.allowed_by_app(), database)
  saved_state.run_rules(db, db, edit tx)
  expect tx.broken_rule?.text()
    == if role is :owner { some("there's never a second owner") } else { none }
}

test "only the owner can set someone else's name" {
  rule = "only the owner can set someone else's name"
  expect broken_rule("ann", :waiting, db => db.names.put("ann", "Ann")) is none
  expect broken_rule("bo", :colleague, db => db.names.put("ann", "Ann")) == rule
  expect broken_rule("maya", :owner, db => db.names.put("ann", "Ann")) is none
}

test "only the owner sets the terms" {
  rule = "only the owner sets the terms"
  expect broken_rule("maya", :owner, db => db.terms.put(today, usual_terms)) is none
  expect broken_rule("bo", :colleague, db => db.terms.put(today, usual_terms)) == rule
  expect broken_rule("bo", :colleague, db => { db.zone = "Europe/Oslo" }) == rule
  expect broken_rule("bo", :colleague, db => { db.currency = :nok }) == rule
}

test "a day that's over never changes" {
  rule = "a day that's over never changes"
  expect broken_rule("maya", :owner, db => db.terms.put(yesterday, usual_terms)) == rule
  late = Day { meetings: [meeting("maya", "14:00-15:00")] }
  expect broken_rule("maya", :owner, db => db.days.put(yesterday, late)) == rule
}

fn set_meetings(edit db: State, meetings: List<Meeting>) {
  db.days.put(today, Day { ..db.day(today), meetings })
}

fn add_meeting(edit db: State, added: Meeting) {
  set_meetings(edit db, db.day(today).meetings + [added])
}

test "a colleague changes only their own meetings" {
  rule = "a colleague changes only their own meetings"
  (renamed, taken) = (meeting("ann", "10:00-11:00", title: "Lunch"), meeting("bo", "10:00-11:00"))
  forged = meeting("ann", "14:00-15:00")
  expect broken_rule("ann", :colleague, db => set_meetings(edit db, [renamed])) is none
  expect broken_rule("maya", :owner, db => set_meetings(edit db, [renamed])) is none
  expect broken_rule("bo", :colleague, db => set_meetings(edit db, [renamed])) == rule
  expect broken_rule("bo", :colleague, db => db.days.remove(today)) == rule
  expect broken_rule("bo", :colleague, db => set_meetings(edit db, [taken])) == rule
  expect broken_rule("bo", :colleague, db => add_meeting(edit db, forged)) == rule
}

test "only the owner and colleagues change meetings" {
  rule = "only the owner and colleagues change meetings"
  (role, own) = (each(Role.waiting, :interpreter), meeting("ann", "14:00-15:00"))
  expect broken_rule("ann", :colleague, db => add_meeting(edit db, own)) is none
  expect broken_rule("ann", role, db => add_meeting(edit db, own)) == rule
  expect broken_rule("ann", role, db => db.days.remove(today)) == rule
}

test "a meeting that has begun never changes" {
  changed = match each("rename", "postpone", "cancel") {
    "rename" => Day { meetings: [meeting("ann", "10:00-11:00", title: "Lunch")] }
    "postpone" => Day { meetings: [meeting("ann", "14:00-15:00")] }
    else => Day {}
  }

  expect broken_rule("maya", :owner, db => db.days.put(today, changed), at: "09:59") is none
  expect broken_rule("maya", :owner, db => db.days.put(today, changed), at: each("10:00", "12:00"))
    == "a meeting that has begun never changes"
}

test "a meeting's terms never change once it has begun" {
  (dearer, at) = (Terms { ..usual_terms, hourly_rate: 90 }, each("10:00", "12:00"))
  expect broken_rule("maya", :owner, db => db.terms.put(today, dearer), at: "09:59") is none
  expect broken_rule("maya", :owner, db => db.terms.put(tomorrow, dearer), at: at) is none
  expect broken_rule("maya", :owner, db => db.terms.put(today, dearer), at: at)
    == "a meeting's terms never change once it has begun"
}

test "no meeting is added at a time that has passed" {
  early = meeting("bo", "09:00-09:30")
  expect broken_rule("bo", :colleague, db => add_meeting(edit db, early), at: "08:59") is none
  expect broken_rule("bo", :colleague, db => add_meeting(edit db, early), at: "09:00")
    == "a meeting that has begun never changes"
}

test "she is never in two meetings at once" {
  rule = "she is never in two meetings at once"
  (touching, overlapping) = (meeting("bo", "11:00-12:00"), meeting("bo", "10:59-12:00"))
  expect broken_rule("maya", :owner, db => add_meeting(edit db, touching)) is none
  expect broken_rule("maya", :owner, db => add_meeting(edit db, overlapping)) == rule
  expect broken_rule("ann", :colleague, db => add_meeting(edit db, meeting("ann", "10:00-11:00")))
    == rule
}

fn set_bookings(edit db: State, bookings: List<Booking>) {
  db.days.put(today, Day { ..db.day(today), bookings })
}

fn add_booking(edit db: State, added: Booking) {
  set_bookings(edit db, db.day(today).bookings + [added])
}

test "nobody is booked for time that they didn't agree to" {
  rule = "nobody is booked for time that they didn't agree to"
  (shorter, whole) = (booking("ivy", "10:30-11:00"), booking("ivy", "10:00-11:00"))
  jos = booking("jo", "10:00-11:00")
  expect broken_rule(
    "ivy",
    :interpreter,
    db => set_bookings(edit db, [whole]),
    booked: "10:00-10:59",
  ) is none
  expect broken_rule("maya", :owner, db => set_bookings(edit db, [shorter])) is none
  expect broken_rule("maya", :owner, db => set_bookings(edit db, [whole]), booked: "10:00-10:59")
    == rule
  expect broken_rule("maya", :owner, db => set_bookings(edit db, [jos])) == rule
}

test "only an interpreter is booked" {
  (own, role) = (booking("jo", "10:00-11:00"), each(Role.waiting, :colleague, :owner))
  expect broken_rule("jo", :interpreter, db => add_booking(edit db, own), booked: "10:00-10:30")
    is none
  expect broken_rule("jo", role, db => add_booking(edit db, own), booked: "10:00-10:30")
    == "only an interpreter is booked"
}

// Jo books these hours of Ann's meeting.
fn claim_breaks(hours: Str, booked: Str, at: Str) -> Text? {
  broken_rule(
    "jo",
    :interpreter,
    db => add_booking(edit db, booking("jo", hours)),
    booked: booked,
    at: at,
  )
}

test "a claim is for a whole stretch that isn't covered or over" {
  rule = "a claim is for a whole stretch that isn't covered or over"
  expect claim_breaks("10:00-11:00", booked: "10:00-10:30", at: "09:59") is none
  expect own_change_breaks(
    [booking("ivy", "10:00-10:30")],
    [booking("ivy", "10:00-11:00")],
    at: "10:59",
  ) is none
  expect claim_breaks("10:00-11:00", booked: "10:00-10:30", at: "11:00") == rule
  expect claim_breaks("10:00-11:00", booked: "10:00-11:00", at: "09:00") == rule
  for hours in ["10:30-11:00", "09:59-11:00", "10:00-11:01", "14:00-15:00"] {
    expect claim_breaks(hours, booked: "10:00-10:30", at: "09:00") == rule
  }
}

// Ivy's bookings in Ann's meeting change from `had` to `has`, by her own doing.
fn own_change_breaks(had: List<Booking>, has: List<Booking>, at: Str) -> Text? {
  rule_broken_on(day_with(had), "ivy", :interpreter, db => set_bookings(edit db, has), at: at)
}

test "whoever is taken off a stretch that has begun has left it" {
  (first, second) = (booking("ivy", "10:00-10:20"), booking("ivy", "10:40-11:00"))
  marked = Booking { ..first, has_left: true }
  expect own_change_breaks([first, second], [first], at: "09:59") is none
  for at in ["10:00", "10:23", "10:40"] {
    expect own_change_breaks([first, second], [marked], at) is none
    expect own_change_breaks([first, second], [first], at)
      == "whoever is taken off a stretch that has begun has left it"
  }
}

test "nobody joins a stretch late, or rejoins one" {
  rule = "nobody joins a stretch late, or rejoins one"
  (first, whole) = (booking("ivy", "10:00-10:20"), booking("ivy", "10:00-11:00"))
  marked = Booking { ..first, has_left: true }
  expect own_change_breaks([], [whole], at: "09:59") is none
  expect own_change_breaks([], [whole], at: "10:00") == rule
  expect own_change_breaks([first], [whole], at: "10:23") is none
  expect own_change_breaks([booking("ivy", "10:01-10:20")], [whole], at: "10:23") == rule
  expect own_change_breaks([marked], [whole], at: "10:23") == rule
  expect own_change_breaks([marked], [first], at: "10:23") is not none
}

test "a claim is for remote work just if its stretch is remote" {
  (format, is_remote_only) = (each(Format.on_site, :remote), each(false, true))
  day = Day { meetings: [Meeting { ..meeting("ann", "10:00-11:00"), format }] }
  claimed = Booking { ..booking("jo", "10:00-11:00"), is_remote_only }
  expect rule_broken_on(day, "jo", :interpreter, db => add_booking(edit db, claimed))
    == if is_remote_only == (format is :remote) {
      none
    } else {
      some("a claim is for remote work just if its stretch is remote")
    }
}

test "nobody else changes which venues someone agreed to" {
  remote_only = Booking { ..booking("ivy", "10:00-11:00"), is_remote_only: true }
  expect broken_rule("maya", :owner, db => set_bookings(edit db, [remote_only]))
    == "nobody is booked for time that they didn't agree to"
}

// Ivy's booking is cut down to these hours, by her or by the owner.
fn leaving_breaks(kept: Str, at: Str, booked: Str = "10:00-11:00") -> List<Text?> {
  bookings = spans(kept).map(span => Booking { interpreter: "ivy", span, has_left: true })
  [("maya", Role.owner), ("ivy", Role.interpreter)].map(((user_id, role)) => {
    broken_rule(user_id, role, db => set_bookings(edit db, bookings), booked: booked, at: at)
  })
}

test "nobody loses booked time that has passed" {
  rule = "nobody loses booked time that has passed"
  for (kept, at) in [("", "10:00"), ("10:00-10:20", "10:20"), ("10:00-10:59", "10:59")] {
    expect leaving_breaks(kept, at).all(it => it is none)
  }

  for (kept, at) in [
    ("", "10:01"), ("10:00-10:19", "10:20"), ("10:01-11:00", "10:20"), ("", "11:00"),
  ] {
    expect leaving_breaks(kept, at).all(it => it == rule)
  }

  expect leaving_breaks("", "10:30", booked: "10:00-10:30").all(it => it == rule)
}

// The owner sets her clock back by an hour, or with "Etc/GMT-1", forward.
fn move_breaks(zone: Str, at: Str, booked: Str = "10:00-11:00") -> Text? {
  broken_rule("maya", :owner, db => { db.zone = Text(zone) }, booked: booked, at: at)
}

test "a new zone doesn't change what has begun or is over" {
  rule = "a new zone doesn't change what has begun or is over"
  for at in ["09:59", "12:00"] { expect move_breaks("Etc/GMT+1", at) is none }
  for at in ["10:00", "11:59"] { expect move_breaks("Etc/GMT+1", at) == rule }
  for at in ["08:59", "11:00"] { expect move_breaks("Etc/GMT-1", at) is none }
  for at in ["09:00", "10:59"] { expect move_breaks("Etc/GMT-1", at) == rule }

  // In 1970 this zone was 44 minutes behind, so the meeting is under way by both clocks.
  expect move_breaks("Africa/Monrovia", "10:50") is none
  expect move_breaks("Africa/Monrovia", "10:50", booked: "10:00-10:30") == rule
}

test "a new zone doesn't change any meeting's terms" {
  (rate, rule) = each((60, none), (10, some("a new zone doesn't change any meeting's terms")))
  broken = broken_rule("maya", :owner, db => {
    db.zone = "Europe/Oslo"
    db.terms.put(today, Terms { ..usual_terms, hourly_rate: Money.units(rate * 100) })
  })

  expect broken == rule
}

test "only the owner releases someone else" {
  rule = "only the owner releases someone else"
  kept =
    each([], ["10:00-10:59"], ["10:00-10:20", "10:30-11:00"]).map(hours => booking("ivy", hours))
  expect broken_rule("ivy", :interpreter, db => set_bookings(edit db, kept)) is none
  expect broken_rule("maya", :owner, db => set_bookings(edit db, kept)) is none
  expect broken_rule("jo", :interpreter, db => set_bookings(edit db, kept)) == rule
  expect broken_rule("ann", :colleague, db => set_bookings(edit db, kept)) == rule
}

test "a colleague who shortens a meeting takes just that time from its interpreter" {
  shortened = [meeting("ann", "10:00-10:30")]
  fitted = Day { meetings: shortened, bookings: [booking("ivy", "10:00-10:30")] }
  cut_short = Day { meetings: shortened, bookings: [booking("ivy", "10:00-10:29")] }
  expect broken_rule("ann", :colleague, db => db.days.put(today, fitted)) is none
  expect broken_rule("ann", :colleague, db => db.days.remove(today)) is none
  expect broken_rule("ann", :colleague, db => db.days.put(today, cut_short))
    == "only the owner releases someone else"
}

test "every booking lies inside a stretch" {
  rule = "every booking lies inside a stretch"
  kept =
    each([], ["10:00-10:59"], ["10:00-10:20", "10:35-11:00"]).map(hours => meeting("ann", hours))
  expect broken_rule("ann", :colleague, db => set_meetings(edit db, kept)) == rule
}

test "new terms can't split a stretch and leave its booking across the break" {
  date = each(today, time.date(Moment.epoch() + 24h * 30))
  meetings = [meeting("ann", "10:00-10:20"), meeting("ann", "10:30-11:00")]
  day = Day { meetings, bookings: [booking("ivy", "10:00-11:00")] }
  shorter_break = Terms { ..usual_terms, sufficient_break: 10 }
  expect rule_broken_on(day, "maya", :owner, db => db.terms.put(today, shorter_break), date: date)
    == "every booking lies inside a stretch"
}
