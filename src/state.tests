// These tests break each rule in `State.rules` on purpose. The mutations never do, so nothing else
// would notice if a rule were weakened or removed.
import ./cover { Booking, booking }
import ./day { meeting }

const today = time.date(Moment.epoch())
const yesterday = time.date(Moment.epoch() - 24h)

// Starts from a State in which Ann has one meeting today, which Ivy is booked for.
fn is_allowed(user_id: Str, role: Role, make_edit: fn(edit State)) -> Bool {
  var before = State { owner_id: "maya" }
  before.days.put(today, Day {
    meetings: [meeting("ann", "10:00-11:00")],
    bookings: [booking("ivy", "10:00-11:00")],
  })

  var after = copy before, tx = saved_state.fake_tx(user_id, Moment.epoch(), role.rank())
  make_edit(edit after)
  saved_state.run_rules(before, after, edit tx)
  tx.broken_rule is none
}

test "the calendar never changes hands" {
  expect not is_allowed("maya", each(:owner, :colleague), db => { db.owner_id = "bo" })
}

test "only the owner can set someone else's name" {
  expect is_allowed("ann", :waiting, db => db.names.put("ann", "Ann"))
  expect not is_allowed("bo", :colleague, db => db.names.put("ann", "Ann"))
  expect is_allowed("maya", :owner, db => db.names.put("ann", "Ann"))
}

test "only the owner sets the terms" {
  expect is_allowed("maya", :owner, db => db.terms.put(today, usual_terms))
  expect not is_allowed("bo", :colleague, db => db.terms.put(today, usual_terms))
  expect not is_allowed("bo", :colleague, db => { db.zone = "Europe/Oslo" })
  expect not is_allowed("bo", :colleague, db => { db.currency = :nok })
}

test "a day that's over never changes" {
  expect not is_allowed("maya", :owner, db => db.terms.put(yesterday, usual_terms))
  late = Day { meetings: [meeting("maya", "14:00-15:00")] }
  expect not is_allowed("maya", :owner, db => db.days.put(yesterday, late))
}

fn set_meetings(edit db: State, meetings: List<Meeting>) {
  db.days.put(today, Day { ..db.day(today), meetings })
}

test "a colleague changes only their own meetings" {
  (anns, renamed) = (meeting("ann", "10:00-11:00"), meeting("ann", "10:00-11:00", title: "Lunch"))
  expect is_allowed("ann", :colleague, db => set_meetings(edit db, [renamed]))
  expect is_allowed("maya", :owner, db => set_meetings(edit db, [renamed]))
  expect not is_allowed("bo", :colleague, db => set_meetings(edit db, [renamed]))
  expect not is_allowed("bo", :colleague, db => db.days.remove(today))
  expect not is_allowed("bo", :colleague, db => set_meetings(edit db, [
    meeting("bo", "10:00-11:00"),
  ]))
  forged = meeting("ann", "14:00-15:00")
  expect not is_allowed("bo", :colleague, db => set_meetings(edit db, [anns, forged]))
}

test "she is never in two meetings at once" {
  anns = meeting("ann", "10:00-11:00")
  expect is_allowed("maya", :owner, db => set_meetings(edit db, [
    anns,
    meeting("bo", "11:00-12:00"),
  ]))
  expect not is_allowed("maya", :owner, db => set_meetings(edit db, [
    anns,
    meeting("bo", "10:59-12:00"),
  ]))
}

fn set_bookings(edit db: State, bookings: List<Booking>) {
  db.days.put(today, Day { ..db.day(today), bookings })
}

test "nobody is booked for time that they didn't agree to" {
  (shorter, longer) = (booking("ivy", "10:30-11:00"), booking("ivy", "10:00-11:01"))
  expect is_allowed("ivy", :interpreter, db => set_bookings(edit db, [longer]))
  expect is_allowed("maya", :owner, db => set_bookings(edit db, [shorter]))
  expect not is_allowed("maya", :owner, db => set_bookings(edit db, [longer]))
  expect not is_allowed("maya", :owner, db => set_bookings(edit db, [booking("jo", "10:00-11:00")]))
}
