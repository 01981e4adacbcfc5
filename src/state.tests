// These tests break each rule in `State.rules` on purpose. The mutations never do, so nothing else
// would notice if a rule were weakened or removed.

const today = time.date(Moment.epoch())
const yesterday = time.date(Moment.epoch() - 24h)

fn is_allowed(user_id: Str, role: Role, make_edit: fn(edit State)) -> Bool {
  before = State { owner_id: "maya" }
  var after = copy before, tx = saved_state.fake_tx(user_id, Moment.epoch(), role.rank())
  make_edit(edit after)
  saved_state.run_rules(before, after, edit tx)
  tx.broken_rule is none
}

test "the calendar never changes hands" {
  expect not is_allowed("maya", each(:owner, :colleague), db => { db.owner_id = "bo" })
}

test "only the owner can set someone else's name" {
  expect is_allowed("ann", :waiting, db => db.names.put("ann", "Ann"))
  expect not is_allowed("bo", :colleague, db => db.names.put("ann", "Ann"))
  expect is_allowed("maya", :owner, db => db.names.put("ann", "Ann"))
}

test "only the owner sets the terms" {
  expect is_allowed("maya", :owner, db => db.terms.put(today, usual_terms))
  expect not is_allowed("bo", :colleague, db => db.terms.put(today, usual_terms))
  expect not is_allowed("bo", :colleague, db => { db.zone = "Europe/Oslo" })
  expect not is_allowed("bo", :colleague, db => { db.currency = :nok })
}

test "a day that's over never changes" {
  expect not is_allowed("maya", :owner, db => db.terms.put(yesterday, usual_terms))
}
