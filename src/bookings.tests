import tasks
import server/scenarios { TestClient, kill, start, wait }
import ../share/spans { Span, span, spans }
import ../share/terms { Money, Terms, usual_terms }
import ./helpers
import ./helpers {
  change_terms, charge_of, claim_at, colleague, covered, interpreter, invited, monday, move_to,
  owner, release_at, releasing, reschedule, signed_in, stretches_of, tuesday, withdraw_at,
  withdrawing,
}
import ./main { play }
import ./meetings
import ./people
import ./roles { Role }
import ./updates

with scenarios

test "a long stretch is covered by two interpreters, and not by one who claims it twice" {
  play(() => {
    (maya, ivy, jo) = (owner(), interpreter("ivy"), interpreter("jo"))
    _ = helpers.add(maya, "Planning", tuesday, "10:00-11:30")
    claim_at(ivy, tuesday, "10:00")
    expect claim_at(ivy, tuesday, "10:00") fails e and e.message.contains("already booked")
    expect covered(maya) == [false]
    claim_at(jo, tuesday, "10:00")
    expect covered(maya) == [true]
    expect claim_at(interpreter("kit"), tuesday, "10:00") fails e
      and e.message.contains("already covered")
  })
}

test "a stretch that grows isn't covered until it has been claimed again" {
  play(() => {
    (maya, ivy, jo) = (owner(), interpreter("ivy"), interpreter("jo"))
    _ = helpers.add(maya, "Retro", tuesday, "10:00-11:00")
    claim_at(ivy, tuesday, "10:00")
    _ = helpers.add(colleague("bo"), "Demo", tuesday, "11:05-11:30")
    claim_at(jo, tuesday, "10:00")
    expect covered(maya) == [false] and stretches_of(ivy, tuesday)[0].my_commitment is :part
    claim_at(ivy, tuesday, "10:00")
    expect covered(maya) == [true]
    expect stretches_of(maya, tuesday)[0].booked.map(it => it.span)
      == spans("10:00-11:30 10:00-11:30")
  })
}

test "two covered stretches that are joined are covered by neither interpreter" {
  play(() => {
    maya = owner()
    for hours in ["10:00-10:30", "11:00-11:30"] { _ = helpers.add(maya, "Sync", tuesday, hours) }
    claim_at(interpreter("ivy"), tuesday, "10:00")
    claim_at(interpreter("jo"), tuesday, "11:00")
    bridge = helpers.add(maya, "Bridge", tuesday, "10:30-11:00")
    expect covered(maya) == [false] and stretches_of(maya, tuesday)[0].team_size == 0
    helpers.cancel(maya, bridge)
    expect covered(maya) == [true, true]
  })
}

test "a stretch that splits stays covered, and each piece can be given up by itself" {
  play(() => {
    (maya, ivy) = (owner(), interpreter("ivy"))
    for hours in ["10:00-10:20", "10:30-11:00"] { _ = helpers.add(maya, "Sync", tuesday, hours) }
    claim_at(ivy, tuesday, "10:00")
    change_terms(maya, Terms { ..usual_terms, sufficient_break: 10 })
    expect covered(maya) == [true, true]
    withdraw_at(ivy, tuesday, "10:00")
    expect covered(maya) == [false, true]
  })
}

test "time that has been given back doesn't cover a meeting that's added there later" {
  play(() => {
    (maya, ivy) = (owner(), interpreter("ivy"))
    _ = helpers.add(maya, "Lunch", tuesday, "13:00-14:00")
    id = helpers.add(maya, "Retro", tuesday, "10:00-11:00")
    claim_at(ivy, tuesday, "10:00")
    reschedule(maya, id, tuesday, "10:00-10:30")
    expect covered(maya) == [true, false]
    reschedule(maya, id, tuesday, "10:00-11:00")
    expect covered(maya) == [false, false]
    helpers.cancel(maya, id)
    _ = helpers.add(maya, "Demo", tuesday, "10:00-10:30")
    expect stretches_of(maya, tuesday)[0].booked.is_empty()
  })
}

test "nobody claims a time or a fee that they haven't seen" {
  play(() => {
    (maya, ivy) = (owner(), interpreter("ivy"))
    id = helpers.add(maya, "Retro", tuesday, "10:00-10:30")
    claiming = helpers.claiming(ivy, tuesday, "10:00")
    match each("longer", "cheaper", "gone") {
      "longer" => reschedule(maya, id, tuesday, "10:00-10:45")
      "cheaper" => change_terms(maya, Terms { ..usual_terms, hourly_rate: 10 })
      else => helpers.cancel(maya, id)
    }

    expect ivy.send(claiming) fails e and e.message.starts_with("That stretch")
    expect stretches_of(maya, tuesday).all(stretch => stretch.booked.is_empty())
  })
}

test "a stretch that's under way can only be claimed by someone who was there at its start" {
  play(() => {
    (maya, ivy, jo) = (owner(), interpreter("ivy"), interpreter("jo"))
    _ = helpers.add(maya, "Retro", monday, "10:00-10:30")
    claim_at(ivy, monday, "10:00")
    wait(70m)
    _ = helpers.add(maya, "Follow-up", monday, "10:30-11:00")
    expect claim_at(jo, monday, "10:00") fails e and e.message.contains("has begun")
    claim_at(ivy, monday, "10:00")

    wait(1h)
    expect claim_at(jo, monday, "10:00") fails e and e.message.contains("is over")
    expect withdraw_at(ivy, monday, "10:00") fails e and e.message.contains("is over")
  })
}

test "someone who is booked for only the end of a stretch can't claim it once it has begun" {
  play(() => {
    (maya, ivy) = (owner(), interpreter("ivy"))
    _ = helpers.add(maya, "Retro", monday, "10:30-11:00")
    claim_at(ivy, monday, "10:30")
    _ = helpers.add(maya, "Stand-up", monday, "10:00-10:30")
    wait(70m)
    expect claim_at(ivy, monday, "10:00") fails e and e.message.contains("has begun")
  })
}

test "only interpreters claim, and only the owner releases someone else" {
  play(() => {
    (maya, ann, (ivy, ivy_id)) = (owner(), colleague("ann"), invited("ivy", :interpreter))
    _ = helpers.add(ann, "Retro", tuesday, "10:00-11:00")
    for other in [copy maya, copy ann] {
      expect claim_at(other, tuesday, "10:00") fails e and e.kind is :forbidden
    }

    claim_at(ivy, tuesday, "10:00")
    (release, jo) = (releasing(maya, ivy_id, tuesday, "10:00"), interpreter("jo"))
    expect withdraw_at(jo, tuesday, "10:00") fails e and e.message.contains("already gone")
    for other in [ann, jo] { expect other.send(release) fails e and e.kind is :forbidden }

    maya.send(release)
    expect covered(maya) == [false]
  })
}

test "an interpreter sees the details while booked, and a colleague sees only their own team" {
  play(() => {
    (ann, bo, ivy) = (colleague("ann"), colleague("bo"), interpreter("ivy"))
    _ = helpers.add(ann, "Retro", tuesday, "10:00-11:00")
    _ = helpers.add(ann, "Pay review", tuesday, "14:00-15:00")
    claim_at(ivy, tuesday, "10:00")
    expect stretches_of(ivy, tuesday).map(it => it.meetings[0].about?.title else "")
      == ["Retro", ""]
    expect stretches_of(ann, tuesday)[0].booked.map(it => it.name) == ["ivy"]
    expect stretches_of(bo, tuesday)[0].booked.is_empty() and covered(bo) == [true, false]
    withdraw_at(ivy, tuesday, "10:00")
    expect stretches_of(ivy, tuesday)[0].meetings[0].about is none
  })
}

test "an interpreter who leaves no longer covers what's to come, but their past work stays" {
  play(() => {
    (maya, (ivy, ivy_id)) = (owner(), invited("ivy", :interpreter))
    for date in [monday, tuesday] {
      _ = helpers.add(maya, "Retro", date, "10:00-11:00")
      claim_at(ivy, date, "10:00")
    }

    wait(3h)
    maya.send(
      each(Server.people.set_disabled(ivy_id, true), Server.people.set_role(ivy_id, :colleague))
    )
    expect stretches_of(maya, monday)[0].is_covered and covered(maya) == [false]
  })
}

test "no new time zone puts the work of an interpreter who has left ahead again, or erases it" {
  play(() => {
    (maya, (ivy, ivy_id)) = (owner(), invited("ivy", :interpreter))
    for hours in ["10:00-11:00", "11:30-11:45"] { _ = helpers.add(maya, "Sync", monday, hours) }
    claim_at(ivy, monday, "10:00")
    claim_at(interpreter("jo"), monday, "11:30")
    wait(3h)
    maya.send(
      each(Server.people.set_disabled(ivy_id, true), Server.people.set_role(ivy_id, :colleague))
    )

    move_to(maya, "Europe/Oslo")
    expect stretches_of(maya, monday).map(it => (it.progress, it.is_covered))
      == [(:over, true), (:over, true)]
    expect move_to(maya, "America/New_York") fails e and e.kind is :invalid
    wait(5h)
    move_to(maya, "America/New_York")
    expect stretches_of(maya, monday).map(it => (it.progress, it.is_covered))
      == [(:over, true), (:over, true)]
  })
}

test "a claim that races with the interpreter's leaving doesn't cover the stretch" {
  play(() => {
    (maya, (ivy, ivy_id)) = (owner(), invited("ivy", :interpreter))
    _ = helpers.add(maya, "Retro", tuesday, "10:00-11:00")
    claiming = helpers.claiming(ivy, tuesday, "10:00")
    leaving =
      each(Server.people.set_disabled(ivy_id, true), Server.people.set_role(ivy_id, :colleague))
    _ = simulate(only: [], () => {
      tasks.map_index(2, i => if i == 0 {
        maya.post_call(leaving)
      } else {
        ivy.post_call(claiming)
      })
    })

    expect covered(maya) == [false]
  })
}

test "four interpreters race for two seats, and exactly two get one, even after a restart" {
  play(() => {
    maya = owner()
    _ = helpers.add(maya, "Planning", tuesday, "10:00-12:00")
    racers = ["ivy", "jo", "kit", "lu"].map(name => interpreter(name))
    claiming = helpers.claiming(racers[0], tuesday, "10:00")
    replies = tasks.map_index(racers.size, i => racers[i].post_call(claiming))
    expect replies.count(reply => reply.status() == 200) == 2
    kill()
    start([])
    expect stretches_of(maya, tuesday)[0].booked.size == 2
  })
}

test "a stretch never looks covered after it has grown, whatever happens to the server meanwhile" {
  set_time_limit(5m)
  play(() => {
    maya = owner()
    _ = helpers.add(maya, "Retro", tuesday, "10:00-10:30")
    ivy = interpreter("ivy")
    claim_at(ivy, tuesday, "10:00")
    same_call = maya.with_header("idempotency-key", "demo")
    adding = Server.meetings.add(helpers.plan("Demo", tuesday, "10:30-11:00"))
    _ = simulate(() => same_call.post_call(adding))
    _ = same_call.send(adding)

    expect stretches_of(maya, tuesday).map(it => (it.meetings.size, it.is_covered)) == [(2, false)]
    expect ivy.send(Server.updates.list()).size == 1
  })
}

test "a booking that's over stays, even when a later meeting puts its stretch under way again" {
  play(() => {
    (maya, ann, (ivy, ivy_id)) = (owner(), colleague("ann"), invited("ivy", :interpreter))
    _ = helpers.add(maya, "Retro", monday, "10:00-10:30")
    claim_at(ivy, monday, "10:00")
    wait(95m)
    id = helpers.add(ann, "Follow-up", monday, "10:40-11:00")

    (caller, call) = each(
      (ivy, withdrawing(ivy, monday, "10:00")),
      (maya, releasing(maya, ivy_id, monday, "10:00")),
    )

    expect caller.send(call) fails e and e.message.contains("is over")
    helpers.cancel(ann, id)
    expect stretches_of(maya, monday)
        .map(it => (it.is_covered, it.booked.sum(one => charge_of(one).fee)))
      == [(true, 120)]
  })
}

test "a colleague can't learn who is interpreting someone else's meeting by adjoining it" {
  play(() => {
    (ann, bo, ivy) = (colleague("ann"), colleague("bo"), interpreter("ivy"))
    _ = helpers.add(ann, "Pay review", tuesday, "10:00-11:00")
    claim_at(ivy, tuesday, "10:00")
    _ = helpers.add(bo, "Demo", tuesday, "11:10-11:15")
    expect stretches_of(bo, tuesday)[0].booked.is_empty()

    claim_at(ivy, tuesday, "10:00")
    expect stretches_of(bo, tuesday)[0].booked.map(it => it.name) == ["ivy"]
  })
}

test "a remote booking keeps its fee but isn't cover, while its meeting is on site" {
  play(() => {
    (maya, ann, ivy) = (owner(), colleague("ann"), interpreter("ivy"))
    id = helpers.add_remote(ann, "Retro", tuesday, "10:00-11:00")
    claim_at(ivy, tuesday, "10:00")
    helpers.set_format(ann, id, :on_site)
    expect covered(maya) == [false]
    expect stretches_of(maya, tuesday)[0].booked.map(it => (it.name, charge_of(it).fee))
      == [("ivy", 120)]

    match each("ivy", "jo", "remote") {
      "ivy" => claim_at(ivy, tuesday, "10:00")
      "jo" => claim_at(interpreter("jo"), tuesday, "10:00")
      else => helpers.set_format(ann, id, :remote)
    }

    expect covered(maya) == [true]
  })
}

test "a remote claim that races with a move on site doesn't cover the meeting" {
  play(() => {
    (maya, ivy) = (owner(), interpreter("ivy"))
    id = helpers.add_remote(maya, "Retro", tuesday, "10:00-11:00")
    claiming = helpers.claiming(ivy, tuesday, "10:00")
    edited =
      calls.Edit.of(helpers.saved(maya, id).plan, helpers.plan("Retro", tuesday, "10:00-11:00"))
    moving = Server.meetings.change(id, edited)
    first = each(0, 1)
    _ = simulate(only: [], () => {
      tasks.map_index(2, i => if i == first {
        maya.post_call(moving)
      } else {
        ivy.post_call(claiming)
      })
    })

    expect covered(maya) == [false]
  })
}

// The hours, the billed minutes and the fee of each booking in Monday's first stretch.
fn mondays_bookings(maya: TestClient) -> List<(Span, Int, Money)> {
  stretches_of(maya, monday)[0].booked
    .map(it => (it.span, charge_of(it).billed_minutes, charge_of(it).fee))
}

// Ivy is taken off Monday's stretch from 10:00, and is an interpreter afterward.
fn take_off_in_each_way(maya: TestClient, ivy: TestClient, ivy_id: Str) {
  match each("withdraws", "is released", "is disabled", "is made a colleague") {
    "withdraws" => withdraw_at(ivy, monday, "10:00")
    "is released" => release_at(maya, ivy_id, monday, "10:00")
    "is disabled" => for is_disabled in [true, false] {
      maya.send(Server.people.set_disabled(ivy_id, is_disabled))
    }
    else => for role in [Role.colleague, :interpreter] {
      maya.send(Server.people.set_role(ivy_id, role))
    }
  }
}

test "someone who leaves partway is paid for the time that has passed, and can't rejoin" {
  play(() => {
    (maya, (ivy, ivy_id)) = (owner(), invited("ivy", :interpreter))
    _ = helpers.add(maya, "Workshop", monday, "10:00-13:00")
    claim_at(ivy, monday, "10:00")
    claim_at(interpreter("jo"), monday, "10:00")
    (delay, kept): (Duration, List<(Span, Int, Money)>) = each(
      (60m, []),
      (80m, [(span("10:00-10:20"), 120, 120)]),
      (220m, [(span("10:00-12:40"), 165, 165)]),
    )

    wait(delay)
    take_off_in_each_way(maya, ivy, ivy_id)
    expect mondays_bookings(maya) == kept + [(span("10:00-13:00"), 180, 180)]
    expect not stretches_of(maya, monday)[0].is_covered
    expect claim_at(signed_in("ivy"), monday, "10:00") fails e and e.kind is :invalid
  })
}

test "someone who leaves a stretch that they'd lengthened keeps the first meeting and its details" {
  play(() => {
    (maya, ann, ivy) = (owner(), colleague("ann"), interpreter("ivy"))
    _ = helpers.add(ann, "Retro", monday, "10:00-10:30")
    claim_at(ivy, monday, "10:00")
    wait(95m)
    _ = helpers.add(ann, "Follow-up", monday, "10:40-11:00")
    claim_at(ivy, monday, "10:00")
    wait(3m)
    withdraw_at(ivy, monday, "10:00")
    expect mondays_bookings(maya) == [(span("10:00-10:38"), 120, 120)]
    expect stretches_of(ivy, monday)[0].meetings.map(it => it.about?.title else "") == ["Retro", ""]
  })
}

// Ivy has 10:00 to 10:20 and 10:40 to 11:00. It's 10:23, and Bo's meeting has just joined the two.
// Returns that meeting's id.
fn between_two_bookings(ivy: TestClient, bo: TestClient) -> Text {
  _ = helpers.add_all(colleague("ann"), monday, "10:00-10:20 10:40-11:00")
  for start in ["10:00", "10:40"] { claim_at(ivy, monday, start) }
  wait(83m)
  id = helpers.add(bo, "Demo", monday, "10:25-10:35")
  expect stretches_of(ivy, monday).map(it => (it.offer.span, it.may_claim))
    == [(span("10:00-11:00"), true)]
  id
}

test "someone who leaves between two of their bookings keeps the first, and can't rejoin" {
  play(() => {
    (maya, (ivy, ivy_id)) = (owner(), invited("ivy", :interpreter))
    _ = between_two_bookings(ivy, colleague("bo"))
    take_off_in_each_way(maya, ivy, ivy_id)
    if each(false, true) {
      kill()
      start([])
    }

    expect claim_at(signed_in("ivy"), monday, "10:00") fails e
      and e.message.contains("can't rejoin")
    expect not stretches_of(maya, monday)[0].is_covered
    expect mondays_bookings(maya) == [(span("10:00-10:20"), 120, 120)]
  })
}

test "someone who has left may claim a part that breaks away, but not the whole if it joins again" {
  play(() => {
    (ivy, bo) = (interpreter("ivy"), colleague("bo"))
    id = between_two_bookings(ivy, bo)
    withdraw_at(ivy, monday, "10:00")
    helpers.cancel(bo, id)
    claim_at(ivy, monday, "10:40")
    expect stretches_of(bo, monday).map(it => it.is_covered) == [true, true]

    _ = helpers.add(bo, "Demo", monday, "10:25-10:35")
    expect claim_at(ivy, monday, "10:00") fails e and e.message.contains("can't rejoin")
  })
}

test "being disabled for a while doesn't keep someone from a stretch that they weren't taken off" {
  play(() => {
    (maya, (ivy, ivy_id)) = (owner(), invited("ivy", :interpreter))
    _ = helpers.add_all(maya, monday, "10:00-10:20 14:00-14:30")
    for start in ["10:00", "14:00"] { claim_at(ivy, monday, start) }
    wait(83m)
    _ = helpers.add(maya, "Follow-up", monday, "10:25-10:35")
    for is_disabled in [true, false] { maya.send(Server.people.set_disabled(ivy_id, is_disabled)) }
    for start in ["10:00", "14:00"] { claim_at(signed_in("ivy"), monday, start) }
    expect stretches_of(maya, monday).map(it => it.is_covered) == [true, true]
  })
}
