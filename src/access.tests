import server/access_test { Customer }
import server/scenarios { anonymous }
import server/two_worlds
import ./agenda
import ./helpers
import ./helpers { invited, joined, move_to, signed_in, tuesday, wednesday }
import ./main { play }
import ./meetings { Plan }
import ./people
import ./quotes
import ./updates

// This fails if a user can see or change what's another's, or use what's only for the owner. It
// finds each export by itself, and the list says what's meant to be shared.
test "each route keeps users apart" with scenarios {
  set_time_limit(5m)
  access_test.run(play, set_up_users, [
    :shared("/_calls/account/join"),
    :shared("/_calls/reset/*"),
    :shared("/_calls/setup/current"),
    // Everyone sees when she's busy. A test below shows that they learn no more.
    :shared_reply("/_calls/agenda/*"),
    :shared_reply("/_calls/quotes/propose"),
    :shared_input("/_calls/quotes/propose", "date"),
    :shared_reply("/_calls/quotes/propose_weeks"),
    :shared_input("/_calls/quotes/propose_weeks", "date"),
  ])
}

// The first test lets a `:shared` route send anything. This one plays a scene twice, changing only
// a secret, and fails if any route then sends an outsider something different.
test "only the owner can tell what a member's email address is" with scenarios {
  set_time_limit(5m)
  two_worlds.run(play, worlds => {
    (maya, (bo, _)) = (signed_in("maya"), invited("bo", :colleague))
    _ = worlds.secretly_either(
      owner: maya,
      outsiders: [bo, anonymous()],
      () => maya.post_call(Server.people.invite("Ann", "ann@example.com", :colleague)),
      () => maya.post_call(Server.people.invite("Ann", "amy@example.com", :colleague)),
    )
  })
}

test "a colleague can't tell what Ann's meeting is about, or whether it's remote" with scenarios {
  set_time_limit(5m)
  two_worlds.run(play, worlds => {
    (ann, bo) = (helpers.colleague("ann"), helpers.colleague("bo"))
    _ = helpers.add(bo, "Demo", tuesday, "11:00-11:30")
    lunch = helpers.plan("Lunch", tuesday, "10:00-11:00")
    review = Plan { ..lunch, title: "Pay review", format: :remote, place: "Zoom", notes: "A raise" }
    _ = worlds.secretly_either(
      owner: ann,
      outsiders: [copy bo, anonymous()],
      () => ann.post_call(Server.meetings.add(lunch)),
      () => ann.post_call(Server.meetings.add(review)),
    )

    _ = bo.post_call(Server.agenda.week(tuesday))
    _ = bo.post_call(Server.quotes.propose(helpers.timing(tuesday, "09:30-10:00"), :on_site, none))
    _ = bo.post_call(Server.meetings.add(lunch))
    for hours in ["09:30-10:00", "10:00-10:30"] {
      _ = bo.post_call(Server.quotes.propose_weeks(helpers.timing(tuesday, hours), :on_site, 2))
    }

    _ = bo.post_call(Server.meetings.add(lunch, 2))
  })
}

// The owner is told of a colleague's meeting and not of her own, so the two save different rows.
test "neither a colleague nor an interpreter can tell who organized a meeting" with scenarios {
  set_time_limit(5m)
  other_name = each("cy", "maya")
  two_worlds.run(
    play,
    worlds => {
      (maya, ann, bo) = (helpers.owner(), helpers.colleague("ann"), helpers.colleague("bo"))
      other = if other_name == "maya" { copy maya } else { helpers.colleague(other_name) }
      ivy = helpers.interpreter("ivy")
      id = helpers.add(bo, "Demo", tuesday, "11:00-11:30")
      helpers.claim_at(ivy, tuesday, "11:00")
      lunch = helpers.plan("Lunch", tuesday, "10:00-11:00")
      _ = worlds.secretly_either(
        owner: maya,
        outsiders: [copy bo, copy ivy],
        () => ann.post_call(Server.meetings.add(lunch)),
        () => other.post_call(Server.meetings.add(lunch)),
      )

      // They clash with it, price a time beside it, and are given new ids after it.
      _ = bo.post_call(Server.meetings.add(lunch))
      _ = helpers.add(bo, "Stand-up", tuesday, "09:30-10:00")
      helpers.reschedule(maya, id, tuesday, "11:05-11:30")
      for outsider in [copy bo, copy ivy] {
        _ = outsider.post_call(Server.agenda.week(tuesday))
        _ = outsider.post_call(Server.updates.list())
        for hours in ["09:00-09:30", "10:30-11:00"] {
          _ = outsider.post_call(
            Server.quotes.propose(helpers.timing(tuesday, hours), :on_site, none)
          )
          _ = outsider.post_call(
            Server.quotes.propose_weeks(helpers.timing(tuesday, hours), :on_site, 2)
          )
        }
      }

      _ = bo.post_call(Server.quotes.propose(helpers.timing(tuesday, "11:00-11:30"), :on_site, id))
      helpers.reschedule(bo, id, tuesday, "11:00-11:30")
      helpers.cancel(bo, id)
    },
    except: ["POST /_calls/bookings/claim_stretches"],
  )
}

test "a colleague can't tell whether their interpreter has another booking that shares its fee"
    with scenarios {
  set_time_limit(5m)
  two_worlds.run(play, worlds => {
    (maya, bo) = (helpers.sharing_owner(), helpers.colleague("bo"))
    (ivy, jo) = (helpers.interpreter("ivy"), helpers.interpreter("jo"))
    _ = helpers.add(maya, "Retro", tuesday, "10:00-11:00")
    _ = helpers.add(bo, "Demo", tuesday, "11:15-11:45")
    (by_ivy, by_jo) =
      (helpers.claiming(ivy, tuesday, "10:00"), helpers.claiming(jo, tuesday, "10:00"))
    _ = worlds.secretly_either(
      owner: maya,
      outsiders: [copy bo],
      () => ivy.post_call(by_ivy),
      () => jo.post_call(by_jo),
    )

    helpers.claim_at(ivy, tuesday, "11:15")
    _ = bo.post_call(Server.agenda.week(tuesday))
  })
}

// Claiming the stretch is meant to tell them.
test "an interpreter can't tell what a meeting is about, even beside their own booking"
    with scenarios {
  set_time_limit(5m)
  two_worlds.run(
    play,
    worlds => {
      (ann, ivy) = (helpers.colleague("ann"), helpers.interpreter("ivy"))
      _ = helpers.add(ann, "Demo", tuesday, "11:00-11:30")
      helpers.claim_at(ivy, tuesday, "11:00")
      lunch = helpers.plan("Lunch", tuesday, "10:00-11:00")
      review = Plan { ..lunch, title: "Pay review", place: "Room 2", notes: "A raise" }
      _ = worlds.secretly_either(
        owner: ann,
        outsiders: [copy ivy],
        () => ann.post_call(Server.meetings.add(lunch)),
        () => ann.post_call(Server.meetings.add(review)),
      )

      _ = ivy.post_call(Server.agenda.week(tuesday))
    },
    except: ["POST /_calls/bookings/claim_stretches"],
  )
}

// Each lists what a role may use after `except`, so that a route that's added later is refused too.
const not_for_the_waiting = """
  /_calls/* except /_calls/account/* /_calls/reset/* /_calls/session /_calls/sign_out
  /_calls/updates/unread_count
  """

const not_for_interpreters = """
  /_calls/* except /_calls/account/* /_calls/reset/* /_calls/session /_calls/sign_out
  /_calls/setup/current /_calls/agenda/* /_calls/quotes/* /_calls/updates/*
  /_calls/bookings/choose /_calls/bookings/claim_stretches /_calls/bookings/withdraw
  """

// This is called for each of two colleagues, on one server.
fn set_up_users(name: Str) -> Customer {
  ((colleague, _), maya) = (invited(name, :colleague), signed_in("maya"))
  (waiting, signed_out) = (joined("new-{name}"), joined("old-{name}"))
  expect signed_out.post("/_calls/sign_out", "").status() == 204
  (leaver, leaver_id) = invited("left-{name}", :colleague)
  date = if name == access_test.names[0] { tuesday } else { wednesday }
  id = helpers.add(colleague, "Review with {name}", date, "09:00-10:00")
  helpers.reschedule(maya, id, date, "10:00-11:00")
  _ = helpers.add(leaver, "Farewell from {name}", date, "14:00-15:00")
  interpreter = helpers.interpreter("signer-{name}")
  helpers.claim_at(interpreter, date, "10:00")
  move_to(maya, "Europe/London")
  Customer {
    people: [colleague],
    staff: [copy maya, copy interpreter],
    staff_only: [
      "/_calls/people/*", "/_calls/bookings/*", "/_calls/setup/zones",
      "/_calls/setup/set_profile", "/_calls/setup/set_terms",
    ],
    refused: [
      (signed_out, "/_calls/account/me"),
      (waiting, not_for_the_waiting),
      (interpreter, not_for_interpreters),
    ],
    leavers: [(leaver, maya.new_call(Server.people.set_disabled(leaver_id, true)))],
  }
}
