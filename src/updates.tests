import calls { Edit, Seen }
import test_tabs { css }
import server/saved_state
import server/scenarios { TestClient, becomes_true, wait }
import ../share/terms { Terms, usual_terms }
import ./day { Format }
import ./helpers
import ./helpers {
  change_terms, claim_at, colleague, interpreter, invited, monday, move_to, owner, read_headlines,
  read_news, release_at, reschedule, tuesday, wednesday, withdraw_at,
}
import ./main { play }
import ./meetings { Plan }
import ./people

with scenarios

test "an interpreter is told of each change to their booking, and of nothing else" {
  play(() => {
    (ann, ivy) = (colleague("ann"), interpreter("ivy"))
    id = helpers.add(ann, "Retro", tuesday, "10:00-11:00")
    claim_at(ivy, tuesday, "10:00")
    _ = helpers.add(ann, "Lunch", tuesday, "12:00-13:00")
    expect read_news(ivy).is_empty()

    seen = helpers.saved(ann, id).plan
    _ = ann.send(Server.meetings.change(id, Edit.of(seen, Plan { ..seen, place: "Room 9" })))
    reschedule(ann, id, tuesday, "10:00-10:30")
    reschedule(ann, id, tuesday, "10:15-10:45")
    reschedule(ann, id, wednesday, "10:15-10:45")
    expect read_news(ivy) == [
      "A meeting in your booking has changed: You're still booked for Tue, Mar 2, 10:00–11:00 AM. Please check the details.",
      "Your booking is shorter: Tue, Mar 2, 10:00–11:00 AM is now just 10:00–10:30 AM.",
      "Your booking is shorter: Tue, Mar 2, 10:00–10:30 AM is now just 10:15–10:30 AM.",
      "Your stretch needs claiming again: You agreed to Tue, Mar 2, 10:15–10:30 AM. The stretch is now 10:15–10:45 AM.",
      "Your booking is canceled: You're no longer booked for Tue, Mar 2, 10:15–10:30 AM.",
    ]
  })
}

test "the owner is told of her colleagues' meetings, and whenever a stretch loses its cover" {
  play(() => {
    (maya, ann, ivy) = (owner(), colleague("ann"), interpreter("ivy"))
    _ = helpers.add(maya, "Retro", tuesday, "10:00-10:30")
    claim_at(ivy, tuesday, "10:00")
    id = helpers.add(ann, "Demo", tuesday, "10:30-11:00")
    claim_at(ivy, tuesday, "10:00")
    helpers.cancel(ann, id)
    withdraw_at(ivy, tuesday, "10:00")
    expect read_news(maya) == [
      "A stretch has lost its cover: Tue, Mar 2, 10:00–11:00 AM needs interpreters who span all of it.",
      "ann added a meeting: It's on Tue, Mar 2, 10:30–11:00 AM.",
      "ann canceled a meeting: It was on Tue, Mar 2, 10:30–11:00 AM.",
      "A stretch has lost its cover: Tue, Mar 2, 10:00–10:30 AM needs interpreters who span all of it.",
      "ivy has withdrawn: ivy was booked for Tue, Mar 2, 10:00–10:30 AM.",
    ]
  })
}

test "an organizer is told when the owner moves their meeting, and an interpreter when released" {
  play(() => {
    (maya, ann, (ivy, ivy_id)) = (owner(), colleague("ann"), invited("ivy", :interpreter))
    id = helpers.add(ann, "Retro", tuesday, "10:00-11:00")
    reschedule(maya, id, wednesday, "14:00-15:00")
    claim_at(ivy, wednesday, "14:00")
    release_at(maya, ivy_id, wednesday, "14:00")
    expect read_news(ann) == [
      "Maya moved a meeting: It was on Tue, Mar 2, 10:00–11:00 AM, and is now on Wed, Mar 3, 2:00–3:00 PM.",
    ]
    expect read_news(ivy) == [
      "You've been released from a booking: You're no longer booked for Wed, Mar 3, 2:00–3:00 PM.",
    ]
  })
}

test "new terms are told once to each interpreter who has a booking, with any that they split" {
  play(() => {
    (maya, ivy, jo) = (owner(), interpreter("ivy"), interpreter("jo"))
    for hours in ["10:00-10:20", "10:30-11:00", "14:00-15:00"] {
      _ = helpers.add(maya, "Sync", tuesday, hours)
    }

    for start in ["10:00", "14:00"] { claim_at(ivy, tuesday, start) }
    for _ in 0..2 {
      change_terms(maya, Terms { ..usual_terms, sufficient_break: 10 })
    }

    news = read_news(ivy)
    expect news.size == 2 and news[0].ends_with("is now just 10:00–10:20 AM and 10:30–11:00 AM.")
    expect news[1].starts_with("The terms have changed") and read_news(jo).is_empty()
  })
}

test "an update is dropped after ninety days" {
  var db = State {}
  for day in [0, 2, 91] {
    var tx = saved_state.fake_tx("ann", Moment.epoch() + 24h * day)
    tell(edit db, edit tx, "ivy", :new_terms)
  }

  expect db.updates.size() == 2
}

test "an unread update is counted on every screen until it's marked as read" with test_tabs {
  play(() => {
    tab = owner().open_tab("/")
    _ = helpers.add(colleague("ann"), "Retro", tuesday, "10:00-11:00")
    expect becomes_true(15s, () => tab.is_visible("Updates, 1 new"))
    wait(1s)
    tab.click("Updates, 1 new")
    expect tab.texts(css("main li b")) == ["ann added a meeting"] and tab.is_visible("New")
    tab.click("Mark all as read")
    expect tab.count(css(".count")) == 0 and not tab.is_visible("New")
    tab.click("See the week")
    expect tab.address() == "/?date=2027-03-02"
  })
}

test "an interpreter is told when a new zone moves their booking by five hours" {
  play(() => {
    (maya, ivy) = (owner(), interpreter("ivy"))
    _ = helpers.add(maya, "Retro", tuesday, "10:00-11:00")
    claim_at(ivy, tuesday, "10:00")
    move_to(maya, "America/New_York")
    expect read_news(ivy) == [
      "The calendar is now in New York time: Each meeting and booking keeps its time on the clock. Please check yours.",
    ]
  })
}

test "an interpreter is told that a meeting has changed, even if their booking is shorter too" {
  play(() => {
    (ann, ivy) = (colleague("ann"), interpreter("ivy"))
    remote = Plan { ..helpers.plan("Retro", tuesday, "10:00-11:00"), format: :remote }
    id = ann.send(Server.meetings.add(remote))
    claim_at(ivy, tuesday, "10:00")
    on_site = helpers.plan("Retro", tuesday, "10:00-10:55")
    _ = ann.send(Server.meetings.change(id, Edit.of(remote, on_site)))
    expect read_news(ivy) == [
      "Your booking is shorter: Tue, Mar 2, 10:00–11:00 AM is now just 10:00–10:55 AM.",
      "A meeting in your booking has changed: You're still booked for Tue, Mar 2, 10:00–10:55 AM. Please check the details.",
      "Your stretch needs claiming again: You agreed to remote work for Tue, Mar 2, 10:00–10:55 AM. That stretch now has a meeting on site.",
    ]
  })
}

test "the owner is told when a covered meeting is moved to a time that has no cover" {
  play(() => {
    (maya, ann) = (owner(), colleague("ann"))
    id = helpers.add(ann, "Retro", tuesday, "10:00-11:00")
    claim_at(interpreter("ivy"), tuesday, "10:00")
    _ = read_news(maya)
    (date, hours) =
      each((tuesday, "10:15-11:15"), (tuesday, "14:00-15:00"), (wednesday, "10:00-11:00"))
    reschedule(ann, id, date, hours)
    expect read_headlines(maya) == ["A stretch has lost its cover", "ann moved a meeting"]
  })
}

test "when a remote meeting goes on site, its interpreter is asked once, and the owner is warned" {
  play(() => {
    (maya, ann, ivy) = (owner(), colleague("ann"), interpreter("ivy"))
    id = helpers.add_remote(ann, "Retro", tuesday, "10:00-11:00")
    claim_at(ivy, tuesday, "10:00")
    _ = read_news(maya)
    helpers.set_format(ann, id, :on_site)
    expect read_headlines(maya)
      == ["A stretch has lost its cover", "ann changed a meeting's details"]

    _ = helpers.add(ann, "Lunch", tuesday, "12:00-13:00")
    claim_at(ivy, tuesday, "10:00")
    expect read_headlines(ivy)
      == ["A meeting in your booking has changed", "Your stretch needs claiming again"]
  })
}

test "a claim on site counts for any venue, and its interpreter is told of each change" {
  play(() => {
    (maya, ann, ivy) = (owner(), colleague("ann"), interpreter("ivy"))
    id = helpers.add(ann, "Retro", tuesday, "10:00-11:00")
    claim_at(ivy, tuesday, "10:00")
    for format in [Format.remote, :on_site] {
      helpers.set_format(ann, id, format)
      expect helpers.stretches_of(maya, tuesday)[0].is_covered
      expect read_headlines(ivy) == ["A meeting in your booking has changed"]
    }
  })
}

test "someone who is released partway is told which time has gone, and isn't asked back" {
  play(() => {
    (maya, (ivy, ivy_id)) = (owner(), invited("ivy", :interpreter))
    _ = helpers.add(maya, "Retro", monday, "10:00-11:00")
    claim_at(ivy, monday, "10:00")
    wait(80m)
    release_at(maya, ivy_id, monday, "10:00")
    _ = helpers.add(maya, "Follow-up", monday, "11:00-11:30")
    expect read_news(ivy) == [
      "You've been released from a booking: You're no longer booked for Mon, Mar 1, 10:20–11:00 AM.",
    ]
  })
}

test "the owner is told when someone who withdrew partway left" {
  play(() => {
    (maya, ivy) = (owner(), interpreter("ivy"))
    _ = helpers.add(maya, "Workshop", monday, "10:00-13:00")
    claim_at(ivy, monday, "10:00")
    wait(220m)
    withdraw_at(ivy, monday, "10:00")
    expect read_news(maya) == [
      "ivy has withdrawn: ivy was booked for Mon, Mar 1, 10:00 AM–1:00 PM, and left at 12:40 PM.",
    ]
  })
}

test "an interpreter whose booking is split is told of both halves, and asked to claim just one" {
  play(() => {
    (ann, bo, ivy) = (colleague("ann"), colleague("bo"), interpreter("ivy"))
    _ = helpers.add(ann, "Retro", tuesday, "10:00-10:30")
    id = helpers.add(bo, "Demo", tuesday, "10:30-11:00")
    claim_at(ivy, tuesday, "10:00")
    reschedule(bo, id, tuesday, "10:45-11:15")
    expect read_news(ivy) == [
      "Your booking is shorter: Tue, Mar 2, 10:00–11:00 AM is now just 10:00–10:30 AM and 10:45–11:00 AM.",
      "Your stretch needs claiming again: You agreed to Tue, Mar 2, 10:45–11:00 AM. The stretch is now 10:45–11:15 AM.",
    ]
  })
}

test "an interpreter is told when their stretch shrinks back, and what a small move leaves them" {
  play(() => {
    (ann, ivy) = (colleague("ann"), interpreter("ivy"))
    first = helpers.add(ann, "Retro", tuesday, "10:00-10:30")
    claim_at(ivy, tuesday, "10:00")
    helpers.cancel(ann, helpers.add(ann, "Demo", tuesday, "10:30-11:00"))
    expect read_news(ivy) == [
      "Your stretch needs claiming again: You agreed to Tue, Mar 2, 10:00–10:30 AM. The stretch is now 10:00–11:00 AM.",
      "Your booking counts again: Tue, Mar 2, 10:00–10:30 AM counts as cover again, and needs no new claim.",
    ]

    reschedule(ann, first, tuesday, "10:25-10:55")
    expect read_news(ivy) == [
      "Your booking is shorter: Tue, Mar 2, 10:00–10:30 AM is now just 10:25–10:30 AM.",
      "Your stretch needs claiming again: You agreed to Tue, Mar 2, 10:25–10:30 AM. The stretch is now 10:25–10:55 AM.",
    ]
  })
}

test "a remote interpreter is told whether they count, and isn't asked to claim what's covered" {
  play(() => {
    (ann, ivy, jo) = (colleague("ann"), interpreter("ivy"), interpreter("jo"))
    id = helpers.add_remote(ann, "Retro", tuesday, "10:00-10:30")
    claim_at(ivy, tuesday, "10:00")
    changed = "A meeting in your booking has changed: You're still booked for Tue, Mar 2, 10:00–10:30 AM. Please check the details."

    helpers.set_format(ann, id, :on_site)
    expect read_news(ivy) == [
      changed,
      "Your stretch needs claiming again: You agreed to remote work for Tue, Mar 2, 10:00–10:30 AM. That stretch now has a meeting on site.",
    ]

    claim_at(jo, tuesday, "10:00")
    helpers.set_format(ann, id, :remote)
    expect read_news(jo) == [changed]
      and read_news(ivy) == [
        changed,
        "Your booking counts again: Tue, Mar 2, 10:00–10:30 AM counts as cover again, and needs no new claim.",
      ]

    helpers.set_format(ann, id, :on_site)
    expect read_news(jo) == [changed]
      and read_news(ivy) == [
        changed,
        "Your booking no longer counts: You're still booked for Tue, Mar 2, 10:00–10:30 AM, but no longer count as its cover.",
      ]
  })
}

test "someone who no longer interprets isn't asked to claim a stretch that outgrows their work" {
  play(() => {
    (maya, (ivy, ivy_id)) = (owner(), invited("ivy", :interpreter))
    _ = helpers.add(maya, "Retro", monday, "10:00-10:30")
    claim_at(ivy, monday, "10:00")
    wait(95m)
    maya.send(Server.people.set_role(ivy_id, :colleague))
    _ = helpers.add(maya, "Follow-up", monday, "10:40-11:00")
    expect read_news(ivy) == [
      "Your booking no longer counts: You're still booked for Mon, Mar 1, 10:00–10:30 AM, but no longer count as its cover.",
    ]
  })
}

test "a shorter break splits an outgrown booking's stretch, which is told before the new terms" {
  play(() => {
    (maya, ivy) = (owner(), interpreter("ivy"))
    _ = helpers.add(colleague("ann"), "Retro", tuesday, "10:00-10:30")
    claim_at(ivy, tuesday, "10:00")
    _ = helpers.add(colleague("bo"), "Demo", tuesday, "10:40-11:00")
    change_terms(maya, Terms { ..usual_terms, sufficient_break: 10 })
    expect read_headlines(ivy) == [
      "Your stretch needs claiming again",
      "Your booking counts again",
      "The terms have changed",
    ]

    expect helpers.stretches_of(maya, tuesday).map(it => (it.cost, it.is_covered))
      == [(120, true), (120, false)]
  })
}

test "someone who withdrew in a gap is told when a cancellation takes some of the time they kept" {
  play(() => {
    (maya, ann, ivy) = (owner(), colleague("ann"), interpreter("ivy"))
    ids = helpers.add_all(ann, monday, "10:00-10:20 10:30-11:00")
    claim_at(ivy, monday, "10:00")
    wait(85m)
    withdraw_at(ivy, monday, "10:00")
    helpers.cancel(ann, ids[1])
    expect read_news(ivy)
      == ["Your booking is shorter: Mon, Mar 1, 10:00–10:25 AM is now just 10:00–10:20 AM."]
    [stretch] = helpers.stretches_of(maya, monday) else panic("there's one stretch")
    expect stretch.is_covered and stretch.booked.map(it => helpers.charge_of(it).fee) == [120]
  })
}

test "a disabled colleague's meeting stays covered, and its interpreter hears once it's canceled" {
  play(() => {
    (maya, (ann, ann_id), ivy) = (owner(), invited("Ann", :colleague), interpreter("Ivy"))
    id = helpers.add(ann, "Retro", tuesday, "10:00-10:30")
    claim_at(ivy, tuesday, "10:00")
    maya.send(Server.people.set_disabled(ann_id, true))
    stretch = helpers.stretch_at(maya, tuesday, "10:00")
    expect stretch.is_covered and stretch.meetings.filter_map(it => it.about?.organizer) == ["Ann"]
    expect read_news(ivy).is_empty()

    helpers.cancel(maya, id)
    expect read_news(ivy)
      == ["Your booking is canceled: You're no longer booked for Tue, Mar 2, 10:00–10:30 AM."]
  })
}
