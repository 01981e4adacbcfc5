// Adding a meeting for several weeks at once, by the server's calls.
import calls { Edit }
import tasks
import time { Date }
import server/scenarios { becomes_true, checkpoint, kill, last_as_reply, start, TestClient, wait }
import ../share/terms { Money, Terms, usual_terms }
import ../share/timing { Weeks }
import ./agenda
import ./helpers
import ./helpers {
  change_terms, claim_at, colleague, cost_of_march, ids_of, interpreter, march, monday, move_to,
  owner, plan, plans_of, read_news, retro, saved, tuesday,
}
import ./main { play }
import ./meetings { Plan }
import ./quotes
import ./weekly_quotes { Total }

with scenarios

fn add_weeks(organizer: TestClient, first: Plan, weeks: Weeks) {
  _ = organizer.send(Server.meetings.add(first, weeks))
}

test "each week has the same details and organizer, and the owner is told and mailed once" {
  play(() => {
    (maya, ann, bo) = (owner(), colleague("Ann"), colleague("Bo"))
    since = checkpoint()
    remote = Plan { ..retro(), format: :remote, place: "https://meet.example/r", notes: "CI" }
    add_weeks(ann, remote, 4)
    expect plans_of(ann) == [2, 9, 16, 23].map(day => remote.on(march(day)))
    expect plans_of(bo).is_empty() and cost_of_march(maya) == 480

    detail = "It's at 10:00–10:30 AM on Tue, Mar 2, Mar 9, Mar 16, and Mar 23."
    expect read_news(maya) == ["Ann added a meeting for 4 weeks: {detail}"]
    wait(1m)
    letters = since.outgoing_calls("MAIL maya@example.com")
    expect letters.size == 1
    expect last_as_reply(letters).body.lines()
      == [detail, "", "https://app.example/?date=2027-03-02"]
  })
}

test "the owner isn't told of her own weeks, and an interpreter can't add any" {
  play(() => {
    (maya, ivy) = (owner(), interpreter("Ivy"))
    expect add_weeks(ivy, retro(), 2) fails e and e.kind is :forbidden
    add_weeks(maya, retro(), 2)
    expect plans_of(maya).size == 2 and read_news(maya).is_empty()
  })
}

test "lost cover and an outgrown booking are told for each week that has them" {
  play(() => {
    (maya, ann, bo, ivy) = (owner(), colleague("Ann"), colleague("Bo"), interpreter("Ivy"))
    for day in [9, 16] {
      _ = helpers.add(bo, "Demo", march(day), "09:30-10:00")
      claim_at(ivy, march(day), "09:30")
    }

    _ = read_news(maya)
    add_weeks(ann, retro(), 3)
    expect read_news(ivy) == [9, 16].map(day => {
      "Your stretch needs claiming again: You agreed to Tue, Mar {day}, 9:30–10:00 AM. The stretch is now 9:30–10:30 AM."
    })

    expect read_news(maya) == [
      "A stretch has lost its cover: Tue, Mar 9, 9:30–10:30 AM needs interpreters who span all of it.",
      "A stretch has lost its cover: Tue, Mar 16, 9:30–10:30 AM needs interpreters who span all of it.",
      "Ann added a meeting for 3 weeks: It's at 10:00–10:30 AM on Tue, Mar 2, Mar 9, and Mar 16.",
    ]
  })
}

test "each week is claimed, changed and canceled by itself" {
  play(() => {
    (maya, ann, ivy) = (owner(), colleague("Ann"), interpreter("Ivy"))
    add_weeks(ann, retro(), 4)
    claim_at(ivy, tuesday, "10:00")
    before = maya.send(Server.agenda.upcoming())
    expect before.map(it => it.is_covered) == [true, false, false, false]

    (ids, moved) = (ids_of(ann), plan("Review", march(9), "14:00-14:30"))
    _ = ann.send(Server.meetings.change(ids[1], Edit.of(saved(ann, ids[1]).plan, moved)))
    helpers.cancel(ann, ids[2])
    expect plans_of(ann) == [retro(), moved, retro().on(march(23))]
    after = maya.send(Server.agenda.upcoming())
    expect after[0] == before[0] and after[2] == before[3] and cost_of_march(maya) == 360
  })
}

test "every week has the same time on her clock, though the clocks go forward" {
  play(() => {
    (maya, ann) = (owner(), colleague("Ann"))
    move_to(maya, "America/New_York")
    add_weeks(ann, retro(), 26)
    plans = plans_of(ann)
    expect plans.size == 26 and plans.all(it => it.on(tuesday) == retro())
    expect plans[25].timing.date == Date { year: 2027, month: 8, day: 24 }
  })
}

test "if any week is taken, none is added, nobody is told, and the refusal names the dates" {
  play(() => {
    (maya, ann, ivy) = (owner(), colleague("Ann"), interpreter("Ivy"))
    _ = helpers.add(maya, "Demo", tuesday, "09:30-10:00")
    claim_at(ivy, tuesday, "09:30")
    for day in [9, 23] { _ = helpers.add(maya, "Demo", march(day), "10:15-11:00") }

    before = maya.send(Server.agenda.upcoming())
    expect add_weeks(ann, retro(), 4) fails e
      and e.message
        == "There's already a meeting at that time on Tue, Mar 9 and Mar 23, so none was added."
    expect maya.send(Server.agenda.upcoming()) == before
    expect read_news(maya).is_empty() and read_news(ivy).is_empty()
  })
}

test "nor is any added if the first has passed, they're at night, or the calendar ends" {
  (first, reason) = each(
    (plan("Retro", monday, "08:00-08:30"), "has already passed"),
    (plan("Retro", tuesday, "22:45-23:15"), "at night"),
    (retro().on(Date { year: 9999, month: 12, day: 25 }), "calendar ends"),
  )

  play(() => {
    ann = colleague("Ann")
    expect add_weeks(ann, first, 2) fails e and e.kind is :invalid and e.message.contains(reason)
    expect plans_of(ann).is_empty()
  })
}

test "three colleagues race for weeks that overlap, and one gets all of theirs and the rest none" {
  play(() => {
    racers = ["Ann", "Bo", "Cy"].map(name => colleague(name))
    replies = tasks.map_index(racers.size, i => {
      racers[i].post_call(Server.meetings.add(retro().on(march(2 + 7 * i)), 3))
    })

    expect replies.count(reply => reply.status() == 200) == 1
    for i, reply in replies {
      expect plans_of(racers[i]).size == if reply.status() == 200 { 3 } else { 0 }
    }
  })
}

test "the weeks are added and told once, even if they're sent again after the server is killed" {
  play(() => {
    (maya, ann) = (owner(), colleague("Ann"))
    same_call = ann.with_header("idempotency-key", "first")
    add_weeks(same_call, retro(), 3)
    kill()
    start([])
    add_weeks(same_call, retro(), 3)
    expect plans_of(ann).size == 3 and read_news(maya).size == 1
  })
}

// Each week's extra cost, if it can be had, and the total.
fn quoted(asker: TestClient, first: Plan, weeks: Weeks) -> (List<Money?>, Total?) {
  proposal = asker.send(Server.quotes.propose_weeks(first.timing, first.format, weeks))
  costs = proposal.weeks.map(week => {
    if week.answer is :quoted(quote) { some(quote.extra_cost) } else { none }
  })

  (costs, proposal.total)
}

test "each week is quoted by its own day's terms, and the total is what saving adds" {
  play(() => {
    (maya, ann) = (owner(), colleague("Ann"))
    _ = helpers.add(maya, "Stand-up", monday, "09:05-09:10")
    wait(10m)
    change_terms(maya, Terms { ..usual_terms, hourly_rate: 90 })
    first = retro().on(monday)
    expect quoted(ann, first, 3) == ([120, 180, 180], Total { extra_cost: 480, cover_lost: 0 })
    before = cost_of_march(maya)
    add_weeks(ann, first, 3)
    expect cost_of_march(maya) - before == 480
  })
}

test "a week that saves money comes off the total, and one that's taken leaves no total" {
  play(() => {
    (maya, ann) = (owner(), colleague("Ann"))
    _ = helpers.add_all(maya, march(9), "09:45-10:00 10:30-10:45")
    _ = helpers.add(maya, "Demo", march(16), "10:15-11:00")
    expect quoted(ann, retro(), 2) == ([120, -120], Total { extra_cost: 0, cover_lost: 0 })
    expect quoted(ann, retro(), 4) == ([120, -120, none, 120], none)
  })
}
