import tasks
import server/scenarios { kill, start, wait }
import ../share/terms { Terms, usual_terms }
import ./helpers
import ./helpers {
  change_terms, colleague, interpreter, monday, move_to, owner, plan, reschedule, saved, timing,
  tuesday,
}
import ./main { play }

with scenarios

test "a colleague adds a meeting, moves it to another day, and cancels it" {
  play(() => {
    (ann, bo) = (colleague("ann"), colleague("bo"))
    id = helpers.add(ann, "Retro", monday, "10:00-11:00")
    reschedule(ann, id, monday, "10:30-11:30")
    reschedule(ann, id, tuesday, "14:00-14:45")
    expect saved(ann, id).plan == plan("Retro", tuesday, "14:00-14:45")
    _ = helpers.add(bo, "In the time that it left", monday, "10:00-12:00")
    helpers.cancel(ann, id)
    expect saved(ann, id) fails e and e.kind is :not_found
  })
}

test "a meeting may touch another, but not overlap it" {
  play(() => {
    (ann, bo) = (colleague("ann"), colleague("bo"))
    _ = helpers.add(ann, "Retro", tuesday, "10:00-11:00")
    id = helpers.add(bo, "Demo", tuesday, "11:00-11:30")
    for hours in ["09:30-10:01", "10:15-10:45", "09:00-12:00"] {
      expect helpers.add(bo, "Sync", tuesday, hours) fails e
        and e.message.contains("already a meeting")
      expect reschedule(bo, id, tuesday, hours) fails e and e.message.contains("already a meeting")
    }
  })
}

test "a meeting is within working hours, and hasn't begun by the owner's clock" {
  play(() => {
    (maya, ann) = (owner(), colleague("ann"))
    for hours in ["04:59-06:00", "22:00-23:01"] {
      expect helpers.add(ann, "Late", tuesday, hours) fails e and e.message.contains("at night")
    }

    _ = helpers.add(ann, "All day", tuesday, "05:00-23:00")
    expect helpers.add(ann, "Early", monday, "08:00-09:30") fails e and e.message.contains("passed")
    move_to(maya, "America/New_York")
    _ = helpers.add(ann, "Early", monday, "08:00-09:30")
  })
}

test "a meeting that has begun can't be changed or canceled" {
  play(() => {
    ann = colleague("ann")
    id = helpers.add(ann, "Retro", monday, "10:00-11:00")
    wait(1h)
    expect reschedule(ann, id, tuesday, "10:00-11:00") fails e and e.message.contains("has begun")
    expect helpers.cancel(ann, id) fails e and e.message.contains("has begun")
  })
}

test "cost never blocks a meeting" {
  play(() => {
    change_terms(owner(), Terms { ..usual_terms, hourly_rate: 100_000, solo_limit: 1 })
    ann = colleague("ann")
    _ = helpers.add(ann, "Offsite", tuesday, "05:00-23:00")
    id = helpers.add(ann, "Check-in", monday, "10:00-10:05")
    reschedule(ann, id, monday, "10:00-23:00")
    reschedule(ann, id, helpers.wednesday, "05:00-23:00")
  })
}

test "only its organizer and the owner can open, change or cancel a meeting" {
  play(() => {
    (maya, ann, ivy) = (owner(), colleague("ann"), interpreter("ivy"))
    id = helpers.add(ann, "Retro", tuesday, "10:00-11:00")
    seen = saved(ann, id)
    for other in [colleague("bo"), copy ivy] {
      change = Edit.of(seen.plan, plan("Mine", tuesday, "10:00-11:00"))
      expect saved(other, id) fails e and e.kind is :not_found
      expect other.send(Server.meetings.change(id, change)) fails e and e.kind is :not_found
      expect other.send(Server.meetings.cancel(Seen.of(seen))) fails e and e.kind is :not_found
    }

    expect helpers.add(ivy, "Chat", tuesday, "15:00-16:00") fails e and e.kind is :forbidden
    reschedule(maya, id, tuesday, "12:00-13:00")
    expect saved(ann, id).plan.timing == timing(tuesday, "12:00-13:00")
  })
}

test "a screen that's out of date can't change or cancel a meeting" {
  play(() => {
    (maya, ann) = (owner(), colleague("ann"))
    id = helpers.add(ann, "Retro", tuesday, "10:00-11:00")
    seen = saved(ann, id)
    reschedule(maya, id, tuesday, "12:00-13:00")
    change = Edit.of(seen.plan, Plan { ..seen.plan, title: "Review" })
    expect ann.send(Server.meetings.change(id, change)) fails e and e.code == "changed_elsewhere"
    expect ann.send(Server.meetings.cancel(Seen.of(seen))) fails e and e.code == "changed_elsewhere"
  })
}

test "three colleagues race for one time, and exactly one gets it" {
  play(() => {
    racers = ["ann", "bo", "cy"].map(name => colleague(name))
    adding = Server.meetings.add(plan("Sync", tuesday, "10:00-11:00"))
    replies = tasks.map_index(racers.size, i => racers[i].post_call(adding))
    expect replies.count(reply => reply.status() == 200) == 1
    expect replies.count(reply => reply.contains("already a meeting")) == 2
  })
}

test "a meeting is added once, even if it's sent again after the server is killed" {
  play(() => {
    ann = colleague("ann")
    same_call = ann.with_header("idempotency-key", "first")
    id = helpers.add(same_call, "Retro", tuesday, "10:00-11:00")
    kill()
    start([])
    expect helpers.add(same_call, "Retro", tuesday, "10:00-11:00") == id
    expect saved(ann, id).plan.title == "Retro"
  })
}
