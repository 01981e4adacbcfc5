import calls
import server/scenarios {
  becomes_true, Checkpoint, checkpoint, kill, last_as_reply, set_peer, start, wait,
}
import ./helpers
import ./helpers { claim_at, colleague, interpreter, tuesday }
import ./main { play }
import ./meetings { Plan }
import ./people { invited }
import ./account
import ./bookings
import ./updates

with scenarios

test "a canceled booking is mailed to its interpreter, even after a restart, and has no details" {
  play(() => {
    ann = colleague("ann")
    id = helpers.add(ann, "Pay review", tuesday, "10:00-11:00")
    claim_at(interpreter("ivy"), tuesday, "10:00")
    since = checkpoint()
    helpers.cancel(ann, id)
    kill()
    start([])

    expect becomes_true(10m, () => not since.outgoing_calls("MAIL ivy@example.com").is_empty())
    expect last_as_reply(since.outgoing_calls("MAIL ivy@example.com")).body.lines() == [
      "You're no longer booked for Tue, Mar 2, 10:00–11:00 AM.",
      "",
      "https://app.example/?date=2027-03-02",
    ]

    wait(1m)
    expect since.outgoing_calls("MAIL ann@example.com").is_empty()
  })
}

test "a name with a line break in it doesn't stop the owner's mail" {
  play(() => {
    ann = colleague("ann")
    _ = ann.send(Server.account.rename(calls.Edit.of("ann", "ann\r\nBcc: mal@example.com")))
    since = checkpoint()
    _ = helpers.add(ann, "Retro", tuesday, "10:00-11:00")
    expect becomes_true(1m, () => not since.outgoing_calls("MAIL maya@example.com").is_empty())
    expect since.outgoing_calls("MAIL mal@example.com").is_empty()
  })
}

test "someone who has been disabled is sent no mail" {
  play(() => {
    (maya, (ivy, ivy_id)) = (helpers.owner(), invited("ivy", :interpreter))
    _ = helpers.add(maya, "Retro", tuesday, "10:00-11:00")
    claim_at(ivy, tuesday, "10:00")
    since = checkpoint()
    maya.send(Server.people.set_disabled(ivy_id, true))
    wait(1m)
    expect since.outgoing_calls("MAIL ivy@example.com").is_empty()
  })
}

test "the owner hears by name of someone who gives up one seat of a pair, with no title" {
  play(() => {
    (maya, ivy) = (helpers.owner(), interpreter("ivy"))
    _ = helpers.add(maya, "Pay review", tuesday, "10:00-12:00")
    claim_at(ivy, tuesday, "10:00")
    since = checkpoint()
    ivy.send(Server.bookings.withdraw(calls.Seen.of(helpers.offer_at(ivy, tuesday, "10:00"))))
    expect maya.send(Server.updates.list()).map(it => it.news.headline()) == ["ivy has withdrawn"]

    expect becomes_true(1m, () => not since.outgoing_calls("MAIL maya@example.com").is_empty())
    expect last_as_reply(since.outgoing_calls("MAIL maya@example.com")).body.lines() == [
      "ivy was booked for Tue, Mar 2, 10:00 AM–12:00 PM.",
      "",
      "https://app.example/?date=2027-03-02",
    ]
  })
}

fn subjects(since: Checkpoint, name: Str) -> List<Text> {
  since.outgoing_calls("MAIL {name}@example.com").map(mail => mail.header("subject"))
}

test "a change that the relay put off is still mailed before the cancellation that followed it" {
  play(() => {
    ann = colleague("ann")
    id = helpers.add(ann, "Retro", tuesday, "10:00-10:30")
    claim_at(interpreter("ivy"), tuesday, "10:00")
    wait(1m)
    set_peer("smtp", :status(421))
    seen = helpers.saved(ann, id).plan
    _ = ann.send(Server.meetings.change(id, calls.Edit.of(seen, Plan { ..seen, place: "Room 9" })))
    wait(20s)
    if each(false, true) {
      kill()
      start([])
    }

    since = checkpoint()
    set_peer("smtp", :ok)
    helpers.cancel(ann, id)
    wait(30m)
    expect subjects(since, "ivy")
      == ["A meeting in your booking has changed", "Your booking is canceled"]
    expect subjects(since, "maya") == ["ann changed a meeting's details", "ann canceled a meeting"]
  })
}
