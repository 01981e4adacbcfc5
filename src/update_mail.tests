import calls
import server/scenarios {
  becomes_true, Behavior, Checkpoint, checkpoint, kill, last_as_reply, PeerResponse, set_disk_fault,
  set_peer, set_peer_behavior, start, TestClient, wait,
}
import ./account
import ./helpers
import ./helpers { claim_at, colleague, interpreter, invited, read_news, tuesday, withdraw_at }
import ./main { play }
import ./meetings { Plan }
import ./people
import ./updates

with scenarios

test "a canceled booking is mailed to its interpreter, even after a restart, and has no details" {
  play(() => {
    ann = colleague("ann")
    id = helpers.add(ann, "Pay review", tuesday, "10:00-11:00")
    claim_at(interpreter("ivy"), tuesday, "10:00")
    since = checkpoint()
    helpers.cancel(ann, id)
    kill()
    start([])

    expect becomes_true(10m, () => not since.outgoing_calls("MAIL ivy@example.com").is_empty())
    expect last_as_reply(since.outgoing_calls("MAIL ivy@example.com")).body.lines() == [
      "You're no longer booked for Tue, Mar 2, 10:00–11:00 AM.",
      "",
      "https://app.example/?date=2027-03-02",
    ]

    wait(1m)
    expect since.outgoing_calls("MAIL ann@example.com").is_empty()
  })
}

test "a name with a line break in it doesn't stop the owner's mail" {
  play(() => {
    ann = colleague("ann")
    _ = ann.send(Server.account.rename(calls.Edit.of("ann", "ann\r\nBcc: mal@example.com")))
    since = checkpoint()
    _ = helpers.add(ann, "Retro", tuesday, "10:00-11:00")
    expect becomes_true(1m, () => not since.outgoing_calls("MAIL maya@example.com").is_empty())
    expect since.outgoing_calls("MAIL mal@example.com").is_empty()
  })
}

test "someone who has been disabled is sent no mail" {
  play(() => {
    (maya, (ivy, ivy_id)) = (helpers.owner(), invited("ivy", :interpreter))
    _ = helpers.add(maya, "Retro", tuesday, "10:00-11:00")
    claim_at(ivy, tuesday, "10:00")
    since = checkpoint()
    maya.send(Server.people.set_disabled(ivy_id, true))
    wait(1m)
    expect since.outgoing_calls("MAIL ivy@example.com").is_empty()
  })
}

test "the owner hears by name of someone who gives up one seat of a pair, with no title" {
  play(() => {
    (maya, ivy) = (helpers.owner(), interpreter("ivy"))
    _ = helpers.add(maya, "Pay review", tuesday, "10:00-12:00")
    claim_at(ivy, tuesday, "10:00")
    since = checkpoint()
    withdraw_at(ivy, tuesday, "10:00")
    expect maya.send(Server.updates.list()).map(it => it.news.headline()) == ["ivy has withdrawn"]

    expect becomes_true(1m, () => not since.outgoing_calls("MAIL maya@example.com").is_empty())
    expect last_as_reply(since.outgoing_calls("MAIL maya@example.com")).body.lines() == [
      "ivy was booked for Tue, Mar 2, 10:00 AM–12:00 PM.",
      "",
      "https://app.example/?date=2027-03-02",
    ]
  })
}

fn subjects(since: Checkpoint, name: Str) -> List<Text> {
  since.outgoing_calls("MAIL {name}@example.com").map(mail => mail.header("subject"))
}

test "a change that the relay put off is still mailed before the cancellation that followed it" {
  play(() => {
    ann = colleague("ann")
    id = helpers.add(ann, "Retro", tuesday, "10:00-10:30")
    claim_at(interpreter("ivy"), tuesday, "10:00")
    wait(1m)
    set_peer("smtp", :status(421))
    seen = helpers.saved(ann, id).plan
    _ = ann.send(Server.meetings.change(id, calls.Edit.of(seen, Plan { ..seen, place: "Room 9" })))
    wait(20s)
    if each(false, true) {
      kill()
      start([])
    }

    since = checkpoint()
    set_peer("smtp", :ok)
    helpers.cancel(ann, id)
    wait(30m)
    expect subjects(since, "ivy")
      == ["A meeting in your booking has changed", "Your booking is canceled"]
    expect subjects(since, "maya") == ["ann changed a meeting's details", "ann canceled a meeting"]
  })
}

// Ann has a meeting that Ivy has claimed. Each time that Ann shortens it, Ivy and Maya get an
// update that's unlike any other.
data Cast { maya: TestClient, ann: TestClient, ivy: TestClient, id: Text, since: Checkpoint }

fn Cast.new() -> Cast {
  (maya, ann, ivy) = (helpers.owner(), colleague("ann"), interpreter("ivy"))
  date = tuesday.plus_days(21) else never
  id = helpers.add(ann, "Retro", date, "10:00-11:00")
  claim_at(ivy, date, "10:00")
  wait(1m)
  _ = read_news(maya)
  Cast { maya, ann, ivy, id, since: checkpoint() }
}

fn Cast.shorten(self) {
  seen = helpers.saved(@ann, @id).plan
  var shorter = copy seen
  shorter.timing.minutes -= 1
  _ = @ann.send(Server.meetings.change(@id, calls.Edit.of(seen, shorter)))
}

// A mail that's sent again straight away, since its first try went unconfirmed, counts once.
fn Cast.mail_to(self, name: Str) -> List<Text> {
  var found = List<Text>()
  for mail in @since.outgoing_calls("MAIL {name}@example.com") {
    text = "{mail.header("subject")}: {mail.body.lines()[0]}"
    if found.last() != text { found.push(text) }
  }

  found
}

fn answer_for_ivy(response: PeerResponse) {
  set_peer_behavior("smtp", Behavior { response, path: "ivy@example.com" }, optional: true)
}

type Relay = works | is_busy | is_down | hangs | hangs_up | puts_ivy_off
type Seconds = Int where 0 <= it <= 90

data Spell { relay: Relay, seconds: Seconds, restarts: Bool }

fn set_relay(relay: Relay) {
  response: PeerResponse = match relay {
    :works | :puts_ivy_off => :ok
    :is_busy => :status(421)
    :is_down => :down
    :hangs => :stall
    :hangs_up => :drop
  }

  set_peer("smtp", response, optional: true)
  if relay is :puts_ivy_off { answer_for_ivy(:status(450)) }
}

test "each person's emails are their updates in order, whatever the relay and the server do" (
  spells: [Spell; 5],
) {
  set_time_limit(5m)
  play(() => {
    cast = Cast()
    for spell in spells {
      set_relay(spell.relay)
      cast.shorten()
      wait(1s * spell.seconds)
      if spell.restarts {
        kill()
        start([])
      }
    }

    set_relay(:works)
    cast.shorten()
    wait(30m)
    expect cast.mail_to("ivy") == read_news(cast.ivy)
    expect cast.mail_to("maya") == read_news(cast.maya)
  })
}

test "mail that waits for one person's address holds up nobody else's" {
  play(() => {
    cast = Cast()
    answer_for_ivy(:status(each(450, 550)))
    for count in 1..=12 {
      cast.shorten()
      wait(1s)
      expect cast.mail_to("maya").size == count
    }

    expect cast.mail_to("ivy").is_empty()
  })
}

test "once the relay is back, new mail doesn't sit out the wait of the one ahead of it" {
  play(() => {
    cast = Cast()
    set_relay(each(:is_busy, :is_down, :puts_ivy_off))
    cast.shorten()
    wait(each(20s, 1h))
    set_relay(:works)
    cast.shorten()
    wait(2s)
    expect cast.mail_to("ivy") == read_news(cast.ivy)
  })
}

test "an email that's refused is given up, and stops none after it" {
  play(() => {
    cast = Cast()
    answer_for_ivy(:status(550))
    for _ in 0..2 { cast.shorten() }
    wait(1s)
    set_relay(:works)
    for _ in 0..2 { cast.shorten() }
    wait(1s)
    expect cast.mail_to("ivy") == read_news(cast.ivy)[2..] and cast.since.was_logged("gave up")
  })
}

test "an email that has failed for three days is given up, and stops none that waited behind it" {
  set_time_limit(5m)
  play(() => {
    cast = Cast()
    set_relay(each(:puts_ivy_off, :is_down, :hangs))
    cast.shorten()
    wait(70h)
    for _ in 0..2 { cast.shorten() }
    wait(4h)
    recovered = Cast { ..cast, since: checkpoint() }
    set_relay(:works)
    wait(30m)
    expect recovered.mail_to("ivy") == read_news(cast.ivy)[1..] and cast.since.was_logged("gave up")
  })
}

test "a crash, a bad disk or a lost reply between two emails loses neither, and keeps their order" {
  set_time_limit(5m)
  play(() => {
    cast = Cast()
    set_relay(:is_down)
    for _ in 0..2 { cast.shorten() }
    set_relay(:works)
    simulate(() => wait(10s))
    wait(30m)
    expect cast.mail_to("ivy") == read_news(cast.ivy)
  })
}

test "the server still starts on a full disk while mail is waiting" {
  play(() => {
    cast = Cast()
    set_relay(:is_down)
    for _ in 0..2 { cast.shorten() }
    kill()
    set_disk_fault(:full, optional: true)
    start([])
    expect cast.ivy.send(Server.updates.list()).size == 2
  })
}
