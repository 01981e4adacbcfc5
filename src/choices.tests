// What a claim does to an interpreter's pay, and claiming several stretches at once.
import calls { Seen }
import tasks
import test_tabs { css }
import server/scenarios { becomes_true, TestClient, wait }
import ../share/spans { spans }
import ../share/terms { Money, usual_terms }
import ./bookings { Choice, PayChange }
import ./helpers
import ./helpers {
  add_all, change_terms, claim_at, claiming, colleague, covered, fees, half_hours, interpreter,
  owner, sharing_owner, stretch_at, stretches_of, tuesday, two_pairs, wednesday,
}
import ./main { play }

with scenarios, test_tabs

fn choose(claimant: TestClient, hours: Str) -> Choice {
  :open(choice) =
    claimant.send(Server.bookings.choose(tuesday, spans(hours))) else panic("it was refused")
  choice
}

fn claim_all(claimant: TestClient, choice: Choice) { claimant.send(helpers.claim_call(choice)) }

test "three stretches are claimed at once, for what they add together, with sharing on or off" {
  play(() => {
    (maya, ivy) = (sharing_owner(), interpreter("ivy"))
    (is_off, expected): (Bool, List<Money>) = each((false, [120, 0, 0]), (true, [120, 120, 120]))
    if is_off { change_terms(maya, usual_terms) }
    _ = add_all(colleague("ann"), tuesday, half_hours)
    choice = choose(ivy, half_hours)
    expect choice.pay.together == expected.sum()
    claim_all(ivy, choice)
    expect covered(maya) == [true, true, true] and fees(ivy) == expected
  })
}

test "each of a pair is paid for one visit" {
  play(() => {
    (maya, ivy, jo) = (sharing_owner(), interpreter("ivy"), interpreter("jo"))
    _ = add_all(colleague("ann"), tuesday, two_pairs)
    claim_all(ivy, choose(ivy, two_pairs))
    claim_all(jo, choose(jo, "09:00-10:30 11:15-12:30"))
    expect fees(ivy) == [120, 0, 90] and fees(jo) == [120, 90]
    expect covered(maya) == [true, true, true]
  })
}

test "a meeting in paid time still has to be claimed, and its organizer isn't told the fee" {
  play(() => {
    (maya, bo, ivy) = (sharing_owner(), colleague("bo"), interpreter("ivy"))
    _ = helpers.add(colleague("ann"), "Retro", tuesday, "10:00-11:00")
    claim_at(ivy, tuesday, "10:00")
    _ = helpers.add(bo, "Demo", tuesday, "11:15-11:45")
    shown = stretch_at(ivy, tuesday, "11:15")
    expect covered(maya) == [true, false] and shown.meetings[0].about is none
    expect shown.pay_change == 0

    claim_at(ivy, tuesday, "11:15")
    expect stretch_at(bo, tuesday, "11:15").booked.map(it => (it.name, it.charge is none))
      == [("ivy", true)]
    expect choose(bo, "11:15-11:45") fails e and e.kind is :forbidden
  })
}

test "a meeting between someone's bookings isn't covered, and they can't read it" {
  play(() => {
    (maya, ivy) = (sharing_owner(), interpreter("ivy"))
    _ = add_all(maya, tuesday, "10:00-10:30 11:30-12:00")
    claim_all(ivy, choose(ivy, "10:00-10:30 11:30-12:00"))
    _ = helpers.add(maya, "Pay review", tuesday, "10:45-11:15")
    expect covered(maya) == [true, false, true]
    expect stretch_at(ivy, tuesday, "10:45").meetings[0].about is none
  })
}

test "a claim is refused if one of its stretches has gone, or if what it adds has changed" {
  play(() => {
    (_, ann, ivy, jo) = (sharing_owner(), colleague("ann"), interpreter("ivy"), interpreter("jo"))
    ids = add_all(ann, tuesday, "10:00-10:30 11:00-11:30")
    both = choose(ivy, "10:00-10:30 11:00-11:30")
    claim_at(jo, tuesday, "11:00")
    expect claim_all(ivy, both) fails e and e.message.contains("already covered")
    expect fees(ivy).is_empty()

    expect stretch_at(jo, tuesday, "10:00").pay_change == 0
    call = claiming(jo, tuesday, "10:00")
    helpers.cancel(ann, ids[1])
    expect jo.send(call) fails e and e.message.contains("your pay has changed")
    expect fees(jo).is_empty() and stretch_at(jo, tuesday, "10:00").pay_change == 120
  })
}

test "none is claimed if one has changed, or if the choice isn't one that they were shown" {
  play(() => {
    (maya, ivy) = (sharing_owner(), interpreter("ivy"))
    ids = add_all(maya, tuesday, "10:00-10:30 11:00-11:30")
    _ = add_all(maya, wednesday, "11:00-11:30")
    var choice = choose(ivy, "10:00-10:30 11:00-11:30")
    match each("longer", "remote", "gone", "repeated", "two days", "empty", "total", "part") {
      "longer" => helpers.reschedule(maya, ids[1], tuesday, "11:00-11:35")
      "remote" => helpers.set_format(maya, ids[1], :remote)
      "gone" => helpers.cancel(maya, ids[1])
      "repeated" => choice.offers[1] = choice.offers[0]
      "two days" => choice.offers[1] = helpers.offer_at(ivy, wednesday, "11:00")
      "empty" => choice = Choice {
        ..choice,
        offers: [],
        pay: PayChange { each_alone: [], together: 0 },
      }
      "total" => choice.pay.together = 240
      else => choice.pay.each_alone[1] = 0
    }

    expect claim_all(ivy, choice) fails e and e.kind is :invalid
    expect fees(ivy).is_empty() and fees(ivy, wednesday).is_empty()
  })
}

test "each stretch that's claimed keeps its own venue" {
  play(() => {
    (maya, ivy) = (owner(), interpreter("ivy"))
    call = helpers.add_remote(maya, "Call", tuesday, "10:00-10:30")
    _ = helpers.add(maya, "Demo", tuesday, "11:00-11:30")
    claim_all(ivy, choose(ivy, "11:00-11:30 10:00-10:30"))
    expect covered(maya) == [true, true]
    helpers.set_format(maya, call, :on_site)
    expect covered(maya) == [false, true]
  })
}

test "of two who race for choices that overlap, one gets all and the other none" {
  play(() => {
    (maya, ivy, jo) = (sharing_owner(), interpreter("ivy"), interpreter("jo"))
    _ = add_all(maya, tuesday, half_hours)
    racers = [(copy ivy, "10:00-10:30 10:45-11:15"), (copy jo, "10:45-11:15 11:30-12:00")]
    sent = racers.map(((who, hours)) => helpers.claim_call(choose(who, hours)))
    _ = simulate(only: [], () => tasks.map_index(2, i => racers[i].0.post_call(sent[i])))
    expect [fees(ivy), fees(jo)].sorted() == [[], [120, 0]]
  })
}

test "a card says what claiming it would do to the day's pay, which with sharing off can be a loss" {
  play(() => {
    (maya, ivy) = (sharing_owner(), interpreter("ivy"))
    (is_off, expected): (Bool, List<Text>) =
      each((false, ["$120", "Adds $0"]), (true, ["$240", "Takes $120"]))
    if is_off { change_terms(maya, usual_terms) }
    _ = add_all(maya, tuesday, "10:00-10:20 10:40-11:00")
    claim_all(ivy, choose(ivy, "10:00-10:20 10:40-11:00"))
    _ = add_all(maya, tuesday, "10:20-10:40")
    tab = ivy.open_tab("/stretches")
    expect tab.texts(css(".price b")) == expected
    tab.click("Claim Tue, Mar 2, 10:00–11:00 AM")
    expect fees(ivy) == [120] and covered(maya) == [true]
  })
}

test "an interpreter's own claim changes what the next one adds, and doesn't stop it" {
  play(() => {
    (maya, ivy) = (sharing_owner(), interpreter("ivy"))
    _ = add_all(maya, tuesday, half_hours)
    tab = ivy.open_tab("/stretches")
    tab.click("Claim Tue, Mar 2, 10:00–10:30 AM")
    expect tab.texts(css(".price b")) == ["Adds $0", "Adds $0"]
    expect tab.texts(css(".price .shared-fee")) == ["Shares a fee", "Shares a fee"]
    tab.click("Claim Tue, Mar 2, 10:45–11:15 AM")
    expect fees(ivy) == [120, 0]
  })
}

test "someone else's change to what a card adds stops the next press" {
  play(() => {
    (maya, jo) = (sharing_owner(), interpreter("jo"))
    ids = add_all(maya, tuesday, "10:00-10:30 11:00-11:30")
    claim_at(jo, tuesday, "11:00")
    tab = jo.open_tab("/stretches")
    expect tab.texts(css(".price b")) == ["Adds $0"]
    helpers.cancel(maya, ids[1])
    expect becomes_true(15s, () => tab.texts(css(".price b")) == ["Adds $120"])
    tab.click("Claim Tue, Mar 2, 10:00–10:30 AM")
    expect fees(jo).is_empty()
    tab.click("Claim Tue, Mar 2, 10:00–10:30 AM")
    expect fees(jo) == [120]
  })
}

test "so does a change to its time, even if they've since claimed another stretch" {
  play(() => {
    (maya, jo) = (sharing_owner(), interpreter("jo"))
    ids = add_all(maya, tuesday, "10:00-10:30 11:00-11:30")
    tab = jo.open_tab("/stretches")
    helpers.reschedule(maya, ids[1], tuesday, "11:00-11:45")
    expect becomes_true(15s, () => tab.is_visible("11:00–11:45 AM"))
    if each(false, true) { tab.click("Claim Tue, Mar 2, 10:00–10:30 AM") }
    tab.click("Claim Tue, Mar 2, 11:00–11:45 AM")
    expect not covered(maya)[1]
    tab.click("Claim Tue, Mar 2, 11:00–11:45 AM")
    expect covered(maya)[1]
  })
}

const bar = "[aria-label='Chosen stretches']"

test "an interpreter ticks three of a day's stretches, sees what they add, and claims them" {
  play(() => {
    (maya, ivy) = (sharing_owner(), interpreter("ivy"))
    _ = add_all(maya, tuesday, "{half_hours} 17:00-17:30")
    _ = add_all(maya, wednesday, "10:00-10:30 11:00-11:30")
    _ = add_all(maya, helpers.monday, "15:00-15:30")
    tab = ivy.open_tab("/stretches")
    expect tab.count(css("[type=checkbox]")) == 6 and tab.count(css(bar)) == 0
    for hours in ["11:30 AM–12:00 PM", "10:00–10:30 AM", "5:00–5:30 PM", "10:45–11:15 AM"] {
      tab.click("Choose Tue, Mar 2, {hours}")
    }

    expect tab.texts(css("{bar} b")) == ["Adds $240"]
    expect tab.is_disabled("Choose Wed, Mar 3, 10:00–10:30 AM")
    tab.click("Choose Tue, Mar 2, 5:00–5:30 PM")
    expect tab.texts(css("{bar} b")) == ["Adds $120"]
    expect tab.texts(css("{bar} button")) == ["Clear", "Claim 3 stretches"]
    tab.click(css("{bar} .primary"))
    expect covered(maya) == [true, true, true, false] and fees(ivy) == [120, 0, 0]
    expect tab.count(css(bar)) == 0 and not tab.is_disabled("Choose Wed, Mar 3, 10:00–10:30 AM")
  })
}

test "if someone else takes a ticked stretch, the page says so and claims none" {
  play(() => {
    (maya, ivy, jo) = (sharing_owner(), interpreter("ivy"), interpreter("jo"))
    _ = add_all(maya, tuesday, "10:00-10:30 11:00-11:30")
    tab = ivy.open_tab("/stretches")
    for hours in ["10:00–10:30 AM", "11:00–11:30 AM"] { tab.click("Choose Tue, Mar 2, {hours}") }
    if each(false, true) {
      tab.set_network(:late_request(2s))
      tab.click(css("{bar} .primary"))
    }

    claim_at(jo, tuesday, "11:00")
    wait(20s)
    expect tab.has_text(
      css(bar),
      "These can't all be claimed now. That stretch is already covered.",
    )
    expect tab.texts(css("{bar} button")) == ["Clear"] and fees(ivy).is_empty()
    tab.click("Clear")
    expect tab.count(css(bar)) == 0 and tab.is_visible("Claim Tue, Mar 2, 10:00–10:30 AM")
  })
}

test "a change to a ticked stretch stops the next press" {
  play(() => {
    (maya, ivy) = (sharing_owner(), interpreter("ivy"))
    ids = add_all(maya, tuesday, "10:00-10:30 11:30-12:00")
    tab = ivy.open_tab("/stretches")
    for hours in ["10:00–10:30 AM", "11:30 AM–12:00 PM"] { tab.click("Choose Tue, Mar 2, {hours}") }
    helpers.reschedule(maya, ids[1], tuesday, "11:30-12:30")
    expect becomes_true(15s, () => tab.texts(css("{bar} b")) == ["Adds $150"])
    tab.click(css("{bar} .primary"))
    expect fees(ivy).is_empty()
    tab.click(css("{bar} .primary"))
    expect fees(ivy) == [120, 30]
  })
}
