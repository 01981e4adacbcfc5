import test_tabs { css }
import server/scenarios { becomes_true, wait }
import ./helpers
import ./helpers { claim_at, monday, move_to, stretches_of, tuesday, wednesday }
import ./main { play }
import ./sample_week { sample_week }

with scenarios, test_tabs

const planning = "Tue, Mar 2, 10:00 AM–12:25 PM: Covered"

test "a stretch opens from the week, with the details that each person may see" {
  play(() => {
    cast = sample_week()
    tab = cast.maya.open_tab("/")
    tab.click(planning)
    expect tab.texts(css("dialog .facts")) == ["2 h 25 min · Needs a pair · On site"]
    expect tab.texts(css("dialog .team b")) == ["Ivy", "Jo"]
    expect tab.texts(css("dialog .price > *")) == ["$300", "2 × 2 h 30 min billed"]
    expect tab.is_visible("Room 4") and tab.is_visible("Bring the roadmap.")

    bos = cast.bo.open_tab("/")
    bos.click(planning)
    expect bos.texts(css("dialog .meetings b")) == ["Busy", "Firmware design review"]
    expect not bos.screen().contains("Room 4") and not bos.is_visible("Release Ivy")
  })
}

test "an interpreter claims a stretch, sees what it's about, and withdraws" {
  play(() => {
    cast = sample_week()
    tab = cast.ivy.open_tab("/stretches")
    expect tab.texts(css("[role=tab]"))
      == ["Open (3)", "Yours (3)", "Changed since you claimed (0)"]
    expect tab.texts(css(".facts"))[0] == "30 min · One interpreter · Remote"
    expect tab.texts(css(".price b")) == ["Adds $120", "Adds $120", "Adds $120"]
    expect not tab.is_visible("Supplier call")

    tab.click("Claim Tue, Mar 2, 3:00–3:30 PM")
    tab.click("Yours (4)")
    expect tab.is_visible("Supplier call") and stretches_of(cast.maya, tuesday)[1].is_covered
    tab.click("Withdraw from Tue, Mar 2, 3:00–3:30 PM")
    tab.click("Withdraw")
    expect tab.is_visible("Yours (3)") and not stretches_of(cast.maya, tuesday)[1].is_covered
  })
}

test "an interpreter whose stretch has grown is asked to claim all of it" {
  play(() => {
    cast = sample_week()
    _ = helpers.add(cast.bo, "Follow-up", monday, "10:35-11:00")
    tab = cast.ivy.open_tab("/stretches?show=unfinished")
    expect tab.is_visible("Only booked for 9:30–10:30 AM") and tab.is_visible("2 seats open")
    tab.click("Claim Mon, Mar 1, 9:30–11:00 AM")
    expect tab.is_visible("None of your stretches needs claiming again.")
    expect stretches_of(cast.maya, monday)[0].team_size == 1
  })
}

test "a remote interpreter is asked to claim a stretch on site, and a colleague isn't told why" {
  play(() => {
    (maya, ann, ivy) = (helpers.owner(), helpers.colleague("ann"), helpers.interpreter("ivy"))
    for hours in ["10:00-10:20", "10:30-11:00"] {
      _ = helpers.add_remote(ann, "Sync", tuesday, hours)
    }

    claim_at(ivy, tuesday, "10:00")
    _ = helpers.add(helpers.colleague("bo"), "Demo", tuesday, "10:20-10:30")

    anns = ann.open_tab("/")
    anns.click("Tue, Mar 2, 10:00–11:00 AM: Not covered")
    expect anns.texts(css("dialog .facts")) == ["1 h · One interpreter"]
    expect anns.texts(css("dialog .team small")) == ["Doesn't count as cover"]
    expect maya.open_tab("/costs").texts(css("tbody td"))
      == ["Tue, Mar 2", "10:00–11:00 AM", "ivy (not counted)", "Not covered", "2 h", "$120"]

    tab = ivy.open_tab("/stretches?show=unfinished")
    expect tab.is_visible("Only booked for remote work") and tab.is_visible("1 seat open")
    expect tab.texts(css("article button")) == ["Withdraw", "Claim it on site"]
    tab.click("Claim Tue, Mar 2, 10:00–11:00 AM")
    expect tab.is_visible("Changed since you claimed (0)")
    expect stretches_of(maya, tuesday)[0].is_covered
  })
}

test "of two interpreters who both see a seat as open, the second is told that it's covered" {
  play(() => {
    cast = sample_week()
    tab = cast.jo.open_tab("/stretches")
    tab.set_network(:late_request(2s))
    tab.click("Claim Tue, Mar 2, 3:00–3:30 PM")
    claim_at(cast.ivy, tuesday, "15:00")
    expect becomes_true(10s, () => tab.has_text(css("body"), "That stretch is already covered."))
  })
}

test "a claim whose reply is lost is made once, and isn't reported as refused" {
  play(() => {
    cast = sample_week()
    tab = cast.ivy.open_tab("/stretches")
    tab.set_network(:lost_reply(1))
    tab.click("Claim Wed, Mar 3, 1:00–2:30 PM")
    expect becomes_true(45s, () => tab.is_visible("You're booked for Wed, Mar 3, 1:00–2:30 PM."))
    expect stretches_of(cast.maya, wednesday)[0].booked.size == 2
  })
}

test "the owner sees what's left to cover, and releases an interpreter who isn't needed" {
  play(() => {
    cast = sample_week()
    tab = cast.maya.open_tab("/stretches")
    expect tab.texts(css("article h2")) == ["3:00–3:30 PM", "1:00–2:30 PM", "4:30–5:30 PM"]

    first = copy stretches_of(cast.maya, tuesday)[0].meetings[0].about else never
    helpers.cancel(cast.ann, first.id)
    expect becomes_true(15s, () => tab.is_visible("Overbooked (1)"))
    tab.click("Overbooked (1)")
    tab.click("Release Jo")
    tab.click("Release")
    expect tab.is_visible("Overbooked (0)")
    expect stretches_of(cast.maya, tuesday)[0].booked.map(it => it.name) == ["Ivy"]
  })
}

test "a stretch leaves the list once it's over, with nobody's changing anything" {
  play(() => {
    tab = sample_week().ivy.open_tab("/stretches")
    expect tab.is_visible("Yours (3)")
    wait(95m)
    expect tab.is_visible("Yours (2)")
  })
}

test "an interpreter is told that a stretch is partly on site and partly remote" {
  play(() => {
    cast = sample_week()
    _ = helpers.add(cast.bo, "Demo", tuesday, "15:30-15:45")
    expect cast.ivy.open_tab("/stretches").texts(css(".facts"))[0]
      == "45 min · One interpreter · On site and remote"
  })
}

test "nobody is offered a way to end a booking that's over, though its stretch goes on" {
  play(() => {
    cast = sample_week()
    wait(95m)
    _ = helpers.add(cast.bo, "Follow-up", monday, "10:40-11:00")
    ivys = cast.ivy.open_tab("/stretches?show=unfinished")
    expect ivys.texts(css("article button")) == ["Claim all of it"]
    mayas = cast.maya.open_tab("/stretches")
    expect mayas.is_visible("Only booked for 9:30–10:30 AM") and not mayas.is_visible("Release Ivy")
  })
}

test "the list of stretches says which clock its times are by" {
  play(() => {
    move_to(helpers.owner(), "America/New_York")
    tab = helpers.interpreter("ivy").open_tab("/stretches")
    expect tab.has_text(css("hgroup"), "Times are in New York time.")
  })
}

test "someone who withdraws partway sees the fee that they keep, and no way back" {
  play(() => {
    (maya, ivy) = (helpers.owner(), helpers.interpreter("ivy"))
    _ = helpers.add(maya, "Workshop", monday, "10:00-13:00")
    claim_at(ivy, monday, "10:00")
    wait(220m)
    tab = ivy.open_tab("/stretches?show=mine")
    tab.click("Withdraw from Mon, Mar 1, 10:00 AM–1:00 PM")
    tab.click("Withdraw")
    expect tab.texts(css("[role=tab]"))
      == ["Open (0)", "Yours (1)", "Changed since you claimed (0)"]
    expect tab.is_visible("Only booked for 10:00 AM–12:40 PM")
      and tab.count(css("article button")) == 0
    expect tab.texts(css(".price > *")) == ["$165", "Your fee, for 2 h 45 min"]
    expect maya.open_tab("/costs").texts(css(".earnings .booked")) == ["$165"]
  })
}
