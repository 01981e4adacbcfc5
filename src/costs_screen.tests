import test_tabs { css }
import time { Date }
import server/scenarios { TestClient, wait }
import ./helpers
import ./helpers {
  add_all, claim_at, colleague, fees, half_hours, interpreter, monday, read_headlines, read_news,
  sharing_owner, tuesday, withdraw_at,
}
import ./main { play }
import ./sample_week { sample_week }

with scenarios, test_tabs

test "the owner sees a month's costs, and what each interpreter has claimed of them" {
  play(() => {
    cast = sample_week()
    _ = helpers.add(
      cast.ann,
      "Quarter's end",
      Date { year: 2027, month: 3, day: 31 },
      "10:00-10:30",
    )
    _ = helpers.add(cast.ann, "Kick-off", Date { year: 2027, month: 4, day: 1 }, "10:00-13:00")
    wait(2h)
    tab = cast.maya.open_tab("/costs")
    expect tab.texts(css(".stats dt")) == ["Planned cost", "Booked fees", "Owed", "Time planned"]
    expect tab.texts(css(".stats dd")) == ["$1,140", "$660", "$120", "19 h"]
    expect tab.texts(css("tbody tr:nth-child(2) td"))
      == ["Tue, Mar 2", "10:00 AM–12:25 PM", "Ivy, Jo", "Covered", "5 h", "$300"]
    expect tab.texts(css(".earnings .booked")) == ["$390", "$270"]
    expect tab.texts(css(".earnings .owed")) == ["$120", "$0"]
    expect tab.texts(css(".earnings div small")) == ["3 bookings", "2 bookings"]

    tab.click("Next month")
    expect tab.texts(css(".stats dd")) == ["$360", "$0", "$0", "6 h"]
    tab.click("Next month")
    expect tab.is_visible("There are no stretches this month.")
  })
}

test "an interpreter sees their own fees, and not what the pair costs" {
  play(() => {
    tab = sample_week().jo.open_tab("/")
    tab.click("Fees")
    expect tab.texts(css("tbody td:last-child")) == ["$150", "$120"]
    expect tab.texts(css(".stats dt")) == ["Booked fees", "Owed", "Time billed"]
    expect tab.texts(css(".stats dd")) == ["$270", "$0", "4 h 30 min"]
  })
}

test "an interpreter whose stretch has grown keeps the fee for the time that they agreed to" {
  play(() => {
    cast = sample_week()
    _ = helpers.add(cast.ann, "Workshop", helpers.wednesday, "14:30-16:00")
    tab = cast.jo.open_tab("/costs")
    expect tab.texts(css("tbody tr:last-child td"))
      == ["Wed, Mar 3", "1:00–2:30 PM", "Jo (part)", "Not covered", "2 h", "$120"]
    expect cast.maya.open_tab("/costs").texts(css(".earnings .booked")) == ["$390", "$270"]
  })
}

// The figures at the top of their screen, and then the owner's for each interpreter.
fn figures(viewer: TestClient) -> List<Text> {
  tab = viewer.open_tab("/costs")
  found = tab.texts(css(".stats dd")) + tab.texts(css(".earnings b"))
  tab.close()
  found
}

test "what's booked depends on who claims what, and a colleague sees only what's planned" {
  play(() => {
    (maya, ann, ivy) = (sharing_owner(), colleague("ann"), interpreter("ivy"))
    _ = add_all(ann, tuesday, half_hours)
    for start in ["10:00", "11:30"] { claim_at(ivy, tuesday, start) }
    claim_at(interpreter("jo"), tuesday, "10:45")
    expect figures(maya) == ["$120", "$240", "$0", "2 h", "$120", "$0", "$120", "$0"]
    expect figures(ann) == ["$120", "2 h"]
  })
}

test "a fee is owed once its booking is over, and a seat that nobody filled never is" {
  play(() => {
    (maya, ann, ivy) = (sharing_owner(), colleague("ann"), interpreter("ivy"))
    _ = add_all(ann, monday, "09:10-09:40 10:00-10:30 11:45-12:45")
    expect helpers.stretches_of(maya, monday).map(it => it.cost) == [120, 0, 105]
    for start in ["10:00", "11:45"] { claim_at(ivy, monday, start) }
    expect fees(ivy, monday) == [120, 45]

    wait(50m)
    expect figures(maya) == ["$225", "$165", "$0", "3 h 45 min", "$165", "$0"]
    wait(70m)
    expect figures(maya) == ["$225", "$165", "$120", "3 h 45 min", "$165", "$120"]

    // Her booking is then over, though its stretch isn't.
    wait(70m)
    withdraw_at(ivy, monday, "11:45")
    expect fees(ivy, monday) == [120, 15]
    expect figures(maya) == ["$225", "$135", "$135", "3 h 45 min", "$135", "$135"]
    expect figures(ivy) == ["$135", "$135", "2 h 15 min"]
  })
}

test "a stretch's figures are headed as the plan, and only an interpreter's own as pay" {
  play(() => {
    (maya, ann, ivy) = (sharing_owner(), colleague("ann"), interpreter("ivy"))
    _ = helpers.add(ann, "Retro", tuesday, "10:00-10:30")
    _ = helpers.add(colleague("bo"), "Demo", tuesday, "09:00-09:30")
    claim_at(ivy, tuesday, "10:00")
    for viewer in [copy maya, copy ann] {
      tab = viewer.open_tab("/costs")
      expect tab.texts(css("th"))[4..] == ["Planned time", "Planned cost"]
      expect tab.texts(css("tbody tr:last-child td"))[2..]
        == ["ivy", "Covered", "0 min", "Shares a fee$0"]
    }

    ivys = ivy.open_tab("/costs")
    expect ivys.texts(css("th"))[4..] == ["Billed", "Amount"]
    expect ivys.texts(css("tbody td"))[4..] == ["2 h", "$120"]
  })
}

test "a new currency relabels the whole month, and is told only to those with work to come" {
  play(() => {
    (maya, ann) = (helpers.owner(), colleague("ann"))
    (ivy, jo) = (interpreter("ivy"), interpreter("jo"))
    for (date, claimant) in [(monday, copy ivy), (helpers.wednesday, copy jo)] {
      _ = helpers.add(ann, "Retro", date, "10:00-10:30")
      claim_at(claimant, date, "10:00")
    }

    wait(24h)
    tab = maya.open_tab("/terms")
    tab.type("Currency", "EUR")
    tab.click("Save calendar")
    expect figures(maya)[..3] == ["€240", "€240", "€120"]
    expect read_headlines(jo) == ["The terms have changed"]
    expect read_news(ivy).is_empty()
  })
}
