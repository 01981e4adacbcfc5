import test_tabs { css }
import time { Date }
import server/scenarios { wait }
import ./helpers
import ./main { play }
import ./sample_week { sample_week }

with scenarios, test_tabs

test "the owner sees a month's costs, and what each interpreter has claimed of them" {
  play(() => {
    cast = sample_week()
    _ = helpers.add(
      cast.ann,
      "Quarter's end",
      Date { year: 2027, month: 3, day: 31 },
      "10:00-10:30",
    )
    _ = helpers.add(cast.ann, "Kick-off", Date { year: 2027, month: 4, day: 1 }, "10:00-13:00")
    wait(2h)
    tab = cast.maya.open_tab("/costs")
    expect tab.texts(css(".stats dd")) == ["$120", "$1,020", "$1,140", "19 h"]
    expect tab.texts(css("tbody tr:nth-child(2) td"))
      == ["Tue, Mar 2", "10:00 AM–12:25 PM", "Ivy, Jo", "Covered", "5 h", "$300"]
    expect tab.texts(css(".earnings b")) == ["$390", "$270"]
    expect tab.texts(css(".earnings small")) == ["3 bookings", "2 bookings"]

    tab.click("Next month")
    expect tab.texts(css(".stats dd")) == ["$0", "$360", "$360", "6 h"]
    tab.click("Next month")
    expect tab.is_visible("There are no stretches this month.")
  })
}

test "an interpreter sees their own fees, and not what the pair costs" {
  play(() => {
    tab = sample_week().jo.open_tab("/")
    tab.click("Fees")
    expect tab.texts(css("tbody td:last-child")) == ["$150", "$120"]
    expect tab.texts(css(".stats dd")) == ["$0", "$270", "$270", "4 h 30 min"]
  })
}

test "an interpreter whose stretch has grown keeps the fee for the time that they agreed to" {
  play(() => {
    cast = sample_week()
    _ = helpers.add(cast.ann, "Workshop", helpers.wednesday, "14:30-16:00")
    tab = cast.jo.open_tab("/costs")
    expect tab.texts(css("tbody tr:last-child td"))
      == ["Wed, Mar 3", "1:00–2:30 PM", "Jo (part)", "Not covered", "2 h", "$120"]
    expect cast.maya.open_tab("/costs").texts(css(".earnings b")) == ["$390", "$270"]
  })
}
