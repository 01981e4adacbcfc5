import test_tabs { css }
import server/scenarios { becomes_true, wait }
import ./helpers
import ./helpers { claim_at, signed_in, wednesday }
import ./main { play }
import ./sample_week { sample_week }

with scenarios, test_tabs

test "the owner sees which meetings are covered, and what each day and the week cost" {
  play(() => {
    cast = sample_week()
    tab = cast.maya.open_tab("/")
    expect tab.texts(css(".stats dd")) == ["5 of 8", "3", "2 of 6", "$1,020"]
    expect tab.texts(css(".day h2 small")) == ["$120", "$420", "$240", "$240"]
    expect tab.texts(css(".rail b")) == ["1/1", "2/2", "0/1", "1/2", "1/1", "0/1"]
    expect tab.texts(css(".rail small")) == ["$120", "$300", "$120", "$240", "$120", "$120"]
    expect tab.texts(css(".half .meeting b")) == ["Architecture forum"]
    expect tab.texts(css(".open .meeting b")) == ["Supplier call", "Hiring debrief"]

    claim_at(cast.ivy, wednesday, "13:00")
    expect becomes_true(15s, () => tab.texts(css(".stats dd"))[0] == "6 of 8")
  })
}

test "a colleague sees their own titles, and only that she's busy for the rest" {
  play(() => {
    tab = sample_week().bo.open_tab("/")
    expect tab.is_visible("Maya's week") and tab.texts(css(".stats dd"))[0] == "2 of 3"
    expect tab.texts(css(".meeting b")).filter(title => title != "Busy")
      == ["Incident review", "Firmware design review", "Architecture forum"]
    expect tab.count(css(".meeting.busy")) == 5
  })
}

test "an interpreter sees their own stretches and fees" {
  play(() => {
    tab = sample_week().ivy.open_tab("/")
    expect tab.texts(css(".stats dd")) == ["3", "$390", "3"]
    expect tab.count(css(".stretch.mine")) == 3
  })
}

test "blocks are drawn to scale, and the grid widens for an early meeting or a weekend" {
  play(() => {
    maya = helpers.owner()
    saturday = wednesday.plus_days(10) else never
    _ = helpers.add(maya, "Launch", saturday, "07:20-08:00")
    _ = helpers.add(maya, "Debrief", saturday, "08:10-08:30")
    tab = maya.open_tab("/")
    expect tab.count(css(".day")) == 5 and tab.count(css(".stretch")) == 0
    tab.click("Next week")
    expect tab.count(css(".day")) == 6 and tab.texts(css(".hours span"))[0] == "7:00 AM"
    expect helpers.is_drawn_at(tab, ".stretch", 20, 70)
    expect helpers.is_drawn_at(tab, ".meeting:last-child", 50, 20)
    expect tab.texts(css(".meeting small")) == ["7:20–8:00 AM", "8:10–8:30 AM"]
  })
}

test "a new calendar leads its owner to the terms" {
  play(() => {
    tab = signed_in("maya").open_tab("/")
    tab.click("Set your name, time zone and terms")
    tab.click("Save calendar")
    tab.click("Save terms")
    tab.click("Week")
    expect tab.count(css(".alert")) == 0
  })
}

test "a seat in a stretch that's over is no longer one to fill" {
  play(() => {
    cast = sample_week()
    wait(31h)
    expect cast.maya.open_tab("/").texts(css(".stats dd")) == ["5 of 8", "2", "2 of 6", "$1,020"]
  })
}
