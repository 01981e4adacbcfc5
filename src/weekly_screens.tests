// Adding a meeting for several weeks at once, by the form.
import test_tabs { BrowserTab, css }
import server/scenarios { becomes_true, TestClient, wait }
import ./helpers
import ./helpers {
  claim_at, colleague, cost_of_march, interpreter, march, move_to, owner, plans_of, read_news,
  retro, sharing_owner, tuesday,
}
import ./main { play }
import ./meetings { Plan }

with scenarios, test_tabs

// The form for a half hour at 10:00, from Tuesday on.
fn form_for(organizer: TestClient, weeks: Str) -> BrowserTab {
  tab = organizer.open_tab("/new-meeting?date=2027-03-02&start=600")
  expect tab.value("Weeks") == "1"
  tab.type("Title", "Retro")
  tab.type("Weeks", weeks)
  tab
}

fn dates(tab: BrowserTab) -> List<Text> { tab.texts(css(".weeks td:first-child")) }
fn costs(tab: BrowserTab) -> List<Text> { tab.texts(css(".weeks td:last-child")) }
fn summary(tab: BrowserTab) -> List<Text> { tab.texts(css(".weeks p")) }

test "the form lists four weeks and their total, and then says that four were added" {
  play(() => {
    (maya, ann) = (owner(), colleague("Ann"))
    tab = form_for(ann, "4")
    tab.type("Format", "Remote")
    tab.type("Room or link", "https://meet.example/r")
    tab.type("Notes for the interpreters", "CI")
    expect dates(tab) == ["Tue, Mar 2", "Tue, Mar 9", "Tue, Mar 16", "Tue, Mar 23"]
    expect costs(tab) == ["$120 extra", "$120 extra", "$120 extra", "$120 extra"]
    expect summary(tab) == ["$480 extra in all, for 4 weeks"]

    tab.click("Add meeting")
    expect tab.is_visible("4 meetings have been added.") and tab.address() == "/?date=2027-03-02"
    remote = Plan { ..retro(), format: :remote, place: "https://meet.example/r", notes: "CI" }
    expect plans_of(ann) == [2, 9, 16, 23].map(day => remote.on(march(day)))
    expect maya.open_tab("/costs").texts(css(".stats dd"))[0] == "$480"
    expect maya.open_tab("/updates").texts(css("li b")) == ["Ann added a meeting for 4 weeks"]

    tab.click("New meeting")
    expect tab.value("Weeks") == "1"
  })
}

test "each week has its own cost, and the form counts the cover that's lost in a later one" {
  play(() => {
    (maya, bo, ivy) = (owner(), colleague("Bo"), interpreter("Ivy"))
    _ = helpers.add(bo, "Demo", march(9), "09:30-10:00")
    _ = helpers.add(bo, "Workshop", march(16), "08:00-10:00")
    claim_at(ivy, march(9), "09:30")
    tab = form_for(colleague("Ann"), "3")
    expect costs(tab) == ["$120 extra", "Shares a feeNo extra cost", "Shares a fee$60 extra"]
    expect summary(tab)
      == ["$180 extra in all, for 3 weeks", "1 other meeting would lose cover in all."]

    expect cost_of_march(maya) == 360
    _ = read_news(maya)
    tab.click("Add meeting")
    expect cost_of_march(maya) == 540
    expect read_news(ivy) == [
      "Your stretch needs claiming again: You agreed to Tue, Mar 9, 9:30–10:00 AM. The stretch is now 9:30–10:30 AM.",
    ]

    expect read_news(maya) == [
      "A stretch has lost its cover: Tue, Mar 9, 9:30–10:30 AM needs interpreters who span all of it.",
      "Ann added a meeting for 3 weeks: It's at 10:00–10:30 AM on Tue, Mar 2, Mar 9, and Mar 16.",
    ]
  })
}

test "a week that shares a fee with a nearby stretch says so" {
  play(() => {
    _ = sharing_owner()
    _ = helpers.add(colleague("Bo"), "Demo", march(9), "09:00-09:30")
    tab = form_for(colleague("Ann"), "2")
    expect costs(tab) == ["$120 extra", "Shares a feeNo extra cost"]
    expect summary(tab) == ["$120 extra in all, for 2 weeks"]
  })
}

test "the form lists and adds all of 26 weeks" {
  play(() => {
    move_to(owner(), "America/New_York")
    ann = colleague("Ann")
    tab = form_for(ann, "26")
    expect summary(tab) == ["$3,120 extra in all, for 26 weeks"]
    expect dates(tab).size == 26 and dates(tab)[25] == "Tue, Aug 24"
    tab.click("Add meeting")
    expect tab.is_visible("26 meetings have been added.") and plans_of(ann).size == 26
  })
}

test "any other number of weeks is refused by the field, and has no total" {
  (typed, message) = each(
    ("0", "Enter a whole number from 1 to 26."),
    ("27", "Enter a whole number from 1 to 26."),
    ("2.5", "Enter a whole number."),
    ("", "This is required."),
  )

  play(() => {
    ann = colleague("Ann")
    tab = form_for(ann, "4")
    tab.type("Weeks", typed)
    expect summary(tab).is_empty()
    tab.click("Add meeting")
    expect tab.texts(css("label:has([name=weeks]) + .field-error")) == [message]
    expect plans_of(ann).is_empty()
  })
}

test "one week is as it always was, and Repeat starts at one and can add several" {
  play(() => {
    (maya, ann) = (owner(), colleague("Ann"))
    tab = form_for(ann, "1")
    expect tab.count(css(".weeks")) == 0 and not tab.has_text(css("aside"), "first date")
    tab.click("Add meeting")
    expect tab.is_visible("The meeting has been added.")
    expect read_news(maya) == ["Ann added a meeting: It's on Tue, Mar 2, 10:00–10:30 AM."]

    tab.click("Tue, Mar 2, 10:00–10:30 AM: Not covered")
    tab.click("Repeat Retro")
    expect tab.value("Date") == "2027-03-09" and tab.value("Weeks") == "1"
    tab.type("Weeks", "2")
    tab.click("Add meeting")
    expect plans_of(ann) == [2, 9, 16].map(day => retro().on(march(day)))

    tab.click("Tue, Mar 9, 10:00–10:30 AM: Not covered")
    tab.click("Change Retro")
    expect tab.is_visible("Minutes") and not tab.is_visible("Weeks")
  })
}

test "the drawing and the suggestions are about the first date, and choosing one keeps the weeks" {
  play(() => {
    _ = helpers.add(colleague("Bo"), "Demo", helpers.wednesday, "14:00-14:30")
    tab = form_for(colleague("Ann"), "3")
    expect tab.texts(css(".quote h3"))
      == ["The first date alone, Tue, Mar 2", "Times that cost less, for the first date"]
    expect helpers.is_drawn_at(tab, ".lane .proposed", 60, 30)

    tab.click("Choose Wed, Mar 3, 1:30–2:00 PM")
    expect tab.value("Weeks") == "3" and dates(tab) == ["Wed, Mar 3", "Wed, Mar 10", "Wed, Mar 17"]
    expect summary(tab) == ["$240 extra in all, for 3 weeks"]
  })
}

test "a week that someone takes meanwhile is marked, and the save is refused with the typing kept" {
  play(() => {
    ann = colleague("Ann")
    tab = form_for(ann, "3")
    _ = helpers.add(colleague("Bo"), "Demo", march(9), "10:15-11:00")
    warning = "This time can't be had on Tue, Mar 9, so none of the weeks would be added."
    expect becomes_true(15s, () => summary(tab) == [warning])
    expect costs(tab) == ["$120 extra", "There's already a meeting at that time.", "$120 extra"]

    tab.click("Add meeting")
    expect tab.has_text(css(".form-error"), "on Tue, Mar 9, so none was added.")
    expect tab.value("Weeks") == "3" and plans_of(ann).is_empty()

    tab.type("Date", "9999-12-25")
    expect summary(tab) == ["The calendar ends before the last week."]
  })
}

test "after a reload, the total is for the weeks that are in the field and would be saved" {
  play(() => {
    ann = colleague("Ann")
    tab = form_for(ann, "3")
    tab.reload()
    expect tab.value("Weeks") == "3" and summary(tab) == ["$360 extra in all, for 3 weeks"]
    tab.click("Add meeting")
    expect tab.is_visible("3 meetings have been added.") and plans_of(ann).size == 3
  })
}
