import messages
import test_tabs { css }
import time { Date }
import server/scenarios { becomes_true, move_clock, wait }
import ../share/spans { span }
import ../share/wording { clock, day_name }
import ./agenda
import ./helpers
import ./helpers {
  colleague, interpreter, monday, owner, saved, signed_in, stretches_of, tuesday, wednesday,
}
import ./main { play }
import ./sample_week { sample_week }

with scenarios, test_tabs

test "a colleague adds a meeting, changes it, and cancels it" {
  play(() => {
    tab = colleague("ann").open_tab("/")
    tab.click("New meeting")
    expect tab.value("Date") == "2027-03-01" and tab.value("Start") == "10:00"
    tab.type("Title", "Retro")
    tab.type("Date", "2027-03-09")
    tab.type("Minutes", "45")
    tab.type("Notes for the interpreters", "We'll say “CI” a lot.")
    tab.click("Add meeting")
    expect tab.address() == "/?date=2027-03-09"

    tab.click("Tue, Mar 9, 10:00–10:45 AM: Not covered")
    expect tab.is_visible("We'll say “CI” a lot.")
    tab.click("Change Retro")
    tab.type("Start", "14:00")
    tab.click("Save")
    tab.click("Tue, Mar 9, 2:00–2:45 PM: Not covered")
    tab.click("Change Retro")
    tab.click("Cancel meeting")
    tab.click("Cancel it")
    expect tab.address() == "/?date=2027-03-09" and tab.count(css(".stretch")) == 0
  })
}

test "a click on a free time starts a meeting there, but not in the past or for an interpreter" {
  play(() => {
    tab = colleague("ann").open_tab("/")
    expect not tab.is_visible("New meeting on Mon, Mar 1 at 9:00 AM")
    tab.click("New meeting on Wed, Mar 3 at 1:30 PM")
    expect tab.value("Date") == "2027-03-03" and tab.value("Start") == "13:30"

    ivys = interpreter("ivy").open_tab("/")
    expect ivys.count(css(".slot")) == 0 and not ivys.is_visible("New meeting")
  })
}

test "late in the day, a free time on today is added today" {
  play(() => {
    (days, name) = each((0, "Mon, Mar 1"), (4, "Fri, Mar 5"))
    ann = colleague("ann")
    wait(24h * days + 7h + 5m)
    tab = ann.open_tab("/")
    tab.click("New meeting on {name} at 4:30 PM")
    tab.type("Title", "Retro")
    tab.click("Add meeting")
    expect ann.send(Server.agenda.upcoming()).map(it => (it.offer.date, it.offer.span))
      == [(monday.plus_days(days) else never, span("16:30-17:00"))]
  })
}

test "a form that's left open keeps the time that was clicked, and is refused once that has passed" {
  play(() => {
    ann = colleague("ann")
    wait(6h + 55m)
    tab = ann.open_tab("/")
    tab.click("New meeting on Mon, Mar 1 at 4:30 PM")
    for delay in [7m, 33m] {
      wait(delay)
      expect tab.value("Date") == "2027-03-01" and tab.value("Start") == "16:30"
    }

    tab.type("Title", "Retro")
    tab.click("Add meeting")
    expect tab.has_text(css(".form-error"), "That time has already passed.")
    expect ann.send(Server.agenda.month(none)).is_empty()
  })
}

type Hours = Int where 0 <= it <= 23

test "whenever a slot is clicked and saved, the meeting is at that time or is refused" (
  hour: Hours,
  slots_ahead: Hours,
  hours_open: Hours,
) {
  set_time_limit(5m)
  play(() => {
    // These widen the week to every slot, from 5:00 to 22:30.
    ann = colleague("ann")
    _ = helpers.add_all(ann, monday.plus_days(6) else never, "05:00-05:30 22:30-23:00")
    move_clock(15h + 1h * hour + 5m)

    // It's now five past that hour on Tuesday. Late in the day, the slot may be one of Wednesday's.
    slot = max(0, hour * 2 - 9) + slots_ahead
    (date, start) = (if slot < 36 { tuesday } else { wednesday }, 5 * 60 + slot % 36 * 30)
    tab = ann.open_tab("/")
    tab.click(with Intl = messages.English {} {
      "New meeting on {day_name(date)} at {clock(start)}"
    })

    move_clock(1h * hours_open)
    wait(2m)  // The page asks for the time each minute.
    tab.type("Title", "Retro")
    tab.click("Add meeting")

    added = ann.send(Server.agenda.month(none)).filter(it => it.offer.date.weekday() != 7)
    if time.days_between(tuesday, date) * 1_440 + start > (hour + hours_open) * 60 + 7 {
      expect added.map(it => (it.offer.date, it.offer.span.start)) == [(date, start)]
    } else {
      expect added.is_empty() and tab.has_text(css(".form-error"), "That time has already passed.")
    }
  })
}

test "the New meeting button offers the next whole hour in the office, or else ten tomorrow" {
  play(() => {
    (delay, date, start) = each((6h + 55m, "2027-03-01", "16:00"), (7h + 5m, "2027-03-02", "10:00"))
    ann = colleague("ann")
    wait(delay)
    tab = ann.open_tab("/")
    tab.click("New meeting")
    expect tab.value("Date") == date and tab.value("Start") == start
    tab.visit("/?date=2027-03-10")
    tab.click("New meeting")
    expect tab.value("Date") == "2027-03-08" and tab.value("Start") == "10:00"
  })
}

test "a time that has just been taken is refused, and what was typed stays" {
  play(() => {
    tab = colleague("ann").open_tab("/new-meeting?date=2027-03-02&start=600")
    tab.type("Title", "Retro")
    _ = helpers.add(colleague("bo"), "Demo", tuesday, "10:15-11:00")
    tab.click("Add meeting")
    expect tab.has_text(css(".form-error"), "There's already a meeting at that time.")
    expect tab.value("Title") == "Retro"
  })
}

test "a meeting is added once, whatever the network does" {
  play(() => {
    ann = colleague("ann")
    tab = ann.open_tab("/new-meeting?date=2027-03-03")
    tab.type("Title", "Retro")
    tab.set_network(each(:lost_request(1), :lost_reply(1), :repeat(5s)))
    tab.click("Add meeting")
    wait(45s)
    expect stretches_of(ann, wednesday).size == 1 and tab.address() == "/?date=2027-03-03"
  })
}

test "an organizer's new title doesn't undo the owner's move" {
  play(() => {
    (maya, ann) = (owner(), colleague("ann"))
    id = helpers.add(ann, "Retro", tuesday, "10:00-11:00")
    tab = ann.open_tab("/meetings/{id}")
    tab.type("Title", "Review")
    helpers.reschedule(maya, id, tuesday, "14:00-15:00")
    tab.click("Save")
    expect saved(ann, id).plan.title == "Retro"
    tab.click("Save")
    expect saved(ann, id).plan == helpers.plan("Review", tuesday, "14:00-15:00")
  })
}

test "there's no form for someone else's meeting, or for one that has begun" {
  play(() => {
    ann = colleague("ann")
    id = helpers.add(ann, "Retro", monday, "10:00-11:00")
    expect colleague("bo").open_tab("/meetings/{id}").has_text(css("h1"), "isn't yours")
    wait(1h)
    tab = ann.open_tab("/meetings/{id}")
    expect tab.has_text(css(".alert"), "has begun") and not tab.is_visible("Save")
    tab.visit("/")
    tab.click("Mon, Mar 1, 10:00–11:00 AM: Not covered")
    expect not tab.is_visible("Change Retro")
  })
}

test "the form shows the extra cost of each time that's typed, and why" {
  play(() => {
    tab = sample_week().bo.open_tab("/new-meeting?date=2027-03-04&start=780")
    expect tab.texts(css(".amount")) == ["$120 extra"] and tab.has_text(css(".reason"), "by itself")

    tab.type("Start", "10:30")
    expect tab.texts(css(".amount")) == ["No extra cost"]
    expect tab.texts(css(".reason"))
      == ["It joins 1 other meeting in one stretch, 10:00–11:00 AM (1 h), and shares the fee."]

    tab.type("Start", "10:40")
    expect tab.texts(css(".amount")) == ["$120 extra"]
    expect tab.has_text(css(".reason"), "(1 h 10 min), which then needs a second interpreter")
    expect tab.has_text(css(".alert"), "1 other meeting would lose cover")
    expect helpers.is_drawn_at(tab, ".lane .together", 60, 70)
    expect helpers.is_drawn_at(tab, ".lane .proposed", 100, 30)

    // The dearer time can still be had.
    tab.type("Title", "Demo")
    tab.click("Add meeting")
    expect tab.texts(css(".stats dd"))[3] == "$1,140"
  })
}

test "a cheaper time can be chosen with one press, and a move shows its saving" {
  play(() => {
    cast = sample_week()
    id = helpers.add(cast.bo, "Demo", wednesday, "16:00-16:30")
    tab = cast.bo.open_tab("/meetings/{id}")
    expect tab.texts(css(".amount")) == ["No extra cost"]
    tab.click("Choose Wed, Mar 3, 2:30–3:00 PM")
    expect tab.value("Start") == "14:30" and tab.texts(css(".amount")) == ["Saves $120"]
    tab.click("Save")
    expect tab.texts(css(".stats dd"))[3] == "$1,020"
  })
}

test "the quote follows what others add, and says when a time can't be had" {
  play(() => {
    tab = colleague("ann").open_tab("/new-meeting?date=2027-03-02&start=600")
    _ = helpers.add(colleague("bo"), "Demo", tuesday, "10:15-11:00")
    expect becomes_true(15s, () => tab.is_visible("There's already a meeting at that time."))
    expect tab.is_visible("Free times") and tab.count(css(".amount")) == 0
    tab.type("Minutes", "")
    expect tab.has_text(css("aside"), "Enter a date, a start and a length")
  })
}

test "a meeting is repeated on the next such weekday, with its details and a quote of its own" {
  play(() => {
    _ = sample_week()
    (days, date) = each((0, "2027-03-09"), (9, "2027-03-16"))
    wait(24h * days)
    tab = signed_in("ann").open_tab("/?date=2027-03-02")
    tab.click("Tue, Mar 2, 10:00 AM–12:25 PM: Covered")
    tab.click("Repeat Sprint planning")
    expect tab.value("Date") == date and tab.texts(css(".amount")) == ["$240 extra"]
    tab.click("Add meeting")

    repeated = copy stretches_of(signed_in("ann"), Date.parse(date) else never)[0]
    expect repeated.meetings[0].about?.notes == "Bring the roadmap." and not repeated.is_covered
  })
}

test "a time in the gap of a covered stretch is shown as already covered" {
  play(() => {
    tab = sample_week().bo.open_tab("/new-meeting?date=2027-03-02&start=690")
    tab.type("Minutes", "10")
    expect tab.texts(css(".amount")) == ["No extra cost"]
    expect tab.texts(css(".alert")) == ["Interpreters are already booked for this time."]
  })
}

test "the quote follows the format in the form" {
  play(() => {
    ann = colleague("ann")
    for hours in ["10:00-10:20", "10:30-11:00"] {
      _ = helpers.add_remote(ann, "Sync", tuesday, hours)
    }

    helpers.claim_at(interpreter("ivy"), tuesday, "10:00")
    tab = colleague("bo").open_tab("/new-meeting?date=2027-03-02&start=620")
    tab.type("Minutes", "10")
    expect tab.texts(css(".amount")) == ["No extra cost"]
    expect tab.has_text(css(".alert"), "2 other meetings would lose cover")
    tab.type("Format", "Remote")
    expect tab.texts(css(".amount")) == ["No extra cost"]
    expect tab.texts(css(".alert")) == ["Interpreters are already booked for this time."]
  })
}

test "the form says when a move would send this meeting's interpreter home, and never blocks it" {
  play(() => {
    (maya, ann) = (owner(), colleague("ann"))
    id = helpers.add(ann, "Retro", tuesday, "10:00-10:30")
    helpers.claim_at(interpreter("ivy"), tuesday, "10:00")
    _ = helpers.add(maya, "Sync", wednesday, "14:00-14:15")
    tab = ann.open_tab("/meetings/{id}")
    tab.type("Start", "14:00")
    expect tab.texts(css(".amount")) == ["No extra cost"]
    expect tab.texts(css(".alert"))
      == ["This meeting would lose its cover, until interpreters claim the whole stretch."]
    expect tab.texts(css(".alternatives b")) == ["Saves $120", "No extra cost"]
    expect tab.texts(css(".alternatives :first-child small"))
      == ["This meeting would lose its cover"]
    expect tab.count(css(".alternatives small")) == 1
    expect tab.is_visible("Choose Tue, Mar 2, 10:00–10:30 AM")

    tab.click("Choose Wed, Mar 3, 2:15–2:45 PM")
    tab.click("Save")
    expect saved(ann, id).plan.timing == helpers.timing(wednesday, "14:15-14:45")
  })
}

test "the form says when going on site would take this meeting's cover, and that of others" {
  play(() => {
    ann = colleague("ann")
    (hours, losers) = each(
      ("10:00-11:00", "This meeting would lose its cover"),
      ("10:00-10:30 10:30-11:00", "This meeting and 1 other would lose cover"),
    )
    ids = hours.split(' ').list().map(it => helpers.add_remote(ann, "Sync", tuesday, it))
    helpers.claim_at(interpreter("ivy"), tuesday, "10:00")
    tab = ann.open_tab("/meetings/{ids[0]}")
    expect tab.texts(css(".alert")) == ["Interpreters are already booked for this time."]
    tab.type("Format", "On site")
    expect tab.texts(css(".alert")) == ["{losers}, until interpreters claim the whole stretch."]
  })
}

const too_late = "That stretch has already begun, so nobody new can join it."

test "a time that joins a stretch which has begun isn't suggested, but can be had with a warning" {
  play(() => {
    ann = colleague("ann")
    _ = helpers.add_all(colleague("bo"), monday, "09:30-10:00 15:00-15:30")
    wait(25m)
    tab = ann.open_tab("/new-meeting?date=2027-03-01&start=660")
    for offered in ["10:00–10:30 AM", "2:30–3:00 PM"] {
      expect tab.texts(css(".alternatives b")) == ["No extra cost"]
      expect tab.is_visible("Choose Mon, Mar 1, {offered}") and tab.count(css(".alert")) == 0
      wait(10m)
    }

    tab.type("Start", "10:00")
    expect tab.texts(css(".alert")) == [too_late]
    tab.type("Title", "Retro")
    tab.click("Add meeting")
    expect stretches_of(ann, monday).map(it => it.meetings.size) == [2, 1]
  })
}

test "a move into a stretch that has begun gets that warning too, beside the one about cover" {
  play(() => {
    ann = colleague("ann")
    _ = helpers.add(colleague("bo"), "Demo", monday, "09:30-10:00")
    id = helpers.add(ann, "Retro", monday, "14:00-14:30")
    helpers.claim_at(interpreter("ivy"), monday, "14:00")
    wait(35m)
    tab = ann.open_tab("/meetings/{id}")
    tab.type("Start", "10:00")
    expect tab.texts(css(".alert")) == [
      "This meeting would lose its cover, until interpreters claim the whole stretch.",
      too_late,
    ]
    tab.click("Save")
    expect saved(ann, id).plan.timing == helpers.timing(monday, "10:00-10:30")
  })
}

test "a covered gap in a stretch that has begun is still suggested, with no warning" {
  play(() => {
    ann = colleague("ann")
    _ = helpers.add_all(colleague("bo"), monday, "09:30-09:50 10:00-10:30")
    helpers.claim_at(interpreter("ivy"), monday, "09:30")
    wait(35m)
    tab = ann.open_tab("/new-meeting?date=2027-03-01&start=840")
    tab.type("Minutes", "10")
    expect tab.texts(css(".alternatives b")) == ["No extra cost"]
    tab.click("Choose Mon, Mar 1, 9:50–10:00 AM")
    expect tab.texts(css(".alert")) == ["Interpreters are already booked for this time."]
  })
}

test "a time that lengthens what's paid for still shares a fee, since it costs less than alone" {
  play(() => {
    _ = helpers.add(colleague("bo"), "Workshop", tuesday, "10:00-12:00")
    tab = colleague("ann").open_tab("/new-meeting?date=2027-03-02&start=720")
    expect tab.texts(css(".quote .row > *")) == ["$60 extra", "Shares a fee"]
    expect tab.texts(css(".reason")) == [
      "It joins 1 other meeting in one stretch, 10:00 AM–12:30 PM (2 h 30 min), which adds to the time that's paid for.",
    ]

    expect tab.count(css(".alternatives")) == 0
  })
}

test "of two times that cost the same, the one that keeps others' cover is suggested first" {
  play(() => {
    bo = colleague("bo")
    for date in [tuesday, wednesday] { _ = helpers.add(bo, "Demo", date, "10:00-10:30") }
    helpers.claim_at(interpreter("ivy"), tuesday, "10:00")
    tab = colleague("ann").open_tab("/new-meeting?date=2027-03-02&start=630")
    keeps_cover = "Wed, Mar 3, 10:30–11:00 AMShares a fee"
    expect tab.texts(css(".amount")) == ["No extra cost"]
    expect tab.has_text(css(".alert"), "1 other meeting would lose cover")
    expect tab.texts(css(".quote h3")) == ["Times that cost less, or keep the cover"]
    expect tab.texts(css(".alternatives button > span")) == [keeps_cover]

    tab.type("Start", "14:00")
    expect tab.texts(css(".amount")) == ["$120 extra"]
    expect tab.texts(css(".alternatives button > span")) == [
      keeps_cover,
      "Tue, Mar 2, 10:30–11:00 AMShares a fee Interpreters would have to claim it again",
    ]
  })
}
