import test_tabs { css, open_tab }
import server/scenarios { TestClient, wait }
import ../share/spans { spans }
import ../share/terms { Money, usual_terms }
import ../share/wall_time { minute_of }
import ./helpers
import ./helpers {
  change_terms, charge_of, invited, monday, move_to, sign_in_by_form, signed_in, tuesday,
}
import ./main { play }

with scenarios

test "a new server has the usual terms, and a sign-out clears every tab" with test_tabs {
  play(() => {
    tab = open_tab("/terms")
    sign_in_by_form(tab, "maya", "a-password")
    expect tab.texts(css(".terms h2"))
      == ["A break is 15 min", "A pair after 1 h", "$60 an hour each", "Sharing is off"]
    open_tab("/account").click("Sign out")
    expect tab.is_visible("Sign in") and not tab.is_visible("Terms")
  })
}

test "the owner sets her terms, and a colleague reads them but has no form" with test_tabs {
  play(() => {
    tab = signed_in("maya").open_tab("/terms")
    tab.type("Hourly rate", "72.50")
    tab.type("Minimum period (min)", "90")
    tab.type("Billing step (min)", "30")
    tab.type("Solo limit (min)", "45")
    tab.type("Sufficient break (min)", "0")
    tab.click("Save terms")
    expect tab.is_visible("Enter from 1 to 240 minutes.")
    tab.type("Sufficient break (min)", "20")
    expect not tab.is_checked("Let nearby stretches share one minimum fee")
    tab.click("Let nearby stretches share one minimum fee")
    tab.click("Save terms")
    tab.type("Currency", "GBP")
    tab.click("Save calendar")

    (ann, _) = invited("ann", :colleague)
    reading = ann.open_tab("/terms")
    expect reading.texts(css(".terms h2"))
      == ["A break is 20 min", "A pair after 45 min", "£72.50 an hour each", "Sharing is on"]
    expect reading.has_text(
      css(".terms"),
      "Each visit is charged for at least 1 h 30 min, and then in steps of 30 min.",
    )
    expect not reading.is_visible("Save terms")
    expect ann.send(Server.setup.set_terms(Edit.of(usual_terms, usual_terms))) fails e
      and e.kind is :forbidden
  })
}

test "sharing stays on when she changes another term, until she turns it off" with test_tabs {
  play(() => {
    maya = helpers.sharing_owner()
    tab = maya.open_tab("/terms")
    tab.type("Hourly rate", "70")
    tab.click("Save terms")
    expect tab.is_visible("Sharing is on") and tab.is_visible("$70 an hour each")
    tab.click("Let nearby stretches share one minimum fee")
    tab.click("Save terms")
    expect maya.send(Server.setup.current()).terms == Terms { ..usual_terms, hourly_rate: 70 }
  })
}

test "the calendar goes by the owner's time zone, which has to be a real one" {
  play(() => {
    maya = signed_in("maya")
    expect move_to(maya, "Mars/Olympus") fails e and e.message.contains("time zone")
    move_to(maya, "Pacific/Honolulu")
    now = maya.send(Server.setup.current()).now
    expect "{now.date}" == "2027-02-28" and now.minute == 23 * 60
  })
}

test "terms aren't lost if the owner then moves to a zone where it's still yesterday" {
  play(() => {
    maya = signed_in("maya")
    change_terms(maya, Terms { ..usual_terms, hourly_rate: 70 })
    move_to(maya, "Pacific/Honolulu")
    expect maya.send(Server.setup.current()).terms.hourly_rate == 70
    change_terms(maya, Terms { ..usual_terms, hourly_rate: 80 })
    wait(2h)
    expect maya.send(Server.setup.current()).terms.hourly_rate == 80
  })
}

// For an hour each day, three dates are in use at once.
test "a day's bookings are fitted to its terms, even after a move across two dates" {
  play(() => {
    (maya, ivy) = (helpers.owner(), helpers.interpreter("ivy"))
    both: List<Text> = ["14:00-14:20", "14:40-15:00"]
    for hours in both { _ = helpers.add(maya, "Sync", tuesday, hours) }
    change_terms(maya, Terms { ..usual_terms, sufficient_break: 30 })
    helpers.claim_at(ivy, tuesday, "14:00")
    wait(65m)
    move_to(maya, "Pacific/Kiritimati")
    change_terms(maya, usual_terms)
    move_to(maya, "Pacific/Pago_Pago")
    if each(false, true) { change_terms(maya, usual_terms) }

    // The day between has her latest terms too.
    for hours in both { _ = helpers.add(maya, "Sync", monday, hours) }
    expect helpers.stretches_of(maya, monday).size == 2

    booked = helpers.stretches_of(maya, tuesday).flat_map(stretch => stretch.booked)
    expect booked.map(it => it.span) == spans("14:00-14:20 14:40-15:00")
    expect ivy.send(Server.updates.list()).any(update => update.news is :booking_shortened(_, _))
  })
}

test "a new zone is refused while it would reopen a finished meeting, or skip one that's ahead" {
  play(() => {
    (maya, ann) = (helpers.owner(), helpers.colleague("ann"))
    (hours, zone) = each(("10:00-11:00", "America/New_York"), ("14:00-15:00", "Asia/Tokyo"))
    _ = helpers.add(ann, "Retro", monday, hours)
    helpers.claim_at(helpers.interpreter("ivy"), monday, hours[..5])
    wait(3h)
    was = helpers.stretches_of(maya, monday)
    expect move_to(maya, zone) fails e and e.message.contains("between the two clocks")
    expect helpers.stretches_of(maya, monday) == was

    wait(5h)
    move_to(maya, zone)
    expect helpers.stretches_of(maya, monday).map(it => it.progress) == [:over]
  })
}

test "yesterday's work keeps its fee if the owner moves to a zone where it's still that day" {
  play(() => {
    (maya, ivy) = (helpers.owner(), helpers.interpreter("ivy"))
    _ = helpers.add(maya, "Retro", monday, "10:00-11:00")
    helpers.claim_at(ivy, monday, "10:00")
    wait(16h)
    change_terms(maya, Terms { ..usual_terms, hourly_rate: 10 })
    move_to(maya, "America/New_York")
    expect helpers.stretches_of(ivy, monday)[0].booked.map(it => charge_of(it).fee) == [120]

    wait(4h)
    expect maya.send(Server.setup.current()).terms.hourly_rate == 10
  })
}

// When Tuesday's first stretch really begins, and its fee as the page writes it.
fn deal_shown_to(viewer: TestClient) -> (Moment, Text) {
  (profile, offer) =
    (viewer.send(Server.setup.current()).profile, helpers.stretches_of(viewer, tuesday)[0].offer)
  zone = tzdata.load(profile.zone else "UTC") else panic("it was saved")
  in_utc = time.parse("{offer.date}T00:00:00Z") else panic("that's a time")
  ahead = 1m * (minute_of(zone.to_local(in_utc + 12h).time) - 12 * 60)
  (
    in_utc + 1m * offer.span.start - ahead,
    "{offer.alone?.fee else never} {profile.currency.code()}",
  )
}

test "whatever the owner sets, nobody claims or keeps a time or a fee that they don't know of" {
  play(() => {
    (maya, ann) = (signed_in("maya"), helpers.colleague("ann"))
    (ivy, jo) = (helpers.interpreter("ivy"), helpers.interpreter("jo"))
    _ = helpers.add(ann, "Planning", tuesday, "10:00-12:00")
    helpers.claim_at(ivy, tuesday, "10:00")
    claiming = helpers.claiming(jo, tuesday, "10:00")
    was = deal_shown_to(ivy)

    // Every field is listed, so that one that's added later has to be tried too.
    profile = Profile {
      name: "Maya",
      zone: each("UTC", "Europe/Oslo", "America/New_York"),
      currency: each(Currency.usd, :inr),
    }

    seen = maya.send(Server.setup.current()).profile
    _ = maya.send(Server.setup.set_profile(Edit.of(seen, profile)))
    change_terms(maya, Terms { ..usual_terms, hourly_rate: each(usual_terms.hourly_rate, 70) })

    deal = deal_shown_to(ivy)
    expect (ivy.send(Server.updates.unread_count()) > 0) == (deal != was)
    expect (ann.send(Server.updates.unread_count()) > 0) == (deal.0 != was.0)
    expect (jo.post_call(claiming).status() == 200) == (deal == was)
  })
}

test "the form says why a zone is refused, and keeps the old one" with test_tabs {
  play(() => {
    maya = helpers.owner()
    _ = helpers.add(maya, "Retro", monday, "10:00-11:00")
    tab = maya.open_tab("/terms")
    tab.type("Time zone", "Tokyo")
    tab.click("Asia/Tokyo")
    tab.click("Save calendar")
    expect tab.has_text(css("main"), "A meeting falls between the two clocks.")
    expect maya.send(Server.setup.current()).profile.zone == "UTC"
  })
}

const dearer = Terms { ..usual_terms, hourly_rate: 90, solo_limit: 45 }

// Whether that day's stretch is covered, and what it costs.
fn outcome_on(maya: TestClient, date: Date) -> (Bool, Money) {
  stretch = copy helpers.stretches_of(maya, date)[0]
  (stretch.is_covered, stretch.cost)
}

test "new terms start tomorrow once a meeting has begun, and only those affected are told" {
  play(() => {
    (maya, ivy, jo) = (helpers.owner(), helpers.interpreter("ivy"), helpers.interpreter("jo"))
    for (date, interpreter) in [(monday, copy ivy), (tuesday, copy jo)] {
      _ = helpers.add(maya, "Retro", date, "09:30-10:30")
      helpers.claim_at(interpreter, date, "09:30")
    }

    (delay, has_begun) = each((29m, false), (30m, true), (95m, true))
    wait(delay)
    change_terms(maya, dearer)
    expect outcome_on(maya, monday) == if has_begun { (true, 120) } else { (false, 360) }
    expect outcome_on(maya, tuesday) == (false, 360)
    expect ivy.send(Server.updates.unread_count()) == if has_begun { 0 } else { 1 }
    expect jo.send(Server.updates.list()).map(update => update.news) == [:new_terms]
  })
}

test "the Terms screen says when new terms start, and shows everyone those that are waiting"
    with test_tabs {
  set_time_limit(5m)
  play(() => {
    maya = helpers.owner()
    _ = helpers.add(maya, "Retro", monday, "09:30-10:30")
    tab = maya.open_tab("/terms")
    expect tab.has_text(css("section.wide"), "New terms start today")
    wait(35m)
    expect tab.has_text(css("section.wide"), "New terms start tomorrow")
    tab.type("Hourly rate", "80")
    tab.type("Solo limit (min)", "45")
    tab.click("Save terms")
    expect tab.is_visible("The new terms apply from tomorrow.")

    tab.reload()
    expect tab.value("Solo limit (min)") == "45"
    tab.type("Hourly rate", "90")
    tab.click("Save terms")
    reading = helpers.interpreter("ivy").open_tab("/terms")
    expect reading.texts(css("main h2")) == [
      "From Tue, Mar 2",
      "A break is 15 min",
      "A pair after 45 min",
      "$90 an hour each",
      "Sharing is off",
      "Until then",
      "A break is 15 min",
      "A pair after 1 h",
      "$60 an hour each",
      "Sharing is off",
    ]

    tab.close()
    reading.close()
    wait(15h)
    expect maya.open_tab("/terms").texts(css(".terms h2"))
      == ["A break is 15 min", "A pair after 45 min", "$90 an hour each", "Sharing is off"]
    expect maya.send(Server.setup.current()).waiting is none
  })
}

test "waiting terms outlast a save of her profile, and saving today's again takes them back" {
  play(() => {
    (maya, jo) = (helpers.owner(), helpers.interpreter("jo"))
    for date in [monday, tuesday] { _ = helpers.add(maya, "Retro", date, "09:30-10:30") }
    helpers.claim_at(jo, tuesday, "09:30")
    wait(3h)
    change_terms(maya, dearer)
    move_to(maya, each("UTC", "Europe/Oslo"))
    expect maya.send(Server.setup.current()).waiting == Waiting { terms: dearer, first: tuesday }

    change_terms(maya, usual_terms)
    expect maya.send(Server.setup.current()).waiting is none
    expect outcome_on(maya, tuesday) == (true, 120)
    expect jo.send(Server.updates.list()).count(update => update.news is :new_terms) == 2
  })
}
