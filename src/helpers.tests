// What the scenes share. A scene starts on Monday 2027-03-01, just after 09:00.
import calls { Edit, Seen }
import test_tabs { BrowserTab, css }
import time { Date }
import server/scenarios { TestClient }
import ../share/spans { minute, span }
import ../share/timing { Timing }
import ../share/visits { Charge, sharing }
import ./account { signed_in }
import ./agenda { Booked, Offer, Stretch }
import ./day { Format }
import ./meetings { OwnMeeting, Plan }
import ./people { invited }
import ./setup { change_terms, move_to }
import ./bookings { Choice, PayChange }

pub const monday = Date { year: 2027, month: 3, day: 1 }
pub const tuesday = Date { year: 2027, month: 3, day: 2 }
pub const wednesday = Date { year: 2027, month: 3, day: 3 }

// Signs Maya in, and sets up her calendar.
pub fn owner() -> TestClient {
  maya = signed_in("maya")
  move_to(maya, "UTC")
  maya
}

pub fn sharing_owner() -> TestClient {
  maya = owner()
  change_terms(maya, sharing)
  maya
}

pub fn colleague(name: Str) -> TestClient { invited(name, :colleague).0 }
pub fn interpreter(name: Str) -> TestClient { invited(name, :interpreter).0 }

pub fn timing(date: Date, hours: Str) -> Timing { Timing.of(date, span(hours)) }

pub fn plan(title: Str, date: Date, hours: Str) -> Plan {
  Plan { title, timing: timing(date, hours) }
}

// Returns the new meeting's id.
pub fn add(organizer: TestClient, title: Str, date: Date, hours: Str) -> Text {
  organizer.send(Server.meetings.add(plan(title, date, hours)))
}

// Adds a meeting at each of these hours, which have spaces between them, and returns their ids.
pub fn add_all(organizer: TestClient, date: Date, hours: Str) -> List<Text> {
  hours.split(' ').list().map(it => add(organizer, "Sync", date, it))
}

pub fn add_remote(organizer: TestClient, title: Str, date: Date, hours: Str) -> Text {
  organizer.send(Server.meetings.add(Plan { ..plan(title, date, hours), format: :remote }))
}

pub fn saved(organizer: TestClient, id: Str) -> OwnMeeting {
  organizer.send(Server.meetings.one(id)).meeting
}

pub fn reschedule(organizer: TestClient, id: Str, date: Date, hours: Str) {
  seen = saved(organizer, id).plan
  moved = Plan { ..seen, timing: timing(date, hours) }
  _ = organizer.send(Server.meetings.change(id, Edit.of(seen, moved)))
}

pub fn set_format(organizer: TestClient, id: Str, format: Format) {
  seen = saved(organizer, id).plan
  _ = organizer.send(Server.meetings.change(id, Edit.of(seen, Plan { ..seen, format })))
}

pub fn cancel(organizer: TestClient, id: Str) {
  organizer.send(Server.meetings.cancel(Seen.of(saved(organizer, id))))
}

pub fn stretches_of(viewer: TestClient, date: Date) -> List<Stretch> {
  copy viewer.send(Server.agenda.week(date))[date.weekday() - 1].stretches
}

pub fn charge_of(booked: Booked) -> Charge { booked.charge else panic("the viewer isn't given it") }

// The stretch that starts at this time.
pub fn stretch_at(viewer: TestClient, date: Date, start: Str) -> Stretch {
  found = stretches_of(viewer, date).first_where(it => it.offer.span.start == minute(start))
  copy found else panic("no stretch starts then")
}

pub fn offer_at(viewer: TestClient, date: Date, start: Str) -> Offer {
  stretch_at(viewer, date, start).offer
}

// What a stretch's Claim button sends. Someone who has no such button can still try the call.
pub fn choice_of(stretch: Stretch) -> Choice {
  (offer, change) = (copy stretch.offer, stretch.pay_change else 0)
  Choice {
    date: offer.date,
    offers: [offer],
    pay: PayChange { each_alone: [change], together: change },
  }
}

pub fn claim_call(choice: Choice) -> calls.ExportCall<()> {
  Server.bookings.claim_stretches(choice.date, Seen.of(choice.offers), Seen.of(choice.pay))
}

// The call that claims it, as they see it now.
pub fn claiming(claimant: TestClient, date: Date, start: Str) -> calls.ExportCall<()> {
  claim_call(choice_of(stretch_at(claimant, date, start)))
}

pub fn claim_at(claimant: TestClient, date: Date, start: Str) {
  claimant.send(claiming(claimant, date, start))
}

// Whether a block starts that many minutes into what holds it, and is that long.
pub fn is_drawn_at(tab: BrowserTab, selector: Str, offset: Int, minutes: Int) -> Bool {
  style = tab.attribute(css(selector), "style") else ""
  style.contains("--from: {offset};") and style.contains("--for: {minutes};")
}
