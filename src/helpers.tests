// All that the scenes share. A scene starts on Monday 2027-03-01, just after 09:00.
//
// `Server.FILE.NAME(…)` makes the call that the page would. A client's `send` sends it and returns
// the result, or fails as it would on the page. `post_call` returns the whole reply.
import calls { Edit, Seen }
import messages
import test_tabs { BrowserTab, css }
import time { Date }
import server/scenarios {
  anonymous, as_user, becomes_true, Checkpoint, checkpoint, last_as_reply, Reply, TestClient,
}
import ../share/news { News }
import ../share/spans { minute, span }
import ../share/terms { Money, Terms }
import ../share/timing { Timing }
import ../share/visits { Charge, sharing }
import ./account
import ./agenda { Booked, Offer, Stretch }
import ./bookings { Choice, PayChange }
import ./day { Format }
import ./meetings { OwnMeeting, Plan }
import ./people { GivenRole }
import ./reset
import ./setup { Profile }
import ./updates

// Dates and hours

pub const monday = Date { year: 2027, month: 3, day: 1 }
pub const tuesday = Date { year: 2027, month: 3, day: 2 }
pub const wednesday = Date { year: 2027, month: 3, day: 3 }
pub const thursday = Date { year: 2027, month: 3, day: 4 }

pub fn march(day: Int) -> Date { Date.of(2027, 3, day) else panic("March has no such day") }

pub const half_hours = "10:00-10:30 10:45-11:15 11:30-12:00"
pub const two_pairs = "09:00-10:30 10:45-11:00 11:15-12:30"

// Accounts

pub fn joined(name: Str) -> TestClient {
  since = checkpoint()
  _ = post_join(name, none)
  as_user(name).with_login(post_join(name, mailed_code(name, since)))
}

pub fn post_join(name: Str, code: Text?) -> Reply {
  anonymous().post_call(Server.account.join(name, "{name}@example.com", "a-password", code))
}

// Returns the code in the newest mail to them, which starts with that or with a link that ends in
// it.
pub fn mailed_code(name: Str, since: Checkpoint) -> Text {
  to_them: Text = "MAIL {name.lower_ascii()}@example.com"
  expect becomes_true(20s, () => not since.outgoing_calls(to_them).is_empty())
  line = copy last_as_reply(since.outgoing_calls(to_them)).body.lines()[0]
  Text(line.cut('#').1 else line)
}

// The settings in main.tests add the owner, who is `signed_in("maya")`.
pub fn signed_in(name: Str) -> TestClient {
  signing_in = Server.account.sign_in("{name}@example.com", "a-password")
  as_user(name).with_login(anonymous().post_call(signing_in))
}

pub fn join_by_form(tab: BrowserTab, name: Str) {
  tab.click("Create an account")
  tab.type("Email", "{name}@example.com")
  tab.type("Name", name)
  tab.type("Password", "a-password")
  since = checkpoint()
  tab.click("Join")
  tab.type("Code", mailed_code(name, since))
  tab.click("Join")
}

pub fn sign_in_by_form(tab: BrowserTab, name: Str, password: Str) {
  tab.type("Email", "{name}@example.com")
  tab.type("Password", password)
  tab.click("Sign in")
}

// Returns someone whom the owner has invited, and their account's id.
pub fn invited(name: Str, role: GivenRole) -> (TestClient, Text) {
  (maya, since) = (signed_in("maya"), checkpoint())
  email = "{name.lower_ascii()}@example.com"
  maya.send(Server.people.invite(name, email, role))
  anonymous().send(Server.reset.set_password(mailed_code(name, since), "a-password"))
  (signed_in(name), id_of(maya, email))
}

fn id_of(owner: TestClient, email: Str) -> Text {
  everyone = owner.send(Server.people.list())
  copy (everyone.first_where(it => it.email == email) else panic("not listed")).id
}

pub fn colleague(name: Str) -> TestClient { invited(name, :colleague).0 }
pub fn interpreter(name: Str) -> TestClient { invited(name, :interpreter).0 }

// The owner and her terms

// Signs Maya in, and sets up her calendar.
pub fn owner() -> TestClient {
  maya = signed_in("maya")
  move_to(maya, "UTC")
  maya
}

pub fn sharing_owner() -> TestClient {
  maya = owner()
  change_terms(maya, sharing)
  maya
}

pub fn change_terms(maya: TestClient, terms: Terms) {
  shown = maya.send(Server.setup.current())
  seen = shown.waiting?.terms else shown.terms
  _ = maya.send(Server.setup.set_terms(Edit.of(seen, terms)))
}

pub fn move_to(maya: TestClient, zone: Str) {
  seen = maya.send(Server.setup.current()).profile
  _ = maya.send(Server.setup.set_profile(Edit.of(seen, Profile { ..seen, name: "Maya", zone })))
}

// Meetings

pub fn timing(date: Date, hours: Str) -> Timing { Timing.of(date, span(hours)) }

pub fn plan(title: Str, date: Date, hours: Str) -> Plan {
  Plan { title, timing: timing(date, hours) }
}

pub fn retro() -> Plan { plan("Retro", tuesday, "10:00-10:30") }

// Returns the new meeting's id.
pub fn add(organizer: TestClient, title: Str, date: Date, hours: Str) -> Text {
  organizer.send(Server.meetings.add(plan(title, date, hours)))
}

// Adds a meeting at each of these hours, which have spaces between them, and returns their ids.
pub fn add_all(organizer: TestClient, date: Date, hours: Str) -> List<Text> {
  hours.split(' ').list().map(it => add(organizer, "Sync", date, it))
}

pub fn add_remote(organizer: TestClient, title: Str, date: Date, hours: Str) -> Text {
  organizer.send(Server.meetings.add(Plan { ..plan(title, date, hours), format: :remote }))
}

pub fn saved(organizer: TestClient, id: Str) -> OwnMeeting {
  organizer.send(Server.meetings.one(id)).meeting
}

pub fn reschedule(organizer: TestClient, id: Str, date: Date, hours: Str) {
  seen = saved(organizer, id).plan
  moved = Plan { ..seen, timing: timing(date, hours) }
  _ = organizer.send(Server.meetings.change(id, Edit.of(seen, moved)))
}

pub fn set_format(organizer: TestClient, id: Str, format: Format) {
  seen = saved(organizer, id).plan
  _ = organizer.send(Server.meetings.change(id, Edit.of(seen, Plan { ..seen, format })))
}

pub fn cancel(organizer: TestClient, id: Str) {
  organizer.send(Server.meetings.cancel(Seen.of(saved(organizer, id))))
}

// The meetings to come that they may read, in order.
pub fn ids_of(organizer: TestClient) -> List<Text> {
  shown = organizer.send(Server.agenda.upcoming()).flat_map(stretch => stretch.meetings)
  shown.filter_map(meeting => meeting.about?.id)
}

pub fn plans_of(organizer: TestClient) -> List<Plan> {
  ids_of(organizer).map(id => saved(organizer, id).plan)
}

// What someone sees

pub fn stretches_of(viewer: TestClient, date: Date) -> List<Stretch> {
  copy viewer.send(Server.agenda.week(date))[date.weekday() - 1].stretches
}

pub fn charge_of(booked: Booked) -> Charge { booked.charge else panic("the viewer isn't given it") }

// The stretch that starts at this time.
pub fn stretch_at(viewer: TestClient, date: Date, start: Str) -> Stretch {
  found = stretches_of(viewer, date).first_where(it => it.offer.span.start == minute(start))
  copy found else panic("no stretch starts then")
}

pub fn offer_at(viewer: TestClient, date: Date, start: Str) -> Offer {
  stretch_at(viewer, date, start).offer
}

// Whether each of Tuesday's stretches is covered.
pub fn covered(viewer: TestClient) -> List<Bool> {
  stretches_of(viewer, tuesday).map(stretch => stretch.is_covered)
}

pub fn fees(earner: TestClient, date: Date = tuesday) -> List<Money> {
  booked = stretches_of(earner, date).flat_map(stretch => stretch.booked)
  booked.filter(it => it.is_mine).map(it => charge_of(it).fee)
}

pub fn cost_of_march(viewer: TestClient) -> Money {
  viewer.send(Server.agenda.month(monday)).sum(stretch => stretch.cost)
}

// Whether a block starts that many minutes into what holds it, and is that long.
pub fn is_drawn_at(tab: BrowserTab, selector: Str, offset: Int, minutes: Int) -> Bool {
  style = tab.attribute(css(selector), "style") else ""
  style.contains("--from: {offset};") and style.contains("--for: {minutes};")
}

// Claiming and leaving

// What a stretch's Claim button sends. Someone who has no such button can still try the call.
pub fn choice_of(stretch: Stretch) -> Choice {
  (offer, change) = (copy stretch.offer, stretch.pay_change else 0)
  Choice {
    date: offer.date,
    offers: [offer],
    pay: PayChange { each_alone: [change], together: change },
  }
}

pub fn claim_call(choice: Choice) -> calls.ExportCall<()> {
  Server.bookings.claim_stretches(choice.date, Seen.of(choice.offers), Seen.of(choice.pay))
}

// The call that claims it, as they see it now.
pub fn claiming(claimant: TestClient, date: Date, start: Str) -> calls.ExportCall<()> {
  claim_call(choice_of(stretch_at(claimant, date, start)))
}

pub fn claim_at(claimant: TestClient, date: Date, start: Str) {
  claimant.send(claiming(claimant, date, start))
}

// The call that gives it up, as they see it now.
pub fn withdrawing(leaver: TestClient, date: Date, start: Str) -> calls.ExportCall<()> {
  Server.bookings.withdraw(Seen.of(offer_at(leaver, date, start)))
}

pub fn withdraw_at(leaver: TestClient, date: Date, start: Str) {
  leaver.send(withdrawing(leaver, date, start))
}

// The call that takes the interpreter with this id off it, as Maya sees it now.
pub fn releasing(maya: TestClient, id: Str, date: Date, start: Str) -> calls.ExportCall<()> {
  Server.bookings.release(Seen.of(offer_at(maya, date, start)), id)
}

pub fn release_at(maya: TestClient, id: Str, date: Date, start: Str) {
  maya.send(releasing(maya, id, date, start))
}

// Updates

// Returns what's unread, oldest first, and marks it as read.
pub fn take_news(person: TestClient) -> List<News> {
  unread = person.send(Server.updates.list()).filter(update => not update.is_read).reversed()
  if not unread.is_empty() {
    person.send(Server.updates.mark_read(unread.map(update => update.id)))
  }

  unread.map(update => update.news)
}

// The same, in the words that they see.
pub fn read_news(person: TestClient) -> List<Text> {
  news = take_news(person)
  with Intl = messages.English {} { news.map(it => "{it.headline()}: {it.detail()}") }
}

pub fn read_headlines(person: TestClient) -> List<Text> {
  take_news(person).map(news => news.headline())
}
