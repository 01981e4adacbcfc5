// Plays random changes on the real server and on the plain calendar, while time passes. Each has to
// be accepted by both or by neither, and then everyone has to see what the plain calendar has.
import calls { Edit, Seen }
import time { Date }
import server/scenarios { TestClient, wait }
import ../share/spans { Span }
import ../share/terms { Money, Terms }
import ../share/timing { Timing }
import ./agenda { Offer, Stretch }
import ./bookings
import ./day { Format }
import ./helpers
import ./helpers { change_terms, invited, monday, move_to, signed_in }
import ./main { play }
import ./meetings { Plan }
import ./people
import ./plain_calendar { Calendar, day_length, Entry, Period, Person, Standing }
import ./updates_model

// These are positions in `names`.
const maya = 0
const ann = 1
const names: List<Text> = ["maya", "ann", "ivy", "jo", "kit"]

pub type Pick = Int where 0 <= it <= 11
type Who = Int where 2 <= it <= 4  // They start as interpreters.

pub type FewWeeks = Int where 2 <= it <= 3

pub data When { day: Pick, slot: Pick, length: Pick }

pub type Step =
  | add(by: Pick, when: When, is_remote: Bool)
  | add_weekly(by: Pick, when: When, is_remote: Bool, weeks: FewWeeks)
  | move(by: Pick, meeting: Pick, when: When, is_remote: Bool)
  | switch_format(by: Pick, meeting: Pick)
  | cancel(by: Pick, meeting: Pick)
  | claims(who: Who, stretch: Pick)
  | claims_several(who: Who, stretches: [Pick; 3])
  | both_claim(stretch: Pick)
  | withdraws(who: Who, stretch: Pick)
  | is_released(who: Who, stretch: Pick)
  | new_terms(solo_limit: Pick, sufficient_break: Pick, price: Pick, shares_fees: Bool)
  | time_passes(length: Pick)
  | role_changes(who: Who, is_disabled: Bool)
  | new_zone(Pick)

// `ids` are the accounts of the people in the `model`, apart from Maya's.
pub data Trial {
  clients: List<TestClient>,
  ids: List<Text>,
  model: Calendar,
  hours_behind: Int = 0,
}

pub fn Trial.new() -> Trial {
  standings: List<Standing> = [:owner, :colleague, :interpreter, :interpreter, :interpreter]
  var clients: List<TestClient> = [helpers.owner()], ids: List<Text> = [""]
  for who in ann..names.size {
    (client, id) = invited(names[who], if who == ann { :colleague } else { :interpreter })
    clients.push(client)
    ids.push(id)
  }

  model = Calendar { now: 0, people: standings.map(standing => Person { standing }) }
  var trial = Trial { clients, ids, model }
  trial.wait_until(9 * 60 + 50)
  trial
}

// The steps take far less than a minute, so the model's clock can stand still between waits.
fn Trial.wait_until(edit self, minute: Int) {
  midnight = time.parse("{monday}T00:00:00Z") else panic("that's a time")
  wait(midnight + 1h * @hours_behind + 1m * minute + 1s - Clock.now(), jumps: 1)
  @model.now = minute
}

pub fn date_of(period: Period) -> Date { monday.plus_days(period.day()) else panic("too late") }

pub fn timing_of(period: Period) -> Timing {
  start = period.start % day_length
  Timing.of(date_of(period), Span { start, end: start + period.end - period.start })
}

pub fn period_of(date: Date, span: Span) -> Period {
  midnight = time.days_between(monday, date) * day_length
  Period { start: midnight + span.start, end: midnight + span.end }
}

// Most meetings are close together, today or tomorrow, so that they join and clash.
pub fn Trial.period(self, when: When) -> Period {
  day = @model.today() + [0, 0, 0, 0, 0, 0, 1, 1, 1, 1, 2, 5][when.day]
  start = day * day_length + 10 * 60 + when.slot * 15
  Period { start, end: start + 10 + when.length * 5 }
}

pub fn pick_from<T: Copy + Owned>(items: [T], pick: Pick) -> T? {
  if items.is_empty() { none } else { copy items[pick % items.size] }
}

fn organizer(pick: Pick) -> Int { [maya, ann, maya, ann, maya, 4][pick % 6] }

// A refusal has to be one that a mutation chose, and not a broken rule or a panic.
fn is_accepted(call: fn() fails calls.CallError) -> Bool {
  call() catch calls.CallError(refusal) {
    expect refusal.kind is :invalid | :forbidden | :not_found | :signed_out
    return false
  }

  true
}

// It stays March, but a meeting's later weeks may be in April.
fn Trial.shown_to(self, who: Int) -> List<Stretch> {
  march = @clients[who].send(Server.agenda.month(none))
  if @model.entries.all(it => date_of(it.period).month == 3) { return march }
  march + @clients[who].send(Server.agenda.month(monday.plus_months(1)))
}

fn Trial.offer(self, stretch: Period) -> Seen<Offer> {
  offers = @shown_to(maya).map(it => it.offer)
  Seen.of(offers.first_where(it => period_of(it.date, it.span) == stretch) else panic("not shown"))
}

pub fn format_of(is_remote: Bool) -> Format {
  if is_remote { :remote } else { :on_site }
}

fn Trial.add(edit self, by: Int, period: Period, is_remote: Bool) {
  plan = Plan { title: "Sync", timing: timing_of(period), format: format_of(is_remote) }
  adding = Server.meetings.add(plan)
  var id = ""
  is_added = is_accepted(() => { id = @clients[by].send(adding) })
  expect is_added == (@model.may_organize(by) and @model.has_room(period, ""))
  if is_added { @model.put(Entry { id, organizer: by, period, is_remote }) }
}

fn Trial.add_weekly(edit self, by: Int, first: Period, is_remote: Bool, weeks: FewWeeks) {
  plan = Plan { title: "Sync", timing: timing_of(first), format: format_of(is_remote) }
  is_added = is_accepted(() => { _ = @clients[by].send(Server.meetings.add(plan, weeks)) })
  periods = first.weekly(weeks)
  expect is_added == (@model.may_organize(by) and periods.all(it => @model.has_room(it, "")))
  if not is_added { return }

  for period in periods {
    shown = helpers.stretches_of(@clients[maya], date_of(period)).flat_map(it => it.meetings)
    found = shown.first_where(it => period_of(date_of(period), it.span) == period)
    id = found?.about?.id else panic("not shown")
    @model.put(Entry { id, organizer: by, period, is_remote })
  }
}

fn Trial.move(edit self, by: Int, entry: Entry, period: Period, is_remote: Bool) {
  seen = helpers.saved(@clients[maya], entry.id).plan
  plan = Plan { ..seen, timing: timing_of(period), format: format_of(is_remote) }
  moving = Server.meetings.change(entry.id, Edit.of(seen, plan))
  is_moved = is_accepted(() => { _ = @clients[by].send(moving) })
  moved = Entry { ..entry, period, is_remote }
  has_room = moved == entry or @model.has_room(period, entry.id)
  expect is_moved == (@model.may_change(by, entry) and has_room)
  if is_moved { @model.put(moved) }
}

fn Trial.cancel(edit self, by: Int, entry: Entry) {
  canceling = Server.meetings.cancel(Seen.of(helpers.saved(@clients[maya], entry.id)))
  is_canceled = is_accepted(() => @clients[by].send(canceling))
  expect is_canceled == (@model.may_change(by, entry) and @model.now < entry.period.start)
  if is_canceled { @model.entries.retain(other => other != entry) }
}

fn Trial.claim_for(edit self, who: Who, stretch: Period) {
  viewer = if @model.people[who].standing is :disabled { maya } else { who }
  shown = @shown_to(viewer).first_where(it => period_of(it.offer.date, it.offer.span) == stretch)
  choice = helpers.choice_of(shown else panic("not shown"))
  is_claimed = is_accepted(() => @clients[who].send(helpers.claim_call(choice)))
  expect is_claimed == @model.may_claim(who, stretch)
  if is_claimed { @book(who, [stretch], choice.pay.together) }
}

// The stretches are all on one day, and may be repeated.
fn Trial.claim_several(edit self, who: Who, stretches: [Period]) {
  spans = stretches.map(it => @offer(it).value.span)
  var shown: Money = 0
  is_claimed = is_accepted(() => {
    answer = @clients[who].send(Server.bookings.choose(date_of(stretches[0]), spans))
    :open(choice) = answer else fail calls.invalid("refused")
    shown = choice.pay.together
    @clients[who].send(helpers.claim_call(choice))
  })

  expect is_claimed == stretches.all(it => @model.may_claim(who, it))
  if is_claimed { @book(who, stretches, shown) }
}

// Their pay has to change by what they were shown.
fn Trial.book(edit self, who: Who, stretches: [Period], shown: Money) {
  day = stretches[0].day()
  before = @model.cents_for(who, day)
  for stretch in stretches { @model.book(who, stretch) }
  expect @model.cents_for(who, day) - before == shown.units
  if @model.terms_on(day).shares_fees { expect shown >= 0 }
}

fn Trial.take_off(edit self, by: Int, who: Who, stretch: Period) {
  seen = @offer(stretch)
  call = if by == maya {
    Server.bookings.release(seen, @ids[who])
  } else {
    Server.bookings.withdraw(seen)
  }

  is_off = is_accepted(() => @clients[by].send(call))
  may_ask = @model.people[by].standing is :owner | :interpreter
  expect is_off == (may_ask and @model.may_take_off(who, stretch))
  if is_off { @model.take_off(who, stretch) }
}

// An interpreter is disabled or made a colleague, and anyone else is an interpreter again.
fn Trial.change_role(edit self, who: Who, is_disabled: Bool) {
  (was, id) = (@model.people[who].standing, @ids[who])
  standing: Standing = if was is not :interpreter {
    :interpreter
  } else if is_disabled {
    :disabled
  } else {
    :colleague
  }

  @clients[maya].send(match (was, standing) {
    (_, :disabled) => Server.people.set_disabled(id, true)
    (:disabled, _) => Server.people.set_disabled(id, false)
    (_, :colleague) => Server.people.set_role(id, :colleague)
    else => Server.people.set_role(id, :interpreter)
  })

  if was is :disabled { @clients[who] = signed_in(names[who]) }
  @model.set_standing(who, standing)
}

fn Trial.change_zone(edit self, hours_behind: Int) {
  now = @model.now - 60 * (hours_behind - @hours_behind)
  zone: Text = if hours_behind == 0 { "UTC" } else { "Etc/GMT+{hours_behind}" }
  is_moved = is_accepted(() => move_to(@clients[maya], zone))
  expect is_moved == @model.may_set_clock(now)
  if is_moved { (@model.now, @hours_behind) = (now, hours_behind) }
}

fn Trial.take_step(edit self, step: Step) {
  (entries, stretches) = (copy @model.entries, @model.stretches())
  match step {
    :add(by, when, is_remote) => @add(organizer(by), @period(when), is_remote)
    :add_weekly(by, when, is_remote, weeks) =>
      @add_weekly(organizer(by), @period(when), is_remote, weeks)
    :move(by, pick, when, is_remote) =>
      @move(organizer(by), pick_from(entries, pick) else return, @period(when), is_remote)
    :switch_format(by, pick) => {
      entry = pick_from(entries, pick) else return
      @move(organizer(by), entry, entry.period, not entry.is_remote)
    }
    :cancel(by, pick) => @cancel(organizer(by), pick_from(entries, pick) else return)
    :claims(who, pick) => @claim_for(who, pick_from(stretches, pick) else return)
    :claims_several(who, picks) => {
      day = (pick_from(stretches, picks[0]) else return).day()
      same_day = stretches.filter(it => it.day() == day)
      @claim_several(who, picks.filter_map(pick => pick_from(same_day, pick)))
    }
    :both_claim(pick) => for who in [2, 3] {
      @claim_for(who, pick_from(stretches, pick) else return)
    }
    :withdraws(who, pick) => @take_off(who, who, pick_from(stretches, pick) else return)
    :is_released(who, pick) => @take_off(maya, who, pick_from(stretches, pick) else return)
    :role_changes(who, is_disabled) => @change_role(who, is_disabled)
    :new_zone(pick) => @change_zone(pick % 3)
    :new_terms(limit, pause, price, shares_fees) => {
      terms = Terms {
        hourly_rate: Money.units(3_333 + price * 1_001),
        minimum_period: price % 4 * 40,
        billing_step: 1 + price % 3 * 14,
        solo_limit: 20 + limit * 10,
        sufficient_break: 1 + pause * 3,
        shares_fees,
      }

      change_terms(@clients[maya], terms)
      @model.set_terms(terms)
    }

    // It's a little later, or else ten to ten tomorrow.
    :time_passes(length) => @wait_until(
      if length >= 10 {
        (@model.today() + 1) * day_length + 9 * 60 + 50
      } else {
        @model.now + 5 + length * 5
      }
    )
  }
}

fn is_someone_elses(step: Step) -> Bool {
  match step {
    :add(by, _, _) | :move(by, _, _, _) | :switch_format(by, _) | :cancel(by, _) =>
      organizer(by) != maya
    :add_weekly(by, _, _, _) => organizer(by) != maya
    :claims(_, _) | :claims_several(_, _) | :both_claim(_) | :withdraws(_, _) => true
    else => false
  }
}

fn is_own(step: Step, who: Int) -> Bool {
  match step {
    :add(by, _, _) | :move(by, _, _, _) | :switch_format(by, _) | :cancel(by, _) =>
      organizer(by) == who
    :add_weekly(by, _, _, _) => organizer(by) == who
    :claims(by, _) | :claims_several(by, _) | :withdraws(by, _) => by == who
    :both_claim(_) => who is 2 | 3
    else => who == maya
  }
}

fn Trial.check_news(self, who: Int, before: Calendar, step: Step) {
  person = @model.people[who]
  if person.standing is :disabled { return }
  news = helpers.take_news(@clients[who])
  if not is_own(step, who) and before.people[who].standing is not :disabled {
    updates_model.check(news, who, before, @model)
  }

  // Whoever loses time by someone else's change is told.
  has_lost_time = person.agreed.size < before.people[who].agreed.size
  if has_lost_time and step is not :withdraws(_, _) { expect not news.is_empty() }

  // New terms are told to just those who are booked on a day that they change.
  is_repriced = person.agreed.keys()
    .any(it => @model.terms_on(it / day_length) != before.terms_on(it / day_length))
  expect news.has(:new_terms) == is_repriced

  // Whoever has to work a meeting in another way than they agreed to is told.
  for entry in @model.entries {
    is_altered = before.entries.any(it => it.id == entry.id and it.is_remote != entry.is_remote)
    if is_altered and person.is_booked_in(entry.period) {
      expect news.any(it => it is :booking_altered(_))
    }
  }

  // Whoever counted toward a meeting's cover, and is still booked but doesn't, is asked again if
  // they may claim it.
  for entry in @model.entries {
    stretch = @model.stretch_of(entry.period)
    did_count = before.entries.any(
      it => it.id == entry.id and before.counts(who, before.stretch_of(it.period))
    )

    if did_count and person.spans(stretch) and not @model.counts(who, stretch) {
      words = if @model.may_claim(who, stretch) {
        "needs claiming again"
      } else {
        "no longer counts"
      }

      expect news.any(it => it.headline().contains(words))
    }
  }

  // Nobody is asked to claim a stretch that they've left.
  for item in news {
    if item is :booking_outgrown(was, _) {
      expect not @model.has_left(who, period_of(was.date, was.span))
    }
  }

  // The owner hears by name of anyone who gives up time, and nobody else does.
  for other in 2..names.size {
    has_withdrawn = step is :withdraws(_, _)
      and @model.people[other].agreed.size < before.people[other].agreed.size
    expect news.any(it => it.headline() == "{names[other]} has withdrawn")
      == (has_withdrawn and who == maya)
  }

  // The owner is warned once of each meeting that someone else's change leaves without its cover.
  if who != maya or not is_someone_elses(step) { return }
  for entry in @model.entries {
    had_cover = before.entries.any(it => it.id == entry.id and before.has_cover(it))
    warnings = news.count(
      it => it is :cover_lost(lost) and period_of(lost.date, lost.span).has(entry.period)
    )

    if @model.has_cover(entry) { expect warnings == 0 } else if had_cover { expect warnings == 1 }
  }
}

fn Trial.check_stretches(self) {
  shown = @shown_to(maya)
  expect shown.map(it => period_of(it.offer.date, it.offer.span)) == @model.stretches()
  for i, stretch in @model.stretches() {
    expect shown[i].team_size == @model.team_size(stretch)
    expect shown[i].is_covered == @model.is_covered(stretch)
    expect shown[i].cost.units == @model.cents(stretch)
    expect shown[i].billed_minutes == @model.seats(stretch).map(it => it.1)
    expect shown[i].shares_a_fee == (@model.cents(stretch) < @model.cents_alone(stretch))
  }

  for who in 2..names.size {
    booked = shown.flat_map(stretch => {
      stretch.booked
        .filter(it => it.id == @ids[who])
        .flat_map(it => period_of(stretch.offer.date, it.span).minutes())
    })

    expect booked.sorted() == @model.people[who].agreed.keys().sorted()
    @check_fees(who, shown)
  }
}

fn Trial.check_fees(self, who: Who, shown: [Stretch]) {
  bookings = @model.people[who].bookings()
  for stretch in shown {
    for booked in stretch.booked.filter(it => it.id == @ids[who]) {
      (period, charge) = (period_of(stretch.offer.date, booked.span), helpers.charge_of(booked))
      expect (charge.fee.units, charge.billed_minutes) == @model.added_by(period, bookings)
      expect charge.shares_a_fee == (charge.fee.units < @model.visit_pay(period).0)
    }
  }
}

fn Trial.check_details(self, who: Int) {
  person = @model.people[who]
  if person.standing is :disabled { return }
  readable = @model.entries.filter(entry => {
    @model.may_change(who, entry)
      or (person.standing is :interpreter and person.is_booked_in(entry.period))
  })

  shown = @shown_to(who)
  opened = shown.flat_map(stretch => stretch.meetings).filter_map(it => it.about?.id)
  expect opened == readable.sorted_by(entry => entry.period.start).map(entry => entry.id)

  // A colleague is shown just the interpreters of their own meetings, and nobody's pay.
  for stretch in shown {
    expect stretch.booked.all(it => (it.charge is none) == (person.standing is :colleague))
    expect (stretch.offer.alone is none) == (person.standing is :colleague)
    period = period_of(stretch.offer.date, stretch.offer.span)
    own = readable.map(entry => entry.period).filter(it => period.has(it))
    visible = if person.standing is :colleague { own } else { [period] }
    for other in 2..names.size {
      expect stretch.booked.any(it => it.id == @ids[other])
        == visible.any(it => @model.people[other].is_booked_in(it))
    }
  }
}

pub fn Trial.play(edit self, step: Step) {
  before = copy @model
  @take_step(step)
  @model.give_back()
  @check_stretches()
  for who in 0..names.size {
    @check_details(who)
    @check_news(who, before, step)
  }
}

// There's a covered stretch today, and a longer, remote one with a seat open tomorrow.
pub const opening: List<Step> = [
  :add(0, When { day: 0, slot: 0, length: 4 }, is_remote: false),
  :add(1, When { day: 0, slot: 3, length: 2 }, is_remote: false),
  :add(1, When { day: 6, slot: 2, length: 7 }, is_remote: true),
  :add(0, When { day: 6, slot: 5, length: 3 }, is_remote: true),
  :claims(2, 0),
  :claims(4, 2),
]

// This goes first, since new terms would only start tomorrow once a meeting has begun.
pub const start_sharing =
  Step.new_terms(solo_limit: 4, sufficient_break: 4, price: 3, shares_fees: true)

test "cover is always what the interpreters have agreed to" (steps: [Step; 24], shares_fees: Bool)
    with scenarios {
  set_time_limit(5m)
  play(() => {
    var trial = Trial()
    if shares_fees { trial.play(start_sharing) }
    for step in opening + steps[..] { trial.play(step) }
  })
}

// Random steps seldom move a meeting that has an interpreter.
test "a colleague shortens, lengthens or moves a covered meeting" with scenarios {
  set_time_limit(5m)
  when = When { day: each(0, 6), slot: each(2, 3, 4, 9), length: each(0, 2, 5) }
  last_steps: List<Step> = [:claims(3, 1), :move(1, 1, when, is_remote: true)]
  play(() => {
    var trial = Trial()
    for step in opening + last_steps { trial.play(step) }
  })
}

// Nor do they often cover a remote stretch first. This one has a gap from 10:10 to 10:30 tomorrow.
pub const remote_opening: List<Step> = [
  :new_terms(solo_limit: 4, sufficient_break: 11, price: 3, shares_fees: false),
  :add(1, When { day: 6, slot: 0, length: 0 }, is_remote: true),
  :add(1, When { day: 6, slot: 2, length: 4 }, is_remote: true),
  :add(1, When { day: 6, slot: 9, length: 0 }, is_remote: false),
  :claims(2, 0),
]

test "a covered, remote stretch gets a meeting on site in each way, and is then claimed"
    with scenarios {
  set_time_limit(5m)
  gap = When { day: 6, slot: 1, length: 0 }
  change: Step = each(
    :switch_format(1, 0),
    :move(1, 1, When { day: 6, slot: 2, length: 1 }, is_remote: false),
    :move(1, 1, When { day: 6, slot: 2, length: 5 }, is_remote: false),
    :move(1, 2, gap, is_remote: false),
    :add(1, gap, is_remote: false),
  )

  last_steps: List<Step> = [
    change,
    :claims(each(2, 3), 0),
    :switch_format(1, 0),
    :switch_format(1, 0),
  ]
  play(() => {
    var trial = Trial()
    for step in remote_opening + last_steps { trial.play(step) }
  })
}

// Nor do they often leave partway. Ivy has 10:00 to 10:30 today, and Jo 10:45 to 11:05.
test "an interpreter leaves while booked, and the stretch then changes" with scenarios {
  set_time_limit(5m)
  bridge = Step.add(1, When { day: 0, slot: 2, length: 0 }, is_remote: false)
  leaving: Step = each(:withdraws(2, 0), :is_released(2, 0), :role_changes(2, is_disabled: true))
  last_steps: List<Step> = [
    :claims(3, 1),
    :time_passes(each(1, 4)),
    bridge,
    :claims(2, 0),
    :time_passes(each(0, 3)),
    leaving,
    :cancel(1, 1),
    :add(1, When { day: 0, slot: 3, length: 5 }, is_remote: false),
    :claims(2, 0),
    :withdraws(2, 0),
  ]

  play(() => {
    var trial = Trial()
    for step in opening + last_steps { trial.play(step) }
  })
}

// Here Ivy has both of those, and a meeting from 10:30 joins them.
test "an interpreter with two bookings in a stretch leaves it at any time, in any way"
    with scenarios {
  set_time_limit(5m)
  leaving: List<Step> = each(
    [:withdraws(2, 0)],
    [:is_released(2, 0)],
    [:role_changes(2, is_disabled: true), :role_changes(2, is_disabled: true)],
    [:role_changes(2, is_disabled: false), :role_changes(2, is_disabled: false)],
  )

  // She leaves at 10:00, 10:20, 10:30, 10:40 or 10:45, and tries to come back.
  first_steps: List<Step> = [
    :claims(2, 1),
    :add(1, When { day: 0, slot: 2, length: 0 }, is_remote: false),
    :time_passes(each(0, 4, 6, 8, 9)),
    :time_passes(0),
  ]

  play(() => {
    var trial = Trial()
    for step in opening + first_steps + leaving + [Step.claims(2, 0)] { trial.play(step) }
  })
}

// Nor do they often give someone several bookings in a day. Today has four short stretches, from
// 10:00, 10:45, 11:30 and 12:45.
pub const shared_opening: List<Step> = [
  start_sharing,
  :add(1, When { day: 0, slot: 0, length: 2 }, is_remote: false),
  :add(1, When { day: 0, slot: 3, length: 2 }, is_remote: true),
  :add(1, When { day: 0, slot: 6, length: 2 }, is_remote: false),
  :add(1, When { day: 0, slot: 11, length: 11 }, is_remote: false),
  :claims_several(2, [0, 1, 3]),
]

test "shared fees follow a day's changes" with scenarios {
  set_time_limit(5m)
  change: Step = each(
    :cancel(1, 0),
    :switch_format(1, 1),
    :add(1, When { day: 0, slot: 2, length: 1 }, is_remote: false),
    :is_released(2, 1),
    :claims_several(3, [2, 3, 3]),
  )

  last_steps: List<Step> = [
    change,
    :claims_several(2, [0, 2, 2]),
    :claims(2, 0),
    :time_passes(2),
    :withdraws(2, 0),
  ]

  play(() => {
    var trial = Trial()
    for step in shared_opening + last_steps { trial.play(step) }
  })
}

// Nor do they often fill a later week. Only the next two Tuesdays have a meeting, from 10:00 to
// 10:30. Both are covered, and the second is remote.
pub const weekly_opening: List<Step> = [
  :add_weekly(1, When { day: 6, slot: 0, length: 4 }, is_remote: false, weeks: 3),
  :cancel(1, 0),
  :switch_format(1, 1),
  :claims(2, 0),
  :claims(3, 1),
]

test "a weekly meeting clashes with later weeks, joins them or stands apart" with scenarios {
  set_time_limit(5m)
  when = When { day: 6, slot: each(1, 2, 5), length: 2 }
  last_steps: List<Step> = [
    :add_weekly(1, when, is_remote: each(false, true), weeks: 3),
    :switch_format(1, 3),
    :cancel(1, 2),
  ]

  play(() => {
    var trial = Trial()
    for step in weekly_opening + last_steps { trial.play(step) }
  })
}
