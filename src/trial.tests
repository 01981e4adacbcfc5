// Plays changes on the real server and on the plain calendar, while time passes. Each has to be
// accepted by both or by neither. After each, screens_model.tests checks what everyone sees, and
// updates_model.tests what they're told.
import calls { Edit, Seen }
import time { Date }
import server/scenarios { TestClient, wait }
import ../share/spans { Span }
import ../share/terms { Money, Terms }
import ../share/timing { Timing }
import ./agenda { Offer, Stretch }
import ./bookings
import ./day { Format }
import ./helpers
import ./helpers { change_terms, invited, monday, move_to, signed_in }
import ./meetings { Plan }
import ./people
import ./plain_calendar { Calendar, day_length, Entry, Period, Person, Standing }
import ./screens_model
import ./updates_model

// Each person is a position in `names`, and in the plain calendar's `people`.
pub const maya = 0
pub const ann = 1
pub const ivy = 2
pub const jo = 3
pub const kit = 4
pub const names: List<Text> = ["maya", "ann", "ivy", "jo", "kit"]

pub type Who = Int where ivy <= it <= kit  // They start as interpreters.

// A random number that chooses an organizer, a day, a time, a meeting or a stretch.
pub type Pick = Int where 0 <= it <= 11

// A scene can give `maya` or `ann` as the pick. Kit is refused until made a colleague.
fn organizer(pick: Pick) -> Int { [maya, ann, maya, ann, maya, kit][pick % 6] }

// Most picks are today or tomorrow, so that meetings join and clash.
const days_ahead = [0, 0, 0, 0, 0, 0, 1, 1, 1, 1, 2, 5]
pub const today: Pick = 0
pub const tomorrow: Pick = 6

pub type FewWeeks = Int where 2 <= it <= 3

// It starts `slot` quarter hours after 10:00, and lasts ten minutes and five for each of `length`.
pub data When { day: Pick, slot: Pick, length: Pick }

pub type Step =
  | add(by: Pick, when: When, is_remote: Bool)
  | add_weekly(by: Pick, when: When, is_remote: Bool, weeks: FewWeeks)
  | move(by: Pick, meeting: Pick, when: When, is_remote: Bool)
  | switch_format(by: Pick, meeting: Pick)
  | cancel(by: Pick, meeting: Pick)
  | claims(who: Who, stretch: Pick)
  | claims_several(who: Who, stretches: [Pick; 3])
  | both_claim(stretch: Pick)
  | withdraws(who: Who, stretch: Pick)
  | is_released(who: Who, stretch: Pick)
  | new_terms(solo_limit: Pick, sufficient_break: Pick, price: Pick, shares_fees: Bool)
  | time_passes(length: Pick)
  | role_changes(who: Who, is_disabled: Bool)
  | new_zone(Pick)

pub fn Step.is_taken_by(self, who: Int) -> Bool {
  match self {
    :add(by, _, _) | :move(by, _, _, _) | :switch_format(by, _) | :cancel(by, _) =>
      organizer(by) == who
    :add_weekly(by, _, _, _) => organizer(by) == who
    :claims(by, _) | :claims_several(by, _) | :withdraws(by, _) => by == who
    :both_claim(_) => who == ivy or who == jo
    else => who == maya
  }
}

// `ids` are the accounts of the people in the `model`, apart from Maya's.
pub data Trial {
  clients: List<TestClient>,
  ids: List<Text>,
  model: Calendar,
  hours_behind: Int = 0,
}

pub fn Trial.new() -> Trial {
  standings: List<Standing> = [:owner, :colleague, :interpreter, :interpreter, :interpreter]
  var clients: List<TestClient> = [helpers.owner()], ids: List<Text> = [""]
  for who in ann..names.size {
    (client, id) = invited(names[who], if who == ann { :colleague } else { :interpreter })
    clients.push(client)
    ids.push(id)
  }

  model = Calendar { now: 0, people: standings.map(standing => Person { standing }) }
  var trial = Trial { clients, ids, model }
  trial.wait_until(9 * 60 + 50)
  trial
}

// The steps take far less than a minute, so the model's clock can stand still between waits.
fn Trial.wait_until(edit self, minute: Int) {
  midnight = time.parse("{monday}T00:00:00Z") else panic("that's a time")
  wait(midnight + 1h * @hours_behind + 1m * minute + 1s - Clock.now(), jumps: 1)
  @model.now = minute
}

pub fn date_of(period: Period) -> Date { monday.plus_days(period.day()) else panic("too late") }

pub fn timing_of(period: Period) -> Timing {
  start = period.start % day_length
  Timing.of(date_of(period), Span { start, end: start + period.end - period.start })
}

pub fn period_of(date: Date, span: Span) -> Period {
  midnight = time.days_between(monday, date) * day_length
  Period { start: midnight + span.start, end: midnight + span.end }
}

pub fn Trial.period(self, when: When) -> Period {
  day = @model.today() + days_ahead[when.day]
  start = day * day_length + 10 * 60 + when.slot * 15
  Period { start, end: start + 10 + when.length * 5 }
}

pub fn pick_from<T: Copy + Owned>(items: [T], pick: Pick) -> T? {
  if items.is_empty() { none } else { copy items[pick % items.size] }
}

// A refusal has to be one that a mutation chose, and not a broken rule or a panic.
fn is_accepted(call: fn() fails calls.CallError) -> Bool {
  call() catch calls.CallError(refusal) {
    expect refusal.kind is :invalid | :forbidden | :not_found | :signed_out
    return false
  }

  true
}

// It stays March, but a meeting's later weeks may be in April.
pub fn Trial.shown_to(self, who: Int) -> List<Stretch> {
  march = @clients[who].send(Server.agenda.month(none))
  if @model.entries.all(it => date_of(it.period).month == 3) { return march }
  march + @clients[who].send(Server.agenda.month(monday.plus_months(1)))
}

fn Trial.offer(self, stretch: Period) -> Seen<Offer> {
  offers = @shown_to(maya).map(it => it.offer)
  Seen.of(offers.first_where(it => period_of(it.date, it.span) == stretch) else panic("not shown"))
}

pub fn format_of(is_remote: Bool) -> Format {
  if is_remote { :remote } else { :on_site }
}

fn Trial.add(edit self, by: Int, period: Period, is_remote: Bool) {
  plan = Plan { title: "Sync", timing: timing_of(period), format: format_of(is_remote) }
  adding = Server.meetings.add(plan)
  var id = ""
  is_added = is_accepted(() => { id = @clients[by].send(adding) })
  expect is_added == (@model.may_organize(by) and @model.has_room(period, ""))
  if is_added { @model.put(Entry { id, organizer: by, period, is_remote }) }
}

fn Trial.add_weekly(edit self, by: Int, first: Period, is_remote: Bool, weeks: FewWeeks) {
  plan = Plan { title: "Sync", timing: timing_of(first), format: format_of(is_remote) }
  is_added = is_accepted(() => { _ = @clients[by].send(Server.meetings.add(plan, weeks)) })
  periods = first.weekly(weeks)
  expect is_added == (@model.may_organize(by) and periods.all(it => @model.has_room(it, "")))
  if not is_added { return }

  for period in periods {
    shown = helpers.stretches_of(@clients[maya], date_of(period)).flat_map(it => it.meetings)
    found = shown.first_where(it => period_of(date_of(period), it.span) == period)
    id = found?.about?.id else panic("not shown")
    @model.put(Entry { id, organizer: by, period, is_remote })
  }
}

fn Trial.move(edit self, by: Int, entry: Entry, period: Period, is_remote: Bool) {
  seen = helpers.saved(@clients[maya], entry.id).plan
  plan = Plan { ..seen, timing: timing_of(period), format: format_of(is_remote) }
  moving = Server.meetings.change(entry.id, Edit.of(seen, plan))
  is_moved = is_accepted(() => { _ = @clients[by].send(moving) })
  moved = Entry { ..entry, period, is_remote }
  has_room = moved == entry or @model.has_room(period, entry.id)
  expect is_moved == (@model.may_change(by, entry) and has_room)
  if is_moved { @model.put(moved) }
}

fn Trial.cancel(edit self, by: Int, entry: Entry) {
  canceling = Server.meetings.cancel(Seen.of(helpers.saved(@clients[maya], entry.id)))
  is_canceled = is_accepted(() => @clients[by].send(canceling))
  expect is_canceled == (@model.may_change(by, entry) and @model.now < entry.period.start)
  if is_canceled { @model.entries.retain(other => other != entry) }
}

fn Trial.claim_for(edit self, who: Who, stretch: Period) {
  viewer = if @model.people[who].standing is :disabled { maya } else { who }
  shown = @shown_to(viewer).first_where(it => period_of(it.offer.date, it.offer.span) == stretch)
  choice = helpers.choice_of(shown else panic("not shown"))
  is_claimed = is_accepted(() => @clients[who].send(helpers.claim_call(choice)))
  expect is_claimed == @model.may_claim(who, stretch)
  if is_claimed { @book(who, [stretch], choice.pay.together) }
}

// The stretches are all on one day, and may be repeated.
fn Trial.claim_several(edit self, who: Who, stretches: [Period]) {
  spans = stretches.map(it => @offer(it).value.span)
  var shown: Money = 0
  is_claimed = is_accepted(() => {
    answer = @clients[who].send(Server.bookings.choose(date_of(stretches[0]), spans))
    :open(choice) = answer else fail calls.invalid("refused")
    shown = choice.pay.together
    @clients[who].send(helpers.claim_call(choice))
  })

  expect is_claimed == stretches.all(it => @model.may_claim(who, it))
  if is_claimed { @book(who, stretches, shown) }
}

// Their pay has to change by what they were shown.
fn Trial.book(edit self, who: Who, stretches: [Period], shown: Money) {
  day = stretches[0].day()
  before = @model.cents_for(who, day)
  for stretch in stretches { @model.book(who, stretch) }
  expect @model.cents_for(who, day) - before == shown.units
  if @model.terms_on(day).shares_fees { expect shown >= 0 }
}

fn Trial.take_off(edit self, by: Int, who: Who, stretch: Period) {
  seen = @offer(stretch)
  call = if by == maya {
    Server.bookings.release(seen, @ids[who])
  } else {
    Server.bookings.withdraw(seen)
  }

  is_off = is_accepted(() => @clients[by].send(call))
  may_ask = @model.people[by].standing is :owner | :interpreter
  expect is_off == (may_ask and @model.may_take_off(who, stretch))
  if is_off { @model.take_off(who, stretch) }
}

// An interpreter is disabled or made a colleague, and anyone else is an interpreter again.
fn Trial.change_role(edit self, who: Who, is_disabled: Bool) {
  (was, id) = (@model.people[who].standing, @ids[who])
  standing: Standing = if was is not :interpreter {
    :interpreter
  } else if is_disabled {
    :disabled
  } else {
    :colleague
  }

  @clients[maya].send(match (was, standing) {
    (_, :disabled) => Server.people.set_disabled(id, true)
    (:disabled, _) => Server.people.set_disabled(id, false)
    (_, :colleague) => Server.people.set_role(id, :colleague)
    else => Server.people.set_role(id, :interpreter)
  })

  if was is :disabled { @clients[who] = signed_in(names[who]) }
  @model.set_standing(who, standing)
}

fn Trial.change_zone(edit self, hours_behind: Int) {
  now = @model.now - 60 * (hours_behind - @hours_behind)
  zone: Text = if hours_behind == 0 { "UTC" } else { "Etc/GMT+{hours_behind}" }
  is_moved = is_accepted(() => move_to(@clients[maya], zone))
  expect is_moved == @model.may_set_clock(now)
  if is_moved { (@model.now, @hours_behind) = (now, hours_behind) }
}

fn Trial.take_step(edit self, step: Step) {
  (entries, stretches) = (copy @model.entries, @model.stretches())
  match step {
    :add(by, when, is_remote) => @add(organizer(by), @period(when), is_remote)
    :add_weekly(by, when, is_remote, weeks) =>
      @add_weekly(organizer(by), @period(when), is_remote, weeks)
    :move(by, pick, when, is_remote) =>
      @move(organizer(by), pick_from(entries, pick) else return, @period(when), is_remote)
    :switch_format(by, pick) => {
      entry = pick_from(entries, pick) else return
      @move(organizer(by), entry, entry.period, not entry.is_remote)
    }
    :cancel(by, pick) => @cancel(organizer(by), pick_from(entries, pick) else return)
    :claims(who, pick) => @claim_for(who, pick_from(stretches, pick) else return)
    :claims_several(who, picks) => {
      day = (pick_from(stretches, picks[0]) else return).day()
      same_day = stretches.filter(it => it.day() == day)
      @claim_several(who, picks.filter_map(pick => pick_from(same_day, pick)))
    }
    :both_claim(pick) => for who in [ivy, jo] {
      @claim_for(who, pick_from(stretches, pick) else return)
    }
    :withdraws(who, pick) => @take_off(who, who, pick_from(stretches, pick) else return)
    :is_released(who, pick) => @take_off(maya, who, pick_from(stretches, pick) else return)
    :role_changes(who, is_disabled) => @change_role(who, is_disabled)
    :new_zone(pick) => @change_zone(pick % 3)
    :new_terms(limit, pause, price, shares_fees) => {
      terms = Terms {
        hourly_rate: Money.units(3_333 + price * 1_001),
        minimum_period: price % 4 * 40,
        billing_step: 1 + price % 3 * 14,
        solo_limit: 20 + limit * 10,
        sufficient_break: 1 + pause * 3,
        shares_fees,
      }

      change_terms(@clients[maya], terms)
      @model.set_terms(terms)
    }

    // It's a little later, or else ten to ten tomorrow.
    :time_passes(length) => @wait_until(
      if length >= 10 {
        (@model.today() + 1) * day_length + 9 * 60 + 50
      } else {
        @model.now + 5 + length * 5
      }
    )
  }
}

pub fn Trial.play(edit self, step: Step) {
  before = copy @model
  @take_step(step)
  @model.give_back()
  screens_model.check(self)
  for who, client in @clients {
    if @model.people[who].standing is :disabled { continue }
    updates_model.check(helpers.take_news(client), who, step, before, @model)
  }
}
