// A slow, plain calendar, written from NOTES.md, which the tests compare the server with. It calls
// none of the server's code. Every time is in minutes since the midnight that began the first
// Monday, and each interpreter has a set of the minutes that they've agreed to.
import ../share/terms { Terms, usual_terms }

pub const day_length = 1_440

pub data Period { start: Int, end: Int }

pub fn Period.day(self) -> Int { @start / day_length }
pub fn Period.minutes(self) -> List<Int> { List.filled_by(@end - @start, i => @start + i) }
pub fn Period.has(self, other: Period) -> Bool { @start <= other.start and other.end <= @end }

// The same time in this week and the following ones.
pub fn Period.weekly(self, weeks: Int) -> List<Period> {
  week = 7 * day_length
  List.filled_by(weeks, i => Period { start: @start + i * week, end: @end + i * week })
}

pub type Standing = owner | colleague | interpreter | disabled

pub data Person {
  standing: Standing,
  agreed: Set<Int> = Set(),
  will_travel: Set<Int> = Set(),  // They last claimed these in a stretch with a meeting on site.
  abandoned: Set<Int> = Set(),    // These are the starts of the stretches that they left partway.
}

// `organizer` is a position in `people`.
pub data Entry { id: Text, organizer: Int, period: Period, is_remote: Bool = false }

pub data Calendar {
  now: Int,
  people: List<Person>,
  entries: List<Entry> = [],
  terms: List<(Int, Terms)> = [],  // in the order that they were set, with their first day
}

pub fn Calendar.today(self) -> Int { @now / day_length }

pub fn Calendar.terms_on(self, day: Int) -> Terms {
  @terms.last_where(((first, _)) => first <= day)?.1 else usual_terms
}

pub fn Calendar.set_terms(edit self, terms: Terms) {
  has_begun = @entries.any(it => it.period.day() == @today() and it.period.start <= @now)
  @terms.push((if has_begun { @today() + 1 } else { @today() }, terms))
}

pub fn Calendar.stretches(self) -> List<Period> {
  var found = List<Period>()
  for period in @entries.map(entry => entry.period).sorted_by(period => period.start) {
    pause = @terms_on(period.day()).sufficient_break
    if edit found.last() is some(last) and period.start - last.end < pause {
      last.end = period.end
    } else {
      found.push(period)
    }
  }

  found
}

pub fn Calendar.stretch_of(self, period: Period) -> Period {
  @stretches().first_where(stretch => stretch.has(period)) else panic("it isn't in the calendar")
}

pub fn Calendar.needed(self, stretch: Period) -> Int {
  if stretch.end - stretch.start > @terms_on(stretch.day()).solo_limit { 2 } else { 1 }
}

// The cents and the minutes that a visit is paid.
pub fn Calendar.visit_pay(self, visit: Period) -> (Int, Int) {
  (terms, length) = (@terms_on(visit.day()), visit.end - visit.start)
  var paid_for = 0
  while paid_for < length { paid_for += terms.billing_step }
  if length <= terms.minimum_period { paid_for = terms.minimum_period }
  ((terms.hourly_rate.units * paid_for * 2 + 60) / 120, paid_for)
}

// Tries every split of one day's bookings, which are in order.
fn Calendar.pay(self, bookings: [Period]) -> (Int, Int) {
  first = bookings.first() else return (0, 0)
  longest = if @terms_on(first.day()).shares_fees { bookings.size } else { 1 }
  var totals = List<(Int, Int)>()
  for count in 1..=longest {
    visit = @visit_pay(Period { start: first.start, end: bookings[count - 1].end })
    rest = @pay(bookings[count..])
    totals.push((visit.0 + rest.0, visit.1 + rest.1))
  }

  totals.min() else never
}

// What one of someone's bookings adds to their earlier ones that day.
pub fn Calendar.added_by(self, booking: Period, bookings: [Period]) -> (Int, Int) {
  earlier = bookings.filter(it => it.day() == booking.day() and it.start < booking.start)
  (with_it, without) = (@pay(earlier + [booking]), @pay(earlier))
  (with_it.0 - without.0, with_it.1 - without.1)
}

pub fn Calendar.cents_for(self, who: Int, day: Int) -> Int {
  @pay(@people[who].bookings().filter(it => it.day() == day)).0
}

// What each of a stretch's seats adds to the day's planned cost.
pub fn Calendar.seats(self, stretch: Period) -> List<(Int, Int)> {
  all = @stretches()
  List.filled_by(@needed(stretch), seat => @added_by(stretch, all.filter(it => @needed(it) > seat)))
}

pub fn Calendar.cents(self, stretch: Period) -> Int { @seats(stretch).sum(it => it.0) }

pub fn Calendar.cents_alone(self, period: Period) -> Int { @visit_pay(period).0 * @needed(period) }

// Each run of minutes that they've agreed to, in order.
pub fn Person.bookings(self) -> List<Period> {
  var found = List<Period>()
  for minute in @agreed.keys().sorted() {
    if edit found.last() is some(last) and last.end == minute {
      last.end += 1
    } else {
      found.push(Period { start: minute, end: minute + 1 })
    }
  }

  found
}

pub fn Person.spans(self, stretch: Period) -> Bool {
  every minute in stretch.start..stretch.end { @agreed.has(minute) }
}

pub fn Person.is_booked_in(self, period: Period) -> Bool {
  any minute in period.start..period.end { @agreed.has(minute) }
}

fn Calendar.has_meeting_on_site(self, stretch: Period) -> Bool {
  @entries.any(it => stretch.has(it.period) and not it.is_remote)
}

pub fn Calendar.counts(self, who: Int, stretch: Period) -> Bool {
  person = @people[who]
  person.spans(stretch)
    and (not @has_meeting_on_site(stretch)
      or every minute in stretch.start..stretch.end { person.will_travel.has(minute) })
}

pub fn Calendar.team_size(self, stretch: Period) -> Int {
  var size = 0
  for who in 0..@people.size {
    if @counts(who, stretch) { size += 1 }
  }

  size
}

pub fn Calendar.is_covered(self, stretch: Period) -> Bool {
  @team_size(stretch) >= @needed(stretch)
}

pub fn Calendar.has_cover(self, entry: Entry) -> Bool { @is_covered(@stretch_of(entry.period)) }

pub fn Calendar.may_organize(self, who: Int) -> Bool {
  @people[who].standing is :owner | :colleague
}

pub fn Calendar.may_change(self, who: Int, entry: Entry) -> Bool {
  @people[who].standing is :owner or (@may_organize(who) and entry.organizer == who)
}

// Whether a new meeting, or the one that has this id, can be put there.
pub fn Calendar.has_room(self, period: Period, id: Str) -> Bool {
  midnight = period.day() * day_length
  Period { start: midnight + 5 * 60, end: midnight + 23 * 60 }.has(period)
    and period.start > @now
    and @entries.all(it => if it.id == id {
      it.period.start > @now
    } else {
      it.period.end <= period.start or period.end <= it.period.start
    })
}

// Whether a new zone may set the clock to that time.
pub fn Calendar.may_set_clock(self, time: Int) -> Bool {
  time == @now or every minute in min(time, @now)..=max(time, @now) {
    @entries.all(it => not (it.period.start <= minute < it.period.end))
      and @people.all(person => not person.agreed.has(minute))
  }
}

pub fn Calendar.put(edit self, entry: Entry) {
  @entries.retain(other => other.id != entry.id)
  @entries.push(entry)
}

pub fn Calendar.may_claim(self, who: Int, stretch: Period) -> Bool {
  person = @people[who]
  person.standing is :interpreter
    and not @counts(who, stretch)
    and not @is_covered(stretch)
    and @now < stretch.end
    and (@now < stretch.start or person.agreed.has(stretch.start))
    and not @has_left(who, stretch)
}

pub fn Calendar.book(edit self, who: Int, stretch: Period) {
  will_travel = @has_meeting_on_site(stretch)
  edit person = @people[who]
  for minute in stretch.minutes() {
    person.agreed.add(minute)
    if will_travel {
      person.will_travel.add(minute)
    } else {
      person.will_travel.swap_remove(minute)
    }
  }
}

// A stretch that has begun may grow or shrink, but keeps its start.
pub fn Calendar.has_left(self, who: Int, period: Period) -> Bool {
  @people[who].abandoned.has(@stretch_of(period).start)
}

pub fn Calendar.may_take_off(self, who: Int, stretch: Period) -> Bool {
  @people[who].is_booked_in(Period { ..stretch, start: max(stretch.start, @now) })
}

pub fn Calendar.take_off(edit self, who: Int, stretch: Period) {
  if not @may_take_off(who, stretch) { return }
  now = @now
  edit person = @people[who]
  if stretch.start <= now { person.abandoned.add(stretch.start) }
  person.agreed.retain(minute => not (max(stretch.start, now) <= minute < stretch.end))
}

// Someone who stops interpreting keeps only the time that has passed.
pub fn Calendar.set_standing(edit self, who: Int, standing: Standing) {
  @people[who].standing = standing
  if standing is :interpreter { return }

  for stretch in @stretches() { @take_off(who, stretch) }
}

// Time that's in no stretch goes back to its interpreter.
pub fn Calendar.give_back(edit self) {
  needed = Set.of(@stretches().flat_map(stretch => stretch.minutes()))
  for edit person in @people { person.agreed.retain(minute => needed.has(minute)) }
}
