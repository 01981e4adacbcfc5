// The extra cost of a proposed time, and other times that would cost less. It's only advice, and
// saving a meeting never asks for it.
import time { Date }
import server/backend { Now, User }
import ../share/spans { Span }
import ../share/stretches
import ../share/stretches { cost_of_day }
import ../share/terms { Money, Terms }
import ../share/timing { office_hours, Timing, weekly_dates, Weeks }
import ../share/wall_time { minute_of, WallTime }
import ./access
import ./cover
import ./day { Day, Format, Meeting, Obstacle }
import ./impact
import ./impact { Impact }
import ./meetings
import ./state { State }

// `is_covered` says that interpreters who are already booked would cover it. `is_too_late` says
// that they wouldn't, and that nobody new can join its stretch, since that has begun.
pub data Quote {
  date: Date,
  span: Span,
  extra_cost: Money,
  shares_a_fee: Bool,  // It adds less to that day than it would cost alone.
  impact: Impact,
  is_covered: Bool,
  is_too_late: Bool,
  loses_own_cover: Bool,
  cover_lost: Int,  // how many meetings would lose their cover, including this one
}

pub type Answer = quoted(Quote) | refused(Text)

// `busy` has the day's other meetings.
pub data Proposal { answer: Answer, busy: List<Span>, alternatives: List<Quote> }

pub data Week { date: Date, answer: Answer }
pub data Total { extra_cost: Money, cover_lost: Int }

// There's no total unless every week can be had, since none would then be added.
pub data WeeklyProposal { weeks: List<Week>, total: Total? }

// The saved meeting that's being moved. Its present time counts as free, and its cost as saved.
type Moving = (Date, Meeting)

// What all of one day's quotes share. `rest` is the day without the meeting that's being moved.
data Setting {
  date: Date,
  day: Day,
  rest: Day,
  terms: Terms,
  saved: Money,
  format: Format,
  had_cover: Bool,
}

fn Setting.new(db: State, date: Date, format: Format, moving: Moving?) -> Setting {
  day = db.day(date)
  rest = if moving is some((old_date, it)) and old_date == date {
    day.without(it)
  } else {
    copy day
  }

  Setting {
    date,
    day,
    rest,
    terms: db.terms_on(date),
    saved: present_cost(db, moving),
    format,
    had_cover: has_cover(db, moving),
  }
}

// Whether the stretch would be covered, with the proposed meeting in it.
fn Setting.would_cover(self, stretch: Span) -> Bool {
  cover.is_covered(@day.bookings, stretch, @format is :remote and @rest.is_remote(stretch), @terms)
}

fn present_cost(db: State, moving: Moving?) -> Money {
  (date, meeting) = moving else return 0
  (day, terms) = (db.day(date), db.terms_on(date))
  cost_of_day(day.busy(), terms) - cost_of_day(day.without(meeting).busy(), terms)
}

fn has_cover(db: State, moving: Moving?) -> Bool {
  (date, meeting) = moving else return false
  db.day(date).has_cover(meeting, db.terms_on(date))
}

export query propose(
  user: User,
  db: State,
  now: Now,
  timing: Timing,
  format: Format,
  meeting_id: Text?,
) -> Proposal {
  // A time is quoted just if it could be saved.
  spec found = if meeting_id is some(id) { db.find_meeting(id) } else { none }
  claim if succeeds {
    (result.answer is :quoted(_)) == meetings.is_free(db, now, timing, found)
  }

  claim if succeeds and result.answer is :quoted(quote) {
    quote.span == timing.span() and is_sound(Setting(db, timing.date, format, found), quote)
  }

  // A suggestion is free, is quoted like any other time, and improves on the one asked for.
  claim if succeeds {
    result.alternatives.size <= 3 and every other in result.alternatives {
      is_offered(Setting(db, other.date, format, found), db.wall_time(now), other, timing.minutes)
        and if result.answer is :quoted(quote) {
          other.extra_cost < quote.extra_cost
            or (other.extra_cost == quote.extra_cost and other.cover_lost < quote.cover_lost)
        }
    }
  }

  // Nobody is led to a time that isn't covered and that nobody new could take, or left unwarned.
  claim if succeeds and db.wall_time(now) returns clock {
    result.alternatives.all(other => not is_stranded(other, clock))
      and if result.answer is :quoted(quote) { quote.is_too_late == is_stranded(quote, clock) }
  }

  (viewer, wall_time) = (access.viewer(user), db.wall_time(now))
  var moving: Moving? = none
  if meeting_id is some(id) { moving = access.meeting_to_change(db, viewer, id) }

  setting = Setting(db, timing.date, format, moving)
  busy = setting.rest.busy()
  if moving is some((date, meeting)) and wall_time.has_reached(date, meeting.span.start) {
    return Proposal { answer: :refused(meetings.begun_message), busy, alternatives: [] }
  }

  answer = answer_at(setting, wall_time, timing)
  prove identical(moving, found)
  prove every other in db.day(timing.date).meetings {
    found == some((timing.date, other)) or setting.rest.meetings.has(other)
  }

  prove every other in setting.rest.meetings {
    found != some((timing.date, other)) and db.day(timing.date).meetings.has(other)
  }

  Proposal {
    alternatives: alternatives(db, wall_time, timing, format, moving)
      .filter(other => is_better(other, answer)),
    answer,
    busy,
  }
}

// What a new meeting would do in each of several weeks. Days share no fee and no cover, so each is
// quoted by itself.
export query propose_weeks(
  user: User,
  db: State,
  now: Now,
  timing: Timing,
  format: Format,
  weeks: Weeks,
) -> WeeklyProposal {
  // Each week is listed, and is quoted like any other time. There's a total just if all could be
  // saved.
  claim if succeeds {
    weekly_dates(timing.date, weeks) is some(dates)
      and result.weeks.size == dates.size
      and every i in 0..dates.size {
        result.weeks[i].date == dates[i] and is_answered(db, now, timing, format, result.weeks[i])
      }
  }

  claim if succeeds { is_total(result.total, result.weeks) }

  _ = access.viewer(user)
  wall_time = db.wall_time(now)
  listed = meetings.dates_for(timing, weeks).map(date => {
    Week { date, answer: answer_at(Setting(db, date, format, none), wall_time, timing) }
  })

  WeeklyProposal { total: total_of(listed), weeks: listed }
}

spec fn is_answered(db: State, now: Moment, timing: Timing, format: Format, week: Week) -> Bool {
  (week.answer is :quoted(_))
      == meetings.is_free(db, now, Timing { ..timing, date: week.date }, none)
    and if week.answer is :quoted(quote) {
      quote.span == timing.span() and is_sound(Setting(db, week.date, format, none), quote)
    }
}

spec fn is_total(total: Total?, weeks: [Week]) -> Bool {
  (total is not none) == weeks.all(week => week.answer is :quoted(_))
    and if total is some(it) { it.extra_cost.units == weeks.sum(quoted_cents) }
}

pub spec fn quoted_cents(week: Week) -> Int {
  if week.answer is :quoted(quote) { quote.extra_cost.units } else { 0 }
}

fn total_of(weeks: [Week]) -> Total? {
  claim is_total(result, weeks)

  var total = Total { extra_cost: 0, cover_lost: 0 }
  for week in weeks {
    :quoted(quote) = week.answer else return none
    total.extra_cost += quote.extra_cost
    total.cover_lost += quote.cover_lost
  }

  total
}

// The answer for that time of day, on the setting's date.
fn answer_at(setting: Setting, now: WallTime, timing: Timing) -> Answer {
  span = timing.span() else return :refused(Obstacle.out_of_hours.message())
  answer_for(setting, now, span)
}

fn answer_for(setting: Setting, now: WallTime, span: Span) -> Answer {
  claim (result is :quoted(_)) == (setting.rest.obstacle(setting.date, span, now) is none)
  claim if result is :quoted(quote) {
    quote.span == span and is_sound(setting, quote) and quote.is_too_late == is_stranded(quote, now)
  }

  Setting { date, day, rest, terms, saved, .. } = setting
  if rest.obstacle(date, span, now) is some(obstacle) { return :refused(obstacle.message()) }

  others = rest.busy()
  outcome = impact.impact(others, span, terms)
  is_covered = setting.would_cover(outcome.stretch)
  loses_own_cover = setting.had_cover and not is_covered
  others_lost = if is_covered {
    0
  } else {
    impact.cover_at_stake(day, others, outcome.stretch, terms)
  }

  added = impact.extra_cost(others, span, terms)
  :quoted(Quote {
    date,
    span,
    extra_cost: added - saved,
    shares_a_fee: added < stretches.cost(span, terms),
    is_covered,
    is_too_late: not is_covered and now.has_reached(date, outcome.stretch.start),
    loses_own_cover,
    cover_lost: others_lost + if loses_own_cover { 1 } else { 0 },
    impact: outcome,
  })
}

// Whether a quote's cost and its word on cover are those of the day with this meeting in it.
// quotes_kept.stet goes on from this to what saving the meeting does.
spec fn is_sound(setting: Setting, quote: Quote) -> Bool {
  Setting { date, rest, terms, saved, .. } = setting
  (others, stretch) = (rest.busy(), quote.impact.stretch)
  quote.date == date
    and quote.extra_cost.units == impact.extra_cost(others, quote.span, terms).units - saved.units
    and stretch.contains(quote.span)
    and stretches.is_stretch(stretch, others + [quote.span], terms)
    and quote.is_covered == setting.would_cover(stretch)
    and quote.loses_own_cover == (setting.had_cover and not quote.is_covered)
    and if quote.loses_own_cover { quote.cover_lost >= 1 }
}

spec fn is_offered(setting: Setting, now: WallTime, quote: Quote, minutes: Int) -> Bool {
  Span { start, end } = quote.span
  9 * 60 <= start
    and end <= 17 * 60
    and end - start == minutes
    and setting.rest.obstacle(quote.date, quote.span, now) is none
    and is_sound(setting, quote)
    and not is_stranded(quote, now)
}

spec fn is_stranded(quote: Quote, now: WallTime) -> Bool {
  not quote.is_covered and (quote.date, quote.impact.stretch.start) <= (now.date, now.minute)
}

fn is_better(other: Quote, answer: Answer) -> Bool {
  match answer {
    :quoted(quote) => (other.extra_cost, other.cover_lost) < (quote.extra_cost, quote.cover_lost)
    :refused(_) => true
  }
}

// The best time on that day and on each weekday in the six days after it. The three cheapest of
// those are returned, and the soonest wins a tie.
fn alternatives(
  db: State,
  now: WallTime,
  timing: Timing,
  format: Format,
  moving: Moving?,
) -> List<Quote> {
  claim result.size <= 3
    and result.all(it => is_offered(Setting(db, it.date, format, moving), now, it, timing.minutes))

  first = if timing.date < now.date { now.date } else { timing.date }
  later =
    first.through(first.plus_days(6) else first).filter(it => it == first or it.weekday() <= 5)
  var best = later.filter_map(date => best_on(Setting(db, date, format, moving), now, timing))
  best.sort_by(quote => (quote.extra_cost, quote.cover_lost))
  best.truncate(3)
  best
}

// Of the cheapest times that day that aren't too late to cover, this is the nearest to the one that
// was asked for.
fn best_on(setting: Setting, now: WallTime, timing: Timing) -> Quote? {
  claim if result is some(quote) { is_offered(setting, now, quote, timing.minutes) }

  var quotes = List<Quote>()
  for start in office_hours.start..=office_hours.end - timing.minutes by 5 {
    invariant quotes.all(quote => is_offered(setting, now, quote, timing.minutes))

    span = Span { start, end: start + timing.minutes }
    if answer_for(setting, now, span) is :quoted(quote) and not quote.is_too_late {
      quotes.push(quote)
    }
  }

  wanted = minute_of(timing.start)
  quotes.min_by(quote => (quote.extra_cost, quote.cover_lost, (quote.span.start - wanted).abs()))
}
