// The quote for one time: what a meeting there would do to its day's cost and cover.
import time { Date }
import ../share/spans { Span }
import ../share/stretches
import ../share/stretches { cost_of_day }
import ../share/terms { Money, Terms }
import ../share/timing { Timing }
import ../share/wall_time { WallTime }
import ./cover
import ./day { Day, Format, Meeting, Obstacle }
import ./impact
import ./impact { Impact }
import ./state { State }

// `is_covered` says that interpreters who are already booked would cover it. `is_too_late` says
// that they wouldn't, and that nobody new can join its stretch, since that has begun.
pub data Quote {
  date: Date,
  span: Span,
  extra_cost: Money,
  shares_a_fee: Bool,  // It adds less to that day than it would cost alone.
  impact: Impact,
  is_covered: Bool,
  is_too_late: Bool,
  loses_own_cover: Bool,
  cover_lost: Int,  // how many meetings would lose their cover, including this one
}

pub type Answer = quoted(Quote) | refused(Text)

// The saved meeting that's being moved. Its present time counts as free, and its cost as saved.
pub type Moving = (Date, Meeting)

// What all of one day's quotes are worked out from. `rest` is the day without the meeting that's
// being moved, and `saved` and `had_cover` are about that meeting's present time.
pub data QuoteBasis {
  date: Date,
  day: Day,
  rest: Day,
  terms: Terms,
  saved: Money,
  format: Format,
  had_cover: Bool,
}

pub fn QuoteBasis.new(db: State, date: Date, format: Format, moving: Moving?) -> QuoteBasis {
  day = db.day(date)
  rest = if moving is some((old_date, it)) and old_date == date {
    day.without(it)
  } else {
    copy day
  }

  QuoteBasis {
    date,
    day,
    rest,
    terms: db.terms_on(date),
    saved: present_cost(db, moving),
    format,
    had_cover: has_cover(db, moving),
  }
}

// Whether the stretch would be covered, with the proposed meeting in it.
fn QuoteBasis.would_cover(self, stretch: Span) -> Bool {
  cover.is_covered(@day.bookings, stretch, @format is :remote and @rest.is_remote(stretch), @terms)
}

fn present_cost(db: State, moving: Moving?) -> Money {
  (date, meeting) = moving else return 0
  (day, terms) = (db.day(date), db.terms_on(date))
  cost_of_day(day.busy(), terms) - cost_of_day(day.without(meeting).busy(), terms)
}

fn has_cover(db: State, moving: Moving?) -> Bool {
  (date, meeting) = moving else return false
  db.day(date).has_cover(meeting, db.terms_on(date))
}

// The answer for that time of day, on the basis's date.
pub fn answer_at(basis: QuoteBasis, now: WallTime, timing: Timing) -> Answer {
  span = timing.span() else return :refused(Obstacle.out_of_hours.message())
  answer_for(basis, now, span)
}

pub fn answer_for(basis: QuoteBasis, now: WallTime, span: Span) -> Answer {
  claim (result is :quoted(_)) == (basis.rest.obstacle(basis.date, span, now) is none)
  claim if result is :quoted(quote) {
    quote.span == span and is_sound(basis, quote) and quote.is_too_late == is_stranded(quote, now)
  }

  QuoteBasis { date, day, rest, terms, saved, .. } = basis
  if rest.obstacle(date, span, now) is some(obstacle) { return :refused(obstacle.message()) }

  others = rest.busy()
  outcome = impact.impact(others, span, terms)
  is_covered = basis.would_cover(outcome.stretch)
  loses_own_cover = basis.had_cover and not is_covered
  others_lost = if is_covered {
    0
  } else {
    impact.cover_at_stake(day, others, outcome.stretch, terms)
  }

  added = impact.extra_cost(others, span, terms)
  :quoted(Quote {
    date,
    span,
    extra_cost: added - saved,
    shares_a_fee: added < stretches.cost(span, terms),
    is_covered,
    is_too_late: not is_covered and now.has_reached(date, outcome.stretch.start),
    loses_own_cover,
    cover_lost: others_lost + if loses_own_cover { 1 } else { 0 },
    impact: outcome,
  })
}

// Whether a quote's cost and its word on cover are those of the day with this meeting in it.
// quotes_kept.stet goes on from this to what saving the meeting does.
pub spec fn is_sound(basis: QuoteBasis, quote: Quote) -> Bool {
  QuoteBasis { date, rest, terms, saved, .. } = basis
  (others, stretch) = (rest.busy(), quote.impact.stretch)
  quote.date == date
    and quote.extra_cost.units == impact.extra_cost(others, quote.span, terms).units - saved.units
    and stretch.contains(quote.span)
    and stretches.is_stretch(stretch, others + [quote.span], terms)
    and quote.is_covered == basis.would_cover(stretch)
    and quote.loses_own_cover == (basis.had_cover and not quote.is_covered)
    and if quote.loses_own_cover { quote.cover_lost >= 1 }
}

pub spec fn is_stranded(quote: Quote, now: WallTime) -> Bool {
  not quote.is_covered and (quote.date, quote.impact.stretch.start) <= (now.date, now.minute)
}
