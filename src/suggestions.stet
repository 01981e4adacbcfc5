// Finds other times for a meeting, which cost less or take cover from fewer meetings.
import ../share/spans { Span }
import ../share/timing { office_hours, Timing }
import ../share/wall_time { minute_of, WallTime }
import ./day { Format }
import ./day_quotes { Answer, answer_for, is_sound, is_stranded, Moving, Quote, QuoteBasis }
import ./state { State }

// The best time on that day and on each weekday in the six days after it. The three cheapest of
// those are returned, and the soonest wins a tie.
pub fn best_times(
  db: State,
  now: WallTime,
  timing: Timing,
  format: Format,
  moving: Moving?,
) -> List<Quote> {
  claim result.size <= 3
    and result.all(
      it => is_offered(QuoteBasis(db, it.date, format, moving), now, it, timing.minutes)
    )

  first = if timing.date < now.date { now.date } else { timing.date }
  later =
    first.through(first.plus_days(6) else first).filter(it => it == first or it.weekday() <= 5)
  var best = later.filter_map(date => best_on(QuoteBasis(db, date, format, moving), now, timing))
  best.sort_by(quote => (quote.extra_cost, quote.cover_lost))
  best.truncate(3)
  best
}

// Of the cheapest times that day that aren't too late to cover, this is the nearest to the one that
// was asked for.
fn best_on(basis: QuoteBasis, now: WallTime, timing: Timing) -> Quote? {
  claim if result is some(quote) { is_offered(basis, now, quote, timing.minutes) }

  var quotes = List<Quote>()
  for start in office_hours.start..=office_hours.end - timing.minutes by 5 {
    invariant quotes.all(quote => is_offered(basis, now, quote, timing.minutes))

    span = Span { start, end: start + timing.minutes }
    if answer_for(basis, now, span) is :quoted(quote) and not quote.is_too_late {
      quotes.push(quote)
    }
  }

  wanted = minute_of(timing.start)
  quotes.min_by(quote => (quote.extra_cost, quote.cover_lost, (quote.span.start - wanted).abs()))
}

pub fn is_better(other: Quote, answer: Answer) -> Bool {
  match answer {
    :quoted(quote) => (other.extra_cost, other.cover_lost) < (quote.extra_cost, quote.cover_lost)
    :refused(_) => true
  }
}

pub spec fn is_offered(basis: QuoteBasis, now: WallTime, quote: Quote, minutes: Int) -> Bool {
  Span { start, end } = quote.span
  9 * 60 <= start
    and end <= 17 * 60
    and end - start == minutes
    and basis.rest.obstacle(quote.date, quote.span, now) is none
    and is_sound(basis, quote)
    and not is_stranded(quote, now)
}
