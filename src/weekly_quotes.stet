// The quotes for a meeting in several weeks, and their total. Days share no fee and no cover, so
// each is quoted by itself.
import time { Date }
import ../share/terms { Money }
import ../share/timing { Timing }
import ../share/wall_time { WallTime }
import ./day { Format }
import ./day_quotes { Answer, answer_at, is_sound, QuoteBasis }
import ./meetings
import ./state { State }

pub data Week { date: Date, answer: Answer }
pub data Total { extra_cost: Money, cover_lost: Int }

// There's no total unless every week can be had, since none would then be added.
pub data WeeklyProposal { weeks: List<Week>, total: Total? }

pub fn proposal(
  db: State,
  now: WallTime,
  timing: Timing,
  format: Format,
  dates: [Date],
) -> WeeklyProposal {
  weeks = dates.map(date => {
    Week { date, answer: answer_at(QuoteBasis(db, date, format, none), now, timing) }
  })

  WeeklyProposal { total: total_of(weeks), weeks }
}

fn total_of(weeks: [Week]) -> Total? {
  claim is_total(result, weeks)

  var total = Total { extra_cost: 0, cover_lost: 0 }
  for week in weeks {
    :quoted(quote) = week.answer else return none
    total.extra_cost += quote.extra_cost
    total.cover_lost += quote.cover_lost
  }

  total
}

pub spec fn is_answered(
  db: State,
  now: Moment,
  timing: Timing,
  format: Format,
  week: Week,
) -> Bool {
  (week.answer is :quoted(_))
      == meetings.is_free(db, now, Timing { ..timing, date: week.date }, none)
    and if week.answer is :quoted(quote) {
      quote.span == timing.span() and is_sound(QuoteBasis(db, week.date, format, none), quote)
    }
}

pub spec fn is_total(total: Total?, weeks: [Week]) -> Bool {
  (total is not none) == weeks.all(week => week.answer is :quoted(_))
    and if total is some(it) { it.extra_cost.units == weeks.sum(quoted_cents) }
}

pub spec fn quoted_cents(week: Week) -> Int {
  if week.answer is :quoted(quote) { quote.extra_cost.units } else { 0 }
}
