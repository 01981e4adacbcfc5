// When a meeting is, as someone types it.
import time { Date, TimeOfDay }
import ./spans { Span }
import ./terms { Terms }
import ./wall_time { clock_at, minute_of }

pub const working_hours = Span { start: 5 * 60, end: 23 * 60 }

// The night is a sufficient break even when the clocks go forward, so a stretch is within one day.
pub proof fn night_is_a_break(terms: Terms) {
  claim 24 * 60 - working_hours.minutes() - 60 >= terms.sufficient_break
}

// Times are only suggested within these, and a drawing of a day shows at least these.
pub const office_hours = Span { start: 9 * 60, end: 17 * 60 }

// Office hours, widened to whole hours around anything that's outside them.
pub fn hours_around(spans: [Span]) -> Span {
  var start = office_hours.start, end = office_hours.end
  for span in spans { (start, end) = (min(start, span.start), max(end, span.end)) }
  Span { start: start / 60 * 60, end: end.ceil_div(60) * 60 }
}

pub type StartTime = TimeOfDay where it.second == 0 and it.ms == 0, "Leave out the seconds."
pub type Length = Int where 5 <= it <= 1_080, "Enter from 5 to 1,080 minutes."

pub data Timing { date: Date, start: StartTime, minutes: Length }

// Returns none unless it's within working hours.
pub fn Timing.span(self) -> Span? {
  spec first = @start.hour * 60 + @start.minute
  claim match result {
    some(span) => span.start == first and span.end == first + @minutes
    none => first < 5 * 60 or first + @minutes > 23 * 60
  }

  start = minute_of(@start)
  end = start + @minutes
  if working_hours.start <= start and end <= working_hours.end { Span { start, end } } else { none }
}

pub fn Timing.of(date: Date, span: Span) -> Timing {
  Timing { date, start: clock_at(span.start), minutes: span.minutes() }
}

pub type Weeks = Int where 1 <= it <= 26, "Enter a whole number from 1 to 26."

// That date and the same weekday of the weeks after it. Returns none if they run past the year
// 9999.
pub fn weekly_dates(first: Date, weeks: Weeks) -> List<Date>? {
  claim (result is none) == (first.plus_days(7 * (weeks - 1)) is none)
  claim if result is some(found) {
    found.size == weeks
      and found[0] == first
      and (every week in 0..weeks { first.plus_days(7 * week) == found[week] })
      and every j in 0..weeks {
        every i in 0..j { found[i] < found[j] }
      }
  }

  var dates = List<Date>()
  for week in 0..weeks { dates.push(try first.plus_days(7 * week)) }

  dates
}
