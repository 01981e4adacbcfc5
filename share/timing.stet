// When a meeting is, as someone types it.
import time { Date, TimeOfDay }
import ./spans { Span }
import ./wall_time { clock_at, minute_of }

// The night is longer than any sufficient break, so no stretch runs from one day into the next.
pub const working_hours = Span { start: 5 * 60, end: 23 * 60 }

// Times are only suggested within these, and a drawing of a day shows at least these.
pub const office_hours = Span { start: 9 * 60, end: 17 * 60 }

pub type StartTime = TimeOfDay where it.second == 0 and it.ms == 0, "Leave out the seconds."
pub type Length = Int where 5 <= it <= 1_080, "Enter from 5 to 1,080 minutes."

pub data Timing { date: Date, start: StartTime, minutes: Length }

// Returns none unless it's within working hours.
pub fn Timing.span(self) -> Span? {
  start = minute_of(@start)
  end = start + @minutes
  if working_hours.start <= start and end <= working_hours.end { Span { start, end } } else { none }
}

pub fn Timing.of(date: Date, span: Span) -> Timing {
  Timing { date, start: clock_at(span.start), minutes: span.minutes() }
}
