// The date and the time on the owner's wall. Everything in the calendar goes by that.
import time { Date, TimeOfDay }
import ./spans { Minute, Span }

pub data WallTime { date: Date, minute: Minute }

// Whether that minute has begun, or is over.
pub fn WallTime.has_reached(self, date: Date, minute: Minute) -> Bool {
  // The store's rules and the mutations both call this, so only this claim would notice a slip.
  claim result == ((date, minute) <= (@date, @minute))

  date < @date or (date == @date and minute <= @minute)
}

pub type Progress = ahead | under_way | over

pub fn WallTime.progress(self, date: Date, span: Span) -> Progress {
  claim (result is :ahead) == ((@date, @minute) < (date, span.start))
  claim (result is :over) == ((@date, @minute) >= (date, span.end))

  if @has_reached(date, span.end) { return :over }
  if @has_reached(date, span.start) { :under_way } else { :ahead }
}

// The part of that time which has passed, if any has.
pub fn WallTime.passed(self, date: Date, span: Span) -> Span? {
  claim every minute: Minute {
    (result is some(part) and part.start <= minute < part.end)
      == (span.start <= minute < span.end and (date, minute) < (@date, @minute))
  }

  if @has_reached(date, span.end) { return span }
  if date == @date and span.start < @minute { Span { ..span, end: @minute } } else { none }
}

pub fn minute_of(clock: TimeOfDay) -> Minute { clock.hour * 60 + clock.minute }

pub fn clock_at(minute: Minute) -> TimeOfDay { TimeOfDay.from_ms_since_midnight(minute * 60_000) }
