// Parts of a day, by the clock on the owner's wall.

// Counted from midnight.
pub type Minute = Int where 0 <= it <= 1_440

// It includes its start and not its end, so one span can begin as another ends.
pub data Span { start: Minute, end: Minute } where start < end

pub const whole_day = Span { start: 0, end: 1_440 }

pub fn Span.minutes(self) -> Minute { @end - @start }

pub fn Span.contains(self, other: Span) -> Bool {
  claim result == every minute in other.start..other.end { @start <= minute < @end }

  @start <= other.start and other.end <= @end
}

pub fn Span.overlaps(self, other: Span) -> Bool {
  claim result == (max(@start, other.start) < min(@end, other.end))

  @start < other.end and other.start < @end
}

// The time that the two have in common, if there is any.
pub fn Span.shared_with(self, other: Span) -> Span? {
  claim every minute: Minute {
    (result is some(shared) and shared.start <= minute < shared.end)
      == (@start <= minute < @end and other.start <= minute < other.end)
  }

  if not @overlaps(other) { return none }
  Span { start: max(@start, other.start), end: min(@end, other.end) }
}
