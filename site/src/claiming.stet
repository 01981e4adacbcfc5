// What this tab remembers of an interpreter's claiming, for each day.
import time { Date }
import ../../src/agenda { Offer }
import ./stretch_facts { is_same_stretch }

data DayState {
  // These are as they were when they were ticked. One that someone else then takes stays here, so
  // that nobody claims the rest while thinking that they have it too.
  ticked: List<Offer> = [],

  own_changes: Int = 0,  // how often they've claimed or withdrawn
}

var days = Map<Date, DayState>()

// These are all on one day, since the other days' boxes are disabled meanwhile.
pub live ticked: List<Offer> = @days.values().flat_map(day => day.ticked)

pub fn set_ticked(offer: Offer, is_ticked: Bool) {
  edit day = @days.get_or_insert(offer.date, DayState {})
  day.ticked.retain(it => not is_same_stretch(it, offer))
  if is_ticked { day.ticked.push(offer) }
}

pub fn clear_ticks(date: Date) { @days.get_or_insert(date, DayState {}).ticked.clear() }

pub fn own_changes(date: Date) -> Int { @days.get(date)?.own_changes else 0 }

// Their own change alters what that day's other stretches would add. That's no surprise to them, so
// unlike anyone else's change, it doesn't stop their next claim. It does undo that day's ticks.
pub fn note_own_change(date: Date) {
  @days[date] = DayState { own_changes: own_changes(date) + 1 }
}
