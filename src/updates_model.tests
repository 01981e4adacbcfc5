// Compares what each person is told of a change with what that did to the plain calendar.
import server/scenarios
import ../share/news { News, Occasion }
import ./main { play }
import ./plain_calendar { Calendar, day_length, Period }
import ./trial { ann, ivy, jo, kit, maya, names, period_of, Step, today, Trial, When }

// `news` is all that they've been told since they last looked, in order.
pub fn check(news: [News], who: Int, step: Step, before: Calendar, after: Calendar) {
  if step.is_taken_by(who) {
    expect news.is_empty()
  } else if before.people[who].standing is :disabled {
    // This is the news of all the time that they were disabled, when they could claim nothing.
    expect not news.any(it => it is :booking_outgrown(_, _) | :booking_on_site(_))
  } else {
    check_belief(news, who, before, after)
  }

  check_new_terms(news, who, before, after)
  check_new_venues(news, who, before, after)
  check_withdrawals(news, who, step, before, after)
  if who == maya and not step.is_taken_by(maya) { check_lost_cover(news, before, after) }
}

// New terms are told to just those who are booked on a day that they change.
fn check_new_terms(news: [News], who: Int, before: Calendar, after: Calendar) {
  is_repriced = after.people[who].agreed.keys()
    .any(it => after.terms_on(it / day_length) != before.terms_on(it / day_length))
  expect news.has(:new_terms) == is_repriced
}

// Whoever has to work a meeting in another way than they agreed to is told.
fn check_new_venues(news: [News], who: Int, before: Calendar, after: Calendar) {
  for entry in after.entries {
    is_altered = before.entries.any(it => it.id == entry.id and it.is_remote != entry.is_remote)
    if is_altered and after.people[who].is_booked_in(entry.period) {
      expect news.any(it => it is :booking_altered(_))
    }
  }
}

// The owner hears by name of anyone who gives up time, and nobody else does.
fn check_withdrawals(news: [News], who: Int, step: Step, before: Calendar, after: Calendar) {
  for other in ivy..=kit {
    has_withdrawn = step is :withdraws(_, _)
      and after.people[other].agreed.size < before.people[other].agreed.size
    expect news.any(it => it.headline() == "{names[other]} has withdrawn")
      == (has_withdrawn and who == maya)
  }
}

// The owner is warned once of each meeting that someone else's change leaves without its cover.
fn check_lost_cover(news: [News], before: Calendar, after: Calendar) {
  for entry in after.entries {
    had_cover = before.entries.any(it => it.id == entry.id and before.has_cover(it))
    warnings = news.count(it => it is :cover_lost(lost) and period(lost).has(entry.period))
    if after.has_cover(entry) { expect warnings == 0 } else if had_cover { expect warnings == 1 }
  }
}

// The minutes that someone takes to be booked, and those in which they take themselves for cover.
data Belief { booked: Set<Int>, counted: Set<Int> }

fn Belief.of(calendar: Calendar, who: Int) -> Belief {
  counted = calendar.stretches().filter(it => calendar.counts(who, it))
  Belief {
    booked: calendar.people[who].agreed,
    counted: Set.of(counted.flat_map(it => it.minutes())),
  }
}

fn period(occasion: Occasion) -> Period { period_of(occasion.date, occasion.span) }

fn Belief.read(edit self, news: News) {
  match news {
    :booking_canceled(it) | :booking_released(it) => for minute in period(it).minutes() {
      @booked.swap_remove(minute)
    }
    :booking_shortened(was, remaining) => {
      for minute in period(was).minutes() { @booked.swap_remove(minute) }
      for minute in remaining.flat_map(it => period_of(was.date, it).minutes()) {
        @booked.add(minute)
      }
    }
    :booking_outgrown(it, _)
      | :booking_on_site(it)
      | :booking_not_counted(it) => for minute in period(it).minutes() {
        @counted.swap_remove(minute)
      }
    :booking_counts_again(it) => for minute in period(it).minutes() { @counted.add(minute) }
    else => {}
  }
}

// Reads the news as someone would who never opens the calendar. They then have to know what they're
// booked for, and whether it counts.
fn check_belief(news: [News], who: Int, before: Calendar, after: Calendar) {
  var belief = Belief.of(before, who)
  for item in news {
    check_is_true(item, who, before, after)
    belief.read(item)
  }

  truth = Belief.of(after, who)
  expect belief.booked.keys().sorted() == truth.booked.keys().sorted()
  for booking in after.people[who].bookings() {
    counts = truth.counted.has(booking.start)
    is_known = booking.minutes().all(it => belief.counted.has(it) == counts)

    // Once it's over, they only hear that it has stopped counting, and not even that if they left.
    if after.now < booking.end or not (counts or after.has_left(who, booking)) { expect is_known }
  }
}

// Nobody is told of a booking that they don't have, or asked for a claim that would be refused.
fn check_is_true(news: News, who: Int, before: Calendar, after: Calendar) {
  bookings = after.people[who].bookings()
  match news {
    :booking_altered(it) => expect bookings.has(period(it))
    :booking_outgrown(it, stretch) => {
      expect bookings.has(period(it)) and after.may_claim(who, after.stretch_of(period(it)))
      expect after.stretch_of(period(it)) == period_of(it.date, stretch)
    }
    :booking_on_site(it) => expect bookings.has(period(it)) and after.may_claim(who, period(it))
    :booking_not_counted(it) =>
      expect bookings.has(period(it)) and not after.may_claim(who, after.stretch_of(period(it)))
    :booking_counts_again(it) => {
      expect bookings.has(period(it)) and after.now < period(it).end
      expect not before.counts(who, before.stretch_of(period(it)))
    }
    else => {}
  }
}

type Few = Int where 0 <= it <= 4

// Changes that are all in the same hour or so, where most of them touch a booking.
type Nudge =
  | add(slot: Few, length: Few, is_remote: Bool)
  | move(meeting: Few, slot: Few, length: Few, is_remote: Bool)
  | switch_format(meeting: Few)
  | cancel(meeting: Few)
  | claims(is_ivy: Bool, stretch: Few)
  | is_released(is_ivy: Bool, stretch: Few)
  | time_passes(length: Few)

fn step_of(nudge: Nudge) -> Step {
  match nudge {
    :add(slot, length, is_remote) => :add(ann, When { day: today, slot, length }, is_remote)
    :move(meeting, slot, length, is_remote) =>
      :move(ann, meeting, When { day: today, slot, length }, is_remote)
    :switch_format(meeting) => :switch_format(ann, meeting)
    :cancel(meeting) => :cancel(ann, meeting)
    :claims(is_ivy, stretch) => :claims(if is_ivy { ivy } else { jo }, stretch)
    :is_released(is_ivy, stretch) => :is_released(if is_ivy { ivy } else { jo }, stretch)
    :time_passes(length) => :time_passes(length)
  }
}

test "an interpreter's updates say what they're booked for, and whether it counts" (
  nudges: [Nudge; 12],
  is_remote: Bool,
) with scenarios {
  set_time_limit(5m)

  // Ivy has claimed three meetings as one stretch, from 10:15 to 11:00.
  opening: List<Nudge> = [
    :add(1, 1, is_remote),
    :add(2, 1, is_remote),
    :add(3, 1, is_remote),
    :claims(true, 0),
  ]

  play(() => {
    var trial = Trial()
    for nudge in opening + nudges[..] { trial.play(step_of(nudge)) }
  })
}
