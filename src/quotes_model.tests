// Compares quotes and suggested times with the plain calendar, which tries each time on a copy.
import server/scenarios
import ./cover_model { opening, remote_opening, shared_opening, start_sharing, weekly_opening }
import ./day_quotes { Quote }
import ./main { play }
import ./plain_calendar { Calendar, day_length, Entry, Period }
import ./quotes
import ./trial {
  ann, date_of, format_of, ivy, maya, period_of, Pick, pick_from, Step, timing_of, today, tomorrow,
  Trial, When,
}

data Outcome {
  period: Period,
  cents: Int,
  shares_a_fee: Bool,
  stretch: Period,
  needed: Int,
  neighbors: Int,
  is_covered: Bool,
  is_too_late: Bool,
  loses_own_cover: Bool,
  cover_lost: Int,
}

fn outcome_in(quote: Quote) -> Outcome {
  Outcome {
    period: period_of(quote.date, quote.span),
    cents: quote.extra_cost.units,
    shares_a_fee: quote.shares_a_fee,
    stretch: period_of(quote.date, quote.impact.stretch),
    needed: quote.impact.needed,
    neighbors: quote.impact.neighbors,
    is_covered: quote.is_covered,
    is_too_late: quote.is_too_late,
    loses_own_cover: quote.loses_own_cover,
    cover_lost: quote.cover_lost,
  }
}

fn total_cents(calendar: Calendar) -> Int { calendar.stretches().sum(it => calendar.cents(it)) }

// What putting that meeting there would do, if it can be put there. A new one's id is "".
fn outcome_of(before: Calendar, id: Str, period: Period, is_remote: Bool) -> Outcome? {
  if not before.has_room(period, id) { return none }
  var after = copy before
  after.put(Entry { id, organizer: maya, period, is_remote })
  (stretch, others) = (after.stretch_of(period), before.entries.filter(it => it.id != id))
  losers = after.entries.filter(entry => {
    before.entries.any(it => it.id == entry.id and before.has_cover(it))
      and not after.has_cover(entry)
  })

  added = total_cents(after) - total_cents(Calendar { ..before, entries: others })
  Outcome {
    period,
    cents: total_cents(after) - total_cents(before),
    shares_a_fee: added < after.cents_alone(period),
    stretch,
    needed: after.needed(stretch),
    neighbors: others.count(other => stretch.has(other.period)),
    is_covered: after.is_covered(stretch),
    is_too_late: stretch.start <= after.now and not after.is_covered(stretch),
    loses_own_cover: losers.any(it => it.id == id),
    cover_lost: losers.size,
  }
}

fn suggestions(calendar: Calendar, id: Str, asked: Period, is_remote: Bool) -> List<Outcome> {
  (length, answer) = (asked.end - asked.start, outcome_of(calendar, id, asked, is_remote))
  var best = List<Outcome>()
  for later in 0..=6 {
    day = asked.day() + later
    if later > 0 and day % 7 >= 5 { continue }
    var better = List<Outcome>()
    for minute in 9 * 60..=17 * 60 - length by 5 {
      start = day * day_length + minute
      other =
        outcome_of(calendar, id, Period { start, end: start + length }, is_remote) else continue
      if other.is_too_late { continue }
      if answer is some(it) and (other.cents, other.cover_lost) >= (it.cents, it.cover_lost) {
        continue
      }

      better.push(other)
    }

    wanted = asked.start + later * day_length
    nearest = better.min_by(it => (it.cents, it.cover_lost, (it.period.start - wanted).abs()))
    if nearest is some(it) { best.push(it) }
  }

  best.sort_by(it => (it.cents, it.cover_lost, it.period.start))
  best.truncate(3)
  best
}

fn check_proposal(trial: Trial, moving: Text?, asked: Period, is_remote: Bool) {
  proposal =
    trial.clients[maya].send(Server.quotes.propose(timing_of(asked), format_of(is_remote), moving))
  id = moving else ""
  answer = if proposal.answer is :quoted(quote) { some(outcome_in(quote)) } else { none }
  expect answer == outcome_of(trial.model, id, asked, is_remote)
  expect proposal.alternatives.map(outcome_in) == suggestions(trial.model, id, asked, is_remote)

  others = trial.model.entries.filter(it => it.id != id and it.period.day() == asked.day())
  expect proposal.busy.map(span => period_of(date_of(asked), span)).sorted_by(it => it.start)
    == others.map(it => it.period).sorted_by(it => it.start)
}

// The total is compared with a calendar that has all of the weeks in it at once.
fn check_weeks(trial: Trial, first: Period, is_remote: Bool) {
  (before, periods) = (copy trial.model, first.weekly(3))
  proposal =
    trial.clients[maya].send(Server.quotes.propose_weeks(timing_of(first), format_of(is_remote), 3))
  expect proposal.weeks.map(week => week.date) == periods.map(date_of)
  for i, week in proposal.weeks {
    answer = if week.answer is :quoted(quote) { some(outcome_in(quote)) } else { none }
    expect answer == outcome_of(before, "", periods[i], is_remote)
  }

  expect (proposal.total is not none) == periods.all(it => before.has_room(it, ""))
  total = proposal.total else return
  var after = copy before
  for i, period in periods {
    after.put(Entry { id: "week {i}", organizer: maya, period, is_remote })
  }

  expect total.extra_cost.units == total_cents(after) - total_cents(before)
  expect total.cover_lost
    == before.entries.count(it => before.has_cover(it) and not after.has_cover(it))
}

test "a new meeting and a move get the plain calendar's quote and suggestions" (
  steps: [Step; 10],
  questions: [(Pick, When, Bool); 2],
  shares_fees: Bool,
) with scenarios {
  set_time_limit(5m)
  play(() => {
    var trial = Trial()
    if shares_fees { trial.play(start_sharing) }
    for step in opening + steps[..] { trial.play(step) }
    for (pick, when, is_remote) in questions {
      check_proposal(trial, none, trial.period(when), is_remote)
      check_weeks(trial, trial.period(when), is_remote)
      check_proposal(trial, pick_from(trial.model.entries, pick)?.id, trial.period(when), is_remote)
    }
  })
}

test "so do times in and around a covered, remote stretch" with scenarios {
  set_time_limit(5m)
  play(() => {
    var trial = Trial()
    for step in remote_opening { trial.play(step) }
    asked = trial.period(When { day: tomorrow, slot: each(0, 1, 4), length: 0 })
    for moving in [none, some(trial.model.entries[0].id), some(trial.model.entries[2].id)] {
      for is_remote in [false, true] { check_proposal(trial, moving, asked, is_remote) }
    }
  })
}

// Today has a stretch from 10:00 to 10:45, with a gap from 10:20 to 10:30, and one from 12:45.
test "and times in and around a stretch that's about to begin, is under way or has just ended"
    with scenarios {
  set_time_limit(5m)
  var steps: List<Step> = [
    :add(ann, When { day: today, slot: 0, length: 2 }, is_remote: true),
    :add(ann, When { day: today, slot: 2, length: 1 }, is_remote: true),
    :add(ann, When { day: today, slot: 11, length: 1 }, is_remote: true),
  ]

  if each(false, true) { steps.push(:claims(ivy, 0)) }
  waits: List<Pick> = each([0], [1], [5], [5, 5])
  play(() => {
    var trial = Trial()
    for step in steps + waits.map(it => Step.time_passes(it)) { trial.play(step) }
    for moving in [none, some(trial.model.entries[2].id)] {
      for (slot, is_remote) in [(3, true), (7, true), (7, false)] {
        check_proposal(trial, moving, trial.period(When { day: today, slot, length: 0 }), is_remote)
      }
    }
  })
}

test "and times in and around stretches that share a fee" with scenarios {
  set_time_limit(5m)
  play(() => {
    var trial = Trial()
    for step in shared_opening { trial.play(step) }
    asked = trial.period(When { day: each(today, tomorrow), slot: each(2, 8), length: 1 })
    for moving in [none, some(trial.model.entries[0].id), some(trial.model.entries[3].id)] {
      check_proposal(trial, moving, asked, false)
    }
  })
}

test "and weeks that clash with later ones, take their cover or share their fees" with scenarios {
  set_time_limit(5m)
  play(() => {
    var trial = Trial()
    if each(false, true) { trial.play(start_sharing) }
    for step in weekly_opening { trial.play(step) }
    for slot in [1, 2, 4, 11] {
      for is_remote in [false, true] {
        check_weeks(trial, trial.period(When { day: tomorrow, slot, length: 2 }), is_remote)
      }
    }
  })
}
