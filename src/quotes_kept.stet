// Proves that a quote says what saving the meeting will do. Each function asks the page's own query
// for a quote, makes the page's own mutation, and compares the two. Nothing calls this code.
import calls { Edit }
import time { Date }
import server/backend { Now, Tx, User }
import ../share/stretches
import ../share/stretches { cost_of_day }
import ../share/terms { Money }
import ../share/timing { Timing, Weeks }
import ./cover
import ./day { Format }
import ./day_quotes { Quote }
import ./impact
import ./meetings
import ./meetings { Plan }
import ./quotes
import ./state { State }
import ./weekly_quotes { quoted_cents, WeeklyProposal }

pub fn adding_does_as_quoted(user: User, edit db: State, edit tx: Tx, now: Now, plan: Plan) -> Bool
    fails nothing {
  claim result

  if now != tx.now { return true }
  (before, date) = (copy db, plan.timing.date)
  answer = quotes.propose(user, db, now, plan.timing, plan.format, none).answer catch _ {
    return true
  }

  _ = meetings.add(edit db, edit tx, plan) catch _ { return true }
  :quoted(quote) = answer else return false
  extra = cost_on(db, date) - cost_on(before, date)
  (day, terms, stretch) = (db.day(date), db.terms_on(date), quote.impact.stretch)
  prove identical(db.terms, before.terms)
  prove plan.timing.span() == quote.span and quote.date == date
  prove identical(day.busy(), before.day(date).busy() + [quote.span])
  prove quote.extra_cost == extra
  prove day.stretches(terms).has(stretch)
  proof cover.same_team_same_cover(
    day.bookings,
    before.day(date).bookings,
    stretch,
    day.is_remote(stretch),
    terms,
  )
  is_as_quoted(quote, db, date, extra)
}

pub fn adding_weeks_costs_the_total(
  user: User,
  edit db: State,
  edit tx: Tx,
  now: Now,
  plan: Plan,
  weeks: Weeks,
) -> WeeklyProposal? fails nothing {
  // The total is what the listed days' costs change by, each counted once, and no other day's does.
  claim if result is some(proposal) {
    proposal.total is some(total)
      and total.extra_cost.units == proposal.weeks.sum(it => rise(db, old db, it.date))
      and proposal.weeks.all_distinct(it => it.date)
      and every date: Date {
        proposal.weeks.any(it => it.date == date) or rise(db, old db, date) == 0
      }
  }

  if now != tx.now { return none }
  proposal = quotes.propose_weeks(user, db, now, plan.timing, plan.format, weeks) catch _ {
    return none
  }

  spec before = db
  _ = meetings.add(edit db, edit tx, plan, weeks) catch _ { return none }
  prove identical(db.terms, before.terms)
  prove every week in proposal.weeks {
    week.answer is :quoted(quote)
      and identical(db.day(week.date).busy(), before.day(week.date).busy() + [quote.span])
  }

  prove every week in proposal.weeks { quoted_cents(week) == rise(db, before, week.date) }
  proof sum_same(proposal.weeks, quoted_cents, it => rise(db, before, it.date))
  proposal
}

spec fn rise(db: State, before: State, date: Date) -> Int {
  cost_on(db, date).units - cost_on(before, date).units
}

pub fn moving_does_as_quoted(
  user: User,
  edit db: State,
  edit tx: Tx,
  now: Now,
  id: Text,
  timing: Timing,
  format: Format,
  change: Edit<Plan>,
) -> Bool fails nothing {
  claim result

  if now != tx.now { return true }
  (before, date) = (copy db, timing.date)
  (old_date, meeting) = db.find_meeting(id) else return true
  answer = quotes.propose(user, db, now, timing, format, id).answer catch _ { return true }
  plan = meetings.change(edit db, edit tx, id, change) catch _ { return true }
  is_moved = timing.date != old_date or timing.span() != meeting.span or format != meeting.format
  if plan.timing != timing or plan.format != format or not is_moved { return true }

  prove identical(db.terms, before.terms)
  prove answer is :quoted(_)
  :quoted(quote) = answer else return false
  var extra = cost_on(db, date) - cost_on(before, date)
  if old_date != date { extra += cost_on(db, old_date) - cost_on(before, old_date) }
  (day, terms, stretch) = (db.day(date), db.terms_on(date), quote.impact.stretch)
  prove identical(plan.timing, timing)
  prove quote.date == date and quote.span == timing.span()
  prove if old_date == date {
    identical(day.busy(), before.day(date).without(meeting).busy() + [quote.span])
  }

  prove if old_date != date {
    identical(day.busy(), before.day(date).busy() + [quote.span])
  }

  prove if old_date != date {
    identical(db.day(old_date).busy(), before.day(old_date).without(meeting).busy())
  }

  // Both come to what it adds at its new time, less what it cost at its old one.
  remaining = before.day(old_date).without(meeting).busy()
  others = if old_date == date { copy remaining } else { before.day(date).busy() }
  saved = cost_on(before, old_date) - cost_of_day(remaining, before.terms_on(old_date))
  added = impact.extra_cost(others, quote.span, terms)
  prove quote.extra_cost.units == added.units - saved.units
  prove extra.units == added.units - saved.units
  prove identical(day.busy(), others + [quote.span])
  prove stretches.is_stretch(stretch, day.busy(), terms)
  prove day.stretches(terms).has(stretch)
  prove quote.extra_cost == extra and stretch.contains(quote.span)

  // The quote and the saved day go by the same venue, and the same people.
  (was, is_remote) = (before.day(date), day.is_remote(stretch))
  rest = if old_date == date { was.without(meeting) } else { copy was }
  prove is_remote == (format is :remote and rest.is_remote(stretch))
  prove identical(rest.bookings, was.bookings)
  prove old_date != date
    or cover.has_same_team(day.bookings, was.without(meeting).bookings, stretch)
  prove old_date == date or cover.has_same_team(day.bookings, was.bookings, stretch)
  prove cover.has_same_team(day.bookings, rest.bookings, stretch)
  prove quote.is_covered == cover.is_covered(was.bookings, stretch, is_remote, terms)
  proof cover.same_team_same_cover(day.bookings, was.bookings, stretch, is_remote, terms)
  prove quote.is_covered == day.is_covered(stretch, terms)
  had_cover = before.day(old_date).has_cover(meeting, before.terms_on(old_date))
  prove quote.loses_own_cover == (had_cover and not quote.is_covered)
  is_as_quoted(quote, db, date, extra)
    and quote.loses_own_cover == (had_cover and not day.is_covered(stretch, terms))
}

fn cost_on(db: State, date: Date) -> Money { cost_of_day(db.day(date).busy(), db.terms_on(date)) }

fn is_as_quoted(quote: Quote, db: State, date: Date, extra: Money) -> Bool {
  (day, terms, stretch) = (db.day(date), db.terms_on(date), quote.impact.stretch)
  quote.extra_cost == extra
    and day.stretches(terms).has(stretch)
    and stretch.contains(quote.span)
    and quote.is_covered == day.is_covered(stretch, terms)
}
