// The two queries behind a meeting's form: the extra cost of one time, with other times that would
// cost less, and of several weeks. They're only advice, and saving a meeting never asks for them.
import server/backend { Now, User }
import ../share/spans { Span }
import ../share/timing { Timing, weekly_dates, Weeks }
import ./access
import ./day { Format }
import ./day_quotes { Answer, answer_at, is_sound, is_stranded, Moving, Quote, QuoteBasis }
import ./meetings
import ./state { State }
import ./suggestions
import ./weekly_quotes
import ./weekly_quotes { WeeklyProposal }

// `busy` has the day's other meetings.
pub data Proposal { answer: Answer, busy: List<Span>, alternatives: List<Quote> }

export query propose(
  user: User,
  db: State,
  now: Now,
  timing: Timing,
  format: Format,
  meeting_id: Text?,
) -> Proposal {
  // A time is quoted just if it could be saved.
  spec found = if meeting_id is some(id) { db.find_meeting(id) } else { none }
  claim if succeeds {
    (result.answer is :quoted(_)) == meetings.is_free(db, now, timing, found)
  }

  claim if succeeds and result.answer is :quoted(quote) {
    quote.span == timing.span() and is_sound(QuoteBasis(db, timing.date, format, found), quote)
  }

  // A suggestion is free, is quoted like any other time, and improves on the one asked for.
  claim if succeeds {
    result.alternatives.size <= 3 and every other in result.alternatives {
      suggestions.is_offered(
        QuoteBasis(db, other.date, format, found),
        db.wall_time(now),
        other,
        timing.minutes,
      )
        and if result.answer is :quoted(quote) {
          other.extra_cost < quote.extra_cost
            or (other.extra_cost == quote.extra_cost and other.cover_lost < quote.cover_lost)
        }
    }
  }

  // Nobody is led to a time that isn't covered and that nobody new could take, or left unwarned.
  claim if succeeds and db.wall_time(now) returns clock {
    result.alternatives.all(other => not is_stranded(other, clock))
      and if result.answer is :quoted(quote) { quote.is_too_late == is_stranded(quote, clock) }
  }

  (viewer, wall_time) = (access.viewer(user), db.wall_time(now))
  var moving: Moving? = none
  if meeting_id is some(id) { moving = access.meeting_to_change(db, viewer, id) }

  basis = QuoteBasis(db, timing.date, format, moving)
  busy = basis.rest.busy()
  if moving is some((date, meeting)) and wall_time.has_reached(date, meeting.span.start) {
    return Proposal { answer: :refused(meetings.begun_message), busy, alternatives: [] }
  }

  answer = answer_at(basis, wall_time, timing)
  prove identical(moving, found)
  prove every other in db.day(timing.date).meetings {
    found == some((timing.date, other)) or basis.rest.meetings.has(other)
  }

  prove every other in basis.rest.meetings {
    found != some((timing.date, other)) and db.day(timing.date).meetings.has(other)
  }

  alternatives = suggestions.best_times(db, wall_time, timing, format, moving)
    .filter(other => suggestions.is_better(other, answer))
  Proposal { answer, busy, alternatives }
}

// What a new meeting would do in each of several weeks.
export query propose_weeks(
  user: User,
  db: State,
  now: Now,
  timing: Timing,
  format: Format,
  weeks: Weeks,
) -> WeeklyProposal {
  // Each week is listed, and is quoted like any other time. There's a total just if all could be
  // saved.
  claim if succeeds {
    weekly_dates(timing.date, weeks) is some(dates)
      and result.weeks.size == dates.size
      and every i in 0..dates.size {
        result.weeks[i].date == dates[i]
          and weekly_quotes.is_answered(db, now, timing, format, result.weeks[i])
      }
  }

  claim if succeeds { weekly_quotes.is_total(result.total, result.weeks) }

  _ = access.viewer(user)
  weekly_quotes.proposal(db, db.wall_time(now), timing, format, meetings.dates_for(timing, weeks))
}
