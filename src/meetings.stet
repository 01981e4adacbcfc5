// Adding, changing and canceling meetings. Nothing here looks at what a meeting costs.
import calls { Edit, Seen }
import messages
import time { Date }
import server/backend { Now, Tx, User }
import server/private_rows { Private }
import ../share/news { News, Occasion }
import ../share/spans { Span }
import ../share/timing { Timing, weekly_dates, Weeks }
import ../share/wall_time { WallTime }
import ../share/wording { weekly_days }
import ./access
import ./access { Viewer }
import ./account
import ./day { Day, Details, Format, Meeting, Notes, Obstacle, Place, Title }
import ./day_changes
import ./day_rules
import ./roles { Role }
import ./state { State }
import ./updates

// All that an organizer says about a meeting.
pub data Plan {
  title: Title,
  timing: Timing,
  format: Format = :on_site,
  place: Place = "",
  notes: Notes = "",
}

pub fn Plan.on(self, date: Date) -> Plan { Plan { ..self, timing: Timing { ..@timing, date } } }

pub data OwnMeeting { key id: Text, plan: Plan }
pub data MeetingPage { meeting: OwnMeeting, organizer: Text, has_begun: Bool }

fn plan_of(db: State, viewer: Viewer, date: Date, meeting: Meeting) -> Plan {
  Details { title, place, notes } = access.details(viewer, db.day(date), meeting)
    else panic("whoever may change a meeting may read it")
  Plan { title, timing: Timing.of(date, meeting.span), format: meeting.format, place, notes }
}

export query one(user: User, db: State, now: Now, id: Text) -> MeetingPage {
  viewer = access.viewer(user)
  (date, meeting) = access.meeting_to_change(db, viewer, id)
  MeetingPage {
    meeting: OwnMeeting { id, plan: plan_of(db, viewer, date, meeting) },
    organizer: account.name_of(db, meeting.organizer()),
    has_begun: db.wall_time(now).has_reached(date, meeting.span.start),
  }
}

// Adds a meeting for each week, or none at all, and returns the first one's id. Nothing ties them
// together afterward.
export mutation add(edit db: State, edit tx: Tx, plan: Plan, weeks: Weeks = 1) -> Text {
  // Cost never blocks a meeting. Only who asks and the time can.
  spec found = weekly_dates(plan.timing.date, weeks)
  claim succeeds
    == (is_organizer(old tx)
      and found is some(wanted)
      and wanted.all(date => is_free(old db, (old tx).now, plan.on(date).timing, none)))
  claim if succeeds and found is some(wanted) {
    wanted.all(date => is_saved(db, (old db).day(date), plan.on(date))) and every date: Date {
      wanted.has(date) or identical(db.days.row(date), (old db).days.row(date))
    }
  }

  (viewer, dates) = (access.organizer(tx), dates_for(plan.timing, weeks))
  span = plan.timing.span() else fail calls.invalid(Obstacle.out_of_hours.message())
  if weeks > 1 { check_none_taken(db, tx, dates, span) }

  ids = add_on_each(edit db, edit tx, dates, viewer.id, plan)
  name = account.name_of(db, viewer.id)
  news: News = if weeks == 1 {
    :meeting_added(name, Occasion { date: plan.timing.date, span })
  } else {
    :meetings_added(name, span, dates)
  }

  announce(edit db, edit tx, viewer.id, news)
  copy ids[0]
}

pub fn dates_for(timing: Timing, weeks: Weeks) -> List<Date> {
  weekly_dates(timing.date, weeks)
    else fail calls.invalid("The calendar ends before the last week.")
}

// `meeting_for` would refuse these too, but wouldn't say which they are.
fn check_none_taken(db: State, tx: Tx, dates: [Date], span: Span) {
  now = db.wall_time(tx.now)
  taken = dates.filter(date => db.day(date).obstacle(date, span, now) is some(:clash))
  if taken.is_empty() { return }

  days = with Intl = messages.English {} { weekly_days(taken) }
  fail calls.invalid("There's already a meeting at that time on {days}, so none was added.")
}

export mutation change(edit db: State, edit tx: Tx, id: Text, change: Edit<Plan>) -> Plan {
  // Nor does it block a change, to a meeting that's theirs and is as they saw it.
  claim if access.writer(old tx) returns viewer
      and access.meeting_to_change(old db, viewer, id) returns (date, meeting)
      and plan_of(old db, viewer, date, meeting) returns was
      and change.over(was) returns plan {
    succeeds == (plan == was or is_free(old db, (old tx).now, plan.timing, some((date, meeting))))
      and if succeeds { result == plan }
  }

  // A meeting that's given a new time or format leaves its old time, and no other day changes.
  claim if succeeds
      and (old db).find_meeting(id) is some((date, meeting))
      and (result.timing.date != date
        or result.timing.span() != meeting.span
        or result.format != meeting.format) {
    old_day = (old db).day(date).without(meeting)
    is_free(old db, (old tx).now, result.timing, some((date, meeting)))
      and (every day: Date {
        day == date
          or day == result.timing.date
          or identical(db.days.row(day), (old db).days.row(day))
      })
      and if result.timing.date == date {
        is_saved(db, old_day, result)
      } else {
        is_saved(db, (old db).day(result.timing.date), result)
          and identical(db.day(date).meetings, old_day.meetings)
      }
  }

  // Whatever is changed, every other meeting stays as it was, and so does every other day.
  claim if succeeds and (old db).find_meeting(id) is some((date, meeting)) {
    keeps_the_rest(db, old db, meeting, date, result.timing.date)
  }

  // This is one of the store's invariants, whose proof can't follow a save of two days by itself.
  claim if succeeds and db.is_fitted_since(old db) returns is_fitted { is_fitted }

  viewer = access.writer(tx)
  (date, meeting) = access.meeting_to_change(db, viewer, id)
  old_plan = plan_of(db, viewer, date, meeting)
  plan = change.over(old_plan)
  if plan == old_plan { return plan }
  check_not_begun(db, tx, date, meeting)

  new_date = plan.timing.date
  rest = if new_date == date { db.day(date).without(meeting) } else { db.day(new_date) }
  moved = meeting_for(plan, id, meeting.organizer(), rest, db.wall_time(tx.now))
  day_changes.move(edit db, edit tx, date, meeting, new_date, moved)

  was = Occasion { date, span: meeting.span }
  occasion = Occasion { date: new_date, span: moved.span }
  name = account.name_of(db, viewer.id)
  news: News = if occasion == was {
    :meeting_edited(name, was)
  } else {
    :meeting_moved(name, was, occasion)
  }

  announce(edit db, edit tx, meeting.organizer(), news)
  plan
}

export mutation cancel(edit db: State, edit tx: Tx, seen: Seen<OwnMeeting>) {
  claim if succeeds and (old db).find_meeting(seen.value.id) is some((date, meeting)) {
    keeps_the_rest(db, old db, meeting, date, date)
  }

  // The meeting hadn't begun, and is all that has gone. The store's rules about the past need this.
  claim if succeeds
      and (old db).find_meeting(seen.value.id) is some((date, meeting))
      and db.wall_time(tx.now) returns clock {
    not clock.has_reached(date, meeting.span.start)
      and identical(db.day(date).meetings, (old db).day(date).without(meeting).meetings)
  }

  (viewer, id) = (access.writer(tx), seen.value.id)
  (date, meeting) = access.meeting_to_change(db, viewer, id)
  seen.check_unchanged(OwnMeeting { id, plan: plan_of(db, viewer, date, meeting) })
  check_not_begun(db, tx, date, meeting)
  day_changes.save(edit db, edit tx, date, db.day(date).without(meeting))

  news =
    News.meeting_canceled(account.name_of(db, viewer.id), Occasion { date, span: meeting.span })
  announce(edit db, edit tx, meeting.organizer(), news)
}

// Whether only those two days have changed, and every meeting but this one is still there.
spec fn keeps_the_rest(db: State, earlier: State, meeting: Meeting, from: Date, to: Date) -> Bool {
  (every day: Date {
    day == from or day == to or identical(db.days.row(day), earlier.days.row(day))
  })
    and earlier.day(from).meetings.all(it => it == meeting or db.day(from).meetings.has(it))
    and earlier.day(to).meetings.all(it => it == meeting or db.day(to).meetings.has(it))
}

spec fn is_organizer(tx: Tx) -> Bool {
  (tx.role == Role.owner.rank() or tx.role == Role.colleague.rank())
    and tx.members.get(tx.user_id)?.role == tx.role
}

// Whether the time is within working hours, is still ahead, and overlaps no meeting but the one
// that's `moving`, which mustn't have begun.
pub spec fn is_free(db: State, now: Moment, timing: Timing, moving: (Date, Meeting)?) -> Bool {
  start = timing.start.hour * 60 + timing.start.minute
  end = start + timing.minutes
  clock = db.wall_time(now)
  5 * 60 <= start
    and end <= 23 * 60
    and (timing.date, start) > (clock.date, clock.minute)
    and (if moving is some((date, it)) { (date, it.span.start) > (clock.date, clock.minute) })
    and every other in db.day(timing.date).meetings {
      moving == some((timing.date, other)) or other.span.end <= start or end <= other.span.start
    }
}

pub const begun_message = "That meeting has begun, so it can't be changed or canceled."

fn check_not_begun(db: State, tx: Tx, date: Date, meeting: Meeting) {
  if db.wall_time(tx.now).has_reached(date, meeting.span.start) {
    fail calls.invalid(begun_message)
  }
}

// Returns the new meetings' ids.
fn add_on_each(
  edit db: State,
  edit tx: Tx,
  dates: [Date],
  organizer: Str,
  plan: Plan,
) -> List<Text> {
  proved require dates.all_distinct(it => it)
  spec now = (old tx).now
  claim succeeds == dates.all(date => is_free(old db, now, plan.on(date).timing, none))
  claim if succeeds {
    result.size == dates.size and every date: Date {
      if dates.has(date) {
        is_added(db, old db, date, now, organizer, plan)
      } else {
        identical(db.days.row(date), (old db).days.row(date))
      }
    }
  }

  var ids = List<Text>()
  for done, date in dates {
    invariant ids.size == done
    invariant every it: Date {
      if not dates[..done].has(it) { identical(db.days.row(it), (old db).days.row(it)) }
    }

    invariant every i in 0..done { is_free(old db, now, plan.on(dates[i]).timing, none) }
    invariant every i in 0..done { is_added(db, old db, dates[i], now, organizer, plan) }

    ids.push(add_on(edit db, edit tx, date, organizer, plan))
  }

  ids
}

fn add_on(edit db: State, edit tx: Tx, date: Date, organizer: Str, plan: Plan) -> Text {
  claim succeeds == is_free(old db, (old tx).now, plan.on(date).timing, none)
  claim if succeeds {
    is_added(db, old db, date, (old tx).now, organizer, plan)
      and db.days.differs_only_at((old db).days, date)
  }

  (id, day) = (tx.new_id(), db.day(date))
  meeting = meeting_for(plan.on(date), id, organizer, day, db.wall_time(tx.now))
  day_changes.save(edit db, edit tx, date, day.plus(meeting))
  id
}

// Whether that day has gained this meeting, with all that the store's rules ask of such a change.
spec fn is_added(
  db: State,
  earlier: State,
  date: Date,
  now: Moment,
  organizer: Str,
  plan: Plan,
) -> Bool {
  (before, after, clock) = (earlier.day(date), db.day(date), earlier.wall_time(now))
  is_saved(db, before, plan.on(date))
    and date >= clock.date
    and day_rules.keeps_others_meetings(before, after, organizer)
    and day_rules.keeps_begun_meetings(before, after, date, clock)
    and (day_rules.are_apart(after.meetings) or not day_rules.are_apart(before.meetings))
    and day_rules.books_nobody(before, after)
    and day_rules.keeps_all_bookings(before, after, db.terms_on(date))
    and day_rules.is_fitted(after, db.terms_on(date))
}

// Makes the planned meeting, or refuses its time. `rest` is its day without it.
fn meeting_for(plan: Plan, id: Str, organizer: Str, rest: Day, now: WallTime) -> Meeting {
  // Cost never blocks a meeting, and nor does anything else but the time.
  claim succeeds
    == (plan.timing.span() is some(wanted) and rest.obstacle(plan.timing.date, wanted, now) is none)
  claim if succeeds {
    plan.timing.span() == result.span and result.format == plan.format
  }

  span = plan.timing.span() else fail calls.invalid(Obstacle.out_of_hours.message())
  if rest.obstacle(plan.timing.date, span, now) is some(obstacle) {
    fail calls.invalid(obstacle.message())
  }

  details = Private(organizer, Details { title: plan.title, place: plan.place, notes: plan.notes })
  Meeting { id, span, format: plan.format, details }
}

spec fn is_saved(db: State, rest: Day, plan: Plan) -> Bool {
  plan.timing.span() is some(span)
    and day_changes.is_placed(db, plan.timing.date, rest, span, plan.format)
}

fn announce(edit db: State, edit tx: Tx, organizer: Str, news: News) {
  claim identical(db, State { ..old db, updates: db.updates })

  updates.tell_owner(edit db, edit tx, news)
  if organizer != db.owner_id { updates.tell(edit db, edit tx, organizer, news) }
}
