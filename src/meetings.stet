// Adding, changing and canceling meetings. Nothing here looks at what a meeting costs.
import calls { Edit, Seen }
import time { Date }
import server/backend { Now, Tx, User }
import server/private_rows { Private }
import ../share/timing { Timing }
import ./access
import ./access { Viewer }
import ./account
import ./day { Day, Details, Format, Meeting, Notes, Obstacle, Place, Title }
import ./state { State }

// All that an organizer says about a meeting.
pub data Plan {
  title: Title,
  timing: Timing,
  format: Format = :on_site,
  place: Place = "",
  notes: Notes = "",
}

pub data OwnMeeting { key id: Text, plan: Plan }
pub data MeetingPage { meeting: OwnMeeting, organizer: Text, has_begun: Bool }

fn plan_of(db: State, viewer: Viewer, date: Date, meeting: Meeting) -> Plan {
  Details { title, place, notes } = access.details(viewer, db.day(date), meeting)
    else panic("whoever may change a meeting may read it")
  Plan { title, timing: Timing.of(date, meeting.span), format: meeting.format, place, notes }
}

export query one(user: User, db: State, now: Now, id: Text) -> MeetingPage {
  viewer = access.viewer(user)
  (date, meeting) = access.meeting_to_change(db, viewer, id)
  MeetingPage {
    meeting: OwnMeeting { id, plan: plan_of(db, viewer, date, meeting) },
    organizer: account.name_of(db, meeting.organizer()),
    has_begun: db.wall_time(now).has_reached(date, meeting.span.start),
  }
}

export mutation add(edit db: State, edit tx: Tx, plan: Plan) -> Text {
  viewer = access.organizer(tx)
  id = tx.new_id()
  date = plan.timing.date
  db.put_day(date, with_meeting(db, tx, db.day(date), id, viewer.id, plan))
  id
}

export mutation change(edit db: State, edit tx: Tx, id: Text, change: Edit<Plan>) -> Plan {
  viewer = access.writer(tx)
  (old_date, meeting) = access.meeting_to_change(db, viewer, id)
  plan = change.over(plan_of(db, viewer, old_date, meeting))
  check_not_begun(db, tx, old_date, meeting)

  date = plan.timing.date
  new_day = with_meeting(db, tx, db.day(date).without(id), id, meeting.organizer(), plan)
  if date != old_date { db.put_day(old_date, db.day(old_date).without(id)) }
  db.put_day(date, new_day)
  plan
}

export mutation cancel(edit db: State, edit tx: Tx, seen: Seen<OwnMeeting>) {
  (viewer, id) = (access.writer(tx), seen.value.id)
  (date, meeting) = access.meeting_to_change(db, viewer, id)
  seen.check_unchanged(OwnMeeting { id, plan: plan_of(db, viewer, date, meeting) })
  check_not_begun(db, tx, date, meeting)
  db.put_day(date, db.day(date).without(id))
}

fn check_not_begun(db: State, tx: Tx, date: Date, meeting: Meeting) {
  if db.wall_time(tx.now).has_reached(date, meeting.span.start) {
    fail calls.invalid("That meeting has begun, so it can't be changed or canceled.")
  }
}

// Returns the day with one more meeting, or refuses the time.
fn with_meeting(db: State, tx: Tx, day: Day, id: Str, organizer: Str, plan: Plan) -> Day {
  span = plan.timing.span() else fail calls.invalid(Obstacle.out_of_hours.message())
  if day.obstacle(plan.timing.date, span, db.wall_time(tx.now)) is some(obstacle) {
    fail calls.invalid(obstacle.message())
  }

  details = Private(organizer, Details { title: plan.title, place: plan.place, notes: plan.notes })
  var fuller = copy day
  fuller.meetings.push(Meeting { id, span, format: plan.format, details })
  fuller
}
