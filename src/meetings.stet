// Adding, changing and canceling meetings. Nothing here looks at what a meeting costs.
import calls { Edit, Seen }
import time { Date }
import server/backend { Now, Tx, User }
import server/private_rows { Private }
import ../share/news { News, Occasion }
import ../share/spans { Span }
import ../share/timing { Timing }
import ./access
import ./access { Viewer }
import ./account
import ./day { Details, Format, Meeting, Notes, Obstacle, Place, Title }
import ./day_changes
import ./state { State }
import ./updates

// All that an organizer says about a meeting.
pub data Plan {
  title: Title,
  timing: Timing,
  format: Format = :on_site,
  place: Place = "",
  notes: Notes = "",
}

pub data OwnMeeting { key id: Text, plan: Plan }
pub data MeetingPage { meeting: OwnMeeting, organizer: Text, has_begun: Bool }

fn plan_of(db: State, viewer: Viewer, date: Date, meeting: Meeting) -> Plan {
  Details { title, place, notes } = access.details(viewer, db.day(date), meeting)
    else panic("whoever may change a meeting may read it")
  Plan { title, timing: Timing.of(date, meeting.span), format: meeting.format, place, notes }
}

export query one(user: User, db: State, now: Now, id: Text) -> MeetingPage {
  viewer = access.viewer(user)
  (date, meeting) = access.meeting_to_change(db, viewer, id)
  MeetingPage {
    meeting: OwnMeeting { id, plan: plan_of(db, viewer, date, meeting) },
    organizer: account.name_of(db, meeting.organizer()),
    has_begun: db.wall_time(now).has_reached(date, meeting.span.start),
  }
}

export mutation add(edit db: State, edit tx: Tx, plan: Plan) -> Text {
  (viewer, id) = (access.organizer(tx), tx.new_id())
  occasion = free_time(db, tx, id, plan.timing)
  put_meeting(edit db, edit tx, occasion.date, plan.meeting(id, viewer.id, occasion.span))
  announce(edit db, edit tx, viewer.id, :meeting_added(account.name_of(db, viewer.id), occasion))
  id
}

export mutation change(edit db: State, edit tx: Tx, id: Text, change: Edit<Plan>) -> Plan {
  viewer = access.writer(tx)
  (date, meeting) = access.meeting_to_change(db, viewer, id)
  old_plan = plan_of(db, viewer, date, meeting)
  plan = change.over(old_plan)
  if plan == old_plan { return plan }
  check_not_begun(db, tx, date, meeting)

  // Within a day it's moved in one step, so that its interpreters keep the time that it still has.
  (was, occasion) = (Occasion { date, span: meeting.span }, free_time(db, tx, id, plan.timing))
  if occasion.date != date { remove_meeting(edit db, edit tx, date, id) }
  put_meeting(edit db, edit tx, occasion.date, plan.meeting(id, meeting.organizer(), occasion.span))

  name = account.name_of(db, viewer.id)
  news: News = if occasion == was {
    :meeting_edited(name, was)
  } else {
    :meeting_moved(name, was, occasion)
  }

  announce(edit db, edit tx, meeting.organizer(), news)
  plan
}

export mutation cancel(edit db: State, edit tx: Tx, seen: Seen<OwnMeeting>) {
  (viewer, id) = (access.writer(tx), seen.value.id)
  (date, meeting) = access.meeting_to_change(db, viewer, id)
  seen.check_unchanged(OwnMeeting { id, plan: plan_of(db, viewer, date, meeting) })
  check_not_begun(db, tx, date, meeting)
  remove_meeting(edit db, edit tx, date, id)

  news =
    News.meeting_canceled(account.name_of(db, viewer.id), Occasion { date, span: meeting.span })
  announce(edit db, edit tx, meeting.organizer(), news)
}

fn check_not_begun(db: State, tx: Tx, date: Date, meeting: Meeting) {
  if db.wall_time(tx.now).has_reached(date, meeting.span.start) {
    fail calls.invalid("That meeting has begun, so it can't be changed or canceled.")
  }
}

// Refuses a time that the meeting with this id can't have.
fn free_time(db: State, tx: Tx, id: Str, timing: Timing) -> Occasion {
  date = timing.date
  span = timing.span() else fail calls.invalid(Obstacle.out_of_hours.message())
  if db.day(date).without(id).obstacle(date, span, db.wall_time(tx.now)) is some(obstacle) {
    fail calls.invalid(obstacle.message())
  }

  Occasion { date, span }
}

fn Plan.meeting(self, id: Str, organizer: Str, span: Span) -> Meeting {
  details = Details { title: @title, place: @place, notes: @notes }
  Meeting { id, span, format: @format, details: Private(organizer, details) }
}

fn put_meeting(edit db: State, edit tx: Tx, date: Date, meeting: Meeting) {
  var day = db.day(date).without(meeting.id)
  day.meetings.push(meeting)
  day_changes.save(edit db, edit tx, date, day)
}

fn remove_meeting(edit db: State, edit tx: Tx, date: Date, id: Str) {
  day_changes.save(edit db, edit tx, date, db.day(date).without(id))
}

fn announce(edit db: State, edit tx: Tx, organizer: Str, news: News) {
  updates.tell_owner(edit db, edit tx, news)
  if organizer != db.owner_id { updates.tell(edit db, edit tx, organizer, news) }
}
