// Who may see and do what. Queries and mutations ask these functions, and don't test the user
// themselves. Those that are only for the owner take `Staff` instead.
import calls
import time { Date }
import server/backend { Tx, User }
import server/private_rows
import ./cover { Booking }
import ./day { Day, Details, Meeting }
import ./roles
import ./roles { Role }
import ./state { State }

// A caller who has been let in. Only this module can make one, so an export can't skip the check.
pub check Viewer { pub readonly id: Text, pub readonly role: Role }

pub fn viewer(user: User) -> Viewer { let_in(user.id, user.role) }

// The viewer for a mutation. A call has the role that it arrived with, and the owner may have
// changed that while it waited for its turn.
pub fn writer(tx: Tx) -> Viewer {
  spec role = roles.with_rank(tx.role)
  claim succeeds == (tx.members.get(tx.user_id)?.role == tx.role and role is not :waiting)
  claim if succeeds { result.id == tx.user_id and result.role == role }

  if tx.members.get(tx.user_id)?.role != tx.role {
    fail calls.forbidden("Your role has just changed, so nothing was saved.")
  }

  let_in(tx.user_id, tx.role)
}

fn let_in(id: Str, rank: Int) -> Viewer {
  role = roles.with_rank(rank)
  if role is :waiting {
    fail calls.forbidden("You've joined. The calendar will open once its owner has let you in.")
  }

  Viewer { id, role }
}

pub fn organizer(tx: Tx) -> Viewer {
  caller = writer(tx)
  if caller.role is :interpreter { fail calls.forbidden("Interpreters can't add meetings.") }
  caller
}

pub fn interpreter(tx: Tx) -> Viewer {
  caller = writer(tx)
  caller.check_may_claim()
  caller
}

pub fn Viewer.check_may_claim(self) {
  if not @may_claim() {
    fail calls.forbidden("Only interpreters can claim stretches.")
  }
}

pub fn Viewer.may_claim(self) -> Bool { @role is :interpreter }

// Someone who has been disabled, or made a colleague, keeps their past bookings but can't claim.
pub fn still_interprets(tx: Tx, id: Str) -> Bool {
  tx.members.get(id) is some(member)
    and member.role == Role.interpreter.rank()
    and not member.disabled
}

pub fn Viewer.may_change(self, meeting: Meeting) -> Bool {
  @role is :owner or (@role is :colleague and meeting.organizer() == @id)
}

// Someone else's meeting gets the same answer as one that doesn't exist.
pub fn meeting_to_change(db: State, viewer: Viewer, id: Str) -> (Date, Meeting) {
  claim succeeds
    == (db.find_meeting(id) is some((_, found))
      and (viewer.role is :owner
        or (viewer.role is :colleague and found.details.owner == viewer.id)))
  claim if succeeds { db.find_meeting(id) == some(result) }

  if db.find_meeting(id) is some((date, meeting)) and viewer.may_change(meeting) {
    return (date, meeting)
  }

  fail calls.not_found("That meeting has been canceled, or isn't yours.")
}

// This is the only way to a meeting's details, as a claim in main.stet says.
pub fn details(viewer: Viewer, day: Day, meeting: Meeting) -> Details? {
  claim (result is not none) == match viewer.role {
    :owner => true
    :colleague => meeting.details.owner == viewer.id
    :interpreter => any booking in day.bookings {
      booking.interpreter == viewer.id
        and booking.span.start < meeting.span.end
        and meeting.span.start < booking.span.end
    }
    :waiting => false
  }

  is_interpreting = viewer.role is :interpreter and day.has_booking(viewer.id, meeting.span)
  if not (viewer.may_change(meeting) or is_interpreting) { return none }
  meeting.details.read(private_rows.read_as(meeting.organizer()))
}

// Interpreters have to know whether to travel before they claim a stretch.
pub fn Viewer.may_see_venues(self) -> Bool { @role is :owner | :interpreter }

// A colleague sees who is interpreting only their own meetings.
pub fn Viewer.may_see_booking(self, day: Day, booking: Booking) -> Bool {
  @role is :owner | :interpreter or day.meetings_in(booking.span).any(it => @may_change(it))
}

// A fee hints at its interpreter's other bookings.
pub fn Viewer.may_see_pay(self) -> Bool { @role is :owner | :interpreter }
