// A realistic week, which the tests of the screens read back. Each stretch's cost is worked out by
// hand, at the usual terms.
import server/scenarios { TestClient }
import ../share/terms { usual_terms }
import ./helpers
import ./helpers {
  change_terms, claim_at, colleague, interpreter, monday, owner, plan, thursday, tuesday, wednesday,
}
import ./meetings { Plan }

pub data Cast { maya: TestClient, ann: TestClient, bo: TestClient, ivy: TestClient, jo: TestClient }

pub fn sample_week() -> Cast {
  (maya, ann, bo) = (owner(), colleague("Ann"), colleague("Bo"))
  (ivy, jo) = (interpreter("Ivy"), interpreter("Jo"))
  change_terms(maya, usual_terms)

  // One interpreter, for $120.
  _ = helpers.add(ann, "Stand-up", monday, "09:30-09:45")
  _ = helpers.add(bo, "Incident review", monday, "09:45-10:30")
  claim_at(ivy, monday, "09:30")

  // A pair for two and a half hours, for $300.
  planning = plan("Sprint planning", tuesday, "10:00-11:30")
  _ = ann.send(Server.meetings.add(Plan {
    ..planning,
    place: "Room 4",
    notes: "Bring the roadmap.",
  }))

  _ = helpers.add(bo, "Firmware design review", tuesday, "11:40-12:25")
  claim_at(ivy, tuesday, "10:00")
  claim_at(jo, tuesday, "10:00")

  // One interpreter, for $120. Nobody has claimed it.
  _ = maya.send(Server.meetings.add(Plan {
    ..plan("Supplier call", tuesday, "15:00-15:30"),
    format: :remote,
  }))

  // A pair at the minimum, for $240, with one seat open.
  _ = helpers.add(bo, "Architecture forum", wednesday, "13:00-14:30")
  claim_at(jo, wednesday, "13:00")

  // Two stretches of one interpreter, for $120 each.
  _ = helpers.add(ann, "One-to-one", thursday, "10:00-10:30")
  _ = helpers.add(ann, "Hiring debrief", thursday, "16:30-17:30")
  claim_at(ivy, thursday, "10:00")
  Cast { maya, ann, bo, ivy, jo }
}
