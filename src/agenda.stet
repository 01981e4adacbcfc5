// The calendar as each person may see it.
import time { Date }
import server/backend { Now, User }
import ../share/spans { Span }
import ../share/stretches
import ../share/terms { Currency, Money, Terms }
import ../share/visits
import ../share/visits { Charge, Pay }
import ../share/wall_time { Progress, WallTime }
import ./access
import ./access { Viewer }
import ./account
import ./cover
import ./day { Day, Details, Format, Meeting }
import ./state { State }

pub type Venue = on_site | remote | mixed

// What an interpreter agrees to by claiming a stretch. Colleagues aren't given the last two.
pub data Offer {
  date: Date,
  span: Span,
  zone: Text,
  needed: Int,
  currency: Currency,
  alone: Pay?,  // for someone who has nothing else that day
  venue: Venue?,
}

pub data About {
  id: Text,
  title: Text,
  organizer: Text,
  format: Format,
  place: Text,
  notes: Text,
  may_change: Bool,
  may_repeat: Bool,
}

// Someone who may not see what it's about only learns that she's busy.
pub data ShownMeeting { span: Span, about: About? }

// Someone's booking in a stretch. It has its `charge` whether or not it `counts` toward cover,
// since that time was agreed. Colleagues aren't given that.
pub data Booked {
  id: Text,
  name: Text,
  is_mine: Bool,
  span: Span,
  spans_all: Bool,
  counts: Bool,
  is_over: Bool,
  charge: Charge?,
}

// How much of a stretch the viewer has agreed to.
pub type Commitment = nothing | part | remote_only | whole | has_left

// `cost` and `billed_minutes` are what it adds to the plan for its day, whoever claims it.
pub data Stretch {
  offer: Offer,
  billed_minutes: List<Int>,  // for each seat
  cost: Money,
  shares_a_fee: Bool,
  team_size: Int,
  is_covered: Bool,
  progress: Progress,
  meetings: List<ShownMeeting>,
  booked: List<Booked>,
  my_commitment: Commitment,
  may_claim: Bool,
  pay_change: Money?,  // If they may, this is what that would do to their pay for the day.
}

pub data ShownDay { key date: Date, stretches: List<Stretch> }

// The week that has this date in it, or else this week, from Monday to Sunday.
export query week(user: User, db: State, now: Now, date: Date?) -> List<ShownDay> {
  (viewer, wall_time) = (access.viewer(user), db.wall_time(now))
  monday = (date else wall_time.date).monday()
  [0, 1, 2, 3, 4, 5, 6].filter_map(offset => monday.plus_days(offset)).map(day => {
    ShownDay { date: day, stretches: stretches_on(db, viewer, day, wall_time) }
  })
}

// The stretches of the month that has this date in it, or else of this month, in order.
export query month(user: User, db: State, now: Now, date: Date?) -> List<Stretch> {
  (viewer, wall_time) = (access.viewer(user), db.wall_time(now))
  wanted = (date else wall_time.date).year_month()
  dates = wanted.first_day().through(wanted.last_day())
  dates.flat_map(day => stretches_on(db, viewer, day, wall_time))
}

// Every stretch that isn't over, in order.
export query upcoming(user: User, db: State, now: Now) -> List<Stretch> {
  (viewer, wall_time) = (access.viewer(user), db.wall_time(now))
  dates = db.days.all().from(wall_time.date).keys()
  dates
    .flat_map(date => stretches_on(db, viewer, date, wall_time))
    .filter(stretch => stretch.progress is not :over)
}

fn stretches_on(db: State, viewer: Viewer, date: Date, now: WallTime) -> List<Stretch> {
  // A colleague is given no interpreter's fee or billed time.
  claim if viewer.role is :colleague {
    result.all(stretch => {
      stretch.booked.all(it => it.charge is none)
        and stretch.offer.alone is none
        and stretch.pay_change is none
    })
  }

  (day, terms) = (db.day(date), db.terms_on(date))
  spans = day.stretches(terms)
  (seats, charges) = (stretches.seats(spans, terms), charges_by_interpreter(day, terms))
  spans.map(span => {
    own_seats = seats.filter(seat => seat.span == span)
    progress = now.progress(date, span)
    may_claim = viewer.may_claim() and day.claim_refusal(viewer.id, span, terms, progress) is none
    Stretch {
      offer: offer(db, viewer, date, span),
      billed_minutes: own_seats.map(seat => seat.billed_minutes),
      cost: own_seats.sum(seat => seat.fee),
      shares_a_fee: own_seats.any(seat => seat.shares_a_fee),
      team_size: day.team(span).size,
      is_covered: day.is_covered(span, terms),
      progress,
      meetings: day.meetings_in(span).map(
        meeting => shown_meeting(
          db,
          viewer,
          day,
          meeting,
          now.has_reached(date, meeting.span.start),
        )
      ),
      booked: booked_for(db, viewer, date, span, now, charges),
      my_commitment: commitment_of(viewer.id, day, span),
      may_claim,
      pay_change: if may_claim { day.pay_change(viewer.id, [span], terms) } else { none },
    }
  })
}

pub fn offer(db: State, viewer: Viewer, date: Date, span: Span) -> Offer {
  (day, terms) = (db.day(date), db.terms_on(date))
  Offer {
    date,
    span,
    zone: db.zone_name(),
    needed: stretches.interpreters_needed(span, terms),
    currency: db.currency,
    alone: if viewer.may_see_pay() { Pay.of(span, terms) } else { none },
    venue: if viewer.may_see_venues() { venue_of(day.meetings_in(span)) } else { none },
  }
}

fn venue_of(meetings: [Meeting]) -> Venue {
  if meetings.all(meeting => meeting.format is :on_site) { return :on_site }
  if meetings.all(meeting => meeting.format is :remote) { :remote } else { :mixed }
}

fn shown_meeting(
  db: State,
  viewer: Viewer,
  day: Day,
  meeting: Meeting,
  has_begun: Bool,
) -> ShownMeeting {
  about = access.details(viewer, day, meeting).map(details => About {
    id: meeting.id,
    title: details.title,
    organizer: account.name_of(db, meeting.organizer()),
    format: meeting.format,
    place: details.place,
    notes: details.notes,
    may_change: viewer.may_change(meeting) and not has_begun,
    may_repeat: viewer.may_change(meeting),
  })

  ShownMeeting { span: meeting.span, about }
}

fn charges_by_interpreter(day: Day, terms: Terms) -> Map<Text, List<Charge>> {
  interpreters = Set.of(day.bookings.map(booking => booking.interpreter)).keys()
  Map.of(interpreters, id => (id, visits.charges(cover.booked_by(day.bookings, id), terms)))
}

fn booked_for(
  db: State,
  viewer: Viewer,
  date: Date,
  stretch: Span,
  now: WallTime,
  charges: Map<Text, List<Charge>>,
) -> List<Booked> {
  day = db.day(date)
  shown = day.bookings.filter(it => it.span.overlaps(stretch) and viewer.may_see_booking(day, it))
  shown.map(booking => Booked {
    id: booking.interpreter,
    name: account.name_of(db, booking.interpreter),
    is_mine: booking.interpreter == viewer.id,
    span: booking.span,
    spans_all: booking.span.contains(stretch),
    counts: booking.counts(stretch, day.is_remote(stretch)),
    is_over: now.has_reached(date, booking.span.end),
    charge: if viewer.may_see_pay() {
      charges[booking.interpreter].first_where(it => it.span == booking.span)
    } else {
      none
    },
  })
}

fn commitment_of(interpreter: Str, day: Day, stretch: Span) -> Commitment {
  if day.team(stretch).has(interpreter) { return :whole }
  if day.was_left_by(interpreter, stretch) { return :has_left }
  booking = day.bookings.first_where(it => it.is_for(interpreter, stretch)) else return :nothing
  if booking.span.contains(stretch) { :remote_only } else { :part }
}
