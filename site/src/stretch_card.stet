// All that someone may see of one stretch, with the buttons to claim it and give it up.
import avatar { Avatar }
import calls
import icons { Icon }
import widgets/dialog
import ../../share/wording { day_and_hours, day_name, hours, length, money, pay_difference }
import ../../src/agenda { Booked, Offer, ShownMeeting, Stretch, Venue }
import ../../src/bookings { Choice, PayChange }
import ../../src/roles { Role }
import ./claim_button { ClaimButton }
import ./claiming
import ./cover_status { open_seats, spare_count, status_of, StatusBadge }
import ./shared_fee { SharedFee }
import ./stretch_facts { own_charges }

pub view StretchCard(stretch: Stretch, role: Role, children: view() = view() {}, ...article) {
  live offer = stretch.offer

  <article class="stretch-card" ...>
    <header>
      <div>
        <p class="muted">{day_name(@offer.date)}</p>
        <h2>{hours(@offer.span)}</h2>
      </div>
      <StatusBadge status={status_of(stretch)}/>
    </header>
    <p class="facts">{facts(@offer).join(" · ")}</p>
    <ul class="meetings">
      for meeting in stretch.meetings key meeting.span.start {
        <MeetingRow meeting={meeting} role={role}/>
      }
    </ul>
    <Team stretch={stretch} may_release={role is :owner}/>
    <footer>
      if role is :interpreter {
        <Fee stretch={stretch}/>
      } else {
        <p class="price">
          <b>{money(stretch.cost, @offer.currency)}</b>
          if stretch.shares_a_fee { <SharedFee/> }
          <small>"{time_billed(stretch.billed_minutes)} billed"</small>
        </p>
      }
      if role is :interpreter { <ClaimButtons stretch={stretch}/> }
    </footer>
    children()
  </article>
}

view Fee(stretch: Stretch) {
  live mine = own_charges(stretch)
  live currency = stretch.offer.currency

  if not @mine.is_empty() {
    <p class="price">
      <b>{money(@mine.sum(it => it.fee), @currency)}</b>
      if @mine.any(it => it.shares_a_fee) { <SharedFee/> }
      <small>"Your fee, for {length(@mine.sum(it => it.billed_minutes))}"</small>
    </p>
  }

  alone = stretch.offer.alone else return

  if stretch.pay_change is some(change) {
    (headline, rest) = pay_difference(change, @currency)
    <p class="price">
      <b>{headline}</b>
      if @mine.is_empty() and change < alone.fee { <SharedFee/> }
      <small>
        if change == alone.fee {
          "{rest}, for {length(alone.billed_minutes)}"
        } else {
          "{rest}. Its fee alone is {money(alone.fee, @currency)}."
        }
      </small>
    </p>
  } else if @mine.is_empty() {
    <p class="price">
      <b>{money(alone.fee, @currency)}</b>
      <small>"Its fee alone, for {length(alone.billed_minutes)}"</small>
    </p>
  }
}

fn facts(offer: Offer) -> List<Text> {
  var found: List<Text> = [length(offer.span.minutes())]
  found.push(if offer.needed == 2 { "Needs a pair" } else { "One interpreter" })
  if offer.venue is some(venue) { found.push(venue_label(venue)) }
  found
}

fn time_billed(seats: [Int]) -> Text {
  if seats.any(it => it != seats[0]) { return seats.map(length).join(" + ") }
  "{seats.size} × {length(seats[0])}"
}

table venue_label(venue: Venue) -> Str {
  :on_site => "On site"
  :remote  => "Remote"
  :mixed   => "On site and remote"
}

view MeetingRow(meeting: ShownMeeting, role: Role) {
  <li>
    if meeting.about is some(about) {
      <b>{about.title}</b>
      <small>"{hours(meeting.span)} · {about.organizer}"</small>
      if not about.place.is_blank() {
        <small class="place">
          <Icon name={if about.format is :remote { icons.video } else { icons.map_pin }}/>
          {about.place}
        </small>
      }
      if not about.notes.is_blank() { <p class="notes">{about.notes}</p> }
      <div class="row links">
        if about.may_change {
          <a href="/meetings/{about.id}" aria-label="Change {about.title}">"Change"</a>
        }
        if about.may_repeat {
          <a href="/meetings/{about.id}/repeat" aria-label="Repeat {about.title}">"Repeat"</a>
        }
      </div>
    } else {
      <b class="muted">"Busy"</b>
      <small>
        {hours(meeting.span)}
        if role is :interpreter { " · details once you're booked" }
      </small>
    }
  </li>
}

view Team(stretch: Stretch, may_release: Bool) {
  <ul class="team">
    for booked in stretch.booked key (booked.id, booked.span.start) {
      <BookedRow booked={booked} offer={stretch.offer} may_release={may_release}/>
    }
    if open_seats(stretch) > 0 {
      <li class="muted">
        <Icon name={icons.user_round_plus}/>
        "{open_seats(stretch).with_noun("seat", "seats")} open"
      </li>
    }
  </ul>
  if may_release and spare_count(stretch) > 0 {
    <p class="alert warning">
      "More interpreters are booked than this needs. Release {spare_count(stretch)}, so that nobody comes for nothing."
    </p>
  }
}

view BookedRow(booked: Booked, offer: Offer, may_release: Bool) {
  live decision = calls.deciding_on(offer)

  <li>
    <Avatar name={booked.name}/>
    <span>
      <b>{booked.name}</b>
      if not booked.spans_all {
        <small class="warning">"Only booked for {hours(booked.span)}"</small>
      } else if not booked.counts {
        <small class="warning">
          if offer.venue is none { "Doesn't count as cover" } else { "Only booked for remote work" }
        </small>
      }
    </span>
    if may_release and not booked.is_over {
      <button
        class="ghost small end"
        aria-label="Release {booked.name}"
        on.click={
          question = "Release {booked.name} from {day_and_hours(offer.date, offer.span)}?"
          if await dialog.confirm(question, accept: "Release", is_destructive: true) {
            await Server.bookings.release(@decision.seen, booked.id)
          }
        }
      >
        "Release"
      </button>
    }
  </li>
}

view ClaimButtons(stretch: Stretch) {
  live decision = calls.deciding_on(stretch.offer)
  live name = day_and_hours(stretch.offer.date, stretch.offer.span)

  if stretch.booked.any(booked => booked.is_mine and not booked.is_over) {
    <button
      aria-label="Withdraw from {@name}"
      on.click={
        if await dialog.confirm(
          "Withdraw from {@name}?",
          accept: "Withdraw",
          is_destructive: true,
        ) {
          await Server.bookings.withdraw(@decision.seen)
          claiming.note_own_change(stretch.offer.date)
        }
      }
    >
      "Withdraw"
    </button>
  }
  if stretch.pay_change is some(change) {
    pay = PayChange { each_alone: [change], together: change }
    <ClaimButton choice={Choice { date: stretch.offer.date, offers: [stretch.offer], pay }}>
      match stretch.my_commitment {
        :part => "Claim all of it"
        :remote_only => "Claim it on site"
        else => "Claim"
      }
    </ClaimButton>
  }
}
