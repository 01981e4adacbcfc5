// The week, drawn to scale. The style sheet places each block by the minutes in its `--from` and
// `--for`, and in a narrow window it makes a list of them.
import locale
import time { Date }
import ../../share/spans { Span }
import ../../share/terms { Currency }
import ../../share/timing { hours_around }
import ../../share/wall_time { WallTime }
import ../../share/wording { clock, day_and_hours, day_name, hours, money }
import ../../src/agenda { Offer, ShownDay, ShownMeeting, Stretch }
import ../../src/setup { Setup }
import ./cover_status { status_of, StatusIcon }

pub view WeekGrid(days: List<ShownDay>, setup: Setup, may_add: Bool, on.open: Offer) {
  live shown = hours_around(days.flat_map(day => day.stretches).map(it => it.offer.span))

  <div class="week-grid" style.--for={@shown.minutes()}>
    <div class="hours" aria-hidden="true">
      for minute in @shown.start..@shown.end by 60 { <span>{clock(minute)}</span> }
    </div>
    for day in days if day.date.weekday() <= 5 or not day.stretches.is_empty() {
      <DayColumn day={day} shown={@shown} setup={setup} may_add={may_add} on.open={on.open(value)}/>
    }
  </div>
}

view DayColumn(day: ShownDay, shown: Span, setup: Setup, may_add: Bool, on.open: Offer) {
  live currency = setup.profile.currency

  <section
    class="day"
    class.today={day.date == setup.now.date}
    class.past={day.date < setup.now.date}
    aria-label={locale.date(day.date, :full)}
  >
    <h2>
      <span>"{locale.date(day.date, :short_weekday)} " <b>{day.date.day}</b></span>
      if not day.stretches.is_empty() {
        <small>{money(day.stretches.sum(stretch => stretch.cost), @currency)}</small>
      }
    </h2>
    <div class="track">
      if day.stretches.is_empty() { <p class="muted no-meetings">"No meetings"</p> }
      if may_add {
        <FreeSlots date={day.date} shown={shown} now={setup.now}/>
      }
      for stretch in day.stretches key stretch.offer.span.start {
        <StretchBlock
          stretch={stretch}
          origin={shown.start}
          currency={@currency}
          on.click={on.open(stretch.offer)}
        />
      }
    </div>
  </section>
}

// These lie under the stretches. The Tab key skips them, since New meeting does the same job.
view FreeSlots(date: Date, shown: Span, now: WallTime) {
  for minute in shown.start..shown.end by 30 if not now.has_reached(date, minute) {
    <a
      class="slot"
      href="/new-meeting?date={date}&start={minute}"
      tabindex="-1"
      aria-label="New meeting on {day_name(date)} at {clock(minute)}"
      style.--from={minute - shown.start}
    >
      "+ {clock(minute)}"
    </a>
  }
}

view StretchBlock(stretch: Stretch, origin: Int, currency: Currency, ...button) {
  live span = stretch.offer.span
  live status = status_of(stretch)

  <button
    class="plain stretch {@status.name}"
    class.mine={stretch.my_commitment is not :nothing}
    style.--from={@span.start - origin}
    style.--for={@span.minutes()}
    aria-label="{day_and_hours(stretch.offer.date, @span)}: {@status.label}"
    ...
  >
    <span class="meetings">
      for meeting in stretch.meetings key meeting.span.start {
        <MeetingBlock meeting={meeting} origin={@span.start}/>
      }
    </span>
    <span class="rail">
      <b><StatusIcon status={@status}/>"{stretch.team_size}/{stretch.offer.needed}"</b>
      <small>
        {money(stretch.cost, currency)}
        if stretch.shares_a_fee { " shared" }
      </small>
    </span>
  </button>
}

view MeetingBlock(meeting: ShownMeeting, origin: Int) {
  <span
    class="meeting"
    class.busy={meeting.about is none}
    style.--from={meeting.span.start - origin}
    style.--for={meeting.span.minutes()}
  >
    <b>{meeting.about?.title else "Busy"}</b>
    <small>{hours(meeting.span)}</small>
  </span>
}
