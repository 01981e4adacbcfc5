// The screens that add a meeting, and that change or cancel one.
import calls
import editing { Draft }
import router
import time { Date }
import widgets/dialog
import widgets/toasts
import ../../share/spans { Minute }
import ../../share/terms { Currency }
import ../../share/timing { office_hours, Timing, Weeks }
import ../../share/wall_time { clock_at, WallTime }
import ../../share/wording { zone_label }
import ../../src/meetings { OwnMeeting, Plan }
import ../../src/setup { Setup }
import ./layout { Field, Shell }
import ./plan_fields { PlanFields }
import ./quote_panel { QuotePanel }
import ./weeks_panel { WeeksPanel }

// A slot in the week gives a date and a start, which the clock mustn't change. The New meeting
// button gives only the first day to offer.
view NewMeeting(date: Date? = none, start: Minute? = none) at "/new-meeting" in Shell {
  live setup = await Server.setup.current()
  live soon = first_offer(@setup.now, date else @setup.now.date)
  live day = if start is none { @soon.date } else { date else @soon.date }
  live timing = Timing { date: @day, start: clock_at(start else @soon.minute), minutes: 30 }

  <AddingForm timing={@timing} like={none} setup={@setup}/>
}

view RepeatMeeting(id: Text) at "/meetings/{id}/repeat" in Shell {
  live setup = await Server.setup.current()
  live page = await Server.meetings.one(id)
  live plan = @page.meeting.plan
  live date = next_time(@plan.timing.date, @setup.now.date)

  <AddingForm timing={Timing { ..@plan.timing, date: @date }} like={@plan} setup={@setup}/>
}

// The first day with the same weekday that's after both this one and today.
fn next_time(date: Date, today: Date) -> Date {
  weeks = max(0, time.days_between(date, today)) / 7 + 1
  date.plus_days(weeks * 7) else date
}

view AddingForm(timing: Timing, like: Plan?, setup: Setup) {
  var draft = Draft<Plan>.blank().preset((edit new) => {
    if like is some(plan) { new.set(plan) }
    new.timing.set(timing)
  })

  var weeks: Weeks? = 1
  live currency = setup.profile.currency

  <title>"New meeting"</title>
  <main class="flow">
    <hgroup>
      <h1>"New meeting"</h1>
      <p>"Times are in {zone_label(setup.profile.zone)}."</p>
    </hgroup>
    <form
      class="planner"
      edits={edit @draft}
      key={1}
      on.submit={
        (week, count) = (@draft.timing.date.value(), @weeks)
        _ = await Server.meetings.add(form)
        leave(week, added_message(count))
      }
    >
      <PlanFields plan={edit @draft} quote_heading="Interpreting at this time">
        <Field label="Weeks" name="weeks" type="number" value={edit @weeks} required/>
        view quote(typed, format) {
          if @weeks is none {
            <p class="muted">"Enter from 1 to 26 weeks to see what they would cost."</p>
          } else if @weeks is some(count) and count > 1 {
            <WeeksPanel timing={typed} format={format} weeks={count} currency={@currency}/>
          }
          <QuotePanel
            timing={typed}
            format={format}
            currency={@currency}
            is_first_of_several={@weeks != 1}
            on.pick={@draft.timing.set(value)}
          />
        }
      </PlanFields>
      <footer>
        <button type="button" on.click={leave(timing.date, none)}>"Back"</button>
        <button class="primary">"Add meeting"</button>
      </footer>
    </form>
  </main>
}

fn added_message(weeks: Weeks?) -> Text {
  if weeks is some(count) and count > 1 { return "{count} meetings have been added." }
  "The meeting has been added."
}

// The time that the form starts with, which is the next whole hour in the office.
fn first_offer(now: WallTime, date: Date) -> WallTime {
  if date > now.date { return WallTime { date, minute: 10 * 60 } }
  next_hour = (now.minute / 60 + 1) * 60
  if next_hour >= office_hours.end {
    return WallTime { date: now.date.plus_days(1) else date, minute: 10 * 60 }
  }

  WallTime { date: now.date, minute: max(office_hours.start, next_hour) }
}

// Goes to the week that has this date in it.
fn leave(date: Date?, message: Str?) {
  if message is some(text) { toasts.show(text, kind: :success) }
  if date is some(day) { router.push("/?date={day}") } else { router.push("/") }
}

view MeetingScreen(id: Text) at "/meetings/{id}" in Shell {
  live setup = await Server.setup.current()
  live page = await Server.meetings.one(id)

  <title>"Change a meeting"</title>
  <main class="flow">
    <hgroup>
      <h1>"Change a meeting"</h1>
      <p>"Organized by {@page.organizer}. Times are in {zone_label(@setup.profile.zone)}."</p>
    </hgroup>
    if @page.has_begun {
      <p class="alert">"This meeting has begun, so it can't be changed or canceled."</p>
    } else {
      <MeetingEditor meeting={@page.meeting} currency={@setup.profile.currency}/>
    }
  </main>
}

view MeetingEditor(meeting: OwnMeeting, currency: Currency) {
  var draft = Draft.of(meeting.plan)
  live decision = calls.deciding_on(meeting)

  action cancel_meeting() {
    skip if running

    date = meeting.plan.timing.date
    is_sure = await dialog.confirm(
      "Cancel “{meeting.plan.title}”?",
      detail: "Any interpreters are released from the time that's no longer needed.",
      accept: "Cancel it",
      decline: "Keep it",
      is_destructive: true,
    )

    if not is_sure { return }
    await Server.meetings.cancel(@decision.seen)
    leave(date, "The meeting has been canceled.")
  }

  <form
    class="planner"
    edits={edit @draft}
    key={meeting.id}
    on.submit={
      week = @draft.timing.date.value()
      await Server.meetings.change(meeting.id, form)
      leave(week, "The meeting has been saved.")
    }
  >
    <PlanFields plan={edit @draft} quote_heading="Compared with its present time">
      view quote(typed, format) {
        <QuotePanel
          timing={typed}
          format={format}
          currency={currency}
          meeting_id={meeting.id}
          on.pick={@draft.timing.set(value)}
        />
      }
    </PlanFields>
    <footer>
      <button type="button" class="ghost danger" on.click={cancel_meeting()}>
        "Cancel meeting"
      </button>
      <button type="button" class="end" on.click={leave(meeting.plan.timing.date, none)}>
        "Back"
      </button>
      <button class="primary">"Save"</button>
    </footer>
  </form>
}
