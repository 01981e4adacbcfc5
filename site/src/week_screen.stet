// The first screen, which has one week of the calendar and its totals.
import icons { Icon }
import locale
import time { Date }
import widgets/dialog
import ../../share/terms { Currency }
import ../../share/wording { money, zone_label }
import ../../src/account
import ../../src/agenda { Offer, Stretch }
import ../../src/roles { Role }
import ../../src/setup
import ./cover_status { open_seats, Status, StatusBadge }
import ./layout { Pager, Shell }
import ./stretch_card { StretchCard }
import ./stretch_facts { is_same_stretch, own_charges }
import ./week_grid { WeekGrid }

view WeekScreen(date: Date? = none) at "/" in Shell {
  live me = await Server.account.me()
  live setup = await Server.setup.current()
  live days = await Server.agenda.week(date)
  live stretches = @days.flat_map(day => day.stretches)
  var opened: Offer? = none
  live may_add = @me.role is not :interpreter
  live monday = @days[0].date
  live heading = if @me.role is :owner { "Your week" } else { "{@setup.profile.name}'s week" }

  <title>{@heading}</title>
  <main class="flow week">
    <header>
      <hgroup>
        <h1>{@heading}</h1>
        <p>"From {locale.date(@monday, :long)} · {zone_label(@setup.profile.zone)}"</p>
      </hgroup>
      <Pager
        unit="week"
        previous="/?date={@monday.plus_days(-7) else @monday}"
        current="/"
        next="/?date={@monday.plus_days(7) else @monday}"
      />
      if @may_add {
        <a class="button primary" href="/new-meeting?date={@monday}">
          <Icon name={icons.plus}/>"New meeting"
        </a>
      }
    </header>
    if @me.role is :owner and (@setup.profile.zone is none or not @setup.has_own_terms) {
      <p class="alert primary">
        <span>
          "This calendar isn't set up yet. "
          <a href="/terms">"Set your name, time zone and terms"</a>
          ", so that colleagues see the right costs."
        </span>
      </p>
    }
    if @me.role is :interpreter {
      <WorkTotals stretches={@stretches} currency={@setup.profile.currency}/>
    } else {
      <CoverTotals stretches={@stretches} role={@me.role} currency={@setup.profile.currency}/>
    }
    <WeekGrid days={@days} setup={@setup} may_add={@may_add} on.open={@opened = value}/>
    <p class="row legend">
      for status in Status.all { <StatusBadge status={status}/> }
      <small class="muted">"1/2 means that one of two interpreters spans the whole stretch."</small>
      if @stretches.any(stretch => stretch.shares_a_fee) {
        <small class="muted">"“Shared” means that it shares a fee with an earlier stretch."</small>
      }
    </p>
  </main>
  if @opened is some(offer) {
    <dialog.Sheet side={:right} aria-label="Stretch" on.close={@opened = none}>
      <div class="stack">
        <button class="ghost icon end" aria-label="Close" on.click={@opened = none}>
          <Icon name={icons.x}/>
        </button>
        if @stretches.first_where(stretch => is_same_stretch(stretch.offer, offer))
            is some(stretch) {
          <StretchCard stretch={stretch} role={@me.role}/>
        } else {
          <p class="empty">"This stretch's meetings have been moved or canceled."</p>
        }
      </div>
    </dialog.Sheet>
  }
}

// The meetings that are counted are the viewer's own, which for the owner is all of them.
view CoverTotals(stretches: List<Stretch>, role: Role, currency: Currency) {
  live meetings = stretches.sum(own_meetings)
  live covered = stretches.filter(stretch => stretch.is_covered).sum(own_meetings)
  live seats = stretches.filter(stretch => stretch.progress is not :over).sum(open_seats)
  live pairs = stretches.count(stretch => stretch.offer.needed == 2)

  <dl class="stats">
    <div>
      <dt>
        if role is :owner { "Meetings covered" } else { "Your meetings covered" }
      </dt>
      <dd>"{@covered} of {@meetings}"</dd>
    </div>
    <div><dt>"Seats to fill"</dt><dd>{@seats}</dd></div>
    <div><dt>"Stretches in pairs"</dt><dd>"{@pairs} of {stretches.size}"</dd></div>
    <div><dt>"Cost of the week"</dt><dd>{money(stretches.sum(it => it.cost), currency)}</dd></div>
  </dl>
}

fn own_meetings(stretch: Stretch) -> Int {
  stretch.meetings.count(meeting => meeting.about is not none)
}

view WorkTotals(stretches: List<Stretch>, currency: Currency) {
  live mine = stretches.flat_map(own_charges)

  <dl class="stats">
    <div><dt>"Your bookings"</dt><dd>{@mine.size}</dd></div>
    <div><dt>"Your fees"</dt><dd>{money(@mine.sum(it => it.fee), currency)}</dd></div>
    <div><dt>"Open to claim"</dt><dd>{stretches.count(stretch => stretch.may_claim)}</dd></div>
  </dl>
}
