// What the screens share.
import avatar { Avatar }
import icons { Icon }
import widgets/dialog
import widgets/toasts
import ../../src/account
import ./navigation { Navigation }
import ./sign_in { SignInAgain }

// Goes around every screen.
pub view Layout(children: view()) {
  <title>"Working Week"</title>
  if Server.session_ended { <SignInAgain/> }

  // An invisible screen keeps its typing and its scroll position.
  <div class.signed-out={Server.session_ended}>children()</div>
  <dialog.ConfirmDialog/>
  <toasts.ToastList/>

  // The last title wins, and the screen's may be private.
  if Server.session_ended { <title>"Sign in again"</title> }
}

// Goes around the screens that need an account.
pub view Shell(children: view()) in Layout {
  live me = await Server.account.me()

  task live { await Server.follow_changes() }

  // Stretches begin and end, and today becomes yesterday, without anyone's changing anything.
  task follow_the_clock {
    loop {
      await sleep(1m)
      Server.refresh()
    }
  }

  <div class="shell">
    <header>
      <a class="brand" href="/"><Icon name={icons.hand}/>"Working Week"</a>
      <Navigation role={@me.role}/>
      <a class="row me" href="/account" aria-label="Your account">
        <Avatar name={@me.name}/>
        <span class="name">{@me.name}</span>
      </a>
    </header>
    children()
  </div>
}

// A card in the middle of the window, for someone who isn't in the calendar.
pub view Card(children: view()) {
  <main class="lone"><div class="card stack">children()</div></main>
}

pub view CardLayout(children: view()) in Layout { <Card>children()</Card> }

// Goes from one week or month to another.
pub view Pager(unit: Str, previous: Href, current: Href, next: Href) {
  <div class="row pager">
    <a class="button icon" href={previous} aria-label="Previous {unit}">
      <Icon name={icons.chevron_left}/>
    </a>
    <a class="button" href={current}>"This {unit}"</a>
    <a class="button icon" href={next} aria-label="Next {unit}">
      <Icon name={icons.chevron_right}/>
    </a>
  </div>
}

// An input and its label. If what's typed is refused, Stet puts the reason after the label, inside
// the div.
pub view Field(label: Str, ...input) {<div><label>{label} <input .../></label></div>}
