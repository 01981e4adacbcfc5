// What the screens share.
import avatar { Avatar }
import icons { Icon }
import router
import widgets/dialog
import widgets/toasts
import ../../src/account
import ./sign_in { SignInAgain }

// Goes around every screen.
pub view Layout(children: view()) {
  <title>"Working Week"</title>
  if Server.session_ended { <SignInAgain/> }

  // An invisible screen keeps its typing and its scroll position.
  <div class.signed-out={Server.session_ended}>children()</div>
  <dialog.ConfirmDialog/>
  <toasts.ToastList/>

  // The last title wins, and the screen's may be private.
  if Server.session_ended { <title>"Sign in again"</title> }
}

// Goes around the screens that need an account.
pub view Shell(children: view()) in Layout {
  live me = await Server.account.me()

  task live { await Server.follow_changes() }

  // Stretches begin and end, and today becomes yesterday, without anyone's changing anything.
  task follow_the_clock {
    loop {
      await sleep(1m)
      Server.refresh()
    }
  }

  <div class="shell">
    <header>
      <a class="brand" href="/"><Icon name={icons.hand}/>"Working Week"</a>
      <nav>
        <NavLink to="/" section="" icon={icons.calendar_days} label="Week"/>
        match @me.role {
          :owner => <NavLink
            to="/stretches"
            section="stretches"
            icon={icons.circle_check}
            label="Cover"
          />
          :interpreter => <NavLink
            to="/stretches"
            section="stretches"
            icon={icons.briefcase}
            label="Your work"
          />
          else => {}
        }
        <NavLink to="/terms" section="terms" icon={icons.scale} label="Terms"/>
        if @me.role is :owner {
          <NavLink to="/people" section="people" icon={icons.users} label="People"/>
        }
      </nav>
      <a class="row me" href="/account" aria-label="Your account">
        <Avatar name={@me.name}/>
        <span class="wide-only">{@me.name}</span>
      </a>
    </header>
    children()
  </div>
}

view NavLink(to: Href, section: Str, icon: icons.Drawing, label: Str) {
  live is_current = (router.segments().first() else "") == section

  <a href={to} aria-current={if @is_current { "page" }}>
    <Icon name={icon}/>{label}
  </a>
}

// A card in the middle of the window, for someone who isn't in the calendar.
pub view Card(children: view()) {
  <main class="lone"><div class="card stack">children()</div></main>
}

pub view CardLayout(children: view()) in Layout { <Card>children()</Card> }

// An input and its label. If what's typed is refused, Stet puts the reason after the label, inside
// the div.
pub view Field(label: Str, ...input) {<div><label>{label} <input .../></label></div>}
