// The page. Each screen is a view with an address, in one of the files that's imported here.
import calls { CallError }
import router
import site
import ./account_screen
import ./costs_screen
import ./layout { Card, Layout }
import ./meeting_screens
import ./people_screen
import ./reset_screens
import ./stretches_screen
import ./terms_screen
import ./updates_screen
import ./week_screen
import ./welcome { Welcome }

const config = site.Config {}

// This takes a screen's place if there's no such address, or if a query that the screen awaits is
// refused.
view ErrorPage(error: CallError) at else in Layout {
  // If a session has just ended, the layout is already offering a sign-in.
  if error.kind is :signed_out and not Server.session_ended {
    <Welcome/>
  } else {
    <Card>
      <h1>{error.message}</h1>
      <div class="row">
        if not router.segments().is_empty() { <a href="/">"Go to the calendar"</a> }
        <button class="end" on.click={Server.sign_out("/")}>"Sign out"</button>
      </div>
    </Card>
  }
}
