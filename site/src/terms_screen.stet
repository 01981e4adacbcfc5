// The terms on which interpreters work.
import locale
import ../../src/setup
import ./layout { Layout }

view TermsScreen() at "/" in Layout {
  live terms = await Server.setup.terms()

  <title>"Terms"</title>
  <header>
    <h1>"Terms"</h1>
    <button on.click={Server.sign_out("/")}>"Sign out"</button>
  </header>
  <p>"An interpreter charges {locale.money(@terms.hourly_rate, "USD")} an hour."</p>
}
