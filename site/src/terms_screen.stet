// The terms on which interpreters work.
import locale
import ../../src/setup
import ./layout { Shell }

view TermsScreen() at "/" in Shell {
  live terms = await Server.setup.terms()

  <title>"Terms"</title>
  <main class="flow">
    <h1>"Terms"</h1>
    <p>"An interpreter charges {locale.money(@terms.hourly_rate, "USD")} an hour."</p>
  </main>
}
