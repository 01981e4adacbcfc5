// The button that claims one or more of a day's stretches, as the interpreter sees them.
import calls { Seen }
import locale
import time { Date }
import widgets/toasts
import ../../share/wording { day_name, hours }
import ../../src/agenda { Offer }
import ../../src/bookings { Choice, PayChange }
import ./choice_bar

// How often they've claimed or withdrawn on each day, in this tab.
var own_changes = Map<Date, Int>()

// Their own change alters what that day's other stretches would add. That's no surprise to them, so
// unlike anyone else's change, it doesn't stop their next claim. It does undo that day's ticks.
pub fn note_own_change(date: Date) {
  @own_changes.get_or_insert(date, 0) += 1
  choice_bar.clear(date)
}

pub view ClaimButton(choice: Choice, children: view()) {
  live decision = calls.deciding_on(choice.offers)

  <PayButton key={@own_changes.get(choice.date) else 0} choice={choice} offers={@decision.seen}>
    children()
  </PayButton>
}

view PayButton(choice: Choice, offers: Seen<List<Offer>>, children: view()) {
  live decision = calls.deciding_on(choice.pay)
  live name = "{day_name(choice.date)}, {locale.list(choice.offers.map(it => hours(it.span)))}"

  <button
    class="primary"
    aria-label="Claim {@name}"
    on.click={
      booked = "You're booked for {@name}."
      await Server.bookings.claim_stretches(choice.date, offers, @decision.seen)
      note_own_change(choice.date)
      toasts.show(booked, kind: :success)
    }
  >
    children()
  </button>
}
