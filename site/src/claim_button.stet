// The button that claims one or more of a day's stretches, as the interpreter sees them.
import calls { Seen }
import locale
import widgets/toasts
import ../../share/wording { day_name, hours }
import ../../src/agenda { Offer }
import ../../src/bookings { Choice, PayChange }
import ./claiming

pub view ClaimButton(choice: Choice, children: view()) {
  live decision = calls.deciding_on(choice.offers)

  // A new key forgets the pay that they had seen, but not the stretches.
  <PayButton key={claiming.own_changes(choice.date)} choice={choice} offers={@decision.seen}>
    children()
  </PayButton>
}

view PayButton(choice: Choice, offers: Seen<List<Offer>>, children: view()) {
  live decision = calls.deciding_on(choice.pay)
  live name = "{day_name(choice.date)}, {locale.list(choice.offers.map(it => hours(it.span)))}"

  <button
    class="primary"
    aria-label="Claim {@name}"
    on.click={
      booked = "You're booked for {@name}."
      await Server.bookings.claim_stretches(choice.date, offers, @decision.seen)
      claiming.note_own_change(choice.date)
      toasts.show(booked, kind: :success)
    }
  >
    children()
  </button>
}
