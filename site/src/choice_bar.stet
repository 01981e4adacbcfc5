// Ticking several of one day's stretches, to see what they add together and claim them at once.
import locale
import time { Date }
import ../../share/spans { Span }
import ../../share/wording { day_and_hours, day_name, hours, pay_difference }
import ../../src/agenda { Offer }
import ../../src/bookings { Choice }
import ./claim_button { ClaimButton }
import ./claiming
import ./stretch_facts { is_same_stretch }

pub view ChoiceBox(offer: Offer, has_others: Bool) {
  live is_ticked = claiming.ticked.any(it => is_same_stretch(it, offer))

  if has_others or @is_ticked {
    <label>
      <input
        type="checkbox"
        aria-label="Choose {day_and_hours(offer.date, offer.span)}"
        checked={@is_ticked}
        disabled={claiming.ticked.any(it => it.date != offer.date)}
        on.change={claiming.set_ticked(offer, checked)}
      />
      "Choose, to claim with others that day"
    </label>
  }
}

pub view ChoiceBar() {
  first = claiming.ticked.first() else return
  times = claiming.ticked.map(offer => offer.span).sorted_by(span => span.start)

  <aside class="card row" aria-label="Chosen stretches">
    <Chosen key={times.map(hours).join(" ")} date={first.date} times={times}/>
  </aside>
}

view Chosen(date: Date, times: List<Span>) {
  live latest = Server.bookings.choose(date, times)
  live shown = if @latest is some(:open(choice)) { choice.offers.map(it => it.span) } else { times }

  <div class="summary" role="status">
    <small class="muted">"{day_name(date)}, {locale.list(@shown.map(hours))}"</small>
    if @latest is some(:refused(reason)) {
      <p class="danger">"These can't all be claimed now. {reason}"</p>
    } else if @latest is some(:open(choice)) {
      (headline, rest) = pay_difference(choice.pay.together, choice.offers[0].currency)
      <p><b>{headline}</b>" {rest}, in all"</p>
    } else {
      <p class="muted">"Adding it up…"</p>
    }
  </div>
  <div class="row end">
    <button on.click={claiming.clear_ticks(date)}>"Clear"</button>
    if @latest is some(:open(choice)) {
      <ClaimButton choice={choice}>
        "Claim {choice.offers.size.with_noun("stretch", "stretches")}"
      </ClaimButton>
    }
  </div>
}
