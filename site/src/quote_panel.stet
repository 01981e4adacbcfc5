// What the time and the format in a meeting's form would do to the interpreting. It follows what's
// typed.
import calls
import icons { Icon }
import ../../share/spans { Span }
import ../../share/terms { Currency }
import ../../share/timing { Timing }
import ../../share/wording { cost_difference, day_and_hours, day_name, hours, length }
import ../../src/day { Format }
import ../../src/day_quotes { Answer, Quote }
import ../../src/quotes
import ./day_strip { DayStrip }
import ./shared_fee { SharedFee }

pub view QuotePanel(
  timing: Timing,
  format: Format,
  currency: Currency,
  meeting_id: Text? = none,
  is_first_of_several: Bool = false,
  on.pick: Timing,
) {
  live latest = Server.quotes.propose(timing, format, meeting_id)
  live kept = calls.keep_previous(@latest)

  <div class="stack quote" class.first={is_first_of_several} class.stale={@latest is none}>
    if is_first_of_several { <h3>"The first date alone, {day_name(timing.date)}"</h3> }
    if @kept.value is some(proposal) {
      <div class="stack" role="status">
        match proposal.answer {
          :quoted(quote) => <Price quote={quote} busy={proposal.busy} currency={currency}/>
          :refused(reason) => {
            <p class="alert danger">{reason}</p>
            <DayStrip busy={proposal.busy} proposed={timing.span()} stretch={none}/>
          }
        }
      </div>
      if not proposal.alternatives.is_empty() {
        <h3>
          {heading(proposal.answer)}
          if is_first_of_several { ", for the first date" }
        </h3>
        <div class="alternatives">
          for other in proposal.alternatives key other.date {
            <Alternative
              quote={other}
              currency={currency}
              on.click={on.pick(Timing.of(other.date, other.span))}
            />
          }
        </div>
      }
    }
    <small class="muted">
      "Cost never blocks a meeting, so choose the time that the work needs."
    </small>
  </div>
}

fn heading(answer: Answer) -> Str {
  match answer {
    :quoted(quote) if quote.cover_lost > 0 => "Times that cost less, or keep the cover"
    :quoted(_) => "Times that cost less"
    :refused(_) => "Free times"
  }
}

view Price(quote: Quote, busy: List<Span>, currency: Currency) {
  <div class="row">
    <p class="amount" class.success={quote.extra_cost <= 0}>
      {cost_difference(quote.extra_cost, currency)}
    </p>
    if quote.shares_a_fee { <SharedFee/> }
  </div>
  <p class="reason">{reason(quote)}</p>
  <DayStrip busy={busy} proposed={quote.span} stretch={quote.impact.stretch}/>
  if quote.is_covered {
    <p class="alert success">
      <Icon name={icons.circle_check}/>"Interpreters are already booked for this time."
    </p>
  } else if quote.cover_lost > 0 {
    <p class="alert warning">
      <Icon name={icons.triangle_alert}/>
      "{loss(quote)}, until interpreters claim the whole stretch."
    </p>
  }
  if quote.is_too_late {
    <p class="alert warning">
      <Icon name={icons.triangle_alert}/>
      "That stretch has already begun, so nobody new can join it."
    </p>
  }
}

fn loss(quote: Quote) -> Text {
  if not quote.loses_own_cover {
    return "{quote.cover_lost.with_noun("other meeting", "other meetings")} would lose cover"
  }

  others = quote.cover_lost - 1
  if others == 0 { return "This meeting would lose its cover" }
  "This meeting and {others.with_noun("other", "others")} would lose cover"
}

fn reason(quote: Quote) -> Text {
  impact = quote.impact
  stretch = "{hours(impact.stretch)} ({length(impact.stretch.minutes())})"
  joins = "It joins {impact.neighbors.with_noun("other meeting", "other meetings")} in one stretch, {stretch}"
  match impact.effect {
    :stands_alone if impact.needed == 2 =>
      "It's a stretch by itself, and is long enough to need two interpreters."
    :stands_alone if quote.shares_a_fee =>
      "It's a stretch by itself, and is near enough to another to share one interpreter's fee."
    :stands_alone => "It's a stretch by itself, with its own fee for one interpreter."
    :costs_no_more => "{joins}, and shares the fee."
    :needs_a_second => "{joins}, which then needs a second interpreter throughout."
    :lengthens => "{joins}, which adds to the time that's paid for."
  }
}

view Alternative(quote: Quote, currency: Currency, ...button) {
  live name = day_and_hours(quote.date, quote.span)

  <button type="button" aria-label="Choose {@name}" ...>
    <span>
      {@name}
      if quote.shares_a_fee { <SharedFee/> }
      if quote.loses_own_cover {
        <small class="warning">{loss(quote)}</small>
      } else if quote.cover_lost > 0 {
        <small class="warning">"Interpreters would have to claim it again"</small>
      }
    </span>
    <b class.success={quote.extra_cost <= 0}>{cost_difference(quote.extra_cost, currency)}</b>
  </button>
}
