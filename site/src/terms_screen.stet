// The terms on which interpreters work. Everyone can read them, and the owner has the forms.
import editing { Draft }
import icons { Icon }
import locale
import text_search
import widgets/combobox
import widgets/toasts
import ../../share/terms { Currency, Terms }
import ../../share/wording { day_name, length, money }
import ../../src/account
import ../../src/setup { Profile, Setup }
import ./layout { Field, Shell }

view TermsScreen() at "/terms" in Shell {
  live me = await Server.account.me()
  live setup = await Server.setup.current()

  <title>"Terms"</title>
  <main class="flow">
    <hgroup>
      <h1>"Terms"</h1>
      <p>"How {@setup.profile.name}'s interpreters work, and what they charge."</p>
    </hgroup>
    if @setup.waiting is some(waiting) {
      <section>
        <h2>"From {day_name(waiting.first)}"</h2>
        <TermsExplained terms={waiting.terms} currency={@setup.profile.currency}/>
      </section>
      <section>
        <h2>"Until then"</h2>
        <TermsExplained terms={@setup.terms} currency={@setup.profile.currency}/>
      </section>
    } else {
      <TermsExplained terms={@setup.terms} currency={@setup.profile.currency}/>
    }
    if @me.role is :owner {
      <div class="columns">
        <section><h2>"Your calendar"</h2><ProfileForm profile={@setup.profile}/></section>
        <section class="wide"><h2>"Change the terms"</h2><TermsForm setup={@setup}/></section>
      </div>
    }
  </main>
}

view TermsExplained(terms: Terms, currency: Currency) {
  <ul class="terms">
    <Term icon={icons.coffee} title="A break is {length(terms.sufficient_break)}">
      "Meetings with less than that between them are one stretch, and share one fee."
    </Term>
    <Term icon={icons.users} title="A pair after {length(terms.solo_limit)}">
      "Nobody interprets alone for longer. Two interpreters have to span all of a longer stretch."
    </Term>
    <Term icon={icons.receipt} title="{money(terms.hourly_rate, currency)} an hour each">
      if terms.shares_fees { "Each visit is charged " } else { "Each stretch is charged " }
      if terms.minimum_period > 0 { "for at least {length(terms.minimum_period)}, and then " }
      "in steps of {length(terms.billing_step)}."
    </Term>
    if terms.shares_fees {
      <Term icon={icons.link} title="Sharing is on">
        "One interpreter's bookings in a row are paid as one visit, waiting included, whenever that costs less. Each stretch still has to be claimed."
      </Term>
    } else {
      <Term icon={icons.unlink} title="Sharing is off">
        "Each booking has its own fee, however near the next one is. With sharing on, one interpreter's bookings in a row could be paid as one visit."
      </Term>
    }
  </ul>
}

view Term(icon: icons.Drawing, title: Str, children: view()) {
  <li class="card stack"><Icon name={icon}/><h2>{title}</h2><p class="muted">children()</p></li>
}

fn start_name(setup: Setup) -> Str {
  if setup.next_start == setup.now.date { "today" } else { "tomorrow" }
}

view TermsForm(setup: Setup) {
  var draft = Draft.of(setup.waiting?.terms else setup.terms)

  <form
    edits={edit @draft}
    key={1}
    on.submit={
      await Server.setup.set_terms(form)
      // A meeting may have begun since the form was drawn.
      saved = await Server.setup.current()
      toasts.show("The new terms apply from {start_name(saved)}.", kind: :success)
    }
  >
    <div class="fields">
      <Field label="Hourly rate" inputmode="decimal" value={edit @draft.hourly_rate} required/>
      <Field
        label="Minimum period (min)"
        type="number"
        value={edit @draft.minimum_period}
        required
      />
      <Field label="Billing step (min)" type="number" value={edit @draft.billing_step} required/>
      <Field label="Solo limit (min)" type="number" value={edit @draft.solo_limit} required/>
      <Field
        label="Sufficient break (min)"
        type="number"
        value={edit @draft.sufficient_break}
        required
      />
    </div>
    <label>
      <input type="checkbox" role="switch" checked={edit @draft.shares_fees}/>
      "Let nearby stretches share one minimum fee"
    </label>
    <p class="muted">
      if setup.next_start > setup.now.date { "One of today's meetings has begun. " }
      "New terms start {start_name(setup)}, and regroup and reprice every day from then on. Earlier days keep theirs."
      if setup.waiting is not none { " Saving replaces the terms that are waiting." }
    </p>
    <footer><button class="primary">"Save terms"</button></footer>
  </form>
}

view ProfileForm(profile: Profile) {
  var draft = Draft.of(profile).preset((edit new) => {
    if profile.zone is none { new.zone.set(locale.zone_name()) }
  })

  var search = ""
  live zones = Server.setup.zones()
  live options = @zones.map(names => {
    names.map(zone_option).filter(option => text_search.contains(option.label, @search))
  })

  <form
    edits={edit @draft}
    key={2}
    on.submit={
      await Server.setup.set_profile(form)
      toasts.show("Your calendar has been saved.", kind: :success)
    }
  >
    <Field label="Your name" value={edit @draft.name} required autocomplete="name"/>
    <div>
      <label>
        "Time zone"
        <combobox.SelectField
          value={edit @draft.zone}
          options={@options}
          saved={(profile.zone else locale.zone_name()).map(zone_option)}
          on.search={@search = value}
        />
      </label>
    </div>
    <label>
      "Currency"
      <select value={edit @draft.currency}>
        for currency in Currency.all { <option value={currency.name}>{currency.code()}</option> }
      </select>
    </label>
    <footer><button class="primary">"Save calendar"</button></footer>
  </form>
}

fn zone_option(name: Text) -> combobox.Option {
  combobox.Option { value: name, label: name.replace("_", " ") }
}
