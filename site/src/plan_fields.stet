// The fields of a meeting's form, with the quote for the time that's in them.
import editing { Draft }
import ../../share/terms { Currency }
import ../../share/timing { Weeks }
import ../../src/meetings { Plan }
import ./layout { Field }
import ./quote_panel { QuotePanel }
import ./weeks_panel { WeeksPanel }

// `children` are more fields, which go beside the time.
pub view PlanFields(
  edit plan: Draft<Plan>,
  weeks: Weeks?,
  meeting_id: Text?,
  currency: Currency,
  children: view() = view() {},
) {
  <div class="stack">
    <Field label="Title" value={edit @plan.title} required autofocus autocomplete="off"/>
    <div class="fields">
      <Field label="Date" type="date" value={edit @plan.timing.date} required/>
      <Field label="Start" type="time" value={edit @plan.timing.start} required/>
      <Field label="Minutes" type="number" value={edit @plan.timing.minutes} required/>
      children()
    </div>
  </div>
  <aside class="stack" aria-label="Interpreting">
    <h2>
      if meeting_id is none {
        "Interpreting at this time"
      } else {
        "Compared with its present time"
      }
    </h2>
    if @plan.timing.value() is some(timing) and @plan.format.value() is some(format) {
      count = weeks else 1
      if weeks is none {
        <p class="muted">"Enter from 1 to 26 weeks to see what they would cost."</p>
      } else if count > 1 {
        <WeeksPanel timing={timing} format={format} weeks={count} currency={currency}/>
      }
      <QuotePanel
        is_first_of_several={weeks != 1}
        timing={timing}
        format={format}
        meeting_id={meeting_id}
        currency={currency}
        on.pick={@plan.timing.set(value)}
      />
    } else {
      <p class="muted">"Enter a date, a start and a length to see what it would cost."</p>
    }
  </aside>
  <div class="stack">
    <div class="fields">
      <label>
        "Format"
        <select value={edit @plan.format}>
          <option value="on_site">"On site"</option>
          <option value="remote">"Remote"</option>
        </select>
      </label>
      <Field label="Room or link" value={edit @plan.place} autocomplete="off"/>
    </div>
    <label>
      "Notes for the interpreters"
      <textarea
        rows="3"
        placeholder="The agenda, names and jargon"
        value={edit @plan.notes}
      ></textarea>
    </label>
    <small class="muted">"Other colleagues see only that this time is busy."</small>
  </div>
}
