// The fields of a meeting's form, with the quote for the time that's in them.
import editing { Draft }
import ../../share/timing { Timing }
import ../../src/day { Format }
import ../../src/meetings { Plan }
import ./layout { Field }

// `quote` goes under `quote_heading`, once a time has been entered. `children` are more fields,
// which go beside the time.
pub view PlanFields(
  edit plan: Draft<Plan>,
  quote_heading: Str,
  quote: view(Timing, Format),
  children: view() = view() {},
) {
  <div class="stack">
    <Field label="Title" value={edit @plan.title} required autofocus autocomplete="off"/>
    <div class="fields">
      <Field label="Date" type="date" value={edit @plan.timing.date} required/>
      <Field label="Start" type="time" value={edit @plan.timing.start} required/>
      <Field label="Minutes" type="number" value={edit @plan.timing.minutes} required/>
      children()
    </div>
  </div>
  <aside class="stack" aria-label="Interpreting">
    <h2>{quote_heading}</h2>
    if @plan.timing.value() is some(timing) and @plan.format.value() is some(format) {
      quote(timing, format)
    } else {
      <p class="muted">"Enter a date, a start and a length to see what it would cost."</p>
    }
  </aside>
  <div class="stack">
    <div class="fields">
      <label>
        "Format"
        <select value={edit @plan.format}>
          <option value="on_site">"On site"</option>
          <option value="remote">"Remote"</option>
        </select>
      </label>
      <Field label="Room or link" value={edit @plan.place} autocomplete="off"/>
    </div>
    <label>
      "Notes for the interpreters"
      <textarea
        rows="3"
        placeholder="The agenda, names and jargon"
        value={edit @plan.notes}
      ></textarea>
    </label>
    <small class="muted">"Other colleagues see only that this time is busy."</small>
  </div>
}
