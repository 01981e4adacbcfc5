// The stretches that are still to come, in any week. Interpreters find work here, and the owner
// sees what's left to cover.
import time { Date }
import widgets/tabs
import ../../share/wording { zone_label }
import ../../src/account
import ../../src/agenda { Stretch }
import ../../src/setup
import ./choice_bar { ChoiceBar, ChoiceBox }
import ./cover_status { spare_count }
import ./layout { Shell }
import ./stretch_card { StretchCard }

table Shelf  | label: Str                  | if_empty: Str {
  open       | "Open"                      | "There's nothing to claim right now."
  unfinished | "Changed since you claimed" | "None of your stretches needs claiming again."
  mine       | "Yours"                     | "The stretches that you claim will be here."
  uncovered  | "Not covered"               | "Everything that's coming up is covered."
  overbooked | "Overbooked"                | "No stretch has more interpreters than it needs."
}

fn Shelf.has(self, stretch: Stretch) -> Bool {
  match self {
    :open => stretch.may_claim
    :unfinished => stretch.my_commitment is :part | :remote_only
    :mine => stretch.my_commitment is not :nothing
    :uncovered => not stretch.is_covered
    :overbooked => spare_count(stretch) > 0
  }
}

// How many stretches the viewer may claim on each day.
fn count_open(stretches: [Stretch]) -> Map<Date, Int> {
  var counts = Map<Date, Int>()
  for stretch in stretches {
    if stretch.may_claim { counts.get_or_insert(stretch.offer.date, 0) += 1 }
  }

  counts
}

view StretchesScreen(edit show: Shelf? = none) at "/stretches" in Shell {
  live me = await Server.account.me()
  live setup = await Server.setup.current()
  live upcoming = await Server.agenda.upcoming()
  live is_interpreter = @me.role is :interpreter
  live shelves: List<Shelf> = if @is_interpreter {
    [:open, :mine, :unfinished]
  } else {
    [:uncovered, :overbooked]
  }

  live shelf = @shelves.first_where(it => it == @show) else @shelves[0]
  live shown = @upcoming.filter(stretch => @shelf.has(stretch))
  live open_counts = count_open(@upcoming)
  live heading = if @is_interpreter { "Your work" } else { "Cover" }

  <title>{@heading}</title>
  <main class="flow">
    <hgroup>
      <h1>{@heading}</h1>
      <p>
        "The stretches that are still to come, soonest first. Times are in {zone_label(@setup.profile.zone)}."
      </p>
    </hgroup>
    <tabs.Tabs
      id="shelves"
      aria-label="Stretches"
      items={@shelves}
      selected={@shelf}
      on.select={@show = value}
    >
      view label(shelf) {
        "{shelf.label} ({@upcoming.count(stretch => shelf.has(stretch))})"
      }
    </tabs.Tabs>
    <tabs.Panel id="shelves">
      if @shown.is_empty() { <p class="empty">{@shelf.if_empty}</p> }
      <div class="cards">
        for stretch in @shown key (stretch.offer.date, stretch.offer.span.start) {
          <StretchCard class="card" stretch={stretch} role={@me.role}>
            if stretch.may_claim {
              <ChoiceBox offer={stretch.offer} has_others={@open_counts[stretch.offer.date] > 1}/>
            }
          </StretchCard>
        }
      </div>
    </tabs.Panel>
    if @is_interpreter { <ChoiceBar/> }
  </main>
}
