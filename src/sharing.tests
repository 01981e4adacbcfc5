// What stretches cost, and what interpreters are paid, when fees are shared.
import test_tabs { css }
import time { Date }
import server/scenarios { TestClient }
import ../share/terms { Money, usual_terms }
import ./helpers
import ./helpers { add_all, colleague, sharing_owner, stretches_of, tuesday }
import ./main { play }
import ./setup { change_terms }

with scenarios, test_tabs

const half_hours = "10:00-10:30 10:45-11:15 11:30-12:00"
const two_pairs = "09:00-10:30 10:45-11:00 11:15-12:30"

fn costs(viewer: TestClient, date: Date = tuesday) -> List<Money> {
  stretches_of(viewer, date).map(stretch => stretch.cost)
}

test "each stretch costs what it adds to the earlier ones, or all of its fees with sharing off" {
  (hours, shared, unshared): (Str, List<Money>, List<Money>) = each(
    (half_hours, [120, 0, 0], [120, 120, 120]),
    ("09:00-09:30 12:00-12:30 13:30-14:00 17:30-18:00", [120, 90, 30, 120], [120, 120, 120, 120]),
    (two_pairs, [240, 0, 180], [240, 120, 240]),
  )

  play(() => {
    (maya, ann) = (sharing_owner(), colleague("ann"))
    _ = add_all(ann, tuesday, hours)
    expect costs(maya) == shared and costs(ann) == shared
    expect stretches_of(ann, tuesday).map(it => it.shares_a_fee)
      == List.filled_by(shared.size, i => shared[i] < unshared[i])

    change_terms(maya, usual_terms)
    expect costs(maya) == unshared and not stretches_of(ann, tuesday).any(it => it.shares_a_fee)
  })
}

test "the week, a stretch's card and the month say which stretches share a fee" {
  play(() => {
    maya = sharing_owner()
    _ = add_all(colleague("ann"), tuesday, "09:00-09:30 09:45-11:30 17:00-17:30")
    tab = maya.open_tab("/")
    expect tab.texts(css(".rail small")) == ["$120", "$150 shared", "$120"]
    expect tab.texts(css(".day h2 small")) == ["$390"]
    expect tab.has_text(css(".legend"), "it shares a fee with an earlier stretch")
    tab.click("Tue, Mar 2, 9:45–11:30 AM: Not covered")
    expect tab.texts(css("dialog .price > *")) == ["$150", "Shares a fee", "30 min + 2 h billed"]

    tab.visit("/costs")
    expect tab.texts(css("tbody td:nth-child(5)")) == ["2 h", "2 h 30 min", "2 h"]
    expect tab.texts(css("tbody td:last-child")) == ["$120", "Shares a fee$150", "$120"]
  })
}

test "a proper break is suggested, at no extra cost, and the form says that it shares a fee" {
  play(() => {
    _ = sharing_owner()
    _ = helpers.add(colleague("ann"), "Retro", tuesday, "10:00-11:00")
    helpers.claim_at(helpers.interpreter("ivy"), tuesday, "10:00")
    tab = colleague("bo").open_tab("/new-meeting?date=2027-03-02&start=660")
    expect tab.texts(css(".amount")) == ["$120 extra"]
      and not tab.has_text(css("[role=status].stack"), "Shares")
    expect tab.has_text(css(".alert"), "1 other meeting would lose cover")
    expect tab.texts(css(".alternatives b"))[0] == "No extra cost"
    expect tab.count(css(".alternatives .shared-fee")) == 1

    tab.click("Choose Tue, Mar 2, 11:15–11:45 AM")
    expect tab.texts(css(".quote .row > *")) == ["No extra cost", "Shares a fee"]
    expect tab.has_text(css(".reason"), "near enough to another to share")
  })
}
