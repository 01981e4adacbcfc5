// What stretches cost, and what interpreters are paid, when fees are shared.
import test_tabs { css }
import time { Date }
import server/scenarios { TestClient, wait }
import ../share/terms { Money, usual_terms }
import ../share/visits { sharing }
import ./helpers
import ./helpers {
  add_all, change_terms, charge_of, claim_at, colleague, fees, half_hours, interpreter, monday,
  sharing_owner, stretches_of, tuesday, two_pairs,
}
import ./main { play }
import ./updates

with scenarios, test_tabs

fn costs(viewer: TestClient, date: Date = tuesday) -> List<Money> {
  stretches_of(viewer, date).map(stretch => stretch.cost)
}

test "each stretch costs what it adds to the earlier ones, or all of its fees with sharing off" {
  (hours, shared, unshared): (Str, List<Money>, List<Money>) = each(
    (half_hours, [120, 0, 0], [120, 120, 120]),
    ("09:00-09:30 12:00-12:30 13:30-14:00 17:30-18:00", [120, 90, 30, 120], [120, 120, 120, 120]),
    (two_pairs, [240, 0, 180], [240, 120, 240]),
  )

  play(() => {
    (maya, ann) = (sharing_owner(), colleague("ann"))
    _ = add_all(ann, tuesday, hours)
    expect costs(maya) == shared and costs(ann) == shared
    expect stretches_of(ann, tuesday).map(it => it.shares_a_fee)
      == List.filled_by(shared.size, i => shared[i] < unshared[i])

    change_terms(maya, usual_terms)
    expect costs(maya) == unshared and not stretches_of(ann, tuesday).any(it => it.shares_a_fee)
  })
}

test "the week, a stretch's card and the month say which stretches share a fee" {
  play(() => {
    maya = sharing_owner()
    _ = add_all(colleague("ann"), tuesday, "09:00-09:30 09:45-11:30 17:00-17:30")
    tab = maya.open_tab("/")
    expect tab.texts(css(".rail small")) == ["$120", "$150 shared", "$120"]
    expect tab.texts(css(".day h2 small")) == ["$390"]
    expect tab.has_text(css(".legend"), "it shares a fee with an earlier stretch")
    tab.click("Tue, Mar 2, 9:45–11:30 AM: Not covered")
    expect tab.texts(css("dialog .price > *")) == ["$150", "Shares a fee", "30 min + 2 h billed"]

    tab.visit("/costs")
    expect tab.texts(css("tbody td:nth-child(5)")) == ["2 h", "2 h 30 min", "2 h"]
    expect tab.texts(css("tbody td:last-child")) == ["$120", "Shares a fee$150", "$120"]
  })
}

test "a proper break is suggested, at no extra cost, and the form says that it shares a fee" {
  play(() => {
    _ = sharing_owner()
    _ = helpers.add(colleague("ann"), "Retro", tuesday, "10:00-11:00")
    helpers.claim_at(helpers.interpreter("ivy"), tuesday, "10:00")
    tab = colleague("bo").open_tab("/new-meeting?date=2027-03-02&start=660")
    expect tab.texts(css(".amount")) == ["$120 extra"]
      and not tab.has_text(css("[role=status].stack"), "Shares")
    expect tab.has_text(css(".alert"), "1 other meeting would lose cover")
    expect tab.texts(css(".alternatives b"))[0] == "No extra cost"
    expect tab.count(css(".alternatives .shared-fee")) == 1

    tab.click("Choose Tue, Mar 2, 11:15–11:45 AM")
    expect tab.texts(css(".quote .row > *")) == ["No extra cost", "Shares a fee"]
    expect tab.has_text(css(".reason"), "near enough to another to share")
  })
}

test "nothing is shared between people or days, and a remote booking that isn't cover shares" {
  play(() => {
    (_, ann, ivy, jo) = (sharing_owner(), colleague("ann"), interpreter("ivy"), interpreter("jo"))
    call = helpers.add_remote(ann, "Call", tuesday, "10:00-10:30")
    _ = add_all(ann, tuesday, "10:45-11:15 11:30-12:00")
    _ = add_all(ann, monday, "10:45-11:15")
    for start in ["11:30", "10:00"] { claim_at(ivy, tuesday, start) }
    claim_at(ivy, monday, "10:45")
    claim_at(jo, tuesday, "10:45")
    helpers.set_format(ann, call, :on_site)
    expect fees(ivy) == [120, 0] and fees(ivy, monday) == [120] and fees(jo) == [120]

    tab = ivy.open_tab("/costs")
    expect tab.texts(css("tbody td:last-child")) == ["$120", "$120", "Shares a fee$0"]
    tab.visit("/")
    expect tab.texts(css(".stats dd"))[1] == "$240"
    tab.click("Tue, Mar 2, 11:30 AM–12:00 PM: Covered")
    expect tab.texts(css("dialog .price > *")) == ["$0", "Shares a fee", "Your fee, for 0 min"]
  })
}

test "canceling the middle of three meetings doesn't double the fee" {
  play(() => {
    (maya, ann, ivy) = (sharing_owner(), colleague("ann"), interpreter("ivy"))
    ids = add_all(ann, tuesday, "10:00-10:20 10:20-10:40 10:40-11:00")
    claim_at(ivy, tuesday, "10:00")
    helpers.cancel(ann, ids[1])
    expect fees(ivy) == [120, 0]
    expect stretches_of(maya, tuesday).map(it => it.is_covered) == [true, true]
    helpers.cancel(ann, ids[0])
    expect fees(ivy) == [120]
  })
}

test "sharing starts tomorrow once a meeting has begun, and is told like any new terms" {
  play(() => {
    (maya, ann, ivy) = (helpers.owner(), colleague("ann"), interpreter("ivy"))
    for date in [monday, tuesday] {
      _ = add_all(ann, date, "09:30-10:00 10:30-11:00")
      for start in ["09:30", "10:30"] { claim_at(ivy, date, start) }
    }

    wait(45m)
    change_terms(maya, sharing)
    expect costs(maya, monday) == [120, 120] and fees(ivy, monday) == [120, 120]
    expect costs(maya) == [120, 0] and fees(ivy) == [120, 0]
    expect ivy.send(Server.updates.list()).map(update => update.news) == [:new_terms]
  })
}
