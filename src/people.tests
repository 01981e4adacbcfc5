import test_tabs { css, open_tab }
import server/scenarios { TestClient, anonymous, becomes_true, checkpoint, start }
import ./helpers { invited, join_by_form, joined, mailed_code, signed_in }
import ./main { play }
import ./people
import ./reset

test "the owner invites an interpreter, makes them a colleague, and disables them"
    with scenarios, test_tabs {
  play(() => {
    (tab, since) = (signed_in("maya").open_tab("/account"), checkpoint())
    tab.click("People")
    tab.type("Their name", "ann")
    tab.type("Their email", "ann@example.com")
    tab.type("Their role", "interpreter")
    tab.click("Invite")
    anonymous().send(Server.reset.set_password(mailed_code("ann", since), "a-password"))

    ann = signed_in("ann")
    expect ann.send(Server.account.me()).role is :interpreter
    tab.click("Change ann@example.com")
    tab.click("Make colleague")
    expect ann.send(Server.account.me()).role is :interpreter
    tab.click("End them")
    expect ann.send(Server.account.me()).role is :colleague
    tab.click("Change ann@example.com")
    tab.click("Disable")
    expect ann.send(Server.account.me()) fails e and e.kind is :signed_out
  })
}

test "a newcomer waits, and the calendar opens when the owner lets them in"
    with scenarios, test_tabs {
  play(() => {
    newcomer = open_tab("/")
    join_by_form(newcomer, "bo")
    expect newcomer.has_text(css("h1"), "once its owner has let you in")
    tab = signed_in("maya").open_tab("/")
    tab.click("People, 1 new")
    tab.click("Let bo@example.com in as colleague")
    expect becomes_true(15s, () => newcomer.is_visible("Terms"))
  })
}

test "only the owner sees the people and gives roles, and she can't give her own" with scenarios {
  play(() => {
    (maya, (ann, ann_id), stranger) = (signed_in("maya"), invited("ann", :colleague), joined("mal"))
    for caller in [ann, stranger] {
      expect caller.send(Server.people.list()) fails e and e.kind is :forbidden
      expect caller.send(Server.people.set_role(ann_id, :interpreter)) fails e
        and e.kind is :forbidden
    }

    as_owner = `{"id":"ID","role":"owner"}`.replace("ID", ann_id)
    expect maya.post("/_calls/people/set_role", as_owner).contains("colleague or interpreter")
  })
}

test "the owner can't invite a second owner" with scenarios {
  play(() => {
    maya = signed_in("maya")
    as_owner = `{"name":"Mal","email":"mal@example.com","role":"owner"}`
    expect maya.post("/_calls/people/invite", as_owner).contains("Choose colleague or interpreter.")
    expect maya.send(Server.people.list()).is_empty()
  })
}

test "a start with another ADMIN_EMAIL doesn't add a second owner" with scenarios {
  play(() => {
    _ = signed_in("maya")
    start(["ADMIN_EMAIL=mal@example.com"])
    expect anonymous().send(Server.account.sign_in("mal@example.com", "a-password")) fails _
    expect signed_in("maya").send(Server.people.list()).is_empty()
  })
}

test "a withdrawn invitation ends its link, and frees its address" with scenarios, test_tabs {
  play(() => {
    (maya, since) = (signed_in("maya"), checkpoint())
    maya.send(Server.people.invite("Kit", "kit@example.com", :colleague))
    code = mailed_code("kit", since)
    tab = maya.open_tab("/people")
    tab.click("Change kit@example.com")
    tab.click("Withdraw invitation")
    expect tab.is_visible("Nobody else is here yet.")
    expect anonymous().send(Server.reset.set_password(code, "a-password")) fails e
      and e.message == "This link has been used or has expired."

    (kit, _) = invited("Kit", :interpreter)
    expect kit.send(Server.account.me()).role is :interpreter
  })
}

test "a newcomer who is turned away is disabled, and can't sign in" with scenarios, test_tabs {
  play(() => {
    (kit, tab) = (joined("kit"), signed_in("maya").open_tab("/people"))
    expect tab.is_visible("Waiting to be let in")
    tab.click("Turn kit@example.com away")
    expect not tab.is_visible("Waiting to be let in") and tab.count(css(".count")) == 0
    expect tab.texts(css("tbody td"))[0] == "kit" and tab.is_visible("disabled")
    expect kit.send(Server.account.me()) fails e and e.kind is :signed_out
    expect anonymous().send(Server.account.sign_in("kit@example.com", "a-password")) fails e
      and e.message == "That account has been disabled."
  })
}
