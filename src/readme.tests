// README.md's example, step by step, so that its figures stay true.
import test_tabs { css, open_tab }
import server/scenarios { becomes_true, checkpoint }
import ./helpers { mailed_code, sign_in_by_form }
import ./main { play }

test "the example goes from an empty start to a covered stretch" with scenarios, test_tabs {
  play(() => {
    mayas = open_tab("/")
    sign_in_by_form(mayas, "maya", "a-password")

    mayas.click("Next week")
    mayas.click("New meeting")
    expect (mayas.value("Date"), mayas.value("Start")) == ("2027-03-08", "10:00")
    expect mayas.value("Minutes") == "30" and mayas.texts(css(".amount")) == ["$120 extra"]
    mayas.type("Title", "Stand-up")
    mayas.click("Add meeting")

    mayas.click("New meeting")
    mayas.type("Title", "Retro")
    mayas.type("Start", "10:30")
    expect mayas.texts(css(".quote .row > *")) == ["No extra cost", "Shares a fee"]
    mayas.type("Minutes", "45")
    expect mayas.texts(css(".amount")) == ["$120 extra"]
    expect mayas.has_text(css(".reason"), "needs a second interpreter throughout")
    mayas.type("Minutes", "30")
    mayas.click("Add meeting")
    expect mayas.texts(css(".stats dd")) == ["0 of 2", "1", "0 of 1", "$120"]

    since = checkpoint()
    mayas.click("People")
    mayas.type("Their name", "Ivy")
    mayas.type("Their email", "ivy@example.com")
    mayas.type("Their role", "interpreter")
    mayas.click("Invite")
    ivys = open_tab("/reset#{mailed_code("ivy", since)}", browser: "private")
    ivys.type("Password", "another-password")
    ivys.click("Set password")
    ivys.click("Sign in with it")
    sign_in_by_form(ivys, "ivy", "another-password")

    ivys.click("Your work")
    expect ivys.texts(css(".price b")) == ["Adds $120"]
    ivys.click("Claim Mon, Mar 8, 10:00–11:00 AM")

    mayas.click("Week")
    mayas.click("Next week")
    expect becomes_true(15s, () => mayas.is_visible("Mon, Mar 8, 10:00–11:00 AM: Covered"))
    expect mayas.texts(css(".stats dd")) == ["2 of 2", "0", "0 of 1", "$120"]
    mayas.click("Costs")
    expect mayas.texts(css(".stats dd"))[..3] == ["$120", "$120", "$0"]
  })
}
