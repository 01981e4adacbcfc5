import test_tabs { open_tab }
import server/scenarios
import ./account { sign_in_by_form }
import ./main { play }

test "a new server has the usual terms, and a sign-out clears every tab" with scenarios, test_tabs {
  play(() => {
    tab = open_tab("/")
    sign_in_by_form(tab, "maya", "a-password")
    expect tab.is_visible("An interpreter charges $60.00 an hour.")
    open_tab("/account").click("Sign out")
    expect tab.is_visible("Sign in") and not tab.is_visible("Terms")
  })
}
