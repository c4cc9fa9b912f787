import test_tabs { BrowserTab, css, open_tab }
import server/scenarios { Checkpoint, TestClient, anonymous, as_user, becomes_true, last_as_reply }
import ./main { play }
import ./testing/accounts { joined, sign_in_by_form, signed_in }

test "signing in takes the right password, which its owner can change" with scenarios, test_tabs {
  play(() => {
    (_, tab) = (joined("ann"), open_tab("/"))
    sign_in_by_form(tab, "ann", "a-wrong-one")
    expect tab.is_visible("Those details don't match an account.")
    sign_in_by_form(tab, "ann", "a-password")
    tab.visit("/account")
    tab.type("Current password", "a-password")
    tab.type("New password", "another-password")
    tab.click("Change password")
    expect tab.is_visible("Your password has been changed.")
  })
}

test "people choose the name that the team sees" with scenarios, test_tabs {
  play(() => {
    tab = signed_in("director").open_tab("/account")
    tab.type("Your name, as the team sees it", "Dina Conti")
    tab.click("Save name")
    tab.click("Team")
    expect tab.has_text(css("main"), "Dina Conti")
  })
}
