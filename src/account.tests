import test_tabs { css, open_tab }
import server/scenarios
import ./main { play }
import ./testing/accounts { invited, sign_in_by_form, signed_in }

test "signing in takes the right password, which its owner can change" with scenarios, test_tabs {
  play(() => {
    (_, tab) = (invited("ann"), open_tab("/account"))
    sign_in_by_form(tab, "ann", "a-wrong-one")
    expect tab.is_visible("Those details don't match an account.")
    sign_in_by_form(tab, "ann", "a-password")
    tab.type("Current password", "a-password")
    tab.type("New password", "another-password")
    tab.click("Change password")
    expect tab.is_visible("Your password has been changed.")
  })
}

test "colleagues see the name that someone gives themselves" with scenarios, test_tabs {
  play(() => {
    tab = invited("ann").0.open_tab("/account")
    tab.type("What colleagues see", "Ms. Rivera")
    tab.click("Change name")
    expect signed_in("office").open_tab("/people").has_text(css("tbody"), "Ms. Rivera")
  })
}
