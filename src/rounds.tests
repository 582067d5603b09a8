import test_tabs { open_tab }
import server/scenarios { anonymous }
import ./account { join_by_form }
import ./main { play }

test "a newcomer sees the list of rounds, and a sign-out clears every tab"
    with scenarios, test_tabs {
  play(() => {
    tab = open_tab("/")
    join_by_form(tab, "ann")
    expect tab.is_visible("There are no rounds yet.")

    other_tab = open_tab("/")
    other_tab.click("Account menu for ann")
    other_tab.click("Sign out")
    expect tab.is_visible("Sign in") and not tab.is_visible("Rounds")
    expect anonymous().send(Server.rounds.list()) fails e and e.kind is :signed_out
  })
}
