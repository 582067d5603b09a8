import test_tabs { css, open_tab }
import server/scenarios { anonymous, wait }
import ./account { join_by_form, signed_in }
import ./main { play }
import ./studio { closed_round, new_round, pin }

test "a newcomer sees the list of rounds, and a sign-out clears every tab"
    with scenarios, test_tabs {
  play(() => {
    tab = open_tab("/")
    join_by_form(tab, "ann")
    expect tab.is_visible("There are no rounds yet.")

    other_tab = open_tab("/")
    other_tab.click("Account menu for ann")
    other_tab.click("Sign out")
    expect tab.is_visible("Sign in") and not tab.is_visible("Rounds")
    expect anonymous().send(Server.rounds.list()) fails e and e.kind is :signed_out
  })
}

test "rounds are listed by stage, each with its size and the reader's part in it"
    with scenarios, test_tabs {
  play(() => {
    ann = closed_round().ann
    _ = pin(signed_in("bo"), new_round().1, 6, "Thief")
    wait(2h)
    tab = ann.open_tab("/")
    expect tab.texts(css("h2")) == ["Being pinned", "Closed"]
    expect tab.texts(css(".facts"))
      == ["1 sketch · set up 2 hours ago", "5 sketches · closed 2 hours ago"]
    expect tab.texts(css(".part")) == ["Open to artists", "Has your work"]
    expect ann.send(Server.rounds.list())[1].cover.map(sketch => sketch.number) == [1, 2, 4, 7]
  })
}
