import test_tabs { BrowserTab, css }
import server/scenarios { kill, start }
import ./account { signed_in }
import ./main { play }
import ./rounds
import ./rows { RoleName }
import ./studio {
  Scene, answer, close_guessing, closed_round, delete_round, new_round, next_pass, on_team,
  open_guessing, open_round, pin, redrawing,
}
import ./two_passes { both_closed, pair_by_one_artist, pass }

test "an artist sees how each of their own sketches was read, newest round first"
    with scenarios, test_tabs {
  play(() => {
    _ = closed_round()
    bo = signed_in("bo")
    _ = pin(bo, new_round().1, 3, "Thief")
    tab = bo.open_tab("/")
    tab.click("My sketches")
    expect tab.texts(css(".sketch h3")) == ["Thief", "Guard", "Thief", "Healer"]
    expect tab.texts(css(".verdict"))
      == ["Not open yet", "Reads clearly", "Misread", "Reads clearly"]
    expect tab.texts(css(".summary")) == [
      "3 of 4 got it. 1 took it for Thief.",
      "1 of 4 got it. 2 took it for Mage.",
      "3 of 4 got it. 1 took it for Mage.",
    ]

    tab.click("No. 7 in Village")
    expect tab.is_visible("Sketch by sketch")
    expect signed_in("cy").open_tab("/sketches").has_text(css("main"), "haven't pinned anything")
  })
}

test "the commonest wrong role is given with its count, and a tie names each"
    with scenarios, test_tabs {
  play(() => {
    passes = pair_by_one_artist()
    expect passes.ann.open_tab("/sketches").texts(css(".summary")) == [
      "1 of 5 got it. 4 took it for Mage.",
      "2 of 5 got it. 2 took it for Healer.",
      "4 of 5 got it. 1 took it for Mage.",
    ]
    expect signed_in("Cy").open_tab("/sketches").texts(css(".summary"))
      == ["3 of 5 got it. 1 each took it for Healer and Thief."]
  })
}

test "a sketch that everyone read right names no other role" with scenarios, test_tabs {
  play(() => {
    Scene { id, director, ann } = open_round()
    seconds: List<RoleName> = ["Thief", "Guard", "Thief", "Guard", "Healer"]
    for i, second in seconds { answer(on_team("guesser{i}", "QA"), id, ["Healer", second]) }
    close_guessing(director, id)
    expect ann.open_tab("/sketches").texts(css(".summary"))
      == ["5 of 5 got it.", "0 of 5 got it. 2 each took it for Guard and Thief."]
  })
}

// Gives the link and the figures of each earlier version of the first sketch on the page.
fn first_history(tab: BrowserTab) -> List<Text> {
  tab.texts(css(".sketch:first-child .history :is(a, .figures)"))
}

test "a redraw shows its earlier versions, oldest first, until their rounds are deleted"
    with scenarios, test_tabs {
  play(() => {
    passes = both_closed()
    third = next_pass(passes.director, passes.second, pass("Pass 3"))
    _ = passes.ann.send(redrawing(third, 4, "Healer", 7))
    kill()
    start([])
    tab = passes.ann.open_tab("/sketches")
    expect first_history(tab)
      == ["No. 1 in Pass 1", "1 of 5 read it right", "No. 7 in Pass 2", "4 of 5 read it right"]

    // These are for numbers 5, 7 and 8, since 4's round isn't closed.
    expect tab.texts(css(".change")) == ["worse", "better", "about the same"]

    delete_round(passes.director, passes.first)
    tab.reload()
    expect first_history(tab) == ["No. 7 in Pass 2", "4 of 5 read it right"]
    expect tab.count(css(".history")) == 1 and tab.count(css(".change")) == 0

    delete_round(passes.director, passes.second)
    tab.reload()
    expect tab.texts(css(".sketch h3, .sketch a")) == ["Healer", "No. 4 in Pass 3"]
  })
}

test "a redraw's change is from its original, and not from its first version"
    with scenarios, test_tabs {
  play(() => {
    passes = both_closed()
    third = next_pass(passes.director, passes.second, pass("Pass 3"))
    _ = (passes.ann.send(redrawing(third, 7, "Healer", 7)), pin(passes.bo, third, 9, "Mage"))
    open_guessing(passes.director, third)
    answer(signed_in("Cy"), third, ["Healer", "Mage"])
    answer(signed_in("Di"), third, ["Mage", "Mage"])
    close_guessing(passes.director, third)
    expect passes.ann.open_tab("/sketches").texts(css(".sketch:first-child :is(.change, .summary)"))
      == ["worse", "1 of 2 got it. 1 took it for Mage."]
  })
}

test "deleting a middle pass doesn't join the passes on either side" with scenarios {
  play(() => {
    passes = both_closed()
    third = next_pass(passes.director, passes.second, pass("Pass 3"))
    _ = passes.ann.send(redrawing(third, 4, "Healer", 7))
    delete_round(passes.director, passes.second)
    works = passes.ann.send(Server.portfolio.mine())
    expect works.map(it => it.card.pin.number) == [4, 1, 3]
      and works.all(it => it.earlier.is_empty())
    expect not passes.director.send(Server.rounds.one(passes.first)).is_followed
  })
}
