import test_tabs { css, open_tab }
import server/scenarios { anonymous, wait }
import ./account { join_by_form, signed_in }
import ./main { play }
import ./studio { answer, closed_round, new_round, on_team, open_guessing, pin, round_tab, village }

test "a newcomer sees the list of rounds, and a sign-out clears every tab"
    with scenarios, test_tabs {
  play(() => {
    tab = open_tab("/")
    join_by_form(tab, "ann")
    expect tab.is_visible("There are no rounds yet.")

    other_tab = open_tab("/")
    other_tab.click("Account menu for ann")
    other_tab.click("Sign out")
    expect tab.is_visible("Sign in") and not tab.is_visible("Rounds")
    expect anonymous().send(Server.rounds.list()) fails e and e.kind is :signed_out
  })
}

test "rounds are listed by stage, each with its size and the reader's part in it"
    with scenarios, test_tabs {
  play(() => {
    ann = closed_round().ann
    _ = pin(signed_in("bo"), new_round().1, 6, "Thief")
    wait(2h)
    tab = ann.open_tab("/")
    expect tab.texts(css("h2")) == ["Being pinned", "Closed"]
    expect tab.texts(css(".facts"))
      == ["1 sketch · set up 2 hours ago", "5 sketches · closed 2 hours ago"]
    expect tab.texts(css(".part")) == ["Open to artists", "Has your work"]
    expect ann.send(Server.rounds.list())[1].cover.map(sketch => sketch.number) == [1, 2, 4, 7]
  })
}

// Ivy, on Creatures, has two sketches in a round that's open for guessing.
fn ivys_round() -> Text {
  (director, id) = new_round(Setup { ..village(), brief: "By the kitchen" })
  ivy = on_team("Ivy", "Creatures")
  _ = (pin(ivy, id, 1, "Healer"), pin(ivy, id, 2, "Mage"))
  open_guessing(director, id)
  id
}

test "an open round's badge says where each reader stands" with scenarios, test_tabs {
  play(() => {
    id = ivys_round()
    answer(on_team("Di", "QA"), id, ["Healer"])
    answer(on_team("Ed", "QA"), id, ["Healer", "Mage"])
    _ = (on_team("Kit", "Creatures"), on_team("Flo", "QA"))
    badges = [
      ("Ivy", "Has your work"),
      ("Kit", "Has your team's work"),
      ("Di", "1 of 2 answered"),
      ("Ed", "You've answered"),
      ("Flo", "Waiting for your answers"),
    ]
    for (name, badge) in badges {
      expect signed_in(name).open_tab("/").texts(css(".part")) == [badge]
    }

    expect signed_in("Ivy").open_tab("/sketches").texts(css(".verdict"))
      == ["Being guessed", "Being guessed"]
  })
}

test "artists and guessers see a round's note, and artists which sketches are theirs"
    with scenarios, test_tabs {
  play(() => {
    id = ivys_round()
    (ivys, dis) = (round_tab(signed_in("Ivy"), id), round_tab(on_team("Di", "QA"), id))
    expect ivys.is_visible("By the kitchen") and dis.is_visible("By the kitchen")
    expect ivys.texts(css(".sketch .caption small")) == ["Yours", "Yours"]
    expect not dis.is_visible("Yours")
  })
}

test "a round's note may have 500 characters, but not 501" with scenarios, test_tabs {
  play(() => {
    (id, director, length) = (ivys_round(), signed_in("admin"), each(500, 501))
    (tab, note) = (director.open_tab("/rounds/{id}/settings"), "é".repeat(length))
    tab.type("Note for everyone", note)
    tab.click("Save")
    expect tab.is_visible("Keep this to 500 characters.") == (length == 501)
    expect director.send(Server.rounds.one(id)).setup.brief
      == if length == 500 { note } else { "By the kitchen" }
  })
}
