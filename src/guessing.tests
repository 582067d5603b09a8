import test_tabs { css }
import server/scenarios { becomes_true, kill, start, wait }
import ./account { joined, signed_in }
import ./directing { Progress }
import ./main { play }
import ./studio {
  Scene, answer, choosing, close_guessing, move_to, new_round, on_team, open_guessing, open_round,
  pin, refusal, round_tab,
}
import ./results

with scenarios

test "a guess can be explained and changed, and outlasts a restart" {
  play(() => {
    (id, cy) = (open_round().id, on_team("cy", "Audio"))
    second = cy.send(Server.sketches.wall(id))[1].pin
    expect refusal(cy, Server.guessing.explain(second, "The hood")) == "Choose a role first."
    cy.send(Server.guessing.choose(second, "Thief"))
    cy.send(Server.guessing.explain(second, "The hood"))
    cy.send(Server.guessing.choose(second, "Mage"))
    expect refusal(cy, Server.guessing.choose(second, "Pirate")).contains("isn't one of")

    kill()
    start([])
    expect cy.send(Server.guessing.mine(id))
      == [Answer { number: 2, role: "Mage", reason: "The hood" }]
    expect on_team("di", "Audio").send(Server.guessing.mine(id)).is_empty()
  })
}

test "during guessing, a guesser isn't told who drew what, and nobody is offered a take-down" {
  play(() => {
    Scene { id, director, ann } = open_round()
    wall = on_team("cy", "Audio").send(Server.sketches.wall(id))
    expect wall.size == 2 and wall.all(card => card.artist is none and card.intent is none)
    for person in [director, ann] {
      expect person.send(Server.sketches.wall(id)).all(card => not card.may_take_down)
    }
  })
}

test "an artist can't answer their own round, even after moving to another team" {
  play(() => {
    Scene { id, director, ann } = open_round()
    own_work = "You can't answer a round that has your own work in it."
    expect refusal(ann, choosing(ann, id, 0, "Healer")) == own_work
    move_to(director, "ann", "Audio")
    expect refusal(ann, choosing(ann, id, 0, "Healer")) == own_work
  })
}

test "an artist can answer another team's round, and nobody can before it opens" {
  play(() => {
    (ann, (director, id), bo) = (open_round().ann, new_round(), on_team("bo", "Props"))
    _ = (pin(bo, id, 1, "Guard"), pin(bo, id, 2, "Thief"))
    expect refusal(ann, choosing(ann, id, 0, "Mage")) == "This round isn't open for guessing yet."
    open_guessing(director, id)
    expect refusal(ann, choosing(ann, id, 0, "Mage")) == ""
  })
}

test "an artist's teammate can't answer, and nor can someone with no team" {
  play(() => {
    (id, bo, cy) = (open_round().id, on_team("bo", "art"), joined("cy"))
    expect refusal(bo, choosing(bo, id, 0, "Mage")).contains("your team's work")
    expect refusal(cy, choosing(cy, id, 0, "Mage")) == "Say which team you're on first."
  })
}

test "correcting an artist's team changes who may answer their round" {
  play(() => {
    Scene { id, director, .. } = open_round()
    (bo, cy) = (on_team("bo", "Art"), on_team("cy", "Concept art"))
    move_to(director, "ann", "Concept art")
    expect refusal(cy, choosing(cy, id, 0, "Mage")).contains("your team's work")
    expect refusal(bo, choosing(bo, id, 0, "Mage")) == ""
  })
}

test "guesses from before a move to an artist's team are set aside, and can't be added to or changed" {
  play(() => {
    Scene { id, director, .. } = open_round()
    (cy, di) = (on_team("cy", "Audio"), on_team("di", "Audio"))
    answer(cy, id, ["Healer", "Thief"])
    answer(di, id, ["Mage"])
    for (name, mover) in [("cy", cy), ("di", di)] {
      move_to(director, name, "Art")
      first = mover.send(Server.sketches.wall(id))[0].pin
      expect refusal(mover, choosing(mover, id, 1, "Mage")).contains("your team's work")
      expect refusal(mover, Server.guessing.explain(first, "Herbs")).contains("your team's work")
    }

    close_guessing(director, id)
    expect director.send(Server.results.of(id)) is some(report)
      and (report.counted, report.left_out, report.set_aside) == (0, 0, 2)
      and report.outcomes.map(outcome => outcome.counts.values())
        == [[0, 0, 0, 0, 0], [0, 0, 0, 0, 0]]
  })
}

test "an art director sees who has finished, and closing ends the guessing" {
  play(() => {
    Scene { id, director, .. } = open_round()
    (cy, di, ed) = (on_team("cy", "Audio"), on_team("di", "Audio"), on_team("ed", "QA"))
    answer(cy, id, ["Mage", "Mage"])
    answer(cy, id, ["Healer", "Mage"])
    answer(di, id, ["Mage"])
    answer(ed, id, ["Thief"])
    expect director.send(Server.directing.progress(id))
      == Progress { finished: 1, partway: 2, set_aside: 0 }

    close_guessing(director, id)
    expect refusal(di, choosing(di, id, 1, "Healer"))
      == "This round has closed, so that answer wasn't saved."
  })
}

// ## Through the page

test "a colleague answers a round, and the list and the art director follow along" with test_tabs {
  play(() => {
    Scene { id, director, .. } = open_round()
    (tab, office) = (on_team("cy", "Audio").open_tab("/"), round_tab(director, id))
    expect tab.texts(css(".part")) == ["Waiting for your answers"]
    tab.click("Village")
    tab.click("Number 1 is Thief")
    expect tab.has_text(css(".progress"), "1 of 2 answered.") and tab.is_visible("Go to No. 2")
    expect tab.value(css("progress")) == "1" and tab.attribute(css("progress"), "max") == "2"
    expect becomes_true(15s, () => {
      office.texts(css(".turnout")) == ["0 people have finished. 1 is partway through."]
    })

    tab.visit("/")
    expect tab.texts(css(".part")) == ["1 of 2 answered"]
    tab.click("Village")
    tab.click("Number 2 is Mage")
    tab.click("Number 1 is Guard")
    tab.type("Why, for number 1", "The spear")
    tab.press("enter")
    expect tab.has_text(css(".progress"), "All 2 answers are in.")
    expect becomes_true(15s, () => office.texts(css(".turnout")) == ["1 person has finished."])

    tab.reload()
    expect tab.is_checked("Number 1 is Guard") and not tab.is_checked("Number 1 is Thief")
    expect tab.is_checked("Number 2 is Mage") and tab.value("Why, for number 1") == "The spear"
    tab.click("Back to rounds")
    expect tab.texts(css(".part")) == ["You've answered"]
  })
}

test "those who can't answer are told why, and a newcomer can once they have a team"
    with test_tabs {
  play(() => {
    Scene { id, ann, .. } = open_round()
    for (person, why) in [(ann, "Your own work"), (on_team("bo", "Art"), "Your team has work")] {
      tab = round_tab(person, id)
      expect tab.has_text(css(".alert"), why) and tab.count(css("input[type=radio]")) == 0
    }

    newcomer = round_tab(joined("cy"), id)
    expect newcomer.has_text(css(".alert"), "first say which team")
    newcomer.type("Your team", "Audio")
    newcomer.click("Save team")
    expect newcomer.count(css("input[type=radio]")) == 10
  })
}

test "other people's answers don't disturb a reason that's being typed" with test_tabs {
  play(() => {
    (id, cy) = (open_round().id, on_team("cy", "Audio"))
    tab = round_tab(cy, id)
    tab.click("Number 1 is Thief")
    tab.focus("Why, for number 1")
    tab.press("a")
    answer(on_team("di", "QA"), id, ["Mage", "Mage"])
    wait(15s)
    tab.press("b")
    tab.click("Number 2 is Mage")
    expect cy.send(Server.guessing.mine(id)).map(saved => saved.reason) == ["ab", ""]
  })
}

test "a reason that's saved in pieces isn't disturbed by a slow save, or lost in an outage"
    with test_tabs {
  play(() => {
    (id, cy) = (open_round().id, on_team("cy", "Audio"))
    answer(cy, id, ["Thief", "Mage"])
    tab = round_tab(cy, id)
    tab.focus("Why, for number 1")
    tab.set_network(each(:late_request(2s), :lost_reply(1)))
    for letter in ["h", "o", "o", "d"] {
      tab.press(letter)
      wait(1.5s)
    }

    wait(15s)
    expect tab.value("Why, for number 1") == "hood"
    expect cy.send(Server.guessing.mine(id))[0].reason == "hood"

    tab.set_network(:offline)
    tab.press("s")
    wait(1m)
    expect tab.has_text(css("body"), "You had typed: “hoods”")
  })
}

test "a choice that can't be saved goes back, and isn't counted as answered" with test_tabs {
  play(() => {
    id = open_round().id
    tab = round_tab(on_team("cy", "Audio"), id)
    tab.set_network(:offline)
    tab.click("Number 1 is Thief")
    expect tab.is_checked("Number 1 is Thief") and tab.has_text(css(".progress"), "0 of 2")
    wait(1m)
    expect not tab.is_checked("Number 1 is Thief")
    expect tab.has_text(css("body"), "The server can't be reached")
  })
}

test "a guess that arrives just after closing is refused, and the guesser is told" with test_tabs {
  play(() => {
    Scene { id, director, .. } = open_round()
    cy = on_team("cy", "Audio")
    tab = round_tab(cy, id)
    tab.set_network(:late_request(2s))
    tab.click("Number 1 is Thief")
    close_guessing(director, id)
    expect becomes_true(15s, () => tab.has_text(css("body"), "that answer wasn't saved"))
    expect cy.send(Server.guessing.mine(id)).is_empty()
  })
}

test "an art director copies a link to the round" with test_tabs {
  play(() => {
    Scene { id, director, .. } = open_round()
    tab = round_tab(director, id)
    tab.click("Copy link")
    expect tab.copied() is some(link)
      and link.starts_with("http")
      and link.ends_with("/rounds/{id}")
  })
}

test "a reason is saved even if the tab is closed with the caret still in it" with test_tabs {
  play(() => {
    (id, cy) = (open_round().id, on_team("cy", "Audio"))
    answer(cy, id, ["Thief", "Mage"])
    tab = round_tab(cy, id)
    tab.focus("Why, for number 2")
    for letter in ["h", "a", "t"] { tab.press(letter) }
    wait(5s)
    expect tab.has_text(css(".progress"), "All 2 answers are in.")
    tab.close()
    expect cy.send(Server.guessing.mine(id))[1].reason == "hat"
  })
}

type Leaving = reload | back | link | sign_out | round_closes

test "however and whenever a guesser leaves, their reason is saved or they're warned"
    with test_tabs {
  set_time_limit(2m)
  play(() => {
    (Scene { id, director, .. }, cy) = (open_round(), on_team("cy", "Audio"))
    answer(cy, id, ["Thief", "Mage"])
    tab = cy.open_tab("/")
    tab.click("Village")
    tab.focus("Why, for number 2")
    for letter in ["h", "a", "t"] { tab.press(letter) }

    (pause, leaving) = (each(0s, 3s), Leaving.all[each(0..Leaving.all.size)])
    wait(pause)
    match leaving {
      :reload => tab.reload()
      :back => tab.back()
      :link => tab.click("Back to rounds")
      :sign_out => {
        tab.click("Account menu for cy")
        tab.click("Sign out")
      }
      :round_closes => close_guessing(director, id)
    }

    wait(15s)
    if pause == 0s and leaving is :reload {
      expect tab.browser_messages().any(message => message.contains("Leave site?"))
    } else if pause == 0s and leaving is :round_closes {
      expect tab.has_text(css("body"), "that answer wasn't saved. You had typed: “hat”")
    } else {
      expect signed_in("cy").send(Server.guessing.mine(id))[1].reason == "hat"
    }
  })
}
