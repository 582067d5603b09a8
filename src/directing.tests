import test_tabs { css }
import server/scenarios
import ./account { joined, signed_in }
import ./main { play }
import ./rounds
import ./sketches { IntentAndMark }
import ./studio { Scene, new_round, on_team, open_round, opening, pin, refusal, round_tab, village }

with scenarios

test "an art director sets up a round, and its roles are tidied and sorted" with test_tabs {
  play(() => {
    director = signed_in("admin")
    tab = director.open_tab("/")
    tab.click("New round")
    tab.type("Title", "Harbor town")
    tab.paste("Roles to choose from", "Smuggler, Healer, smuggler, Dock hand,")
    tab.type("Mix-ups each way", "4")
    tab.click("Create round")
    expect tab.texts(css("h1")) == ["Harbor town"]
    expect tab.texts(css(".roles li")) == ["Dock hand", "Healer", "Smuggler"]

    thresholds = copy director.send(Server.rounds.list())[0].setup.thresholds
    expect thresholds.times == 4 and thresholds.magnet_roles == 3
  })
}

test "typing Smith and pressing Enter adds Smith, and not Blacksmith" with test_tabs {
  play(() => {
    tab = signed_in("admin").open_tab("/rounds/new")
    tab.type("Title", "Harbor town")
    tab.paste("Roles to choose from", "Healer,")
    tab.type("Roles to choose from", "Smith")
    tab.press("enter")
    tab.click("Create round")
    expect tab.texts(css(".roles li")) == ["Healer", "Smith"]
  })
}

test "a role is added as it was typed, unless a suggestion is picked" with test_tabs {
  play(() => {
    tab = signed_in("admin").open_tab("/rounds/new")
    tab.type("Title", "Harbor town")
    tab.type("Roles to choose from", "Heal")
    tab.click(css("[role=option]", text: "Healer"))

    // These are the start, the middle, the end and the whole of a suggestion, no part of one, and a
    // repeat.
    ending = each("enter", ",", "tab")
    for role in ["Villa", "Keep", "Smith", "Guard", "Pirate", "Smith"] {
      tab.type("Roles to choose from", role)
      tab.press(ending)
    }

    tab.click("Create round")
    expect tab.texts(css(".roles li")) == ["Guard", "Healer", "Keep", "Pirate", "Smith", "Villa"]
  })
}

test "a mistake in the form is explained, and what was typed stays" with test_tabs {
  play(() => {
    tab = signed_in("admin").open_tab("/rounds/new")
    tab.type("Title", "Harbor town")
    tab.paste("Roles to choose from", "Healer,")
    tab.type("Mix-ups each way", "0")
    tab.click("Create round")
    expect tab.has_text(css("form"), "Choose a number from 1 to 999.")
    tab.type("Mix-ups each way", "2")
    tab.click("Create round")
    expect tab.has_text(css("form"), "List from 2 to 24 roles.")
    expect tab.value("Title") == "Harbor town"
  })
}

// The page's field drops a repeated role by itself, so this calls the server directly.
test "two spellings of one role don't make a list" {
  play(() => {
    creating = Server.directing.create(none, Setup { ..village(), roles: ["Healer", "HEALER "] })
    expect refusal(signed_in("admin"), creating) == "List at least two different roles."
  })
}

test "an art director renames a round and adds a role" with test_tabs {
  play(() => {
    (director, id) = new_round()
    tab = round_tab(director, id)
    tab.click("Manage round")
    tab.click("Settings")
    tab.type("Title", "Old town")
    tab.paste("Roles to choose from", "Bard,")
    tab.click("Save")
    expect tab.texts(css("h1")) == ["Old town"]
    expect tab.texts(css(".roles li")) == ["Bard", "Guard", "Healer", "Mage", "Merchant", "Thief"]
  })
}

test "settings from a screen that's out of date don't undo a newer change" {
  play(() => {
    (director, id) = new_round()
    (first, second) =
      (Setup { ..village(), title: "First" }, Setup { ..village(), title: "Second" })
    _ = director.send(Server.directing.update(id, Edit.of(village(), first)))
    expect refusal(director, Server.directing.update(id, Edit.of(village(), second))) != ""
    expect director.send(Server.rounds.one(id)).setup.title == "First"
  })
}

test "a member can't set up or change a round" with test_tabs {
  play(() => {
    ((_, id), ann) = (new_round(), joined("ann"))
    tab = ann.open_tab("/")
    expect tab.is_visible("Village") and not tab.is_visible("New round")
    tab.visit("/rounds/{id}/settings")
    expect tab.is_visible("Only an art director can set up a round.")

    expect ann.send(Server.directing.create(none, village())) fails e and e.kind is :forbidden
    change = Edit.of(village(), Setup { ..village(), title: "Mine" })
    expect ann.send(Server.directing.update(id, change)) fails e and e.kind is :forbidden
  })
}

// ## Opening, closing and deleting

test "an art director opens a round once it has two sketches, and then closes it" with test_tabs {
  play(() => {
    ((director, id), ann) = (new_round(), on_team("ann", "Art"))
    _ = pin(ann, id, 1, "Healer")
    tab = round_tab(director, id)
    expect tab.is_disabled("Open guessing")
    expect refusal(director, opening(director, id)) == "A round needs at least two sketches."
    expect refusal(director, Server.directing.close(id)).contains("hasn't been opened")

    _ = pin(ann, id, 2, "Mage")
    tab.reload()
    tab.click("Open guessing")
    tab.click("Open it")
    expect tab.has_text(css("[aria-current=step]"), "Guessing")
    tab.click("Close and reveal")
    tab.click("Close it")
    expect tab.has_text(css("[aria-current=step]"), "Results")
    expect refusal(director, opening(director, id)) == "This round has already been opened."
  })
}

test "a round isn't opened with a wall that the art director hasn't seen" {
  play(() => {
    ((director, id), ann) = (new_round(), on_team("ann", "Art"))
    _ = (pin(ann, id, 1, "Healer"), pin(ann, id, 2, "Mage"))
    with_two = opening(director, id)
    _ = pin(ann, id, 3, "Thief")
    expect director.send(with_two) fails e and e.code == "changed_elsewhere"
  })
}

test "once guessing has begun, the wall and the roles are fixed, but not the thresholds" {
  play(() => {
    Scene { id, director, ann } = open_round()
    (first, healer) = (ann.send(Server.sketches.wall(id))[0].pin, IntentAndMark { role: "Healer" })
    too_late = "Pinning is over, so this round's sketches can no longer change."
    expect refusal(ann, Server.sketches.pin(id, 3, healer)) == too_late
    expect refusal(ann, Server.sketches.change_intent(first, Edit.of(healer, IntentAndMark {
      role: "Mage",
    }))) == too_late

    expect refusal(director, Server.sketches.take_down(first)) == too_late

    var setup = village()
    setup.thresholds.times = 5
    expect refusal(director, Server.directing.update(id, Edit.of(village(), setup))) == ""
    more_roles = Setup { ..setup, roles: ["Bard", "Guard", "Healer", "Mage", "Merchant", "Thief"] }
    expect refusal(director, Server.directing.update(id, Edit.of(setup, more_roles)))
      == "The roles can't change once guessing has begun."
  })
}

test "an artist can't close or delete a round" with test_tabs {
  play(() => {
    Scene { id, ann, .. } = open_round()
    tab = round_tab(ann, id)
    expect not tab.is_visible("Close and reveal") and not tab.is_visible("Manage round")
    expect ann.send(opening(ann, id)) fails e and e.kind is :forbidden
    expect ann.send(Server.directing.close(id)) fails e and e.kind is :forbidden
    expect ann.send(Server.directing.delete(id, Seen.of(Stakes { stage: :guessing }))) fails e
      and e.kind is :forbidden
  })
}

test "an art director deletes a round, but not from a screen that shows an earlier stage"
    with test_tabs {
  play(() => {
    Scene { id, director, ann } = open_round()
    expect director.send(Server.directing.delete(id, Seen.of(Stakes { stage: :pinning }))) fails e
      and e.code == "changed_elsewhere"

    tab = round_tab(director, id)
    tab.click("Manage round")
    tab.click("Delete round")
    tab.click("Delete")
    expect tab.address() == "/" and tab.is_visible("There are no rounds yet.")
    expect round_tab(ann, id).is_visible("That round doesn't exist, or has been deleted.")
  })
}
