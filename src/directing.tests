import test_tabs { css }
import server/scenarios
import ./account { joined, signed_in }
import ./main { play }
import ./rounds
import ./studio { new_round, refusal, village }

with scenarios

test "an art director sets up a round, and its roles are tidied and sorted" with test_tabs {
  play(() => {
    director = signed_in("admin")
    tab = director.open_tab("/")
    tab.click("New round")
    tab.type("Title", "Harbor town")
    tab.paste("Roles to choose from", "Smuggler, Healer, smuggler, Dock hand,")
    tab.type("Mix-ups each way", "4")
    tab.click("Create round")
    expect tab.texts(css("h1")) == ["Harbor town"]
    expect tab.texts(css(".roles li")) == ["Dock hand", "Healer", "Smuggler"]

    thresholds = copy director.send(Server.rounds.list())[0].setup.thresholds
    expect thresholds.times == 4 and thresholds.magnet_roles == 3
  })
}

test "a mistake in the form is explained, and what was typed stays" with test_tabs {
  play(() => {
    tab = signed_in("admin").open_tab("/rounds/new")
    tab.type("Title", "Harbor town")
    tab.paste("Roles to choose from", "Healer,")
    tab.type("Mix-ups each way", "0")
    tab.click("Create round")
    expect tab.has_text(css("form"), "Choose a number from 1 to 999.")
    tab.type("Mix-ups each way", "2")
    tab.click("Create round")
    expect tab.has_text(css("form"), "List from 2 to 24 roles.")
    expect tab.value("Title") == "Harbor town"
  })
}

// The page's field drops a repeated role by itself, so this calls the server directly.
test "two spellings of one role don't make a list" {
  play(() => {
    creating = Server.directing.create(Setup { ..village(), roles: ["Healer", "HEALER "] })
    expect refusal(signed_in("admin"), creating) == "List at least two different roles."
  })
}

test "an art director renames a round and adds a role" with test_tabs {
  play(() => {
    (director, id) = new_round()
    tab = director.open_tab("/rounds/{id}")
    tab.click("Settings")
    tab.type("Title", "Old town")
    tab.paste("Roles to choose from", "Bard,")
    tab.click("Save")
    expect tab.texts(css("h1")) == ["Old town"]
    expect tab.texts(css(".roles li")) == ["Bard", "Guard", "Healer", "Mage", "Merchant", "Thief"]
  })
}

test "settings from a screen that's out of date don't undo a newer change" {
  play(() => {
    (director, id) = new_round()
    (first, second) =
      (Setup { ..village(), title: "First" }, Setup { ..village(), title: "Second" })
    _ = director.send(Server.directing.update(id, Edit.of(village(), first)))
    expect refusal(director, Server.directing.update(id, Edit.of(village(), second))) != ""
    expect director.send(Server.rounds.one(id)).setup.title == "First"
  })
}

test "a member can't set up or change a round" with test_tabs {
  play(() => {
    ((_, id), ann) = (new_round(), joined("ann"))
    tab = ann.open_tab("/")
    expect tab.is_visible("Village") and not tab.is_visible("New round")
    tab.visit("/rounds/{id}/settings")
    expect tab.is_visible("Only an art director can set up a round.")

    expect ann.send(Server.directing.create(village())) fails e and e.kind is :forbidden
    change = Edit.of(village(), Setup { ..village(), title: "Mine" })
    expect ann.send(Server.directing.update(id, change)) fails e and e.kind is :forbidden
  })
}
