import test_tabs { css }
import server/scenarios { wait }
import ./account { joined }
import ./directing
import ./main { play }
import ./rows { Setup }
import ./studio { clues_field, new_round, on_team, pin, play_out, refusal, round_tab, village }

with scenarios

test "only its artist sees a sketch's role, and only an art director who else drew it" {
  play(() => {
    ((director, id), ann, bo) = (new_round(), on_team("ann", "Art"), on_team("bo", "Art"))
    _ = (pin(bo, id, 10, "Mage"), pin(ann, id, 9, "Healer"))
    for_ann = ann.send(Server.sketches.wall(id))
    expect for_ann.map(card => card.pin.number) == [9, 10]
    expect for_ann[0].intent?.role == "Healer" and for_ann[1].intent is none
    expect for_ann[1].artist is none and not for_ann[1].may_take_down

    for_director = director.send(Server.sketches.wall(id))
    expect for_director.all(card => card.intent is none and card.may_take_down)
    expect for_director.map(card => card.artist else "") == ["ann", "bo"]
  })
}

test "a sketch needs a team, a listed role and a round" {
  play(() => {
    ((_, id), ann, healer) = (new_round(), on_team("ann", "Art"), IntentAndMark { role: "Healer" })
    expect refusal(joined("bo"), Server.sketches.pin(id, 1, healer))
      == "Say which team you're on first."
    expect refusal(ann, Server.sketches.pin(id, 1, IntentAndMark { role: "Pirate" }))
      == "“Pirate” isn't one of this round's roles."
    expect refusal(ann, Server.sketches.pin("other", 1, healer)).contains("doesn't exist")
  })
}

test "nobody changes another artist's sketch, and only an art director takes it down" {
  play(() => {
    ((director, id), ann, bo) = (new_round(), on_team("ann", "Art"), on_team("bo", "Art"))
    anns = pin(ann, id, 1, "Healer")
    change = Edit.of(IntentAndMark { role: "Healer" }, IntentAndMark { role: "Mage" })
    for other in [copy bo, copy director] {
      expect refusal(other, Server.sketches.change_intent(anns, change))
        == "Only its artist can change a sketch."
    }

    expect refusal(bo, Server.sketches.take_down(anns)).starts_with("Only its artist or")
    director.send(Server.sketches.take_down(anns))
    expect ann.send(Server.sketches.wall(id)).is_empty()
  })
}

test "a screen that's out of date can't take down the next sketch with that number" {
  play(() => {
    ((director, id), ann) = (new_round(), on_team("ann", "Art"))
    first = pin(ann, id, 1, "Healer")
    ann.send(Server.sketches.take_down(first))
    _ = pin(ann, id, 1, "Mage")
    expect refusal(director, Server.sketches.take_down(first)) == "That sketch has been taken down."
    expect ann.send(Server.sketches.wall(id)).size == 1
  })
}

test "once a sketch is pinned, no role can be removed, whether or not it's in use" {
  play(() => {
    (director, id) = new_round()
    shorter = Setup { ..village(), roles: ["Guard", "Healer", "Mage"] }
    _ = director.send(Server.directing.update(id, Edit.of(village(), shorter)))
    _ = pin(on_team("ann", "Art"), id, 1, each("Healer", "Mage"))
    shortest = Setup { ..village(), roles: ["Guard", "Healer"] }
    expect refusal(director, Server.directing.update(id, Edit.of(shorter, shortest)))
      == "Sketches have been pinned, so roles can be added but not removed."
    expect refusal(director, Server.directing.update(id, Edit.of(shorter, village()))) == ""
  })
}

// ## Through the page

test "an artist pins a sketch under the first free number, edits it and takes it down"
    with test_tabs {
  play(() => {
    ((_, id), ann, bo) = (new_round(), on_team("ann", "Art"), on_team("bo", "Art"))
    _ = (pin(bo, id, 1, "Mage"), pin(bo, id, 3, "Thief"))
    tab = round_tab(ann, id)
    tab.click("Pin a sketch")
    expect tab.value("Number") == "2"
    tab.type("Meant to suggest", "Healer")
    tab.click("Pin it")
    expect tab.texts(css(".sketch h3")) == ["No. 1", "No. 2", "No. 3"]
    expect tab.texts(css(".secret")) == ["Meant as Healer"]
    expect not tab.is_visible("Edit number 1") and not tab.is_visible("Take down number 1")

    tab.click("Edit number 2")
    tab.type("Meant to suggest", "Guard")
    tab.click("Save")
    expect tab.texts(css(".secret")) == ["Meant as Guard"]

    tab.click("Take down number 2")
    tab.click("Take down")
    expect tab.is_visible("2 sketches on the wall")
  })
}

test "clues that are edited by themselves are saved, and shown to everyone after closing"
    with test_tabs {
  play(() => {
    ((director, id), ann) = (new_round(), on_team("ann", "Art"))
    _ = pin(ann, id, 1, "Healer", clues: "Satchel")
    _ = pin(ann, id, 2, "Mage")
    tab = round_tab(ann, id)
    tab.click("Edit number 1")
    tab.type(clues_field, "Herbs and bandages")
    tab.click("Save")
    tab.reload()
    tab.click("Edit number 1")
    expect tab.value(clues_field) == "Herbs and bandages"

    play_out(director, id, [])
    expect round_tab(joined("cy"), id).texts(css("#sketch-1 h3, #sketch-1 .clues"))
      == ["No. 1, Healer", "Intended clues: Herbs and bandages"]
  })
}

test "an artist whose number was taken meanwhile is told, and chooses another" with test_tabs {
  play(() => {
    (_, id) = new_round()
    tab = round_tab(on_team("ann", "Art"), id)
    expect tab.is_visible("Nothing is pinned yet.")
    tab.click("Pin a sketch")
    tab.type("Meant to suggest", "Healer")
    _ = pin(on_team("bo", "Art"), id, 1, "Mage")
    wait(15s)
    tab.click("Pin it")
    expect tab.is_visible("Another sketch already has number 1.")
    tab.type("Number", "2")
    tab.click("Pin it")
    expect tab.texts(css(".secret")) == ["Meant as Healer"]
  })
}

test "a sketch is pinned once, whatever the network does" with test_tabs {
  play(() => {
    (_, id) = new_round()
    tab = round_tab(on_team("ann", "Art"), id)
    tab.click("Pin a sketch")
    tab.type("Meant to suggest", "Healer")
    tab.set_network(each(:lost_request(1), :lost_reply(1), :repeat(5s)))
    tab.click("Pin it")
    wait(45s)
    expect tab.is_visible("1 sketch on the wall") and not tab.is_visible("Pin it")
  })
}
