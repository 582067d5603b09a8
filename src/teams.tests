import tasks
import test_tabs { css }
import server/scenarios
import ./account { joined, signed_in }
import ./main { play }
import ./studio { choosing, move_to, moving, new_round, on_team, open_guessing, pin, refusal }

with scenarios

test "a newcomer is asked for their team, and joins it however they spell it" with test_tabs {
  play(() => {
    (_, _, bo) = (on_team("ann", " Concept art"), on_team("cy", "Audio"), joined("bo"))
    tab = bo.open_tab("/")
    tab.type("Your team", "concept ART ")
    tab.click("Save team")
    expect not tab.is_visible("Which team are you on?")
    expect bo.send(Server.account.me()).team == "Concept art"
    expect bo.send(Server.teams.list()) == ["Audio", "Concept art"]
  })
}

test "a team is saved as it was typed, even if that's part of a suggestion" with test_tabs {
  play(() => {
    (_, bo, typed) = (on_team("ann", "Concept art"), joined("bo"), each("Concept", "Art"))
    tab = bo.open_tab("/")
    tab.type("Your team", typed)
    expect tab.texts(css("[role=option]")) == ["Concept art"]
    tab.press("enter")
    expect bo.send(Server.account.me()).team == typed
  })
}

test "a member can't change their team, but an art director can" with test_tabs {
  play(() => {
    (ann, director) = (on_team("ann", "Art"), signed_in("admin"))
    expect refusal(ann, Server.teams.choose("Audio"))
      == "You're already on Art. An art director can change that."
    expect ann.send(moving(director, "ann", "Audio")) fails e and e.kind is :forbidden

    tab = director.open_tab("/people")
    tab.click("Change ann@example.com")
    tab.click("Change team")
    tab.type("Their team", "Audio")
    tab.click("Save")
    expect ann.send(Server.account.me()).team == "Audio"
    expect tab.is_visible(css("td", text: "Audio"))
  })
}

test "a team is only respelled once all its members have moved away and back" {
  play(() => {
    (director, lu, mo) = (signed_in("admin"), on_team("Lu", "Sound"), on_team("Mo", "Sound"))
    move_to(director, "Lu", "SOUND")
    expect lu.send(Server.account.me()).team == "Sound"

    for name in ["Lu", "Mo"] { move_to(director, name, "Other") }
    move_to(director, "Lu", "SOUND")
    move_to(director, "Mo", "sound")
    for person in [lu, mo] { expect person.send(Server.account.me()).team == "SOUND" }
  })
}

// The proofs take `names.key` for what counts as the same name, so this tries that.
test "another spelling of an artist's team can't answer, whether it's chosen or corrected" {
  play(() => {
    ((director, id), ann) = (new_round(), on_team("ann", "Décor"))
    _ = (pin(ann, id, 1, "Healer"), pin(ann, id, 2, "Mage"))
    open_guessing(director, id)

    spellings: List<TeamName> = ["DÉCOR", "De\u{301}cor", "\u{a0}décor\u{3000}", "\u{feff}Décor\t"]
    for i, spelling in spellings {
      (chooser, mover) = (on_team("bo{i}", spelling), on_team("cy{i}", "Decor"))
      expect refusal(mover, choosing(mover, id, 0, "Mage")) == ""
      expect director.send(moving(director, "cy{i}", spelling)) == "Décor"
      for person in [chooser, mover] {
        expect refusal(person, choosing(person, id, 1, "Mage")).contains("your team's work")
      }
    }

    expect ann.send(Server.teams.list()) == ["Décor"]
  })
}

test "a stray space inside an artist's team doesn't let a teammate answer" {
  play(() => {
    ((director, id), ann) = (new_round(), on_team("ann", "Concept art"))
    _ = (pin(ann, id, 1, "Healer"), pin(ann, id, 2, "Mage"))
    open_guessing(director, id)

    bo = on_team("bo", "Concept  art")
    expect refusal(bo, choosing(bo, id, 0, "Healer")).contains("your team's work")
    expect bo.send(Server.teams.list()) == ["Concept art"]
  })
}

test "a phone's apostrophe, a dash or a blank Braille cell doesn't let a teammate answer" {
  play(() => {
    ((director, id), ann, al) =
      (new_round(), on_team("ann", "Bo's team"), on_team("al", "Art - 2D"))
    _ = (pin(ann, id, 1, "Healer"), pin(al, id, 2, "Mage"))
    open_guessing(director, id)

    spellings: List<(TeamName, TeamName)> = [
      ("Bo’s team", "Bo's team"),
      ("Bo's team\u{2800}", "Bo's team"),
      ("Art – 2D", "Art - 2D"),
    ]
    for i, (typed, joins) in spellings {
      cy = on_team("cy{i}", typed)
      expect refusal(cy, choosing(cy, id, 0, "Mage")).contains("your team's work")
      expect cy.send(Server.account.me()).team == joins
    }

    for outsider in [on_team("di", "Bos team"), on_team("ed", "Art 2D")] {
      expect refusal(outsider, choosing(outsider, id, 0, "Mage")) == ""
    }
  })
}
