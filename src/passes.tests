import calls { Seen }
import test_tabs { css }
import server/scenarios
import ./directing { Stakes }
import ./main { play }
import ./rounds
import ./studio { Scene, closed_round, new_round, open_round, refusal, village }

with scenarios

test "a round that's set up as the next pass follows the earlier one, and no other does"
    with test_tabs {
  play(() => {
    Scene { id, director, .. } = closed_round()
    tab = director.open_tab("/rounds/{id}")
    is_next_pass = each(false, true)
    if is_next_pass {
      tab.click("Set up the next pass")
      expect tab.is_visible("This follows “Village”, so artists can mark their redraws.")
    } else {
      tab.visit("/rounds/new")
      tab.paste("Roles to choose from", "Healer, Mage,")
    }

    tab.type("Title", "Village again")
    tab.click("Create round")
    expect tab.texts(css("h1")) == ["Village again"]

    tab.visit("/rounds/{id}")
    tab.click("Manage round")
    tab.click("Delete round")
    expect tab.has_text(
      css("dialog"),
      "Its comparisons with the rounds that follow it will go too.",
    ) == is_next_pass
    tab.click("Delete")
    expect director.send(Server.rounds.list()).map(it => Text(it.setup.title)) == ["Village again"]
  })
}

test "only a closed round can be followed" {
  play(() => {
    Scene { id, director, .. } = open_round()
    for earlier_id in [id, new_round().1] {
      expect refusal(director, Server.directing.create(earlier_id, village()))
        == "A round has to be closed before its next pass is set up."
    }

    expect refusal(director, Server.directing.create("other", village())).contains("doesn't exist")
  })
}

test "a round isn't deleted from a screen that didn't know that another follows it" {
  play(() => {
    Scene { id, director, .. } = closed_round()
    later_id = director.send(Server.directing.create(id, village()))
    unaware = Server.directing.delete(id, Seen.of(Stakes { stage: :closed }))
    expect director.send(unaware) fails e and e.code == "changed_elsewhere"

    director.send(Server.directing.delete(later_id, Seen.of(Stakes { stage: :pinning })))
    expect not director.send(Server.rounds.one(id)).is_followed
  })
}
