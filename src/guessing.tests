import calls { Edit }
import server/scenarios { kill, start }
import ./account { joined }
import ./directing { Progress }
import ./main { play }
import ./people { id_of }
import ./studio {
  OpenRound, answer, choosing, new_round, on_team, open_round, opening, pin, refusal,
}
import ./teams

with scenarios

test "a guess can be explained and changed, and outlasts a restart" {
  play(() => {
    (id, cy) = (open_round().id, on_team("cy", "Audio"))
    second = cy.send(Server.sketches.wall(id))[1].pin
    expect refusal(cy, Server.guessing.explain(second, "The hood")) == "Choose a role first."
    cy.send(Server.guessing.choose(second, "Thief"))
    cy.send(Server.guessing.explain(second, "The hood"))
    cy.send(Server.guessing.choose(second, "Mage"))
    expect refusal(cy, Server.guessing.choose(second, "Pirate")).contains("isn't one of")

    kill()
    start([])
    expect cy.send(Server.guessing.mine(id))
      == [Answer { number: 2, role: "Mage", reason: "The hood" }]
    expect on_team("di", "Audio").send(Server.guessing.mine(id)).is_empty()
  })
}

test "an artist can't answer their own round, even after moving to another team" {
  play(() => {
    OpenRound { id, director, ann } = open_round()
    own_work = "You can't answer a round that has your own work in it."
    expect refusal(ann, choosing(ann, id, 0, "Healer")) == own_work
    moving = Server.teams.correct(id_of(director, "ann"), Edit.of(some("Art"), some("Audio")))
    _ = director.send(moving)
    expect refusal(ann, choosing(ann, id, 0, "Healer")) == own_work
  })
}

test "an artist can answer another team's round, and nobody can before it opens" {
  play(() => {
    (ann, (director, id), bo) = (open_round().ann, new_round(), on_team("bo", "Props"))
    _ = (pin(bo, id, 1, "Guard"), pin(bo, id, 2, "Thief"))
    expect refusal(ann, choosing(ann, id, 0, "Mage")) == "This round isn't open for guessing yet."
    director.send(opening(director, id))
    expect refusal(ann, choosing(ann, id, 0, "Mage")) == ""
  })
}

test "an artist's teammate can't answer, and nor can someone with no team" {
  play(() => {
    (id, bo, cy) = (open_round().id, on_team("bo", "art"), joined("cy"))
    expect refusal(bo, choosing(bo, id, 0, "Mage")).contains("your team's work")
    expect refusal(cy, choosing(cy, id, 0, "Mage")) == "Say which team you're on first."
  })
}

test "an art director sees who has finished, and closing ends the guessing" {
  play(() => {
    OpenRound { id, director, .. } = open_round()
    (cy, di, ed) = (on_team("cy", "Audio"), on_team("di", "Audio"), on_team("ed", "QA"))
    answer(cy, id, ["Mage", "Mage"])
    answer(cy, id, ["Healer", "Mage"])
    answer(di, id, ["Mage"])
    answer(ed, id, ["Thief"])
    expect director.send(Server.directing.progress(id)) == Progress { finished: 1, partway: 2 }

    director.send(Server.directing.close(id))
    expect refusal(di, choosing(di, id, 1, "Healer"))
      == "This round has closed, so that answer wasn't saved."
  })
}
