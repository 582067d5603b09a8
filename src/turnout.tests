// Who counts in a round, as teams and accounts change around its closing.
import calls { Edit }
import server/scenarios { TestClient }
import ./directing
import ./guessing
import ./main { play }
import ./people { id_of }
import ./results { Results }
import ./rows { TeamName }
import ./studio { answer, new_round, on_team, opening, pin }
import ./teams

with scenarios

data Office { id: Text, director: TestClient }

// Ann, on Characters, drew 1 as a healer and 2 as a mage. Bo and Ed got both right, and Cy and Di
// swapped them.
fn answered_round() -> Office {
  ((director, id), ann) = (new_round(), on_team("ann", "Characters"))
  (first, _) = (pin(ann, id, 1, "Healer"), pin(ann, id, 2, "Mage"))
  director.send(opening(director, id))

  bo = on_team("bo", "Character Art")
  answer(bo, id, ["Healer", "Mage"])
  bo.send(Server.guessing.explain(first, "Ann told me"))
  answer(on_team("cy", "Audio"), id, ["Mage", "Healer"])
  answer(on_team("di", "QA"), id, ["Mage", "Healer"])
  answer(on_team("ed", "QA"), id, ["Healer", "Mage"])
  Office { id, director }
}

fn Office.move(self, name: Str, team: TeamName) {
  everyone = @director.send(Server.people.list())
  person = everyone.first_where(it => it.name == name) else panic("they've joined")
  _ = @director.send(Server.teams.correct(person.id, Edit.of(person.team, some(team))))
}

fn Office.set_disabled(self, name: Str, is_disabled: Bool) {
  @director.send(Server.people.set_disabled(id_of(@director, name), is_disabled))
}

fn Office.results(self) -> Results {
  @director.send(Server.results.of(@id)) else panic("the round is closed")
}

fn Office.close(self) -> Results {
  @director.send(Server.directing.close(@id))
  @results()
}

test "a teammate whose team was corrected, and a disabled account, aren't counted" {
  play(() => {
    office = answered_round()
    office.move("bo", "Characters")
    office.set_disabled("ed", true)
    report = office.close()
    expect report.counted == 2 and report.left_out == 0 and report.pairs.size == 1
    for outcome in report.outcomes {
      expect outcome.counts[outcome.intent.role] == 0 and outcome.verdict is :misread
      expect outcome.reasons.is_empty()
    }
  })
}
