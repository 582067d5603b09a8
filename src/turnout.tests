// Who counts in a round, as teams and accounts change around its closing.
import calls { Edit }
import server/scenarios { TestClient, kill, start }
import ./account { signed_in }
import ./directing { Progress }
import ./guessing
import ./main { play }
import ./people { id_of }
import ./results { Results }
import ./rows { TeamName }
import ./studio { answer, new_round, on_team, opening, pin }
import ./teams

with scenarios

data Office { id: Text, director: TestClient }

// Ann, on Characters, drew 1 as a healer and 2 as a mage. Bo and Ed got both right, and Cy and Di
// swapped them.
fn answered_round() -> Office {
  ((director, id), ann) = (new_round(), on_team("ann", "Characters"))
  (first, _) = (pin(ann, id, 1, "Healer"), pin(ann, id, 2, "Mage"))
  director.send(opening(director, id))

  bo = on_team("bo", "Character Art")
  answer(bo, id, ["Healer", "Mage"])
  bo.send(Server.guessing.explain(first, "Ann told me"))
  answer(on_team("cy", "Audio"), id, ["Mage", "Healer"])
  answer(on_team("di", "QA"), id, ["Mage", "Healer"])
  answer(on_team("ed", "QA"), id, ["Healer", "Mage"])
  Office { id, director }
}

fn Office.move(self, name: Str, team: TeamName) {
  everyone = @director.send(Server.people.list())
  person = everyone.first_where(it => it.name == name) else panic("they've joined")
  _ = @director.send(Server.teams.correct(person.id, Edit.of(person.team, some(team))))
}

fn Office.set_disabled(self, name: Str, is_disabled: Bool) {
  @director.send(Server.people.set_disabled(id_of(@director, name), is_disabled))
}

fn Office.progress(self) -> Progress { @director.send(Server.directing.progress(@id)) }

fn Office.results(self) -> Results {
  @director.send(Server.results.of(@id)) else panic("the round is closed")
}

fn Office.close(self) -> Results {
  @director.send(Server.directing.close(@id))
  @results()
}

test "a teammate whose team was corrected, and a disabled account, aren't counted" {
  play(() => {
    office = answered_round()
    office.move("bo", "Characters")
    office.set_disabled("ed", true)
    expect office.progress() == Progress { finished: 2, partway: 0, set_aside: 2 }
    report = office.close()
    expect report.counted == 2 and report.left_out == 0 and report.pairs.size == 1
    expect report.set_aside == 2
    for outcome in report.outcomes {
      expect outcome.counts[outcome.intent.role] == 0 and outcome.verdict is :misread
      expect outcome.reasons.is_empty()
    }
  })
}

test "moving someone back, or enabling them, before closing restores their answers" {
  play(() => {
    office = answered_round()
    office.move("bo", "Characters")
    office.set_disabled("ed", true)
    office.move("bo", "Character Art")
    office.set_disabled("ed", false)
    expect office.progress() == Progress { finished: 4, partway: 0, set_aside: 0 }
    report = office.close()
    expect report.counted == 4 and report.set_aside == 0
    for outcome in report.outcomes {
      expect outcome.counts[outcome.intent.role] == 2 and outcome.verdict is :mixed
    }

    expect report.outcomes[0].reasons.map(reason => reason.text) == ["Ann told me"]
  })
}

test "nothing that follows closing changes who is counted" {
  play(() => {
    office = answered_round()
    office.move("bo", "Characters")
    office.set_disabled("ed", true)
    at_closing = office.close()
    for step in 0..7 {
      match step {
        0 => office.move("bo", "Character Art")
        1 => office.set_disabled("ed", false)
        2 => office.move("cy", "Characters")
        3 => office.set_disabled("di", true)
        4 => office.move("ann", "QA")
        5 => office.director.send(Server.directing.close(office.id))
        else => {
          kill()
          start([])
        }
      }

      expect office.results() == at_closing
      expect office.progress() == Progress { finished: 2, partway: 0, set_aside: 2 }
    }

    for name in ["ann", "bo", "cy", "ed"] {
      expect signed_in(name).send(Server.results.of(office.id))?.is_reader_set_aside
        == (name is "bo" | "ed")
    }
  })
}

test "someone who is set aside isn't also among those who didn't finish" {
  play(() => {
    office = answered_round()
    answer(on_team("flo", "Props"), office.id, ["Healer"])
    answer(on_team("gus", "Story"), office.id, ["Healer"])
    _ = on_team("hal", "Characters")  // He made no guess, so there's nothing to set aside.
    office.move("flo", "Characters")
    expect office.progress() == Progress { finished: 4, partway: 1, set_aside: 1 }
    report = office.close()
    expect (report.counted, report.left_out, report.set_aside) == (4, 1, 1)
  })
}

test "moving an artist sets aside the team that they join" {
  play(() => {
    office = answered_round()
    office.move("ann", "QA")
    report = office.close()
    expect report.counted == 2 and report.set_aside == 2 and report.pairs.is_empty()
    for outcome in report.outcomes {
      expect outcome.counts[outcome.intent.role] == 1 and outcome.verdict is :mixed
    }

    for name in ["bo", "cy", "di", "ed"] {
      expect signed_in(name).send(Server.results.of(office.id))?.is_reader_set_aside
        == (name is "di" | "ed")
    }
  })
}
