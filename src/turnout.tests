// Who counts in a round, as teams and accounts change around its closing.
import test_tabs { css }
import server/scenarios { TestClient, becomes_true, kill, start }
import ./account { signed_in }
import ./directing { Progress }
import ./guessing
import ./main { play }
import ./studio {
  Scene, answer, close_guessing, move_to, new_round, on_team, open_guessing, pin, results_for,
  round_tab, set_disabled,
}
import ./results

with scenarios

// Ann, on Characters, drew 1 as a healer and 2 as a mage. Bo and Ed got both right, and Cy and Di
// swapped them.
fn answered_round() -> Scene {
  ((director, id), ann) = (new_round(), on_team("ann", "Characters"))
  (first, _) = (pin(ann, id, 1, "Healer"), pin(ann, id, 2, "Mage"))
  open_guessing(director, id)

  bo = on_team("bo", "Character Art")
  answer(bo, id, ["Healer", "Mage"])
  bo.send(Server.guessing.explain(first, "Ann told me"))
  answer(on_team("cy", "Audio"), id, ["Mage", "Healer"])
  answer(on_team("di", "QA"), id, ["Mage", "Healer"])
  answer(on_team("ed", "QA"), id, ["Healer", "Mage"])
  Scene { id, director, ann }
}

fn progress(director: TestClient, round_id: Str) -> Progress {
  director.send(Server.directing.progress(round_id))
}

test "a teammate whose team was corrected, and a disabled account, aren't counted" {
  play(() => {
    Scene { id, director, .. } = answered_round()
    move_to(director, "bo", "Characters")
    set_disabled(director, "ed", true)
    expect progress(director, id) == Progress { finished: 2, partway: 0, set_aside: 2 }
    close_guessing(director, id)
    report = results_for(director, id)
    expect report.counted == 2 and report.left_out == 0 and report.pairs.size == 1
    expect report.set_aside == 2
    for outcome in report.outcomes {
      expect outcome.counts[outcome.intent.role] == 0 and outcome.verdict is :misread
      expect outcome.reasons.is_empty()
    }
  })
}

test "moving someone back, or enabling them, before closing restores their answers" {
  play(() => {
    Scene { id, director, .. } = answered_round()
    move_to(director, "bo", "Characters")
    set_disabled(director, "ed", true)
    move_to(director, "bo", "Character Art")
    set_disabled(director, "ed", false)
    expect progress(director, id) == Progress { finished: 4, partway: 0, set_aside: 0 }
    close_guessing(director, id)
    report = results_for(director, id)
    expect report.counted == 4 and report.set_aside == 0
    for outcome in report.outcomes {
      expect outcome.counts[outcome.intent.role] == 2 and outcome.verdict is :mixed
    }

    expect report.outcomes[0].reasons.map(reason => reason.text) == ["Ann told me"]
  })
}

test "nothing that follows closing changes who is counted" {
  play(() => {
    Scene { id, director, .. } = answered_round()
    move_to(director, "bo", "Characters")
    set_disabled(director, "ed", true)
    close_guessing(director, id)
    at_closing = results_for(director, id)
    for step in 0..7 {
      match step {
        0 => move_to(director, "bo", "Character Art")
        1 => set_disabled(director, "ed", false)
        2 => move_to(director, "cy", "Characters")
        3 => set_disabled(director, "di", true)
        4 => move_to(director, "ann", "QA")
        5 => close_guessing(director, id)
        else => {
          kill()
          start([])
        }
      }

      expect results_for(director, id) == at_closing
      expect progress(director, id) == Progress { finished: 2, partway: 0, set_aside: 2 }
    }

    for name in ["ann", "bo", "cy", "ed"] {
      expect signed_in(name).send(Server.results.of(id))?.is_reader_set_aside
        == (name is "bo" | "ed")
    }
  })
}

test "someone who is set aside isn't also among those who didn't finish" {
  play(() => {
    Scene { id, director, .. } = answered_round()
    answer(on_team("flo", "Props"), id, ["Healer"])
    answer(on_team("gus", "Story"), id, ["Healer"])
    _ = on_team("hal", "Characters")  // He made no guess, so there's nothing to set aside.
    move_to(director, "flo", "Characters")
    expect progress(director, id) == Progress { finished: 4, partway: 1, set_aside: 1 }
    close_guessing(director, id)
    report = results_for(director, id)
    expect (report.counted, report.left_out, report.set_aside) == (4, 1, 1)
  })
}

test "moving an artist sets aside the team that they join" {
  play(() => {
    Scene { id, director, .. } = answered_round()
    move_to(director, "ann", "QA")
    close_guessing(director, id)
    report = results_for(director, id)
    expect report.counted == 2 and report.set_aside == 2 and report.pairs.is_empty()
    for outcome in report.outcomes {
      expect outcome.counts[outcome.intent.role] == 1 and outcome.verdict is :mixed
    }

    for name in ["bo", "cy", "di", "ed"] {
      expect signed_in(name).send(Server.results.of(id))?.is_reader_set_aside
        == (name is "di" | "ed")
    }
  })
}

// ## Through the page

test "the art director's panel follows each change to a team or an account" with test_tabs {
  play(() => {
    Scene { id, director, .. } = answered_round()
    tab = round_tab(director, id)
    why = "set aside, for being on an artist's team or disabled."
    set_disabled(director, "ed", true)
    expect becomes_true(
      15s,
      () => tab.texts(css(".turnout")) == ["3 people have finished. 1 is {why}"],
    )
    move_to(director, "bo", "Characters")
    expect becomes_true(
      15s,
      () => tab.texts(css(".turnout")) == ["2 people have finished. 2 are {why}"],
    )

    move_to(director, "bo", "Character Art")
    set_disabled(director, "ed", false)
    expect becomes_true(15s, () => tab.texts(css(".turnout")) == ["4 people have finished."])
    tab.click("Close and reveal")
    tab.click("Close it")
    expect tab.texts(css(".stats dd")) == ["50%", "4 of 8 guesses", "4", "1", "0"]
    expect tab.is_visible("Ann told me") and not tab.screen().contains("aside")
  })
}

test "the results say how many were set aside, and have nothing of their answers" with test_tabs {
  play(() => {
    Scene { id, director, .. } = answered_round()
    answer(on_team("gus", "Story"), id, ["Healer"])
    move_to(director, "bo", "Characters")
    set_disabled(director, "ed", true)
    close_guessing(director, id)

    tab = round_tab(signed_in("cy"), id)
    expect tab.texts(css(".stats dd"))
      == ["0%", "0 of 4 guesses", "2", "1 more didn't finish", "2 set aside", "1", "0"]
    expect tab.texts(css(".verdict")) == ["Misread", "Misread"]
    expect tab.is_visible("You read 0 of 2 as their artists meant them.")
    expect not tab.screen().contains("Ann told me")
    tab.click("Download CSV")
    expect tab.downloads()[0].body.utf8_lossy().replace(`"`, "").lines()[1..]
      == ["1,ann,Healer,0,0,2,0,0", "2,ann,Mage,0,2,0,0,0"]

    anns = signed_in("ann").open_tab("/sketches")
    expect anns.texts(css(".summary"))
      == ["0 of 2 got it. 2 took it for Mage.", "0 of 2 got it. 2 took it for Healer."]
  })
}

test "someone who was set aside is told so in place of a score, and can't print their guesses"
    with test_tabs {
  play(() => {
    (Scene { id, director, .. }, flo) = (answered_round(), on_team("flo", "Props"))
    answer(flo, id, ["Healer"])
    for name in ["bo", "flo"] { move_to(director, name, "Characters") }
    close_guessing(director, id)

    tab = round_tab(signed_in(each("bo", "flo")), id)
    expect tab.texts(css(".own-score"))[0].starts_with("Your answers were set aside")
    expect tab.is_visible("You said Healer.")
    tab.set_printing(true)
    expect tab.is_visible("Sketch by sketch") and not tab.is_visible("You said Healer.")
  })
}

test "a round in which everyone was set aside says so" with test_tabs {
  play(() => {
    Scene { id, director, .. } = answered_round()
    for name in ["bo", "cy", "di", "ed"] { set_disabled(director, name, true) }
    close_guessing(director, id)
    expect round_tab(director, id).texts(css("p.alert")) == [
      "4 people were set aside, and nobody else chose a role for every number, so there's nothing to count.",
    ]
  })
}
