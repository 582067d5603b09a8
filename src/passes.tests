import calls { Seen }
import test_tabs { css }
import server/scenarios
import ./account { signed_in }
import ./directing { Stakes }
import ./main { play }
import ./people { id_of }
import ./rounds
import ./rows { Times }
import ./sketches { Intent }
import ./studio {
  Scene, answer, closed_round, new_round, on_team, open_round, opening, pin, refusal, village,
}
import ./two_passes { Passes, both_closed, editing, pass, redrawing, with_redraws }

with scenarios

test "a round that's set up as the next pass follows the earlier one, and no other does"
    with test_tabs {
  play(() => {
    Scene { id, director, .. } = closed_round()
    tab = director.open_tab("/rounds/{id}")
    is_next_pass = each(false, true)
    if is_next_pass {
      tab.click("Set up the next pass")
      expect tab.is_visible("This follows “Village”, so artists can mark their redraws.")
    } else {
      tab.visit("/rounds/new")
      tab.paste("Roles to choose from", "Healer, Mage,")
    }

    tab.type("Title", "Village again")
    tab.click("Create round")
    expect tab.texts(css("h1")) == ["Village again"]

    tab.visit("/rounds/{id}")
    tab.click("Manage round")
    tab.click("Delete round")
    expect tab.has_text(
      css("dialog"),
      "Its comparisons with the rounds that follow it will go too.",
    ) == is_next_pass
    tab.click("Delete")
    expect director.send(Server.rounds.list()).map(it => Text(it.setup.title)) == ["Village again"]
  })
}

test "only a closed round can be followed" {
  play(() => {
    Scene { id, director, .. } = open_round()
    for earlier_id in [id, new_round().1] {
      expect refusal(director, Server.directing.create(earlier_id, village()))
        == "A round has to be closed before its next pass is set up."
    }

    expect refusal(director, Server.directing.create("other", village())).contains("doesn't exist")
  })
}

test "a round isn't deleted from a screen that didn't know that another follows it" {
  play(() => {
    Scene { id, director, .. } = closed_round()
    later_id = director.send(Server.directing.create(id, village()))
    unaware = Server.directing.delete(id, Seen.of(Stakes { stage: :closed }))
    expect director.send(unaware) fails e and e.code == "changed_elsewhere"

    director.send(Server.directing.delete(later_id, Seen.of(Stakes { stage: :pinning })))
    expect not director.send(Server.rounds.one(id)).is_followed
  })
}

// ## Since the last pass

fn compared(passes: Passes) -> Comparison {
  passes.bo.send(Server.passes.compare(passes.second)) else panic("the second pass is closed")
}

fn changes(sent: Comparison) -> List<Text> {
  sent.redraws.map(it => {
    (was, now) = (it.before, it.after)
    figures = "{was.right}/{was.counted} to {now.right}/{now.counted}"
    "{was.card.pin.number} to {now.card.pin.number}: {figures}, {it.change.name}"
  })
}

fn retests(sent: Comparison) -> List<Text> {
  sent.pairs.flat_map(earlier => earlier.retests).map(it => {
    "{it.first.number} and {it.second.number}: {it.first.times} and {it.second.times}, {it.finding.name}"
  })
}

const usual_changes: List<Text> = [
  "3 to 5: 4/5 to 3/5, worse",
  "2 to 6: 2/5 to 3/5, better",
  "1 to 7: 1/5 to 4/5, better",
  "1 to 8: 1/5 to 1/5, same",
]

test "a round is compared once it's closed, and only if it follows another" {
  play(() => {
    passes = with_redraws()
    expect passes.ann.send(Server.passes.compare(passes.first)) is none
    expect passes.ann.send(Server.passes.compare(passes.second)) is none
    passes.answer_second()
    expect passes.ann.send(Server.passes.compare(passes.second)) is none

    passes.close_second()
    sent = compared(passes)
    expect sent.returning == 4 and sent.counted == 5 and changes(sent) == usual_changes
    expect retests(sent) == ["7 and 6: 1 and 1, came_apart", "8 and 6: 4 and 1, one_way"]
  })
}

test "either round's chosen number changes the pairs, and not the redraws" {
  play(() => {
    passes = both_closed()
    findings: List<(Times, Text)> = [
      (1, "still_confused"), (5, "came_apart"), (6, "too_few_answers"),
    ]
    for (times, finding) in findings {
      passes.set_times(passes.second, times)
      sent = compared(passes)
      expect retests(sent) == ["7 and 6: 1 and 1, {finding}", "8 and 6: 4 and 1, {finding}"]
      expect changes(sent) == usual_changes
    }

    passes.set_times(passes.first, 4)
    expect compared(passes).pairs.is_empty() and changes(compared(passes)) == usual_changes
  })
}

test "someone who is set aside leaves the later figures, and stays in the earlier ones" {
  play(() => {
    passes = with_redraws()
    passes.answer_second()
    passes.move("Cy", "QA", "Characters")
    passes.close_second()
    sent = compared(passes)
    expect sent.returning == 3 and sent.counted == 4
    expect changes(sent) == [
      "3 to 5: 4/5 to 2/4, worse",
      "2 to 6: 2/5 to 2/4, same",
      "1 to 7: 1/5 to 3/4, better",
      "1 to 8: 1/5 to 1/4, same",
    ]
  })
}

test "someone who was set aside last time may still remember it, but can't be compared with" {
  play(() => {
    Scene { id, director, ann } = open_round()
    cy = on_team("cy", "Audio")
    answer(cy, id, ["Healer", "Mage"])
    director.send(Server.people.set_disabled(id_of(director, "cy"), true))
    director.send(Server.directing.close(id))
    director.send(Server.people.set_disabled(id_of(director, "cy"), false))

    second = director.send(Server.directing.create(id, pass("Again")))
    _ = (ann.send(redrawing(second, 3, "Healer", 1)), pin(ann, second, 4, "Mage"))
    director.send(opening(director, second))
    answer(signed_in("cy"), second, ["Healer", "Mage"])
    director.send(Server.directing.close(second))
    sent = ann.send(Server.passes.compare(second)) else panic("it's closed")
    expect sent.returning == 1 and changes(sent) == ["1 to 3: 0/0 to 1/1, incomparable"]
  })
}

test "each redraw of one sketch in a pair is paired with each redraw of the other" {
  play(() => {
    passes = with_redraws()
    _ = passes.bo.send(redrawing(passes.second, 9, "Mage", 2))
    passes.answer_second()
    for name in ["Cy", "Di"] {
      answer(signed_in(name), passes.second, ["Guard", "Mage", "Healer", "Mage", "Healer"])
    }

    passes.close_second()
    expect retests(compared(passes)) == [
      "7 and 6: 0 and 0, came_apart",
      "7 and 9: 0 and 2, one_way",
      "8 and 6: 2 and 0, one_way",
      "8 and 9: 2 and 2, still_confused",
    ]
  })
}

test "a mark changes no count, verdict or flag" {
  play(() => {
    passes = with_redraws()
    if each(false, true) {
      _ = passes.bo.send(editing(passes.bo, passes.second, 6, Intent { role: "Mage" }))
    }

    passes.answer_second()
    passes.close_second()
    passes.set_times(passes.second, 1)
    report = passes.ann.send(Server.results.of(passes.second)) else panic("it's closed")
    expect report.outcomes.map(it => it.counts.values())
      == [[3, 0, 2], [1, 1, 3], [0, 4, 1], [0, 1, 4]]
    expect report.outcomes.map(it => it.verdict) == [:mixed, :mixed, :clear, :misread]
    expect report.pairs.map(it => (it.first.number, it.second.number)) == [(6, 8), (5, 6), (6, 7)]
  })
}
