import calls { Seen }
import test_tabs { BrowserTab, css }
import server/scenarios { becomes_true }
import ./account { signed_in }
import ./directing { Stakes }
import ./main { play }
import ./rounds
import ./rows { Times }
import ./sketches { IntentAndMark }
import ./studio {
  Scene, answer, close_guessing, closed_round, delete_round, editing, move_to, new_round, next_pass,
  on_team, open_guessing, open_round, pin, redrawing, refusal, results_for, round_tab, set_disabled,
  set_times, village,
}
import ./two_passes { Passes, answer_second, both_closed, pass, with_redraws }

with scenarios

test "a round that's set up as the next pass follows the earlier one, and no other does"
    with test_tabs {
  play(() => {
    Scene { id, director, .. } = closed_round()
    tab = round_tab(director, id)
    is_next_pass = each(false, true)
    if is_next_pass {
      tab.click("Set up the next pass")
      expect tab.is_visible("This follows “Village”, so artists can mark their redraws.")
    } else {
      tab.visit("/rounds/new")
      tab.paste("Roles to choose from", "Healer, Mage,")
    }

    tab.type("Title", "Village again")
    tab.click("Create round")
    expect tab.texts(css("h1")) == ["Village again"]

    tab.visit("/rounds/{id}")
    tab.click("Manage round")
    tab.click("Delete round")
    expect tab.has_text(
      css("dialog"),
      "Its comparisons with the rounds that follow it will go too.",
    ) == is_next_pass
    tab.click("Delete")
    expect director.send(Server.rounds.list()).map(it => Text(it.setup.title)) == ["Village again"]
  })
}

test "only a closed round can be followed" {
  play(() => {
    Scene { id, director, .. } = open_round()
    for earlier_id in [id, new_round().1] {
      expect refusal(director, Server.directing.create(earlier_id, village()))
        == "A round has to be closed before its next pass is set up."
    }

    expect refusal(director, Server.directing.create("other", village())).contains("doesn't exist")
  })
}

test "a round isn't deleted from a screen that didn't know that another follows it" {
  play(() => {
    Scene { id, director, .. } = closed_round()
    later_id = next_pass(director, id, village())
    unaware = Server.directing.delete(id, Seen.of(Stakes { stage: :closed }))
    expect director.send(unaware) fails e and e.code == "changed_elsewhere"

    director.send(Server.directing.delete(later_id, Seen.of(Stakes { stage: :pinning })))
    expect not director.send(Server.rounds.one(id)).is_followed
  })
}

// ## Since the last pass

fn compared(passes: Passes) -> Comparison {
  passes.bo.send(Server.passes.compare(passes.second)) else panic("the second pass is closed")
}

fn changes(sent: Comparison) -> List<Text> {
  sent.redraws.map(it => {
    (was, now) = (it.before, it.after)
    figures = "{was.right}/{was.counted} to {now.right}/{now.counted}"
    "{was.card.pin.number} to {now.card.pin.number}: {figures}, {it.change.name}"
  })
}

fn retests(sent: Comparison) -> List<Text> {
  sent.pairs.flat_map(earlier => earlier.retests).map(it => {
    "{it.first.number} and {it.second.number}: {it.first.times} and {it.second.times}, {it.finding.name}"
  })
}

const usual_changes: List<Text> = [
  "3 to 5: 4/5 to 3/5, worse",
  "2 to 6: 2/5 to 3/5, better",
  "1 to 7: 1/5 to 4/5, better",
  "1 to 8: 1/5 to 1/5, same",
]

test "a round is compared once it's closed, and only if it follows another" {
  play(() => {
    passes = with_redraws()
    expect passes.ann.send(Server.passes.compare(passes.first)) is none
    expect passes.ann.send(Server.passes.compare(passes.second)) is none
    answer_second(passes)
    expect passes.ann.send(Server.passes.compare(passes.second)) is none

    close_guessing(passes.director, passes.second)
    sent = compared(passes)
    expect sent.returning == 4 and sent.counted == 5 and changes(sent) == usual_changes
    expect retests(sent) == ["7 and 6: 1 and 1, came_apart", "8 and 6: 4 and 1, one_way"]
  })
}

test "either round's chosen number changes the pairs, and not the redraws" {
  play(() => {
    passes = both_closed()
    findings: List<(Times, Text)> = [
      (1, "still_confused"), (5, "came_apart"), (6, "too_few_answers"),
    ]
    for (times, finding) in findings {
      set_times(passes.director, passes.second, times)
      sent = compared(passes)
      expect retests(sent) == ["7 and 6: 1 and 1, {finding}", "8 and 6: 4 and 1, {finding}"]
      expect changes(sent) == usual_changes
    }

    set_times(passes.director, passes.first, 4)
    expect compared(passes).pairs.is_empty() and changes(compared(passes)) == usual_changes
  })
}

test "someone who is set aside leaves the later figures, and stays in the earlier ones" {
  play(() => {
    passes = with_redraws()
    answer_second(passes)
    move_to(passes.director, "Cy", "Characters")
    close_guessing(passes.director, passes.second)
    sent = compared(passes)
    expect sent.returning == 3 and sent.counted == 4
    expect changes(sent) == [
      "3 to 5: 4/5 to 2/4, worse",
      "2 to 6: 2/5 to 2/4, same",
      "1 to 7: 1/5 to 3/4, better",
      "1 to 8: 1/5 to 1/4, same",
    ]
  })
}

test "someone who was set aside last time may still remember it, but can't be compared with" {
  play(() => {
    Scene { id, director, ann } = open_round()
    cy = on_team("cy", "Audio")
    answer(cy, id, ["Healer", "Mage"])
    set_disabled(director, "cy", true)
    close_guessing(director, id)
    set_disabled(director, "cy", false)

    second = next_pass(director, id, pass("Again"))
    _ = (ann.send(redrawing(second, 3, "Healer", 1)), pin(ann, second, 4, "Mage"))
    open_guessing(director, second)
    answer(signed_in("cy"), second, ["Healer", "Mage"])
    close_guessing(director, second)
    sent = ann.send(Server.passes.compare(second)) else panic("it's closed")
    expect sent.returning == 1 and changes(sent) == ["1 to 3: 0/0 to 1/1, incomparable"]
  })
}

test "each redraw of one sketch in a pair is paired with each redraw of the other" {
  play(() => {
    passes = with_redraws()
    _ = passes.bo.send(redrawing(passes.second, 9, "Mage", 2))
    answer_second(passes)
    for name in ["Cy", "Di"] {
      answer(signed_in(name), passes.second, ["Guard", "Mage", "Healer", "Mage", "Healer"])
    }

    close_guessing(passes.director, passes.second)
    expect retests(compared(passes)) == [
      "7 and 6: 0 and 0, came_apart",
      "7 and 9: 0 and 2, one_way",
      "8 and 6: 2 and 0, one_way",
      "8 and 9: 2 and 2, still_confused",
    ]
  })
}

test "a mark changes no count, verdict or flag" {
  play(() => {
    passes = with_redraws()
    if each(false, true) {
      _ = passes.bo.send(editing(passes.bo, passes.second, 6, IntentAndMark { role: "Mage" }))
    }

    answer_second(passes)
    close_guessing(passes.director, passes.second)
    set_times(passes.director, passes.second, 1)
    report = results_for(passes.ann, passes.second)
    expect report.outcomes.map(it => it.counts.values())
      == [[3, 0, 2], [1, 1, 3], [0, 4, 1], [0, 1, 4]]
    expect report.outcomes.map(it => it.verdict) == [:mixed, :mixed, :clear, :misread]
    expect report.pairs.map(it => (it.first.number, it.second.number)) == [(6, 8), (5, 6), (6, 7)]
  })
}

// ## Through the page

// Gives each redraw's card as one line.
fn redraws_on(tab: BrowserTab) -> List<Text> {
  tab.texts(css(".redraw h4, .redraw .change, .redraw .facts > *"))
    .chunks(8)
    .map(it => it.join(" | "))
}

test "the section shows who returned, each redraw beside its original, and each pair"
    with test_tabs {
  play(() => {
    passes = both_closed()
    tab = round_tab(signed_in("Di"), passes.second)
    expect tab.texts(css("h2"))[..2] == ["Since the last pass", "Intended roles against guesses"]
    expect tab.is_visible(
      "4 of the 5 people counted had guessed in the last pass, and may remember its answers."
    )
    expect redraws_on(tab) == [
      "No. 5, Guard | worse | Was No. 3 | 4 of 5 read it right | Reads clearly | Now No. 5 | 3 of 5 read it right | Mixed",
      "No. 6, Mage | better | Was No. 2 | 2 of 5 read it right | Misread | Now No. 6 | 3 of 5 read it right | Mixed",
      "No. 7, Healer | better | Was No. 1 | 1 of 5 read it right | Misread | Now No. 7 | 4 of 5 read it right | Reads clearly",
      "No. 8, Healer | about the same | Was No. 1 | 1 of 5 read it right | Misread | Now No. 8 | 1 of 5 read it right | Misread",
    ]
    expect tab.texts(css(".earlier-pair > *")) == [
      "No. 1, Healer, and No. 2, Mage",
      "Nos. 7 and 6 came apart No. 7 was taken for Mage by 1, and No. 6 for Healer by 1.",
      "Nos. 8 and 6 one way No. 8 was taken for Mage by 4, and No. 6 for Healer by 1.",
    ]

    tab.click("Pass 1")
    expect tab.address() == "/rounds/{passes.first}" and not tab.is_visible("Since the last pass")
  })
}

test "an open page follows both rounds' chosen numbers, and the earlier one's deletion"
    with test_tabs {
  play(() => {
    passes = both_closed()
    tab = round_tab(signed_in("Di"), passes.second)
    set_times(passes.director, passes.second, 1)
    expect becomes_true(
      15s,
      () => tab.texts(css(".finding")) == ["still confused", "still confused"],
    )
    set_times(passes.director, passes.first, 4)
    expect becomes_true(15s, () => tab.is_visible("No pair is flagged in the last pass."))
    expect tab.count(css(".earlier-pair")) == 0 and redraws_on(tab).size == 4

    table = tab.texts(css("tr.counts"))
    delete_round(passes.director, passes.first)
    expect becomes_true(15s, () => not tab.is_visible("Since the last pass"))
    expect tab.texts(css("tr.counts")) == table and table.size == 4
  })
}

test "a pair with just one sketch redrawn is listed once, as not retested" with test_tabs {
  play(() => {
    passes = with_redraws()
    _ = passes.bo.send(editing(passes.bo, passes.second, 6, IntentAndMark { role: "Mage" }))
    answer_second(passes)
    close_guessing(passes.director, passes.second)
    tab = round_tab(signed_in("Di"), passes.second)
    expect tab.texts(css(".earlier-pair > *")) == ["No. 1, Healer, and No. 2, Mage", "not retested"]
    expect tab.texts(css(".redraw h4")) == ["No. 5, Guard", "No. 7, Healer", "No. 8, Healer"]
  })
}

test "the questionnaire doesn't mention the last pass, and without answers nothing is compared"
    with test_tabs {
  play(() => {
    passes = with_redraws()
    open_guessing(passes.director, passes.second)
    tab = round_tab(signed_in("Di"), passes.second)
    expect tab.is_visible("Who is each of these?")
    for word in ["pass 1", "last pass", "redraw"] {
      expect not tab.screen().lower_ascii().contains(word)
    }

    close_guessing(passes.director, passes.second)
    tab.reload()
    expect tab.is_visible("0 of the 0 people counted had guessed in the last pass.")
    expect tab.texts(css(".change")) == List.filled(4, Text("can't be compared"))
    expect tab.texts(css(".finding")) == ["too few answers", "too few answers"]
  })
}

test "the section fits a phone, and is printed" with test_tabs {
  play(() => {
    second = both_closed().second
    tab = round_tab(signed_in("Di"), second)
    is_printing = each(false, true)
    tab.resize(if is_printing { 718 } else { 320 }, 900)
    tab.set_printing(is_printing)
    expect tab.is_visible("Since the last pass") and tab.is_visible("one way")
    expect not tab.overflows_horizontally(css("html, .since, .since .card, .version"))
    papers = tab.bounding_boxes(css(".redraw .paper"))
    expect papers.size == 8 and papers.all(paper => paper.width >= 90.0)
    expect papers[0].y == papers[1].y
  })
}

// ## The download

fn downloaded(passes: Passes) -> List<Text> {
  tab = round_tab(signed_in("Di"), passes.second)
  tab.click("Download CSV")
  file = copy tab.downloads().last() else panic("it was downloaded")
  file.body.utf8_lossy().lines().map(line => Text(line))
}

test "the download has four more columns, until the earlier round is deleted" with test_tabs {
  play(() => {
    passes = both_closed()
    expect downloaded(passes) == [
      "Number,Artist,Meant as,Guard,Healer,Mage,Redraw of,Right before,Counted before,Change",
      "5,Ann,Guard,3,0,2,3,4,5,worse",
      "6,Bo,Mage,1,1,3,2,2,5,better",
      "7,Ann,Healer,0,4,1,1,1,5,better",
      "8,Ann,Healer,0,1,4,1,1,5,about the same",
    ]

    delete_round(passes.director, passes.first)
    expect downloaded(passes)[..2]
      == ["Number,Artist,Meant as,Guard,Healer,Mage", "5,Ann,Guard,3,0,2"]
  })
}

test "those columns are empty for a sketch that isn't a redraw, and not for one with no answers"
    with test_tabs {
  play(() => {
    passes = with_redraws()
    _ = passes.bo.send(editing(passes.bo, passes.second, 6, IntentAndMark { role: "Mage" }))
    is_answered = each(true, false)
    if is_answered { answer_second(passes) } else { open_guessing(passes.director, passes.second) }

    close_guessing(passes.director, passes.second)
    lines = downloaded(passes)
    if is_answered {
      expect lines[2] == "6,Bo,Mage,1,1,3,,,,"
    } else {
      expect lines[3] == "7,Ann,Healer,0,0,0,1,1,5,can't be compared"
    }
  })
}
