import calls { Edit }
import csv
import random
import test_tabs { BrowserTab, css }
import server/scenarios { becomes_true, kill, start }
import ../share/limits { max_roles }
import ./account { joined, signed_in }
import ./guessing
import ./main { play }
import ./rows { RoleList, RoleName, UserName }
import ./studio {
  Scene, answer, choosing, close_guessing, closed_round, move_to, new_round, on_team, open_round,
  pin, play_out, results_for, round_tab, set_times, sheet, village,
}

with scenarios

test "nobody gets results before closing, and every member does afterward" {
  play(() => {
    Scene { id, director, ann } = open_round()
    cy = on_team("cy", "Audio")
    answer(cy, id, ["Mage", "Healer"])
    for person in [copy director, ann, cy] { expect person.send(Server.results.of(id)) is none }

    close_guessing(director, id)
    outcomes = results_for(joined("newcomer"), id).outcomes
    expect outcomes.map(outcome => Text(outcome.intent.role)) == ["Healer", "Mage"]
    expect outcomes.all(outcome => outcome.card.artist == "ann")
  })
}

test "the results count only those who finished, and outlast a restart" {
  play(() => {
    Scene { id, ann, .. } = closed_round()
    kill()
    start([])
    results = results_for(ann, id)
    expect results.counted == 4 and results.left_out == 1
    expect results.outcomes.map(outcome => outcome.counts.values())
      == [[0, 1, 3, 0, 0], [0, 2, 2, 0, 0], [3, 0, 0, 0, 1], [0, 0, 2, 1, 1], [0, 3, 1, 0, 0]]
    expect results.outcomes.map(outcome => outcome.verdict)
      == [:misread, :mixed, :clear, :misread, :clear]
    expect results.outcomes[0].reasons.map(reason => "{reason.role}: {reason.text}")
      == ["Healer: Kind face", "Mage: A pointed hood", "Mage: The staff"]

    // Number 8 is a healer too, but was only taken for a mage once.
    expect results.pairs == [
      ConfusedPair {
        first: MixUp { number: 1, role: "Healer", taken_for: "Mage", times: 3 },
        second: MixUp { number: 2, role: "Mage", taken_for: "Healer", times: 2 },
      },
    ]
    expect results.magnets == [Magnet { role: "Mage", drawn_from: ["Healer", "Thief"] }]
  })
}

test "a guess counts once, even if the server crashes or its disk fails" {
  play(() => {
    Scene { id, director, .. } = open_round()
    cy = on_team("cy", "Audio")
    answer(cy, id, ["Thief"])
    last_answer = choosing(cy, id, 1, "Thief")
    _ = simulate(() => cy.post_call(last_answer))
    cy.send(last_answer)
    close_guessing(director, id)
    expect results_for(cy, id).outcomes.map(outcome => outcome.counts["Thief"]) == [1, 1]
  })
}

// ## Through the page

// Gives each row of the table as one line.
fn table_of(tab: BrowserTab) -> List<Text> {
  columns = tab.count(css(".matrix thead th"))
  tab.texts(css("tr.counts > *, tr.totals > *")).chunks(columns).map(cells => cells.join(" | "))
}

test "the table shows intended roles against guesses, and marks the pair and the magnet"
    with test_tabs {
  play(() => {
    Scene { id, ann, .. } = closed_round()
    tab = round_tab(ann, id)
    expect tab.texts(css(".stats dd"))
      == ["50%", "10 of 20 guesses", "4", "1 more didn't finish", "1", "1"]
    expect tab.texts(css("th.guessed"))
      == ["Guard", "Healer", "Mage magnet", "Thief", "Merchant decoy"]
    expect table_of(tab) == [
      "Guard No. 4 | 3 | 0 | 0 | 1 | 0 | 75%",
      "Healer No. 1 | 0 | 1 | 3 | 0 | 0 | 25%",
      "Healer No. 8 | 0 | 3 | 1 | 0 | 0 | 75%",
      "Mage No. 2 | 0 | 2 | 2 | 0 | 0 | 50%",
      "Thief No. 7 | 0 | 0 | 2 | 1 | 1 | 25%",
      "Wrong guesses | 0 | 2 | 6 | 1 | 1 | ",
    ]
    expect tab.texts(css("td .right")) == ["3", "1", "3", "2", "1"]
    expect tab.texts(css("td .confused")) == ["3", "2"]
    expect tab.texts(css("tr:has(.confused) .muted")) == ["No. 1", "No. 2"]

    expect tab.attribute(css("tr.counts:first-child .right"), "style") is some(style)
      and style.contains("75%")

    tab.click("By role")
    expect table_of(tab)[1] == "Healer No. 1, 8 | 0 | 4 | 4 | 0 | 0 | 50%"
    expect tab.texts(css("td .confused")) == ["4", "2"]
  })
}

test "a guesser's screen turns to the results when the round closes" with test_tabs {
  play(() => {
    Scene { id, director, .. } = open_round()
    tab = round_tab(on_team("cy", "Audio"), id)
    tab.click("Number 1 is Healer")
    close_guessing(director, id)
    expect becomes_true(15s, () => tab.has_text(css("main"), "there's nothing to count"))
    expect tab.texts(css(".outcome h3")) == ["No. 1, Healer", "No. 2, Mage"]
    expect tab.texts(css(".verdict")) == ["No answers", "No answers"]
  })
}

test "the findings name the pair and the magnet, and follow the chosen numbers" with test_tabs {
  play(() => {
    Scene { id, director, .. } = closed_round()
    tab = round_tab(director, id)
    expect tab.texts(css(".pair h3, .pair p"))
      == ["No. 1, Healer", "Taken for Mage by 3 of 4", "No. 2, Mage", "Taken for Healer by 2 of 4"]
    expect tab.texts(css("li.magnet h3, li.magnet p, li.magnet li"))
      == ["Mage", "Drew 6 wrong guesses, and pulled in:", "Healer", "Thief"]

    type_times(tab, id, "3")
    expect tab.is_visible("Each was given the other's role at least 3 times.")
    expect tab.is_visible("No two sketches were confused both ways.")
    expect tab.count(css("li.magnet, td .confused")) == 0

    type_times(tab, id, "1")
    expect tab.is_visible("2 or more other roles were each taken for it at least once.")
    expect tab.texts(css(".stats dd"))[4..] == ["2", "1"]
    expect tab.texts(css(".pair h3"))
      == ["No. 1, Healer", "No. 2, Mage", "No. 2, Mage", "No. 8, Healer"]
  })
}

fn type_times(tab: BrowserTab, id: Str, times: Str) {
  tab.visit("/rounds/{id}/settings")
  tab.type("Mix-ups each way", times)
  tab.click("Save")
}

// Shows a closed round in which everyone swapped 3 and 4, and only some swapped 1 and 2.
fn two_pairs_tab() -> BrowserTab {
  (director, id) = new_round(Setup { ..village(), roles: ["Guard", "Healer", "Mage", "Thief"] })
  ann = on_team("ann", "Art")
  set_times(director, id, 1)
  _ = (pin(ann, id, 1, "Healer"), pin(ann, id, 2, "Mage"))
  _ = (pin(ann, id, 3, "Guard"), pin(ann, id, 4, "Thief"))
  play_out(director, id, [
    sheet("Di", ["Mage", "Healer", "Thief", "Guard"]),
    sheet("Ed", ["Healer", "Healer", "Thief", "Guard"]),
    sheet("Flo", ["Healer", "Mage", "Thief", "Guard"]),
  ])

  round_tab(ann, id)
}

test "the pair that was confused most often comes first" with test_tabs {
  play(() => {
    expect two_pairs_tab().texts(css(".pair h3, .pair p")).chunks(2).map(it => it.join(": ")) == [
      "No. 3, Guard: Taken for Thief by 3 of 3",
      "No. 4, Thief: Taken for Guard by 3 of 3",
      "No. 1, Healer: Taken for Mage by 1 of 3",
      "No. 2, Mage: Taken for Healer by 2 of 3",
    ]
  })
}

test "the table sorts both ways by who was read right, and its totals stay last" with test_tabs {
  play(() => {
    tab = two_pairs_tab()
    guard = "Guard No. 3 | 0 | 0 | 0 | 3 | 0%"
    thief = "Thief No. 4 | 3 | 0 | 0 | 0 | 0%"
    mage = "Mage No. 2 | 0 | 2 | 1 | 0 | 33%"
    healer = "Healer No. 1 | 0 | 2 | 1 | 0 | 67%"
    totals = "Wrong guesses | 3 | 2 | 1 | 3 | "
    tab.click("Right")
    expect table_of(tab) == [guard, thief, mage, healer, totals]
    tab.click("Right")
    expect table_of(tab) == [healer, mage, guard, thief, totals]
  })
}

test "an artist sees their own sketches first, with each verdict, count and reason" with test_tabs {
  play(() => {
    id = closed_round().id
    tab = round_tab(signed_in("bo"), id)
    expect tab.texts(css(".outcome h3"))
      == ["No. 4, Guard", "No. 7, Thief", "No. 8, Healer", "No. 1, Healer", "No. 2, Mage"]
    expect tab.texts(css(".verdict"))
      == ["Reads clearly", "Misread", "Reads clearly", "Misread", "Mixed"]
    expect tab.texts(css("#sketch-7 .bar")) == ["Mage 2 of 4", "Thief 1 of 4", "Merchant 1 of 4"]
    expect tab.texts(css("#sketch-1 .reading small, #sketch-1 .clues"))
      == ["By ann", "Intended clues: Herb satchel"]
    expect tab.texts(css("#sketch-1 .bar, #sketch-1 q"))
      == ["Mage 3 of 4", "A pointed hood", "The staff", "Healer 1 of 4", "Kind face"]
    expect tab.attribute(css("#sketch-1 .right .bar"), "style") is some(style)
      and style.contains("25%")
  })
}

test "a guesser sees their own score, unless they didn't finish" with test_tabs {
  play(() => {
    id = closed_round().id
    tab = round_tab(signed_in("ed"), id)
    expect tab.is_visible("You read 3 of 5 as their artists meant them.")
    expect tab.texts(css("#sketch-7 .own-guess")) == ["You said Merchant."]
    expect round_tab(signed_in("gus"), id).has_text(css(".own-score"), "weren't counted")
  })
}

test "anyone downloads the table, and an art director starts the next pass from it" with test_tabs {
  play(() => {
    Scene { id, director, ann } = closed_round()
    tab = round_tab(ann, id)
    expect not tab.is_visible("Set up the next pass")
    tab.click("Download CSV")
    file = tab.downloads()[0]
    lines = file.body.utf8_lossy().replace(`"`, "").lines().map(line => Text(line))
    expect file.name == "Village.csv" and lines.size == 6
    expect file.body.starts_with([0xef, 0xbb, 0xbf])  // `lines` skips this byte-order mark.
    expect lines[0] == "Number,Artist,Meant as,Guard,Healer,Mage,Merchant,Thief"
    expect lines[4] == "7,bo,Thief,0,0,2,1,1"

    office = round_tab(director, id)
    office.click("Set up the next pass")
    expect office.value("Mix-ups each way") == "2"
    office.type("Title", "Village again")
    office.click("Create round")
    expect office.texts(css(".roles li")) == ["Guard", "Healer", "Mage", "Merchant", "Thief"]
  })
}

test "the download keeps a name in one cell, and a role from being a formula" with test_tabs {
  play(() => {
    (director, id) = new_round(Setup { ..village(), roles: ["=Mage", "Éclaireur", "Healer"] })
    jo = on_team("jo", "Art")
    name: UserName = `Jo "JJ", Lee`
    _ = jo.send(Server.account.rename(Edit.of("jo", name)))
    _ = (pin(jo, id, 1, "Healer"), pin(jo, id, 2, "=Mage"))
    play_out(director, id, [sheet("di", ["Éclaireur", "=Mage"])])

    tab = round_tab(jo, id)
    tab.click("Download CSV")
    expect csv.rows(tab.downloads()[0].body.utf8_lossy(), ',') == [
      ["Number", "Artist", "Meant as", "'=Mage", "Healer", "Éclaireur"],
      ["1", name, "Healer", "0", "0", "1"],
      ["2", name, "'=Mage", "1", "0", "0"],
    ]
  })
}

// ## On paper

// What's left of a sheet of A4 between its margins, in CSS pixels.
const paper_width = 718

// Shows a closed round as it's printed. Its two sketches were confused with each other.
fn printed(roles: RoleList) -> BrowserTab {
  var setup = Setup { ..village(), roles }
  setup.thresholds.times = 1
  ((director, id), ann) = (new_round(setup), on_team("ann", "Art"))
  _ = (pin(ann, id, 1, roles[0]), pin(ann, id, 2, roles[1]))
  play_out(director, id, [sheet("cy", [roles[1], roles[0]])])

  tab = round_tab(ann, id)
  tab.resize(paper_width, 1_000)
  tab.set_printing(true)
  tab
}

fn roles_like(name: Str, count: Int) -> RoleList {
  roles = List.filled_by(count, i => RoleName.of("{name}{i}") else panic("that's short enough"))
  RoleList.of(roles) else panic("that's few enough")
}

test "a printout of sixteen roles has every column" with test_tabs {
  play(() => {
    last = printed(roles_like("Guard", 16)).bounding_box(css("thead th:last-child"))
    expect last.x + last.width <= F64(paper_width)
  })
}

test "nothing spills off the paper or out of its cell, however many roles there are"
    with test_tabs {
  set_time_limit(5m)
  play(() => {
    name = each("Guard", "W".repeat(28))  // With its number, that's the longest name allowed.
    tab = printed(roles_like(name, each(2, 8, 9, max_roles)))
    expect not tab.overflows_horizontally(css("html, .matrix, .matrix th, .matrix td, .count"))
    for cell in tab.bounding_boxes(css(".matrix th, .matrix td")) {
      expect cell.x >= 0.0 and cell.x + cell.width <= F64(paper_width)
    }
  })
}

// Gives all that's on the paper, apart from the reader's name at the top.
fn printout(tab: BrowserTab) -> Text {
  tab.set_printing(true)
  tab.texts(css("body")).join("").replace(tab.texts(css(".shell > header")).join(""), "")
}

fn printout_for(name: Str, id: Str) -> Text { printout(round_tab(signed_in(name), id)) }

test "a printout doesn't show who wrote a reason" with test_tabs {
  play(() => {
    Scene { id, director, ann } = open_round()
    di = on_team("di", "QA")
    answer(di, id, ["Thief", "Mage"])
    di.send(Server.guessing.explain(ann.send(Server.sketches.wall(id))[0].pin, "Looks amateurish"))
    for name in ["ed", "flo"] { answer(on_team(name, "QA"), id, ["Healer", "Mage"]) }
    close_guessing(director, id)

    expect round_tab(di, id).is_visible("You said Thief.")
    paper = printout_for("di", id)
    expect paper.contains("Thief 1 of 3 Looks amateurish")
    expect not paper.contains("You said") and paper == printout_for("ed", id)
  })
}

test "whatever someone guessed, they print the same results as someone who didn't answer"
    with test_tabs {
  set_time_limit(2m)
  play(() => {
    Scene { id, director, ann } = open_round()
    (roles, wall) = (village().roles, ann.send(Server.sketches.wall(id)))
    var draw = random.new(each(1, 2, 3))

    // Bo doesn't finish, Cy is set aside, and Di is still typing a reason as the round closes.
    guessers = ["bo", "cy", "di", "ed", "flo"]
    for name in guessers {
      guesser = on_team(name, "QA")
      for card in wall[..if name == "bo" { 1 } else { 2 }] {
        guesser.send(Server.guessing.choose(card.pin, roles[draw.below(roles.size)]))
        if draw.below(2) == 0 { guesser.send(Server.guessing.explain(card.pin, "The hat")) }
      }
    }

    move_to(director, "cy", "Art")
    typing = round_tab(signed_in("di"), id)
    typing.type("Why, for number 1", "Looks amateurish")
    close_guessing(director, id)
    expect becomes_true(15s, () => typing.has_text(css("body"), "You had typed"))

    bystanders = printout(round_tab(joined("gus"), id))
    expect bystanders.contains("Sketch by sketch")
    expect printout(typing) == bystanders
    for name in guessers { expect printout_for(name, id) == bystanders }
  })
}
