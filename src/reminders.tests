import test_tabs { BrowserTab, css }
import server/scenarios { becomes_true }
import ./account { signed_in }
import ./main { play }
import ./sketches { IntentAndMark }
import ./studio {
  choose_original, clues_field, delete_round, editing, next_pass, open_guessing, pin, play_out,
  redrawing, round_tab, set_times,
}
import ./two_passes { Passes, pair_by_one_artist, pair_by_two_artists, pass }

with scenarios, test_tabs

fn listed(tab: BrowserTab) -> List<Text> { tab.texts(css(".reminder h3")) }
fn progress(tab: BrowserTab) -> List<Text> { tab.texts(css(".reminder .progress")) }
fn pairs(tab: BrowserTab) -> List<Text> { tab.texts(css(".pair-reminders li")) }
fn outlooks(tab: BrowserTab) -> List<Text> { tab.texts(css(".outlook")) }

// Waits for an open page to catch up with what was done elsewhere.
fn comes_to_say(tab: BrowserTab, lines: List<Text>) -> Bool {
  becomes_true(15s, () => progress(tab) == lines)
}

// The second pass has Ann's 6 and 8 as redraws of 1, her 7 of 2, and her 9 of 3.
fn all_redrawn() -> Passes {
  passes = pair_by_one_artist()
  _ = passes.ann.send(redrawing(passes.second, 8, "Healer", 1))
  _ = passes.ann.send(redrawing(passes.second, 6, "Healer", 1))
  _ = passes.ann.send(redrawing(passes.second, 7, "Mage", 2))
  _ = passes.ann.send(redrawing(passes.second, 9, "Guard", 3))
  passes
}

test "an artist is shown their own sketches that were misread or in a flagged pair" {
  play(() => {
    Passes { second, director, ann, bo, .. } = pair_by_one_artist()
    (anns, bos) = (round_tab(ann, second), round_tab(bo, second))
    expect anns.texts(css("main > section h2")) == ["To redraw", "0 sketches on the wall"]
    expect anns.texts(css(".reminder .about > :is(h3, small)"))
      == ["No. 1, Healer", "1 of 5 read it right", "No. 2, Mage", "2 of 5 read it right"]
    expect progress(anns) == ["not redrawn yet", "not redrawn yet"]
    expect pairs(anns) == ["No. 1, Healer, and No. 2, Mage: waiting for Nos. 1 and 2"]
    expect pairs(bos) == []
    expect bos.texts(css(".reminder .about > :is(h3, small)"))
      == ["No. 4, Thief", "2 of 5 read it right"]

    for person in [signed_in("Cy"), signed_in("Di"), director] {
      expect round_tab(person, second).texts(css("main > section h2")) == ["0 sketches on the wall"]
    }
  })
}

test "only a marked sketch is a redraw, and redraws are given in order of number" {
  play(() => {
    Passes { second, ann, .. } = pair_by_one_artist()
    tab = round_tab(ann, second)
    _ = ann.send(redrawing(second, 8, "Healer", 1))
    _ = ann.send(redrawing(second, 6, "Healer", 1))
    _ = pin(ann, second, 7, "Mage")
    expect becomes_true(15s, () => tab.is_visible("3 sketches on the wall"))
    expect progress(tab) == ["redrawn as Nos. 6 and 8", "not redrawn yet"]
    expect outlooks(tab) == ["waiting for No. 2"]

    _ = ann.send(editing(ann, second, 7, IntentAndMark { role: "Mage", redraw_of: 2 }))
    expect comes_to_say(tab, ["redrawn as Nos. 6 and 8", "redrawn as No. 7"])
    expect outlooks(tab) == ["will be retested"]
    _ = ann.send(redrawing(second, 9, "Guard", 3))
    expect becomes_true(15s, () => tab.is_visible("4 sketches on the wall"))
    expect listed(tab) == ["No. 1, Healer", "No. 2, Mage"]
    expect progress(tab) == ["redrawn as Nos. 6 and 8", "redrawn as No. 7"]
    expect outlooks(tab) == ["will be retested"]
  })
}

test "an open page shows that a redraw was taken down, and the list goes when guessing opens" {
  play(() => {
    Passes { second, director, ann, .. } = all_redrawn()
    tab = round_tab(ann, second)
    director.send(Server.sketches.take_down(director.send(Server.sketches.wall(second))[1].pin))
    expect comes_to_say(tab, ["redrawn as Nos. 6 and 8", "not redrawn yet"])
    expect outlooks(tab) == ["waiting for No. 2"]

    open_guessing(director, second)
    expect becomes_true(15s, () => not tab.is_visible("To redraw"))
    expect ann.send(Server.reminders.mine(second)) == ToRedraw {}
  })
}

test "the list goes by the earlier round's chosen number, until that round is deleted" {
  play(() => {
    passes = pair_by_one_artist()
    (anns, bos) = (round_tab(passes.ann, passes.second), round_tab(passes.bo, passes.second))
    set_times(passes.director, passes.first, 3)
    expect becomes_true(15s, () => listed(anns) == ["No. 1, Healer"])
    expect pairs(anns) == []
    set_times(passes.director, passes.second, 1)
    anns.reload()
    expect listed(anns) == ["No. 1, Healer"] and pairs(anns) == []

    delete_round(passes.director, passes.first)
    expect becomes_true(15s, () => not anns.is_visible("To redraw"))
    expect becomes_true(15s, () => not bos.is_visible("To redraw"))
  })
}

test "a third pass goes by the second alone, where nothing is misread if nobody was counted" {
  play(() => {
    Passes { second, director, ann, .. } = all_redrawn()
    play_out(director, second, [])
    third = next_pass(director, second, pass("Pass 3"))
    expect round_tab(ann, third).texts(css("main > section h2")) == ["0 sketches on the wall"]
  })
}

test "the list shows the original's picture, and fits a phone" {
  play(() => {
    Passes { first, second, ann, .. } = pair_by_one_artist()
    picture_id = ann.send(Server.sketches.wall(first))[0].picture_id else panic("it was sent")
    tab = round_tab(ann, second)
    tab.resize(320, 900)
    expect tab.attribute(css(".reminder img"), "src") == "/pictures/{first}/{picture_id}"
    expect tab.is_visible("waiting for Nos. 1 and 2")
    expect not tab.overflows_horizontally(css("html, .reminder, .pair-reminders"))
    expect tab.bounding_boxes(css(".reminder .about")).all(box => box.width >= 120.0)
  })
}

// ## Pairs

test "a sketch that reads clearly is listed once it's in a flagged pair, and may be in several" {
  play(() => {
    passes = pair_by_one_artist()
    set_times(passes.director, passes.first, 1)
    _ = passes.ann.send(redrawing(passes.second, 7, "Mage", 2))
    tab = round_tab(passes.ann, passes.second)
    expect listed(tab) == ["No. 1, Healer", "No. 2, Mage", "No. 3, Guard"]
    expect pairs(tab) == [
      "No. 1, Healer, and No. 2, Mage: waiting for No. 1",
      "No. 2, Mage, and No. 3, Guard: waiting for No. 3",
    ]
  })
}

test "a pair with another artist's sketch reads the same whether or not they've redrawn it" {
  play(() => {
    Passes { second, ann, bo, .. } = pair_by_two_artists()
    if each(false, true) { _ = bo.send(redrawing(second, 6, "Mage", 2)) }
    pair = "No. 1, Healer, and No. 2, Mage:"
    secret = "No. 2 is another artist's, so whether it's been redrawn is secret until closing."
    tab = round_tab(ann, second)
    expect listed(tab) == ["No. 1, Healer"] and pairs(tab) == ["{pair} waiting for No. 1 {secret}"]

    _ = ann.send(redrawing(second, 7, "Healer", 1))
    expect comes_to_say(tab, ["redrawn as No. 7"])
    expect pairs(tab) == ["{pair} yours is redrawn {secret}"]
  })
}

test "the second artist of a pair isn't told of the first's redraw either" {
  play(() => {
    Passes { second, ann, bo, .. } = pair_by_two_artists()
    if each(false, true) { _ = ann.send(redrawing(second, 7, "Healer", 1)) }
    tab = round_tab(bo, second)
    expect listed(tab) == ["No. 2, Mage"] and outlooks(tab) == ["waiting for No. 2"]
    expect tab.has_text(css(".pair-reminders"), "No. 1 is another artist's")
  })
}

// ## The button

// Gives the original, the role and the clues that the pinning form has.
fn filled_in(tab: BrowserTab) -> List<Text> {
  tab.texts(css("#original")) + [tab.value("Meant to suggest"), tab.value(clues_field)]
}

test "Redraw opens the pinning form with that original chosen, and goes once it's redrawn" {
  play(() => {
    Passes { second, ann, .. } = pair_by_one_artist()
    tab = round_tab(ann, second)
    tab.click("Redraw number 1")
    expect filled_in(tab) == ["No. 1, Healer", "Healer", "Satchel"]
    tab.type("Number", "8")
    tab.click("Pin it")
    expect ann.send(Server.sketches.wall(second)).map(card => card.intent)
      == [some(IntentAndMark { role: "Healer", clues: "Satchel", redraw_of: 1 })]
    expect progress(tab) == ["redrawn as No. 8", "not redrawn yet"]
    expect not tab.is_visible("Redraw number 1")
      and tab.texts(css(".reminder .about button")) == ["Redraw"]

    tab.click("Pin a sketch")
    expect filled_in(tab) == ["Not a redraw", "", ""]
  })
}

test "the clues that Redraw fills in give way to another original's, and none outlast Cancel" {
  play(() => {
    Passes { second, ann, .. } = pair_by_one_artist()
    tab = round_tab(ann, second)
    tab.click("Redraw number 1")
    choose_original(tab, "No. 3, Guard")
    expect filled_in(tab) == ["No. 3, Guard", "Guard", ""]

    tab.type(clues_field, "A pike")
    tab.click("Cancel")
    tab.click("Redraw number 2")
    expect filled_in(tab) == ["No. 2, Mage", "Mage", ""]
  })
}

test "clues that were typed for one redraw aren't put in another's form after a reload" {
  play(() => {
    Passes { second, ann, .. } = pair_by_one_artist()
    tab = round_tab(ann, second)
    tab.click("Redraw number 1")
    tab.type(clues_field, "Bandages")
    tab.reload()
    tab.click("Redraw number 2")
    expect filled_in(tab) == ["No. 2, Mage", "Mage", ""]
  })
}

test "another round has its own list, and no button for a role that it doesn't list" {
  play(() => {
    Passes { first, director, ann, .. } = all_redrawn()
    other = next_pass(director, first, pass("Other", ["HEALER", "Guard"]))
    tab = round_tab(ann, other)
    expect tab.texts(css(".reminder :is(.progress, .progress + *)"))
      == ["not redrawn yet", "Redraw", "not redrawn yet", "This round doesn't list its role."]
    expect outlooks(tab) == ["waiting for Nos. 1 and 2"]

    tab.click("Redraw number 1")
    expect filled_in(tab) == ["No. 1, Healer", "HEALER", "Satchel"]
    tab.click("Pin it")
    expect progress(tab) == ["redrawn as No. 1", "not redrawn yet"]
  })
}

test "a form that Redraw opened saves an ordinary sketch once the earlier round is deleted" {
  play(() => {
    passes = pair_by_one_artist()
    tab = round_tab(passes.ann, passes.second)
    tab.click("Redraw number 1")
    delete_round(passes.director, passes.first)
    expect becomes_true(15s, () => not tab.is_visible("Redraw of"))
    tab.click("Pin it")
    expect tab.texts(css(".secret")) == ["Meant as Healer"]
  })
}
