import test_tabs { BrowserTab, css }
import server/scenarios { TestClient, becomes_true }
import ./account { signed_in }
import ./main { play }
import ./rows { Remark }
import ./sketches { IntentAndMark }
import ./studio {
  choose_original, close_guessing, clues_field, delete_round, editing, new_round, next_pass,
  on_team, open_guessing, pin, play_out, redrawing, refusal, round_tab,
}
import ./two_passes { Passes, pair_by_two_artists, pass, with_redraws }

with scenarios

// Gives a line for each sketch whose intent this person is sent.
fn intents_for(person: TestClient, round_id: Str) -> List<Text> {
  person.send(Server.sketches.wall(round_id)).filter_map(card => {
    intent = try card.intent
    mark = intent.redraw_of.map(original => " of {original}") else ""
    some("{card.pin.number} {intent.role}{mark}")
  })
}

test "an artist adds, changes and removes a mark, which nobody else is sent" {
  play(() => {
    Passes { second, director, ann, bo, .. } = with_redraws()
    expect intents_for(ann, second) == ["5 Guard of 3", "7 Healer of 1", "8 Healer of 1"]
    expect intents_for(bo, second) == ["6 Mage of 2"] and intents_for(director, second) == []

    _ = ann.send(editing(ann, second, 5, IntentAndMark { role: "Healer", redraw_of: 1 }))
    _ = ann.send(editing(ann, second, 7, IntentAndMark { role: "Healer" }))
    _ = pin(ann, second, 9, "Guard")
    _ = ann.send(editing(ann, second, 9, IntentAndMark { role: "Guard", redraw_of: 3 }))
    expect intents_for(ann, second)
      == ["5 Healer of 1", "7 Healer", "8 Healer of 1", "9 Guard of 3"]
  })
}

test "a redraw of someone else's sketch, or as another role, is refused" {
  play(() => {
    Passes { second, ann, .. } = with_redraws()
    expect refusal(ann, redrawing(second, 9, "Mage", 2))
      == "Number 2 in the last pass isn't one of your sketches."
    expect refusal(ann, redrawing(second, 9, "Guard", 5))
      == "Number 5 in the last pass isn't one of your sketches."

    another_role = "A redraw of number 1 has to be meant as “Healer”, as that was."
    expect refusal(ann, redrawing(second, 9, "Mage", 1)) == another_role
    expect refusal(ann, editing(ann, second, 7, IntentAndMark { role: "Mage", redraw_of: 1 }))
      == another_role
    expect refusal(ann, redrawing(new_round().1, 9, "Healer", 1))
      == "This round doesn't follow another."
  })
}

test "an original's role has to be listed, though it may be spelled another way" {
  play(() => {
    Passes { first, director, ann, .. } = pair_by_two_artists()
    other = next_pass(director, first, pass("Other", ["HEALER", "Mage"]))
    _ = ann.send(redrawing(other, 1, "HEALER", 1))
    expect intents_for(ann, other) == ["1 HEALER of 1"]
    expect refusal(ann, redrawing(other, 2, "Mage", 3))
      == "Number 3 was meant as “Guard”, which this round doesn't list."
  })
}

test "once guessing opens, no mark is added, changed or removed" {
  play(() => {
    Passes { second, director, ann, .. } = with_redraws()
    _ = pin(ann, second, 9, "Healer")
    open_guessing(director, second)
    edits: List<(Number, IntentAndMark)> = [
      (9, IntentAndMark { role: "Healer", redraw_of: 1 }),
      (7, IntentAndMark { role: "Guard", redraw_of: 3 }),
      (7, IntentAndMark { role: "Healer" }),
    ]
    for (number, intent) in edits {
      expect refusal(ann, editing(ann, second, number, intent)).starts_with("Pinning is over")
    }
  })
}

test "a mark doesn't pass to the next sketch that has its number" {
  play(() => {
    Passes { second, director, bo, .. } = with_redraws()
    director.send(Server.sketches.take_down(director.send(Server.sketches.wall(second))[0].pin))
    _ = pin(bo, second, 5, "Guard")
    expect intents_for(bo, second) == ["5 Guard", "6 Mage of 2"]
  })
}

test "deleting a round leaves ordinary sketches in each that follows it, at any stage" {
  play(() => {
    passes = with_redraws()
    Passes { first, second, director, ann, .. } = passes
    other = next_pass(director, first, pass("Other"))
    _ = ann.send(redrawing(other, 4, "Healer", 1))
    steps = each(0..3)
    if steps > 0 { open_guessing(director, second) }
    if steps > 1 { close_guessing(director, second) }

    delete_round(passes.director, first)
    expect intents_for(ann, second)
      == if steps > 1 {
        ["5 Guard", "6 Mage", "7 Healer", "8 Healer"]
      } else {
        ["5 Guard", "7 Healer", "8 Healer"]
      }

    expect intents_for(ann, other) == ["4 Healer"]
    expect refusal(ann, redrawing(other, 9, "Healer", 1)) == "This round doesn't follow another."
  })
}

// ## Through the page

fn pinning_tab(artist: TestClient, round_id: Str) -> BrowserTab {
  tab = round_tab(artist, round_id)
  tab.click("Pin a sketch")
  tab
}

test "choosing an original fills in the form, and its own number is warned of but accepted"
    with test_tabs {
  play(() => {
    Passes { second, ann, .. } = pair_by_two_artists()
    tab = pinning_tab(ann, second)
    tab.type("Number", "4")
    tab.click(css("#original"))
    expect tab.texts(css("[role=option]")) == ["Not a redraw", "No. 1, Healer", "No. 3, Guard"]
    tab.click(css("[role=option]", text: "No. 1, Healer"))
    expect tab.value("Meant to suggest") == "Healer" and tab.value(clues_field) == "Satchel"

    warning = "The original was number 1 too, so guessers may remember it."
    expect not tab.is_visible(warning)
    tab.type("Number", "1")
    expect tab.is_visible(warning)
    tab.click("Pin it")
    expect tab.texts(css(".sketch h3, .secret")) == ["No. 1", "Meant as Healer", "Redraw of No. 1"]
    tab.click("Edit number 1")
    expect tab.is_visible(warning)
  })
}

test "clues that were typed stay, and those that were filled in follow the original"
    with test_tabs {
  play(() => {
    Passes { second, ann, .. } = pair_by_two_artists()
    tab = pinning_tab(ann, second)
    choose_original(tab, "No. 1, Healer")
    choose_original(tab, "No. 3, Guard")
    expect tab.value("Meant to suggest") == "Guard" and tab.value(clues_field) == ""
    tab.type(clues_field, "Bandages")
    choose_original(tab, "No. 1, Healer")
    expect tab.value("Meant to suggest") == "Healer" and tab.value(clues_field) == "Bandages"
  })
}

test "an artist is told why a redraw can't change its role, and can remove the mark"
    with test_tabs {
  play(() => {
    Passes { second, ann, .. } = with_redraws()
    tab = round_tab(ann, second)
    tab.click("Edit number 7")
    tab.type("Meant to suggest", "Mage")
    tab.click("Save")
    expect tab.is_visible("A redraw of number 1 has to be meant as “Healer”, as that was.")
    choose_original(tab, "Not a redraw")
    tab.click("Save")
    tab.click("Edit number 8")
    choose_original(tab, "Not a redraw")
    tab.click("Save")
    tab.click("Edit number 7")
    choose_original(tab, "No. 3, Guard")
    tab.click("Save")
    expect intents_for(ann, second) == ["5 Guard of 3", "7 Guard of 3", "8 Healer"]
  })
}

test "the form fills in this round's spelling, and says which originals it can't take"
    with test_tabs {
  play(() => {
    Passes { first, director, ann, .. } = pair_by_two_artists()
    other = next_pass(director, first, pass("Other", ["HEALER", "Mage"]))
    tab = pinning_tab(ann, other)
    tab.click(css("#original"))
    expect tab.is_disabled("No. 3, Guard This round doesn't list that role.")
    tab.click(css("[role=option]", text: "No. 1, Healer"))
    tab.click("Pin it")
    expect intents_for(ann, other) == ["1 HEALER of 1"]
  })
}

test "someone with no original to choose isn't asked for one" with test_tabs {
  play(() => {
    Passes { second, ann, .. } = pair_by_two_artists()
    expect not pinning_tab(signed_in("Cy"), second).is_visible("Redraw of")
    expect not pinning_tab(ann, new_round().1).is_visible("Redraw of")
  })
}

test "a form that's open when the earlier round is deleted saves an ordinary sketch"
    with test_tabs {
  play(() => {
    passes = pair_by_two_artists()
    tab = pinning_tab(passes.ann, passes.second)
    choose_original(tab, "No. 1, Healer")
    delete_round(passes.director, passes.first)
    expect becomes_true(15s, () => not tab.is_visible("Redraw of"))
    tab.click("Pin it")
    expect intents_for(passes.ann, passes.second) == ["1 Healer"]
  })
}

// ## Clues that were filled in

// Ann's originals are a healer with "Satchel" and a mage with "Staff". Her number 7 is as given.
fn editing_tab(intent: IntentAndMark) -> BrowserTab {
  ((director, first), ann) = (new_round(), on_team("Ann", "Art"))
  _ = pin(ann, first, 1, "Healer", clues: "Satchel")
  _ = pin(ann, first, 2, "Mage", clues: "Staff")
  play_out(director, first, [])
  second = next_pass(director, first, pass("Pass 2"))
  _ = ann.send(Server.sketches.pin(second, 7, intent))

  tab = round_tab(ann, second)
  tab.click("Edit number 7")
  tab
}

// Saves the form, and gives the role and the clues that it opens with after a reload.
fn save(tab: BrowserTab) -> Text {
  tab.click("Save")
  tab.reload()
  tab.click("Edit number 7")
  "{tab.value("Meant to suggest")}, {tab.value(clues_field)}"
}

test "a saved redraw's clues follow its original, unless they're the artist's own" with test_tabs {
  play(() => {
    (saved, typed, original, wanted): (Remark, Text?, Text, Text) = each(
      ("Satchel", none, "No. 2, Mage", "Mage, Staff"),
      ("Bigger satchel", none, "No. 2, Mage", "Mage, Bigger satchel"),
      ("Satchel", "Bigger satchel", "No. 2, Mage", "Mage, Bigger satchel"),
      ("Satchel", none, "Not a redraw", "Healer, Satchel"),
    )
    tab = editing_tab(IntentAndMark { role: "Healer", clues: saved, redraw_of: 1 })
    if typed is some(text) { tab.type(clues_field, text) }
    choose_original(tab, original)
    expect save(tab) == wanted
  })
}

table MarkChoice | label: Str      | number: Number? | clues: Str {
  unmarked       | "Not a redraw"  | none            | ""
  healer         | "No. 1, Healer" | 1               | "Satchel"
  mage           | "No. 2, Mage"   | 2               | "Staff"
}

table Clues | text: Remark {
  empty     | ""
  blank     | " "
  own       | "Bigger satchel"
  healers   | "Satchel"
  mages     | "Staff"
}

type Step = choosing(MarkChoice) | typing | clearing | saving
type Steps = List<Step> where it.size <= 8

test "through any edits, only clues that are blank or were filled in give way to an original's" (
  first_mark: MarkChoice,
  first_clues: Clues,
  steps: Steps,
) with test_tabs {
  set_time_limit(2m)
  play(() => {
    tab = editing_tab(IntentAndMark {
      role: if first_mark is :mage { "Mage" } else { "Healer" },
      clues: first_clues.text,
      redraw_of: first_mark.number,
    })

    var mark = first_mark, wanted = Text(first_clues.text), is_filled_in = wanted == mark.clues
    for step in steps {
      match step {
        :choosing(other) => {
          choose_original(tab, other.label)
          mark = other
          if other is not :unmarked and (is_filled_in or wanted.is_blank()) {
            (wanted, is_filled_in) = (Text(other.clues), true)
          }
        }
        :typing | :clearing => {
          (wanted, is_filled_in) = (Text(if step is :typing { "A hood" } else { "" }), false)
          tab.type(clues_field, wanted)
        }
        :saving => {
          _ = save(tab)
          is_filled_in = wanted == mark.clues
        }
      }

      expect tab.value(clues_field) == wanted
    }
  })
}
