// Calls that are made at about the same time. A scene is long, so one simulation only has time for
// about ten orders. Each test here runs one for each way to start its four calls.
import calls { Edit, Seen }
import sim
import tasks
import server/scenarios { wait }
import ../share/picture_metadata { plain_png }
import ./account { joined }
import ./directing { Stakes }
import ./guessing
import ./main { play }
import ./people { id_of }
import ./pictures { upload }
import ./portfolio
import ./rounds
import ./rows { RoleName, TeamName }
import ./sketches { IntentAndMark }
import ./studio {
  Scene, answer, choosing, close_guessing, editing, moving, new_round, next_pass, on_team,
  open_round, opening, pin, redrawing, refusal, results_for, set_disabled, village,
}
import ./teams

with scenarios

// The 128 seeds cover each of the 24 orders with each of these gaps between one start and the next.
// The last is long enough for a call to finish, and the others have the calls overlap.
const gaps = [0ms, 1ms, 2ms, 4ms, 1s]

// `places` has when each call starts, from 0 for the first.
data Starts { places: List<Int>, gap: Duration }

fn starts_for(seed: sim.Seed) -> Starts {
  var places = List<Int>(), rest = Int(seed)
  for place in 0..4 {
    places.insert(rest % (place + 1), place)
    rest /= place + 1
  }

  Starts { places, gap: gaps[rest % gaps.size] }
}

test "the seeds start four calls in every order, with every gap" {
  tried = List.filled_by(120, seed => starts_for(u8(seed)))
  expect Set.of(tried.map(starts => (copy starts.places, starts.gap.ms()))).size == 24 * gaps.size
}

fn Starts.are_apart(self) -> Bool { @gap == 1s }

// Returns what each caller is told, which is "" if their call isn't refused.
fn Starts.race(self, call: concurrent fn(Int) -> Text) -> List<Text> {
  sim.set_max_delay(5ms)
  simulate(only: [], () => tasks.map_index(4, i => {
    wait(@gap * @places[i])
    call(i)
  }))
}

test "of four artists who want the same number at once, one gets it" (seed: sim.Seed) {
  play(() => {
    ((_, id), starts) = (new_round(), starts_for(seed))
    artists = ["ann", "bo", "cy", "di"].map(name => on_team(name, "Art"))
    roles = village().roles
    answers = starts.race(i => refusal(artists[i], Server.sketches.pin(id, 1, IntentAndMark {
      role: roles[i],
    })))

    expect answers.count(answer => answer == "") == 1
    expect answers.count(answer => answer == "Another sketch already has number 1.") == 3

    for i, artist in artists {
      is_winner = answers[i] == ""
      if starts.are_apart() { expect is_winner == (starts.places[i] == 0) }
      [card] = artist.send(Server.sketches.wall(id)) else panic("there should be one sketch")
      expect card.is_mine == is_winner
      expect card.intent == if is_winner { some(IntentAndMark { role: roles[i] }) } else { none }
    }
  })
}

test "when last answers race with closing, just those who weren't refused are counted" (
  seed: sim.Seed,
) {
  play(() => {
    (Scene { id, director, .. }, starts) = (open_round(), starts_for(seed))
    guessers = ["cy", "di", "ed"].map(name => on_team(name, "Audio"))
    for guesser in guessers { answer(guesser, id, ["Healer"]) }
    last_answer = choosing(director, id, 1, "Mage")
    refusals = starts.race(i => {
      if i == 3 {
        refusal(director, Server.directing.close(id))
      } else {
        refusal(guessers[i], last_answer)
      }
    })

    expect refusals[3] == ""
    for i, guesser in guessers {
      expect refusals[i] is "" | "This round has closed, so that answer wasn't saved."
      if starts.are_apart() {
        expect (refusals[i] == "") == (starts.places[i] < starts.places[3])
      }

      expect guesser.send(Server.guessing.mine(id)).size == if refusals[i] == "" { 2 } else { 1 }
    }

    saved = refusals[..3].count(reason => reason == "")
    report = results_for(director, id)
    expect report.counted == saved and report.left_out == 3 - saved
    expect report.outcomes.map(outcome => outcome.counts[outcome.intent.role]) == [saved, saved]
  })
}

test "when changes to teams and accounts race with closing, just those before it decide who counts" (
  seed: sim.Seed,
) {
  play(() => {
    (Scene { id, director, .. }, starts) = (open_round(), starts_for(seed))
    sheets: List<(Text, RoleName)> = [("cy", "Guard"), ("di", "Healer"), ("ed", "Mage")]
    for (name, role) in sheets { answer(on_team(name, "Audio"), id, [role, role]) }
    ids = sheets.map(((name, _)) => id_of(director, name))
    set_disabled(director, "ed", true)
    to_art = moving(director, "cy", "Art")
    refusals = starts.race(i => match i {
      0 => refusal(director, to_art)
      1 => refusal(director, Server.people.set_disabled(ids[1], true))
      2 => refusal(director, Server.people.set_disabled(ids[2], false))
      else => refusal(director, Server.directing.close(id))
    })

    expect refusals.all(reason => reason == "")
    report = results_for(director, id)
    counts = sheets.map(((_, role)) => report.outcomes[0].counts[role])
    expect report.counted == counts.sum() and report.counted + report.set_aside == 3
    expect director.send(Server.directing.progress(id)).set_aside == report.set_aside
    if starts.are_apart() {
      was_in_time = starts.places.map(place => place < starts.places[3])
      expect counts.map(count => count == 1)
        == [not was_in_time[0], not was_in_time[1], was_in_time[2]]
    }
  })
}

// An upload is the one call that does part of its work before its transaction.
test "when changes to the wall race with opening, just those that weren't refused are on it" (
  seed: sim.Seed,
) {
  play(() => {
    ((director, id), ann, starts) = (new_round(), on_team("ann", "Art"), starts_for(seed))
    (first, second) = (pin(ann, id, 1, "Healer"), pin(ann, id, 2, "Mage"))
    to_thief = Edit.of(IntentAndMark { role: "Mage" }, IntentAndMark { role: "Thief" })
    with_two = opening(director, id)
    refusals = starts.race(i => match i {
      0 => refusal(ann, upload(first, plain_png()))
      1 => refusal(ann, Server.sketches.change_intent(second, to_thief))
      2 => refusal(ann, Server.sketches.pin(id, 3, IntentAndMark { role: "Guard" }))
      else => refusal(director, with_two)
    })

    [has_picture, is_changed, has_third, is_open] =
      refusals.map(reason => reason == "") else panic("there were four calls")

    // The art director only opens the wall that they saw.
    expect is_open != has_third
    for i in 0..3 {
      if refusals[i] != "" {
        expect is_open and refusals[i].starts_with("Pinning is over")
      }

      if starts.are_apart() and is_open {
        expect (refusals[i] == "") == (starts.places[i] < starts.places[3])
      }
    }

    wall = ann.send(Server.sketches.wall(id))
    expect wall.size == if has_third { 3 } else { 2 }
    expect (wall[0].picture_id is not none) == has_picture
    expect wall[1].intent?.role == if is_changed { "Thief" } else { "Mage" }
  })
}

test "when marks and a next pass race with deleting the earlier round, none of them outlasts it" (
  seed: sim.Seed,
) {
  play(() => {
    (Scene { id, director, ann }, starts) = (open_round(), starts_for(seed))
    close_guessing(director, id)
    second = next_pass(director, id, village())
    _ = pin(ann, second, 1, "Mage")
    marking = editing(ann, second, 1, IntentAndMark { role: "Mage", redraw_of: 2 })
    deleting = Server.directing.delete(id, Seen.of(Stakes { stage: :closed, is_followed: true }))
    refusals = starts.race(i => match i {
      0 => refusal(ann, marking)
      1 => refusal(ann, redrawing(second, 2, "Healer", 1))
      2 => refusal(director, Server.directing.create(id, village()))
      else => refusal(director, deleting)
    })

    expect refusals[..2].all(reason => reason is "" | "This round doesn't follow another.")
    expect refusals[2] is "" | "That round doesn't exist, or has been deleted."
    expect refusals[3] == ""
    if starts.are_apart() {
      for i in 0..3 {
        expect (refusals[i] == "") == (starts.places[i] < starts.places[3])
      }
    }

    works = ann.send(Server.portfolio.mine())
    expect works.size == if refusals[1] == "" { 2 } else { 1 }
    expect works.all(work => work.card.intent?.redraw_of is none and work.earlier.is_empty())
    left = director.send(Server.rounds.list())
    expect left.size == if refusals[2] == "" { 2 } else { 1 }
    for round in left {
      expect refusal(ann, redrawing(round.id, 9, "Mage", 2)) == "This round doesn't follow another."
    }
  })
}

test "four people who start a team at once, in different spellings, end up with one" (
  seed: sim.Seed,
) {
  play(() => {
    (people, starts) = (["ann", "bo", "cy", "di"].map(name => joined(name)), starts_for(seed))
    spellings: List<TeamName> = ["Props", "props", "PROPS", "pRops"]
    refusals = starts.race(i => refusal(people[i], Server.teams.choose(spellings[i])))
    expect refusals.all(reason => reason == "")

    [team] = people[0].send(Server.teams.list()) else panic("there should be one team")
    expect people.all(person => person.send(Server.account.me()).team == team)
    if starts.are_apart() {
      expect spellings.find_where(it => it == team) == starts.places.find(0)
    }
  })
}
