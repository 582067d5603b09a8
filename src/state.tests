// These tests break each rule in `State.rules` on purpose. The mutations never do, so nothing else
// would notice if a rule were weakened or removed.
import server/backend
import ./access
import ./redraws
import ./results
import ./turnout
import ./rows { Number, RoleList, RoleName, Setup, Stage, Thresholds }

const director = Role.director.rank()

fn round_at(stage: Stage) -> Round {
  setup = Setup { title: "Village", roles: ["Healer", "Mage"], thresholds: Thresholds {} }
  Round { setup, director_id: "dee", stage, stage_began: Moment.epoch() }
}

// Has one round, "r", in which Ann has pinned number 1. Bo is on her team, and Cy isn't.
fn sample(stage: Stage) -> State {
  var current = State {}
  current.rounds.insert("r", round_at(stage))
  current.teams.insert("ann", "Art")
  current.teams.insert("bo", "Art")
  current.teams.insert("cy", "Audio")
  force_pin(edit current, 1, "ann")
  current
}

// Records a sketch with none of the mutation's checks.
fn force_pin(edit current: State, number: Number, artist_id: Str) {
  current.sketches.put(("r", number), Sketch { id: "s{number}", number, artist_id })
  current.intents.put(("r", number), Private(artist_id, Intent { role: "Healer" }))
}

fn force_take_down(edit current: State) {
  current.sketches.remove(("r", 1))
  current.intents.remove(("r", 1))
}

fn force_intent(edit current: State, owner: Str, role: RoleName = "Mage") {
  current.intents.put(("r", 1), Private(owner, Intent { role }))
}

fn force_guess(edit current: State, guesser_id: Str, number: Int = 1, role: RoleName = "Mage") {
  current.guesses.put(("r", guesser_id, number), Private(guesser_id, Guess { role }))
}

fn force_roles(edit current: State, roles: RoleList) {
  _ = current.rounds.update("r", round => { round.setup.roles = roles })
}

// Returns the name of the first rule that this edit breaks, or "" if the rules allow it.
fn broken_by(stage: Stage, user_id: Str, role: Int = 0, make_edit: fn(edit State)) -> Text {
  broken_from(sample(stage), user_id, role, make_edit)
}

fn broken_from(before: State, user_id: Str, role: Int = 0, make_edit: fn(edit State)) -> Text {
  var after = copy before, tx = saved_state.fake_tx(user_id, Moment.epoch(), role)
  make_edit(edit after)
  saved_state.run_rules(before, after, edit tx)
  tx.broken_rule.map(rule => "{rule.text()}") else ""
}

test "only an art director can set someone else's name" {
  expect broken_by(:pinning, "ann", db => db.names.put("ann", "Ann")) == ""
  expect broken_by(:pinning, "dee", director, db => db.names.put("ann", "Ann")) == ""
  expect broken_by(:pinning, "bo", db => db.names.put("ann", "Ann")).contains("else's name")
}

test "only an art director can change a team that's been chosen" {
  rule = "a team that's been chosen"
  expect broken_by(:pinning, "new", db => db.teams.put("new", "Audio")) == ""
  expect broken_by(:pinning, "dee", director, db => db.teams.put("ann", "Audio")) == ""
  expect broken_by(:pinning, "ann", db => db.teams.put("ann", "Audio")).contains(rule)
  expect broken_by(:pinning, "ann", db => db.teams.remove("ann")).contains(rule)
  expect broken_by(:pinning, "ann", db => db.teams.put("new", "Audio")).contains(rule)
}

test "only an art director can change a round" {
  rule = "only an art director can change a round"
  expect broken_by(:pinning, "dee", director, db => db.rounds.put("s", round_at(:pinning))) == ""
  expect broken_by(:pinning, "ann", db => db.rounds.put("s", round_at(:pinning))).contains(rule)
  expect broken_by(:guessing, "ann", db => db.rounds.put("r", round_at(:closed))).contains(rule)
  expect broken_by(:closed, "ann", db => db.rounds.remove("r")).contains(rule)
}

test "a round only moves forward" {
  (from, to) = (
    each(Stage.pinning, Stage.guessing, Stage.closed),
    each(Stage.pinning, Stage.guessing, Stage.closed),
  )
  broken = broken_by(from, "dee", director, db => db.rounds.put("r", round_at(to)))
  expect broken.contains("moves forward") == (Int(to) - Int(from) is not (0 | 1))
  expect broken_by(from, "dee", director, db => db.rounds.put("s", round_at(:closed)))
    .contains("moves forward")
}

test "only its artist can pin or change a sketch" {
  rule = "only its artist"
  expect broken_by(:pinning, "bo", db => force_pin(edit db, 2, "bo")) == ""
  expect broken_by(:pinning, "ann", db => force_intent(edit db, "ann")) == ""
  expect broken_by(:pinning, "ann", db => force_take_down(edit db)) == ""
  expect broken_by(:pinning, "dee", director, db => force_take_down(edit db)) == ""
  expect broken_by(:pinning, "bo", db => force_take_down(edit db)).contains(rule)

  rank = each(0, director)
  expect broken_by(:pinning, "bo", rank, db => force_pin(edit db, 2, "ann")).contains(rule)
  expect broken_by(:pinning, "bo", rank, db => force_pin(edit db, 1, "bo")).contains(rule)
  expect broken_by(:pinning, "bo", rank, db => force_intent(edit db, "ann")).contains(rule)
  expect broken_by(:pinning, "bo", rank, db => force_intent(edit db, "bo")).contains(rule)
  expect broken_by(:pinning, "bo", rank, db => db.intents.remove(("r", 1))).contains(rule)
}

test "the wall only changes during pinning" {
  (rule, stage) = ("the wall only changes", each(Stage.guessing, Stage.closed))
  expect broken_by(stage, "ann", db => force_pin(edit db, 2, "ann")).contains(rule)
  expect broken_by(stage, "ann", db => force_intent(edit db, "ann")).contains(rule)
  expect broken_by(stage, "dee", director, db => force_take_down(edit db)).contains(rule)
}

test "a role that may be in use stays on the list" {
  rule = "stays on the list"
  (longer, other): (RoleList, RoleList) = (["Healer", "Mage", "Thief"], ["Healer", "Thief"])
  expect broken_by(:pinning, "dee", director, db => force_roles(edit db, longer)) == ""
  expect broken_by(:pinning, "dee", director, db => force_roles(edit db, other)).contains(rule)
  expect broken_by(:guessing, "dee", director, db => force_roles(edit db, longer)).contains(rule)
}

test "nobody guesses in someone else's name, or for a number that isn't there" {
  rule = "nobody guesses in someone else's name"
  expect broken_by(:guessing, "cy", db => force_guess(edit db, "cy")) == ""
  expect broken_by(:guessing, "dee", director, db => force_guess(edit db, "cy")).contains(rule)
  expect broken_by(:guessing, "cy", db => force_guess(edit db, "cy", number: 2)).contains(rule)
}

test "only a role on the round's list is saved" {
  rule = "on the round's list"
  expect broken_by(:pinning, "ann", db => force_intent(edit db, "ann", role: "Thief"))
    .contains(rule)
  expect broken_by(:guessing, "cy", db => force_guess(edit db, "cy", role: "Thief")).contains(rule)
}

test "guesses only change during guessing" {
  stage = each(Stage.pinning, Stage.closed)
  expect broken_by(stage, "cy", db => force_guess(edit db, "cy")).contains("during guessing")
}

test "only someone from another team, with no work in a round, can answer it" {
  expect broken_by(:guessing, "ann", db => force_guess(edit db, "ann")).contains("an artist can't")
  expect broken_by(:guessing, "bo", db => force_guess(edit db, "bo")).contains("their team's work")
  expect broken_by(:guessing, "new", db => force_guess(edit db, "new"))
    .contains("their team's work")
}

test "a team that's saved under a second spelling still can't answer" {
  var before = sample(:guessing), tx = saved_state.fake_tx("bo", Moment.epoch(), 0)
  before.teams.put("bo", "Art\u{200b}")
  var after = copy before
  force_guess(edit after, "bo")
  saved_state.run_rules(before, after, edit tx)
  expect tx.broken_rule is some(rule) and "{rule.text()}".contains("their team's work")
}

test "who is set aside is settled at closing" {
  rule = "settled at closing"
  (from, to) = each(
    (Stage.guessing, Stage.guessing),
    (Stage.guessing, Stage.closed),
    (Stage.closed, Stage.closed),
  )
  without_cy = Round { ..round_at(to), set_aside: ["cy"] }
  expect broken_by(from, "dee", director, db => db.rounds.put("r", round_at(to))) == ""
  expect broken_by(from, "dee", director, db => db.rounds.put("r", without_cy)).contains(rule)
}

test "closing has to set a teammate aside, however their team is spelled" {
  var before = sample(:guessing), tx = saved_state.fake_tx("dee", Moment.epoch(), director)
  before.teams.put("bo", each("Art", "Art\u{200b}"))
  force_guess(edit before, "bo")
  var after = copy before
  is_set_aside = each(false, true)
  after.rounds.put("r", Round {
    ..round_at(:closed),
    set_aside: if is_set_aside { ["bo"] } else { [] },
  })

  saved_state.run_rules(before, after, edit tx)
  expect (tx.broken_rule is none) == is_set_aside
}

test "a deleted round leaves nothing behind" {
  expect broken_by(:closed, "dee", director, db => db.rounds.remove("r")).contains("leaves nothing")
  deleting = broken_by(:closed, "dee", director, db => {
    db.rounds.remove("r")
    force_take_down(edit db)
  })

  expect deleting == ""
}

test "a sketch is saved under its own number" {
  renumbering = broken_by(:pinning, "ann", db => {
    db.sketches.put(("r", 1), Sketch { id: "s1", number: 2, artist_id: "ann" })
  })

  expect renumbering.contains("under its own number")
}

test "each sketch has an intent, which belongs to its artist" {
  rule = "each sketch has an intent"
  sketch = Sketch { id: "s2", number: 2, artist_id: "ann" }
  expect broken_by(:pinning, "ann", db => db.sketches.put(("r", 2), sketch)).contains(rule)
  expect broken_by(:pinning, "ann", db => db.sketches.remove(("r", 1))).contains(rule)
}

test "a team is spelled one way" {
  expect broken_by(:pinning, "new", db => db.teams.put("new", "Art")) == ""
  expect broken_by(:pinning, "new", db => db.teams.put("new", "ART")).contains("spelled one way")
  expect broken_by(:pinning, "dee", director, db => db.teams.put("cy", "AUDIO")) == ""
  expect broken_by(:pinning, "dee", director, db => db.teams.put("bo", "art "))
    .contains("spelled one way")
}

test "no round lists a role twice, though an old one may have two that look alike" {
  (twice, alike): (RoleList, RoleList) =
    (["Healer", "Mage", "Healer"], ["Healer", "Mage", "Healer\u{200b}"])
  expect broken_by(:pinning, "dee", director, db => force_roles(edit db, twice))
    .contains("a role twice")
  expect broken_by(:pinning, "dee", director, db => force_roles(edit db, alike)) == ""

  // A start goes from no rows to those that were saved.
  for (roles, is_allowed) in [(twice, false), (alike, true)] {
    var saved = sample(:closed)
    force_roles(edit saved, roles)
    expect rules.roles_are_listed_once(State {}, saved) == is_allowed
  }
}

// ## Passes

// Adds round "s", which follows "r".
fn force_next_pass(edit current: State, stage: Stage = :pinning) {
  current.rounds.put("s", Round { ..round_at(stage), follows: "r" })
}

// Round "r" is closed, with Ann's healer, Bo's healer and Ann's mage. In "s", which follows it, Ann
// has pinned a redraw of the first as number 5.
fn two_passes(stage: Stage) -> State {
  var current = sample(:closed)
  force_pin(edit current, 2, "bo")
  force_pin(edit current, 3, "ann")
  current.intents.put(("r", 3), Private("ann", Intent { role: "Mage" }))
  force_next_pass(edit current, stage)
  current.sketches.put(("s", 5), Sketch { id: "s5", number: 5, artist_id: "ann" })
  current.intents.put(("s", 5), Private("ann", Intent { role: "Healer" }))
  force_mark(edit current, "ann", 1)
  current
}

fn force_mark(edit current: State, owner: Str, redraw_of: Number?) {
  current.marks.put(("s", 5), Private(owner, Mark { redraw_of }))
}

test "a round follows a closed one, until that's deleted" {
  (rule, stage) = ("follows a closed one", each(Stage.pinning, Stage.guessing, Stage.closed))
  expect broken_by(stage, "dee", director, db => force_next_pass(edit db)).contains(rule)
    == (stage is not :closed)

  // "s" stops following "r", and "r" starts to follow "s".
  for (id, follows) in [("s", none), ("r", some("s"))] {
    rewiring = broken_from(two_passes(stage), "dee", director, db => {
      _ = db.rounds.update(id, round => { round.follows = follows.map(it => Text(it)) })
    })

    expect rewiring.contains(rule)
  }
}

test "no round is left following a deleted one, or with marks that name its sketches" {
  (is_released, is_unmarked) = each((false, false), (true, false), (true, true))
  deleting = broken_from(two_passes(:pinning), "dee", director, db => {
    db.rounds.remove("r")
    _ = (db.sketches.remove_range(:under("r")), db.intents.remove_range(:under("r")))
    if is_released { db.rounds.put("s", round_at(:pinning)) }
    if is_unmarked { db.marks.remove(("s", 5)) }
  })

  expect deleting == if is_unmarked { "" } else { "a deleted round leaves nothing behind" }
}

test "a mark is its artist's, and is fixed once guessing has begun" {
  (rule, stage) = ("a mark is its artist's", each(Stage.pinning, Stage.guessing, Stage.closed))
  before = two_passes(stage)
  expect broken_from(before, "ann", db => force_mark(edit db, "ann", none)).contains(rule)
    == (stage is not :pinning)
  expect broken_from(before, "ann", db => db.marks.remove(("s", 5))).contains(rule)
  for owner in ["ann", "dee"] {
    expect broken_from(before, "dee", director, db => force_mark(edit db, owner, none))
      .contains(rule)
  }

  // This round follows none.
  marking =
    broken_by(:pinning, "ann", db => db.marks.put(("r", 1), Private("ann", Mark { redraw_of: 1 })))
  expect marking.contains(rule)
}

test "a redraw has the same artist and role as its original" {
  (rule, before) = ("same artist and role", two_passes(:pinning))
  original: Number = each(2, 3, 4)
  expect broken_from(before, "ann", db => force_mark(edit db, "ann", original)).contains(rule)

  as_mage = Private("ann", Intent { role: "Mage" })
  expect broken_from(before, "ann", db => db.intents.put(("s", 5), as_mage)).contains(rule)
  changing_both = broken_from(before, "ann", db => {
    db.intents.put(("s", 5), as_mage)
    force_mark(edit db, "ann", 3)
  })

  expect changing_both == ""
}

// ## What an earlier release saved

const kings_guards: RoleList = ["King's guard", "King’s guard"]

// Ann and Cy spell their team differently, and he swapped the roles of her two sketches.
fn with_two_spellings(stage: Stage) -> State {
  var saved = sample(stage)
  saved.teams.put("ann", "Bo's team")
  saved.teams.put("cy", "Bo’s team")
  _ = saved.rounds.update("r", round => { round.setup.thresholds.times = 1 })
  force_roles(edit saved, kings_guards)
  for number in [Number(1), 2] {
    force_pin(edit saved, number, "ann")
    saved.intents.put(("r", number), Private("ann", Intent { role: kings_guards[number - 1] }))
    force_guess(edit saved, "cy", number, kings_guards[2 - number])
  }

  saved
}

test "a closed round keeps its results, though its teams and its roles now read the same" {
  saved = with_two_spellings(:closed)
  expect team_spelling.stays_unique_by_old_key(State {}, saved)
  expect rules.roles_are_listed_once(State {}, saved)

  report = results.of(backend.fake_user("cy"), saved, "r") else panic("it's closed")
  expect report.counted == 1 and report.set_aside == 0 and report.pairs.size == 1
  expect report.outcomes.map(outcome => outcome.counts.values()) == [[0, 1], [1, 0]]
  expect report.outcomes.all(outcome => outcome.verdict is :misread)
}

test "in an open round, a guesser whose team now reads as the artist's is stopped and set aside" {
  var saved = with_two_spellings(:guessing), tx = saved_state.fake_tx("cy", Moment.epoch())
  expect access.round_to_answer(saved, "cy", "r") fails e and e.message.contains("your team's work")
  expect turnout.to_set_aside(saved, tx.members, "r") == ["cy"]
}

test "a redraw is offered its original's own spelling, in a round that lists both" {
  var saved = with_two_spellings(:closed)
  force_next_pass(edit saved)
  _ = saved.rounds.update("s", round => { round.setup.roles = kings_guards })
  expect redraws.originals(backend.fake_user("ann"), saved, "s").map(original => original.listed_as)
    == [some("King's guard"), some("King’s guard")]
}
