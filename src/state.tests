// These tests break each rule in `State.rules` on purpose. The mutations never do, so nothing else
// would notice if a rule were weakened or removed.
import ./rows { Setup, Stage, Thresholds }

const director = Role.director.rank()

fn round_at(stage: Stage) -> Round {
  setup = Setup { title: "Village", roles: ["Healer", "Mage"], thresholds: Thresholds {} }
  Round { setup, director_id: "dee", stage, stage_began: Moment.epoch() }
}

// Has one round, "r". Ann is on the art team.
fn sample(stage: Stage) -> State {
  var current = State {}
  current.rounds.insert("r", round_at(stage))
  current.teams.insert("ann", "Art")
  current
}

// Returns the name of the first rule that this edit breaks, or "" if the rules allow it.
fn broken_by(stage: Stage, user_id: Str, role: Int = 0, make_edit: fn(edit State)) -> Text {
  before = sample(stage)
  var after = copy before, tx = saved_state.fake_tx(user_id, Moment.epoch(), role)
  make_edit(edit after)
  saved_state.run_rules(before, after, edit tx)
  tx.broken_rule.map(rule => "{rule.text()}") else ""
}

test "only an art director can set someone else's name" {
  expect broken_by(:pinning, "ann", db => db.names.put("ann", "Ann")) == ""
  expect broken_by(:pinning, "dee", director, db => db.names.put("ann", "Ann")) == ""
  expect broken_by(:pinning, "bo", db => db.names.put("ann", "Ann")).contains("else's name")
}

test "only an art director can change a team that's been chosen" {
  rule = "a team that's been chosen"
  expect broken_by(:pinning, "new", db => db.teams.put("new", "Audio")) == ""
  expect broken_by(:pinning, "dee", director, db => db.teams.put("ann", "Audio")) == ""
  expect broken_by(:pinning, "ann", db => db.teams.put("ann", "Audio")).contains(rule)
  expect broken_by(:pinning, "ann", db => db.teams.remove("ann")).contains(rule)
  expect broken_by(:pinning, "ann", db => db.teams.put("new", "Audio")).contains(rule)
}

test "only an art director can change a round" {
  rule = "only an art director can change a round"
  expect broken_by(:pinning, "dee", director, db => db.rounds.put("s", round_at(:pinning))) == ""
  expect broken_by(:pinning, "ann", db => db.rounds.put("s", round_at(:pinning))).contains(rule)
  expect broken_by(:guessing, "ann", db => db.rounds.put("r", round_at(:closed))).contains(rule)
  expect broken_by(:closed, "ann", db => db.rounds.remove("r")).contains(rule)
}
