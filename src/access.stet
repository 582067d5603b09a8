// Who may see and do what. Queries and mutations get their rows from these functions, and don't
// test the user themselves. An export that's only for art directors takes `Staff`.
import calls
import server/backend { User }
import server/private_rows { Private }
import ./account_roles { Role }
import ./names
import ./rows { Guess, Intent, Mark, Round, Sketch, Stage }
import ./state { State }

pub fn is_director(user: User) -> Bool { user.role >= Role.director.rank() }
pub fn is_admin(user: User) -> Bool { user.role >= Role.admin.rank() }

// Every member may see every round.
pub fn round(db: State, id: Str) -> Round {
  db.rounds.get(id) else fail calls.not_found("That round doesn't exist, or has been deleted.")
}

// ## Sketches

pub const no_team = "Say which team you're on first."

pub fn round_to_pin(db: State, id: Str) -> Round {
  found = round(db, id)
  if found.stage is not :pinning {
    fail calls.forbidden("Pinning is over, so this round's sketches can no longer change.")
  }

  found
}

// Returns none while the intent is a secret from this user.
pub fn intent(db: State, user_id: Str, round_id: Str, number: Int) -> Intent? {
  // Its artist can always see it, and anyone else exactly when the round is closed.
  claim (result is not none)
    == (db.intents.row((round_id, number)) is some(saved)
      and (saved.owner == user_id or db.rounds.row(round_id)?.stage == :closed))

  // What they see is what was saved.
  claim if result is some(seen) {
    db.intents.row((round_id, number)) is some(saved) and saved == Private(saved.owner, seen)
  }

  stored = try db.intents.get((round_id, number))
  if stored.owner != user_id and db.rounds.get(round_id)?.stage != :closed { return none }
  stored.read(private_rows.read_as(stored.owner))
}

// A mark is as secret as an intent. Returns none too if the round follows no other.
pub fn mark(db: State, user_id: Str, round_id: Str, number: Int) -> Mark? {
  claim (result is not none)
    == (db.marks.row((round_id, number)) is some(saved)
      and (saved.owner == user_id or db.rounds.row(round_id)?.stage == :closed))
  claim if result is some(seen) {
    db.marks.row((round_id, number)) is some(saved) and saved == Private(saved.owner, seen)
  }

  stored = try db.marks.get((round_id, number))
  if stored.owner != user_id and db.rounds.get(round_id)?.stage != :closed { return none }
  stored.read(private_rows.read_as(stored.owner))
}

// Knowing who drew a sketch could sway a guess.
pub fn may_know_artist(user: User, stage: Stage, sketch: Sketch) -> Bool {
  stage is :closed or sketch.artist_id == user.id or is_director(user)
}

pub fn has_work_on(wall: [Sketch], user_id: Str) -> Bool {
  wall.any(sketch => sketch.artist_id == user_id)
}

pub fn check_is_artist(user_id: Str, sketch: Sketch) {
  if sketch.artist_id != user_id { fail calls.forbidden("Only its artist can change a sketch.") }
}

pub fn may_take_down(user_id: Str, role: Int, sketch: Sketch) -> Bool {
  sketch.artist_id == user_id or role >= Role.director.rank()
}

// ## Teams
// Refusing an answer and setting one aside both go by `artists_teams` and `is_on_one_of`.

// Gives the `names.key` of each team that has work on this wall.
pub fn artists_teams(db: State, wall: [Sketch]) -> Set<Text> {
  claim every team_key: Text { result.has(team_key) == has_work_from(db, wall, team_key) }

  // Many sketches share an artist, and many artists a team, so each is only looked at once.
  artists = Set.of(wall.map(sketch => sketch.artist_id[..]))
  teams = Set.of(artists.filter_map(id => db.teams.get(id)))
  prove every team in teams { wall.any(sketch => db.teams.row(sketch.artist_id) == team) }
  prove every sketch in wall {
    if db.teams.row(sketch.artist_id) is some(team) { teams.has(team) }
  }

  Set.of(teams.map(team => names.key(team)))
}

pub fn is_on_one_of(db: State, user_id: Str, team_keys: Set<Text>) -> Bool {
  db.teams.get(user_id) is some(own) and team_keys.has(names.key(own))
}

// What those two have to work out. Only claims use this, so keep it apart from them.
pub spec fn is_on_an_artists_team(db: State, user_id: Str, round_id: Str) -> Bool {
  db.teams.row(user_id) is some(own) and has_work_from(db, db.sketches_in(round_id), names.key(own))
}

spec fn has_work_from(db: State, wall: [Sketch], team_key: Text) -> Bool {
  wall.any(sketch => db.teams.row(sketch.artist_id) is some(team) and names.key(team) == team_key)
}

// ## Guesses

// How someone is connected to a round. Only an outsider may answer it.
pub type Standing = artist | teammate | teamless | outsider

pub fn standing(db: State, user_id: Str, round_id: Str) -> Standing {
  wall = db.sketches_in(round_id)
  if has_work_on(wall, user_id) { return :artist }
  if not db.teams.has(user_id) { return :teamless }
  if is_on_one_of(db, user_id, artists_teams(db, wall)) { :teammate } else { :outsider }
}

// The rules would all hold if everyone were refused, so claims use this to say exactly who's let
// in.
pub spec fn may_answer(db: State, user_id: Str, round_id: Str) -> Bool {
  db.rounds.row(round_id)?.stage == :guessing
    and db.teams.row(user_id) is not none
    and db.sketches_in(round_id).all(sketch => sketch.artist_id != user_id)
    and not is_on_an_artists_team(db, user_id, round_id)
}

pub fn round_to_answer(db: State, user_id: Str, id: Str) -> Round {
  claim succeeds == may_answer(db, user_id, id)

  // Nobody gets in by spelling an artist's team another way.
  claim if succeeds and db.teams.row(user_id) is some(own) {
    every sketch in db.sketches_in(id) {
      if db.teams.row(sketch.artist_id) is some(team) {
        team != own and names.key(team) != names.key(own)
      }
    }
  }

  found = round(db, id)
  if answer_refusal(found.stage, standing(db, user_id, id)) is some(reason) {
    fail calls.forbidden(reason)
  }

  found
}

table answer_refusal(stage: Stage, standing: Standing) -> Str? {
  :pinning  | _         => "This round isn't open for guessing yet."
  :closed   | _         => "This round has closed, so that answer wasn't saved."
  :guessing | :artist   => "You can't answer a round that has your own work in it."
  :guessing | :teammate => "You can't answer a round that has your team's work in it."
  :guessing | :teamless => no_team
  :guessing | :outsider => none
}

// Returns none while the guess is a secret from this user.
pub fn guess(db: State, user_id: Str, key: (Text, Text, Int)) -> Guess? {
  // Whoever made it can always see it, and anyone else exactly when the round is closed.
  claim (result is not none)
    == (db.guesses.row(key) is some(saved)
      and (saved.owner == user_id or db.rounds.row(key.0)?.stage == :closed))

  // What they see is what was saved.
  claim if result is some(seen) {
    db.guesses.row(key) is some(saved) and saved == Private(saved.owner, seen)
  }

  stored = try db.guesses.get(key)
  if stored.owner != user_id and db.rounds.get(key.0)?.stage != :closed { return none }
  stored.read(private_rows.read_as(stored.owner))
}
