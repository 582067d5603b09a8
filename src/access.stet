// Who may see and do what. Queries and mutations get their rows from these functions, and don't
// test the user themselves. An export that's only for art directors takes `Staff`.
import calls
import server/backend { User }
import server/private_rows
import ./roles { Role }
import ./rows { Intent, Round, Sketch, Stage }
import ./state { State }

pub fn is_director(user: User) -> Bool { user.role >= Role.director.rank() }
pub fn is_admin(user: User) -> Bool { user.role >= Role.admin.rank() }

// Every member may see every round.
pub fn round(db: State, id: Str) -> Round {
  db.rounds.get(id) else fail calls.not_found("That round doesn't exist, or has been deleted.")
}

// ## Sketches

pub const no_team = "Say which team you're on first."

pub fn round_to_pin(db: State, id: Str) -> Round {
  found = round(db, id)
  if found.stage is not :pinning {
    fail calls.forbidden("Pinning is over, so this round's sketches can no longer change.")
  }

  found
}

// Returns none while the intent is a secret from this user.
pub fn intent(db: State, user_id: Str, round_id: Str, number: Int) -> Intent? {
  // Its artist can always see it, and anyone else exactly when the round is closed.
  claim (result is not none)
    == (db.intents.row((round_id, number)) is some(saved)
      and (saved.owner == user_id or db.rounds.row(round_id)?.stage == :closed))

  stored = try db.intents.get((round_id, number))
  if stored.owner != user_id and db.rounds.get(round_id)?.stage != :closed { return none }
  stored.read(private_rows.read_as(stored.owner))
}

// Knowing who drew a sketch could sway a guess.
pub fn may_know_artist(user: User, stage: Stage, sketch: Sketch) -> Bool {
  stage is :closed or sketch.artist_id == user.id or is_director(user)
}

pub fn check_is_artist(user_id: Str, sketch: Sketch) {
  if sketch.artist_id != user_id { fail calls.forbidden("Only its artist can change a sketch.") }
}

pub fn may_take_down(user_id: Str, role: Int, sketch: Sketch) -> Bool {
  sketch.artist_id == user_id or role >= Role.director.rank()
}
