// Proofs that what the page reads about a round gives nothing away until it's closed. Nothing calls
// these. Each reads everything, changes a secret, reads everything again, and compares the two.
import server/backend { User }
import server/private_rows { Private }
import ./guessing
import ./results
import ./rows { Guess, Intent }
import ./sketches
import ./state { State }

pub fn hides_intents(
  edit db: State,
  user: User,
  round_id: Text,
  number: Int,
  other: Intent,
) -> ProofOnly<Bool> fails nothing {
  claim result

  stored = db.intents.get((round_id, number)) else return proof_only(true)
  if stored.owner == user.id or is_closed(db, round_id) { return proof_only(true) }
  before = copy db
  db.intents.put((round_id, number), Private(stored.owner, other))
  look_alike(before, db, user, round_id)
}

pub fn hides_guesses(
  edit db: State,
  user: User,
  key: (Text, Text, Int),
  other: Guess,
) -> ProofOnly<Bool> fails nothing {
  claim result

  stored = db.guesses.get(key) else return proof_only(true)
  if stored.owner == user.id or is_closed(db, key.0) { return proof_only(true) }
  before = copy db
  db.guesses.put(key, Private(stored.owner, other))
  look_alike(before, db, user, key.0)
}

fn is_closed(db: State, round_id: Str) -> Bool { db.rounds.get(round_id)?.stage == :closed }

// Every intent or guess that the page shows comes through one of these queries.
fn look_alike(a: State, b: State, user: User, round_id: Text) -> ProofOnly<Bool> {
  walls = (
    outcome(() => sketches.wall(user, a, round_id)),
    outcome(() => sketches.wall(user, b, round_id)),
  )
  answers = (
    outcome(() => guessing.mine(user, a, round_id)),
    outcome(() => guessing.mine(user, b, round_id)),
  )
  reports =
    (outcome(() => results.of(user, a, round_id)), outcome(() => results.of(user, b, round_id)))
  proof_only(
    identical(walls.0, walls.1)
      and identical(answers.0, answers.1)
      and identical(reports.0, reports.1)
  )
}

// A refusal could give a secret away too, so that's compared as well.
type Outcome<T, E> = replied(T) | refused(E)

fn outcome<T, E>(query: fn() -> T fails E) -> Outcome<T, E> {
  :replied(query() catch failure { return :refused(failure) })
}
