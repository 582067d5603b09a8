// A person's own answers to a round. Each guess is saved as it's made.
import calls
import server/backend { Tx, User }
import server/private_rows { Private }
import ./access
import ./role_list
import ./rows { Guess, Remark, RoleName }
import ./sketches { Pin }
import ./state { State }

pub data Answer { number: Int, role: Text, reason: Text }

// Gives the user's guesses, in the order of their numbers.
export query mine(user: User, db: State, round_id: Text) -> List<Answer> {
  db.sketches_in(round_id)
    .map(sketch => answer_for(db, user.id, round_id, sketch.number))
    .filter_map(answer => answer)
}

fn answer_for(db: State, user_id: Str, round_id: Str, number: Int) -> Answer? {
  guess = try access.guess(db, user_id, (round_id, user_id, number))
  Answer { number, role: guess.role, reason: guess.reason }
}

export mutation choose(edit db: State, edit tx: Tx, pin: Pin, role: RoleName) {
  round = access.round_to_answer(db, tx.user_id, pin.round_id)
  _ = sketches.pinned(db, pin)
  role_list.check_offered(round.setup.roles, role)
  key = (Text(pin.round_id), Text(tx.user_id), Int(pin.number))
  reason = access.guess(db, tx.user_id, key)?.reason else ""
  db.guesses.put(key, Private(tx.user_id, Guess { role, reason }))
}

export mutation explain(edit db: State, edit tx: Tx, pin: Pin, reason: Remark) {
  _ = access.round_to_answer(db, tx.user_id, pin.round_id)
  _ = sketches.pinned(db, pin)
  key = (Text(pin.round_id), Text(tx.user_id), Int(pin.number))
  guess = access.guess(db, tx.user_id, key) else fail calls.invalid("Choose a role first.")
  db.guesses.put(key, Private(tx.user_id, Guess { ..guess, reason }))
}
