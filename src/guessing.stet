// A person's own answers to a round. Each guess is saved as it's made.
import calls
import server/backend { Tx, User }
import server/private_rows { Private }
import ./access
import ./character_roles
import ./rows { Guess, Remark, RoleName }
import ./sketches { Pin }
import ./state { State }

pub data Answer { number: Int, role: Text, reason: Text }

// Gives the user's guesses, in the order of their numbers.
export query mine(user: User, db: State, round_id: Text) -> List<Answer> {
  db.sketches_in(round_id)
    .map(sketch => answer_for(db, user.id, round_id, sketch.number))
    .filter_map(answer => answer)
}

fn answer_for(db: State, user_id: Str, round_id: Str, number: Int) -> Answer? {
  guess = try access.guess(db, user_id, (round_id, user_id, number))
  Answer { number, role: guess.role, reason: guess.reason }
}

export mutation choose(edit db: State, edit tx: Tx, pin: Pin, role: RoleName) {
  // Anyone who may answer can give any of the round's roles to any sketch that's on its wall.
  claim succeeds
    == (may_guess(old db, tx.user_id, pin)
      and (old db).rounds.row(pin.round_id) is some(its_round)
      and its_round.setup.roles.has(role))

  // That role is saved as theirs, beside any reason that they gave before.
  spec earlier = access.guess(old db, old tx.user_id, key_of(old tx.user_id, pin))
  claim if succeeds {
    saves_only(old db, db, tx.user_id, pin, Guess { role, reason: earlier?.reason else "" })
  }

  round = access.round_to_answer(db, tx.user_id, pin.round_id)
  _ = sketches.pinned(db, pin)
  character_roles.check_offered(round.setup.roles, role)
  key = key_of(tx.user_id, pin)
  reason = access.guess(db, tx.user_id, key)?.reason else ""
  db.guesses.put(key, Private(tx.user_id, Guess { role, reason }))
}

export mutation explain(edit db: State, edit tx: Tx, pin: Pin, reason: Remark) {
  // Anyone who may answer can give a reason for a guess that they've made, which keeps its role.
  spec earlier = access.guess(old db, old tx.user_id, key_of(old tx.user_id, pin))
  claim succeeds == (may_guess(old db, tx.user_id, pin) and earlier is not none)
  claim if succeeds and earlier is some(was) {
    saves_only(old db, db, tx.user_id, pin, Guess { role: was.role, reason })
  }

  _ = access.round_to_answer(db, tx.user_id, pin.round_id)
  _ = sketches.pinned(db, pin)
  key = key_of(tx.user_id, pin)
  guess = access.guess(db, tx.user_id, key) else fail calls.invalid("Choose a role first.")
  db.guesses.put(key, Private(tx.user_id, Guess { ..guess, reason }))
}

fn key_of(user_id: Str, pin: Pin) -> (Text, Text, Int) {
  claim result.0 == pin.round_id and result.1 == user_id and result.2 == pin.number

  (Text(pin.round_id), Text(user_id), Int(pin.number))
}

spec fn may_guess(db: State, user_id: Str, pin: Pin) -> Bool {
  access.may_answer(db, user_id, pin.round_id)
    and db.sketches.row((pin.round_id, pin.number))?.id == pin.id
}

// Whether this is now the user's guess for that sketch, and no other guess has changed.
spec fn saves_only(before: State, after: State, user_id: Str, pin: Pin, guess: Guess) -> Bool {
  after.guesses.row(key_of(user_id, pin)) == Private(user_id, guess)
    and after.guesses.differs_only_at(before.guesses, key_of(user_id, pin))
}
