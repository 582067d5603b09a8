// The ways in which two states can be alike, for the proofs in src/secrets.stet and their lemmas.
import server/backend { User }
import ../access
import ../results
import ../state { State }

// Whether the two have the same rounds and sketches, and the same people guessed for each sketch.
pub spec fn have_same_keys(a: State, b: State) -> Bool {
  identical(a.rounds, b.rounds)
    and identical(a.sketches, b.sketches)
    and every key: (Text, Text, Int) {
      (a.guesses.row(key) is none) == (b.guesses.row(key) is none)
    }
}

// Whether the two have the same rows, as far as this user can tell without reading a guess.
pub spec fn agree_but_for_guesses(a: State, b: State, user: User) -> Bool {
  identical(b, State { ..a, intents: b.intents, marks: b.marks, guesses: b.guesses })
    and every key: (Text, Text, Int) {
      (a.guesses.row(key) is none) == (b.guesses.row(key) is none)
    }
    and every round_id: Text {
      every number: Int {
        identical(
          access.intent(a, user.id, round_id, number),
          access.intent(b, user.id, round_id, number),
        )
          and identical(
            access.mark(a, user.id, round_id, number),
            access.mark(b, user.id, round_id, number),
          )
      }
    }
}

// Whether the two differ only inside intents, marks and guesses that are hidden from this user.
pub spec fn agree_but_for_secrets(a: State, b: State, user: User) -> Bool {
  agree_but_for_guesses(a, b, user)
    and every round_id: Text {
      a.guesses.count_in(:under((round_id, user.id)))
        == b.guesses.count_in(:under((round_id, user.id)))
    }
    and every key: (Text, Text, Int) {
      identical(access.guess(a, user.id, key), access.guess(b, user.id, key))
    }
}

pub spec fn give_same_results_in(a: State, b: State, user: User, round_id: Text) -> Bool {
  if results.of(user, a, round_id) returns x and results.of(user, b, round_id) returns y {
    identical(x, y)
  }
}

// Whether the two give this user the same results in every round.
pub spec fn give_same_results(a: State, b: State, user: User) -> Bool {
  every round_id: Text { give_same_results_in(a, b, user, round_id) }
}
