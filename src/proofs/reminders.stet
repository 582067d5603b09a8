// "To redraw" shows nothing that the walls and the results don't.
part of reminders

import ./two_states

pub proof fn go_by_the_results(a: State, b: State, user: User, round_id: Text) {
  require two_states.agree_but_for_guesses(a, b, user)
  require two_states.give_same_results(a, b, user)

  claim if mine(user, a, round_id) returns x and mine(user, b, round_id) returns y {
    identical(x, y)
  }

  prove if sketches.wall(user, a, round_id) returns x
      and sketches.wall(user, b, round_id) returns y {
    identical(x, y)
  }
}
