// A comparison shows nothing that the results and the turnout don't.
part of passes

import ./two_states

pub proof fn goes_by_the_results(a: State, b: State, user: User, round_id: Text) {
  require two_states.have_same_keys(a, b)
  require two_states.give_same_results(a, b, user)

  claim if compare(user, a, round_id) returns x and compare(user, b, round_id) returns y {
    identical(x, y)
  }

  if a.rounds.row(round_id)?.follows is some(earlier_id) {
    turnout.returning_goes_by_keys(a, b, round_id, earlier_id)
  }
}
