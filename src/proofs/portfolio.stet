// An artist's page shows nothing that the walls and the results don't.
part of portfolio

import ./two_states

pub proof fn goes_by_the_results(a: State, b: State, user: User) {
  require two_states.agree_but_for_guesses(a, b, user)
  require two_states.give_same_results(a, b, user)

  claim if mine(user, a) returns x and mine(user, b) returns y { identical(x, y) }

  prove every (id, round) in a.rounds.all().reversed().to_list() {
    if works_in(user, a, id, round) returns x and works_in(user, b, id, round) returns y {
      identical(x, y)
    }
  } by {
    works_go_by_the_results(a, b, user, id, round)
  }
}

proof fn works_go_by_the_results(a: State, b: State, user: User, id: Text, round: Round) {
  require two_states.agree_but_for_guesses(a, b, user)
  require two_states.give_same_results_in(a, b, user, id)

  claim if works_in(user, a, id, round) returns x and works_in(user, b, id, round) returns y {
    identical(x, y)
  }
}
