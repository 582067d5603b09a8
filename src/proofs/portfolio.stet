// An artist's page shows nothing that the walls and the results don't.
part of portfolio

pub proof fn goes_by_the_results(a: State, b: State, user: User) {
  require access.agree_but_for_guesses(a, b, user)
  require every id: Text {
    if results.of(user, a, id) returns x and results.of(user, b, id) returns y { identical(x, y) }
  }

  claim if mine(user, a) returns x and mine(user, b) returns y { identical(x, y) }

  prove every (id, round) in a.rounds.all().reversed().to_list() {
    if works_in(user, a, id, round) returns x and works_in(user, b, id, round) returns y {
      identical(x, y)
    }
  } by {
    works_go_by_the_results(a, b, user, id, round)
  }
}

proof fn works_go_by_the_results(a: State, b: State, user: User, id: Text, round: Round) {
  require access.agree_but_for_guesses(a, b, user)
  require if results.of(user, a, id) returns x and results.of(user, b, id) returns y {
    identical(x, y)
  }

  claim if works_in(user, a, id, round) returns x and works_in(user, b, id, round) returns y {
    identical(x, y)
  }
}
