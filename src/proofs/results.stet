// The steps from the saved rows to the results. The piles match the rows, and the findings match
// the piles, so the findings match the rows.
part of results

import ./two_states

spec fn are_piles_of(saved: Recount, piles: [Pile]) -> Bool {
  piles.size == saved.wall().size
    and every i, pile in piles { is_pile_of(saved, saved.wall()[i].number, pile) }
}

spec fn is_pile_of(saved: Recount, number: Int, pile: Pile) -> Bool {
  pile.card.pin.number == number
    and pile.intent.role == saved.meant_as(number)
    and pile.intent.redraw_of == saved.redraw_of(number)
    and pile.reading.intended == saved.meant_as(number)
    and pile.reading.given.size == saved.finished().size
    and every role: Text {
      pile.reading.given.count(guess => guess == role) == saved.times_given(number, role)
    }
}

spec fn Pile.is_taken_for(self, setup: Setup, role: Str) -> Bool {
  role != @reading.intended
    and @reading.given.count(guess => guess == role) >= setup.thresholds.times
}

proof fn outcomes_match_the_rows(saved: Recount, piles: [Pile]) {
  require are_piles_of(saved, piles)
  claim every pile in piles {
    saved.agrees_on_sketch(pile.card.pin.number, pile.outcome(saved.setup))
  }
}

// ## Confused pairs

spec fn are_confused(a: Pile, b: Pile, setup: Setup) -> Bool {
  a.is_taken_for(setup, b.reading.intended) and b.is_taken_for(setup, a.reading.intended)
}

spec fn is_pair_of(piles: [Pile], setup: Setup, pair: ConfusedPair) -> Bool {
  any a in piles {
    any b in piles {
      are_confused(a, b, setup) and pair.first == mix_up(a, b) and pair.second == mix_up(b, a)
    }
  }
}

spec fn are_pairs_of(piles: [Pile], setup: Setup, pairs: [ConfusedPair]) -> Bool {
  pairs.all(pair => is_pair_of(piles, setup, pair)) and every i in 0..piles.size {
    every j in i + 1..piles.size {
      (a, b) = (piles[i].card.pin.number, piles[j].card.pin.number)
      if are_confused(piles[i], piles[j], setup) {
        pairs.any(pair => pair.first.number == a and pair.second.number == b)
      }
    }
  }
}

proof fn pairs_match_the_rows(saved: Recount, piles: [Pile], pairs: [ConfusedPair]) {
  require are_piles_of(saved, piles), are_pairs_of(piles, saved.setup, pairs)
  claim saved.agrees_on_pairs(pairs)

  prove every a in piles {
    every b in piles {
      if are_confused(a, b, saved.setup) { saved.is_mix_up(mix_up(a, b), b.card.pin.number) }
    }
  }
}

// ## Magnets

spec fn draws_from(piles: [Pile], setup: Setup, role: Str, other: Str) -> Bool {
  piles.any(pile => pile.reading.intended == other and pile.is_taken_for(setup, role))
}

spec fn drawn_to(piles: [Pile], setup: Setup, role: Str) -> List<Text> {
  setup.roles.map(other => Text(other)).filter(other => draws_from(piles, setup, role, other))
}

spec fn are_magnets_of(piles: [Pile], setup: Setup, magnets: [Magnet]) -> Bool {
  setup.roles.all(role => {
    magnets.any(magnet => magnet.role == role)
      == (drawn_to(piles, setup, role).size >= setup.thresholds.magnet_roles)
  })
    and magnets.all(magnet => setup.roles.any(role => role == magnet.role))
    and magnets.all(magnet => magnet.drawn_from == drawn_to(piles, setup, magnet.role))
}

proof fn readings_draw_as_piles_do(piles: [Pile], setup: Setup, role: Str) {
  spec readings = piles.map(pile => pile.reading)
  spec roles = setup.roles.map(other => Text(other))
  spec drawn = drawn_to(piles, setup, role)
  claim confusion.drawn_to(role, roles, readings, setup.thresholds.times) == drawn
  claim confusion.is_magnet(role, roles, readings, setup.thresholds)
    == (drawn.size >= setup.thresholds.magnet_roles)

  filter_same(
    roles,
    other => readings.any(
      sketch => sketch.intended == other
        and role != other
        and sketch.times(role) >= setup.thresholds.times
    ),
    other => draws_from(piles, setup, role, other),
  )
}

proof fn magnets_match_the_rows(saved: Recount, piles: [Pile], magnets: [Magnet]) {
  require are_piles_of(saved, piles), are_magnets_of(piles, saved.setup, magnets)
  claim saved.agrees_on_magnets(magnets)

  prove every role: Text { drawn_to(piles, saved.setup, role) == saved.drawn_to(role) } by {
    filter_same(
      saved.setup.roles.map(other => Text(other)),
      other => draws_from(piles, saved.setup, role, other),
      other => saved.draws_from(role, other),
    )
  }
}

// ## What the results depend on

spec fn have_all_guessed(db: State, round_id: Str, number: Int, people: [Text]) -> Bool {
  db.rounds.row(round_id)?.stage == :closed
    and people.all(id => db.guesses.row((round_id, id, number)) is not none)
}

spec fn comes_before(a: Guess, b: Guess) -> Bool {
  (a.role[..], a.reason[..]) < (b.role[..], b.reason[..])
}

proof fn unwrapping_keeps_counts(guesses: [Guess?], one: Guess) {
  claim guesses.filter_map(guess => guess).count_of(one) == guesses.count_of(some(one))

  if guesses.size > 0 { unwrapping_keeps_counts(guesses[..guesses.size - 1], one) }
}

proof fn unsigned_forgets_the_order(a: [Guess?], b: [Guess?]) {
  require is_permutation(a, b)
  claim identical(unsigned(a), unsigned(b))

  (from_a, from_b) = (a.filter_map(guess => guess), b.filter_map(guess => guess))
  prove every one: Guess { from_a.count_of(one) == from_b.count_of(one) } by {
    unwrapping_keeps_counts(a, one)
    unwrapping_keeps_counts(b, one)
    permutation_count_of(a, b, some(one))
  }

  prove is_permutation(from_a, from_b)
  permutation_sorted(unsigned(a), unsigned(b), comes_before)
}

// Whether each sketch got the same guesses from these people, whichever of them made which.
pub spec fn have_same_guesses(
  a: State,
  b: State,
  user: User,
  round_id: Str,
  people: [Text],
) -> Bool {
  every number: Int {
    is_permutation(
      guesses_for(a, user.id, round_id, number, people),
      guesses_for(b, user.id, round_id, number, people),
    )
  }
}

// The results depend on which guesses each sketch got, and not on who made which.
pub proof fn go_by_the_guesses_alone(a: State, b: State, user: User, round_id: Text) {
  require two_states.agree_but_for_guesses(a, b, user)
  require if turnout.of(a, round_id) returns people {
    have_same_guesses(a, b, user, round_id, people.finished)
  }

  claim two_states.give_same_results_in(a, b, user, round_id)

  turnout.goes_by_keys(a, b, round_id)
  if turnout.of(a, round_id) returns people {
    prove every number: Int {
      identical(
        unsigned(guesses_for(a, user.id, round_id, number, people.finished)),
        unsigned(guesses_for(b, user.id, round_id, number, people.finished)),
      )
    } by {
      unsigned_forgets_the_order(
        guesses_for(a, user.id, round_id, number, people.finished),
        guesses_for(b, user.id, round_id, number, people.finished),
      )
    }

    prove every card: Card {
      if pile_for(a, user.id, round_id, card, people.finished) returns x
          and pile_for(b, user.id, round_id, card, people.finished) returns y {
        identical(x, y)
      }
    }
  }
}

// Nor do they depend on a guess that's hidden from the user, or that doesn't count.
pub proof fn go_by_what_counts(a: State, b: State, user: User, round_id: Text) {
  require two_states.agree_but_for_guesses(a, b, user)
  require if turnout.of(a, round_id) returns people {
    every id in people.finished {
      every number: Int {
        identical(
          access.guess(a, user.id, (round_id, id, number)),
          access.guess(b, user.id, (round_id, id, number)),
        )
      }
    }
  }

  claim two_states.give_same_results_in(a, b, user, round_id)

  if turnout.of(a, round_id) returns people {
    prove every number: Int {
      identical(
        guesses_for(a, user.id, round_id, number, people.finished),
        guesses_for(b, user.id, round_id, number, people.finished),
      )
    }
  }

  go_by_the_guesses_alone(a, b, user, round_id)
}

// ## Trading guesses

// Two people's guesses for one sketch.
pub data Trade { round_id: Text, number: Int, one_id: Text, other_id: Text }

// Whether `b` is `a` after the trade, as this user sees it.
pub spec fn Trade.leads(self, a: State, b: State, user: User) -> Bool {
  every key: (Text, Text, Int) {
    identical(access.guess(b, user.id, key), access.guess(a, user.id, (key.0, @source(key), key.2)))
  }
}

// Whose guess ends up under this key.
spec fn Trade.source(self, key: (Text, Text, Int)) -> Text {
  if key.0 != @round_id or key.2 != @number { return key.1 }
  if key.1 == @one_id { @other_id } else if key.1 == @other_id { @one_id } else { key.1 }
}

proof fn trading_only_reorders(
  a: State,
  b: State,
  user: User,
  trade: Trade,
  round_id: Str,
  number: Int,
  people: [Text],
) {
  require trade.leads(a, b, user), people.all_distinct(id => id)
  require round_id != trade.round_id or (people.has(trade.one_id) and people.has(trade.other_id))
  claim is_permutation(
    guesses_for(a, user.id, round_id, number, people),
    guesses_for(b, user.id, round_id, number, people),
  )

  (was, now) = (
    guesses_for(a, user.id, round_id, number, people),
    guesses_for(b, user.id, round_id, number, people),
  )
  if round_id == trade.round_id
      and number == trade.number
      and people.find(trade.one_id) is some(i)
      and people.find(trade.other_id) is some(j) {
    prove identical(now, was.swapped(i, j))
    permutation_swapped(was, i, j)
  } else {
    prove identical(now, was)
  }
}

pub proof fn ignore_a_trade(a: State, b: State, user: User, trade: Trade, round_id: Text) {
  require two_states.agree_but_for_guesses(a, b, user), trade.leads(a, b, user)
  require if turnout.of(a, trade.round_id) returns counted {
    counted.finished.has(trade.one_id) and counted.finished.has(trade.other_id)
  }

  claim two_states.give_same_results_in(a, b, user, round_id)

  if turnout.of(a, round_id) returns people {
    prove every number: Int {
      is_permutation(
        guesses_for(a, user.id, round_id, number, people.finished),
        guesses_for(b, user.id, round_id, number, people.finished),
      )
    } by {
      trading_only_reorders(a, b, user, trade, round_id, number, people.finished)
    }
  }

  go_by_the_guesses_alone(a, b, user, round_id)
}
