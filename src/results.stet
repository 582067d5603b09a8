// What a closed round shows to everyone.
part proofs/results

import server/backend { User }
import ./access
import ./confusion { Reading, Verdict }
import ./recount { Recount }
import ./rows { Guess, Setup }
import ./sketches { Card, IntentAndMark }
import ./state { State }
import ./turnout

// What made someone choose a role. It doesn't say who.
pub data Reason { role: Text, text: Text }

// `counts` has how many people chose each of the round's roles.
pub data Outcome {
  card: Card,
  intent: IntentAndMark,
  counts: Map<Text, Int>,
  verdict: Verdict,
  reasons: List<Reason>,
}

// A sketch that's meant as `role` was given another role this many `times`.
pub data MixUp { number: Int, role: Text, taken_for: Text, times: Int }

pub data ConfusedPair { first: MixUp, second: MixUp }

// `drawn_from` has the roles that were taken for this one often enough.
pub data Magnet { role: Text, drawn_from: List<Text> }

// `set_aside` is how many guessers were on an artist's team, or disabled, at closing. `left_out` is
// how many others began, but didn't choose a role for every number.
pub data Results {
  counted: Int,
  left_out: Int,
  set_aside: Int,
  is_reader_set_aside: Bool,
  outcomes: List<Outcome>,
  pairs: List<ConfusedPair>,
  magnets: List<Magnet>,
}

// Gives none until the round is closed.
export query of(user: User, db: State, round_id: Text) -> Results? {
  claim succeeds == (db.rounds.row(round_id) is not none)
  claim if succeeds {
    (result is not none) == (db.rounds.row(round_id)?.stage == :closed)
  }

  // What's sent is what the saved guesses add up to, under the round's own chosen numbers.
  claim if succeeds and result is some(sent) and db.rounds.row(round_id) is some(closed) {
    saved = Recount { db, round_id, setup: closed.setup }
    saved.agrees_on_counts(sent)
      and saved.agrees_on_pairs(sent.pairs)
      and saved.agrees_on_magnets(sent.magnets)
      and sent.is_reader_set_aside == saved.set_aside().has(user.id)
  }

  claim if succeeds and result is some(sent) { knows_whose_they_are(sent, user, db, round_id) }

  round = access.round(db, round_id)
  if round.stage is :closed { work_out(user, db, round_id, round.setup) } else { none }
}

fn work_out(user: User, db: State, round_id: Text, setup: Setup) -> Results {
  proved require db.rounds.row(round_id)?.stage == :closed
  spec saved = Recount { db, round_id, setup }
  claim succeeds and saved.agrees_on_counts(result)
  claim succeeds and saved.agrees_on_pairs(result.pairs)
  claim succeeds and saved.agrees_on_magnets(result.magnets)
  claim succeeds and result.is_reader_set_aside == saved.set_aside().has(user.id)
  claim succeeds and knows_whose_they_are(result, user, db, round_id)

  people = turnout.of(db, round_id)
  piles = sketches.wall(user, db, round_id)
    .map(card => pile_for(db, user.id, round_id, card, people.finished))
  (pairs, magnets) = (pairs_in(piles, setup), magnets_in(piles, setup))
  prove are_piles_of(saved, piles)
  proof outcomes_match_the_rows(saved, piles)
  proof pairs_match_the_rows(saved, piles, pairs)
  proof magnets_match_the_rows(saved, piles, magnets)
  Results {
    counted: people.finished.size,
    left_out: people.partway.size,
    set_aside: people.set_aside.size,
    is_reader_set_aside: people.set_aside.has(user.id),
    outcomes: piles.map(pile => pile.outcome(setup)),
    pairs,
    magnets,
  }
}

spec fn knows_whose_they_are(sent: Results, user: User, db: State, round_id: Str) -> Bool {
  hung = db.sketches_in(round_id)
  sent.outcomes.size == hung.size
    and every i, outcome in sent.outcomes { outcome.card.is_mine == (hung[i].artist_id == user.id) }
}

// A sketch and its guesses, with nothing left to show who made each.
data Pile { card: Card, intent: IntentAndMark, reading: Reading, reasons: List<Reason> }

fn pile_for(db: State, user_id: Str, round_id: Str, card: Card, people: [Text]) -> Pile {
  claim result.card == card
    and result.intent == card.intent
    and result.reading.intended == result.intent.role
  claim if have_all_guessed(db, round_id, card.pin.number, people) {
    result.reading.given.size == people.size and every role: Text {
      result.reading.given.count(guess => guess == role)
        == people.count(id => recount.role_given(db, round_id, id, card.pin.number) == role)
    }
  }

  intent = card.intent else panic("a closed round's intents are open to all")
  signed = guesses_for(db, user_id, round_id, card.pin.number, people)
  guesses = unsigned(signed)
  prove if have_all_guessed(db, round_id, card.pin.number, people) {
    every role: Text {
      signed.count(guess => guess?.role == role)
        == people.count(id => recount.role_given(db, round_id, id, card.pin.number) == role)
    }
  }

  reading = Reading { intended: intent.role, given: guesses.map(guess => Text(guess.role)) }
  Pile { card, intent, reading, reasons: reasons_in(guesses) }
}

fn guesses_for(
  db: State,
  user_id: Str,
  round_id: Str,
  number: Int,
  people: [Text],
) -> List<Guess?> {
  people.map(id => access.guess(db, user_id, (round_id, id, number)))
}

// Sorts them, so that their order doesn't show which came from the same person.
fn unsigned(guesses: [Guess?]) -> List<Guess> {
  claim is_permutation(result, guesses.filter_map(guess => guess)) and result.sorted(comes_before)
  claim if guesses.all(guess => guess is not none) {
    result.size == guesses.size and every role: Text {
      result.count(guess => guess.role == role) == guesses.count(guess => guess?.role == role)
    }
  }

  guesses.filter_map(guess => guess).sorted_by(guess => (guess.role[..], guess.reason[..]))
}

fn reasons_in(guesses: [Guess]) -> List<Reason> {
  guesses
    .filter(guess => not guess.reason.is_blank())
    .map(guess => Reason { role: guess.role, text: guess.reason })
}

fn Pile.outcome(self, setup: Setup) -> Outcome {
  claim result.card == @card and result.intent == @intent and result.verdict == @reading.verdict()
  claim every role in setup.roles {
    result.counts.get(role) == @reading.given.count(guess => guess == role)
  }

  Outcome {
    card: @card,
    intent: @intent,
    counts: Map.of(setup.roles, role => (Text(role), @reading.times(role))),
    verdict: @reading.verdict(),
    reasons: @reasons,
  }
}

// Gives the most confused first.
fn pairs_in(piles: [Pile], setup: Setup) -> List<ConfusedPair> {
  claim are_pairs_of(piles, setup, result)

  places = confusion.confused_pairs(piles.map(pile => pile.reading), setup.thresholds.times)
  prove every (i, j) in places {
    i < j < piles.size and are_confused(piles[i], piles[j], setup)
  }

  pairs = places.map(((i, j)) => ConfusedPair {
    first: mix_up(piles[i], piles[j]),
    second: mix_up(piles[j], piles[i]),
  })

  prove every at, pair in pairs { is_pair_of(piles, setup, pair) } by {
    prove pair.first == mix_up(piles[places[at].0], piles[places[at].1])
  }

  pairs.sorted_by(pair => -(pair.first.times + pair.second.times))
}

fn mix_up(sketch: Pile, other: Pile) -> MixUp {
  MixUp {
    number: sketch.card.pin.number,
    role: sketch.intent.role,
    taken_for: other.intent.role,
    times: sketch.reading.times(other.intent.role),
  }
}

// Gives the one that draws from the most roles first.
fn magnets_in(piles: [Pile], setup: Setup) -> List<Magnet> {
  claim are_magnets_of(piles, setup, result)

  readings = piles.map(pile => pile.reading)
  roles = setup.roles.map(role => Text(role))
  prove every role in roles {
    drawn = drawn_to(piles, setup, role)
    confusion.drawn_to(role, roles, readings, setup.thresholds.times) == drawn
      and confusion.is_magnet(role, roles, readings, setup.thresholds)
        == (drawn.size >= setup.thresholds.magnet_roles)
  } by {
    readings_draw_as_piles_do(piles, setup, role)
  }

  roles
    .filter(role => confusion.is_magnet(role, roles, readings, setup.thresholds))
    .map(role => Magnet {
      role,
      drawn_from: confusion.drawn_to(role, roles, readings, setup.thresholds.times),
    })
    .sorted_by(magnet => -magnet.drawn_from.size)
}
