// What a closed round shows to everyone.
import server/backend { User }
import ./access
import ./confusion { Reading, Verdict }
import ./rows { Guess, Setup }
import ./sketches { Card, Intent }
import ./state { State }
import ./turnout

// What made someone choose a role. It doesn't say who.
pub data Reason { role: Text, text: Text }

// `counts` has how many people chose each of the round's roles.
pub data Outcome {
  card: Card,
  intent: Intent,
  counts: Map<Text, Int>,
  verdict: Verdict,
  reasons: List<Reason>,
}

// A sketch that's meant as `role` was given another role this many `times`.
pub data MixUp { number: Int, role: Text, taken_for: Text, times: Int }

pub data ConfusedPair { first: MixUp, second: MixUp }

// `drawn_from` has the roles that were taken for this one often enough.
pub data Magnet { role: Text, drawn_from: List<Text> }

// `left_out` is how many people began, but didn't choose a role for every number.
pub data Results {
  counted: Int,
  left_out: Int,
  outcomes: List<Outcome>,
  pairs: List<ConfusedPair>,
  magnets: List<Magnet>,
}

// Gives none until the round is closed.
export query of(user: User, db: State, round_id: Text) -> Results? {
  round = access.round(db, round_id)
  if round.stage is :closed { work_out(user, db, round_id, round.setup) } else { none }
}

fn work_out(user: User, db: State, round_id: Text, setup: Setup) -> Results {
  people = turnout.of(db, round_id)
  var outcomes = List<Outcome>(), readings = List<Reading>()
  for card in sketches.wall(user, db, round_id) {
    intent = card.intent else panic("a closed round's intents are open to all")
    guesses = people.finished.map(guesser_id => {
      access.guess(db, user.id, (round_id, guesser_id, card.pin.number))
        else panic("they've answered every number")
    })

    reading = Reading { intended: intent.role, given: guesses.map(guess => Text(guess.role)) }
    counts = Map.of(setup.roles, role => (Text(role), reading.times(role)))
    outcomes.push(Outcome {
      card,
      intent,
      counts,
      verdict: reading.verdict(),
      reasons: reasons_in(guesses),
    })

    readings.push(reading)
  }

  Results {
    counted: people.finished.size,
    left_out: people.partway.size,
    pairs: pairs_in(outcomes, readings, setup),
    magnets: magnets_in(readings, setup),
    outcomes,
  }
}

// They're sorted, so that their order doesn't show which came from the same person.
fn reasons_in(guesses: [Guess]) -> List<Reason> {
  guesses
    .filter(guess => not guess.reason.is_blank())
    .map(guess => Reason { role: guess.role, text: guess.reason })
    .sorted_by(reason => (reason.role[..], reason.text[..]))
}

// Gives the most confused first.
fn pairs_in(outcomes: [Outcome], readings: [Reading], setup: Setup) -> List<ConfusedPair> {
  confusion.confused_pairs(readings, setup.thresholds.times)
    .map(((i, j)) => ConfusedPair {
      first: mix_up(outcomes[i], outcomes[j]),
      second: mix_up(outcomes[j], outcomes[i]),
    })
    .sorted_by(pair => -(pair.first.times + pair.second.times))
}

fn mix_up(sketch: Outcome, other: Outcome) -> MixUp {
  MixUp {
    number: sketch.card.pin.number,
    role: sketch.intent.role,
    taken_for: other.intent.role,
    times: sketch.counts[other.intent.role],
  }
}

// Gives the one that draws from the most roles first.
fn magnets_in(readings: [Reading], setup: Setup) -> List<Magnet> {
  roles = setup.roles.map(role => Text(role))
  roles
    .filter(role => confusion.is_magnet(role, roles, readings, setup.thresholds))
    .map(role => Magnet {
      role,
      drawn_from: confusion.drawn_to(role, roles, readings, setup.thresholds.times),
    })
    .sorted_by(magnet => -magnet.drawn_from.size)
}
