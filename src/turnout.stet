// Who has answered a round, and who counts. This goes by the guesses' keys alone, so it can't show
// what anyone guessed.
part proofs/turnout

import server/members { Members }
import ./access
import ./state { State }

// Only those who have `finished`, by choosing a role for every number, count in the results.
// Someone who is `set_aside` is in neither of the other lists.
pub data Turnout { finished: List<Text> = [], partway: List<Text> = [], set_aside: List<Text> }

// Goes by who was set aside at closing, and not by today's teams and accounts.
pub fn of(db: State, round_id: Str) -> Turnout {
  spec saved = db.rounds.row(round_id)?.set_aside else []
  claim identical(result, with_set_aside(db, round_id, saved)) and result.set_aside == saved
  claim every id: Text {
    result.finished.has(id)
      == (has_begun(db, round_id, id) and has_finished(db, round_id, id) and not saved.has(id))
  }

  with_set_aside(db, round_id, db.rounds.get(round_id)?.set_aside else [])
}

// Gives the guessers that closing the round would set aside now.
pub fn to_set_aside(db: State, accounts: Members, round_id: Str) -> List<Text> {
  claim result.all_distinct(id => id) and result.strictly_sorted((a, b) => a < b)
  claim every id: Text {
    result.has(id)
      == (has_begun(db, round_id, id)
        and (access.is_on_an_artists_team(db, id, round_id) or accounts.get(id)?.disabled == true))
  }

  teams = access.artists_teams(db, db.sketches_in(round_id))
  everyone = numbers_answered(db, round_id).keys().sorted()
  prove everyone.strictly_sorted((a, b) => a < b)
  prove every id: Text { everyone.has(id) == has_begun(db, round_id, id) }
  everyone.filter(id => access.is_on_one_of(db, id, teams) or accounts.get(id)?.disabled == true)
}

// Gives the turnout that a round has if just these people are set aside.
pub fn with_set_aside(db: State, round_id: Str, set_aside: [Text]) -> Turnout {
  // Nobody is listed twice, and everyone who has made a guess is in the one list that fits them.
  claim identical(result.set_aside[..], set_aside)
  claim result.finished.all_distinct(id => id) and result.partway.all_distinct(id => id)
  claim result.finished.strictly_sorted((a, b) => a < b)
  claim result.partway.strictly_sorted((a, b) => a < b)
  claim every id: Text {
    result.finished.has(id)
      == (has_begun(db, round_id, id) and not set_aside.has(id) and has_finished(db, round_id, id))
  }

  claim every id: Text {
    result.partway.has(id)
      == (has_begun(db, round_id, id)
        and not set_aside.has(id)
        and not has_finished(db, round_id, id))
  }

  wall = db.sketches_in(round_id)
  answered = numbers_answered(db, round_id)
  guessers = answered.keys().sorted()
  prove guessers.strictly_sorted((a, b) => a < b)
  everyone = guessers.filter(id => not set_aside.has(id))
  prove everyone.strictly_sorted((a, b) => a < b)
  prove every id: Text {
    everyone.has(id) == (has_begun(db, round_id, id) and not set_aside.has(id))
  }

  var turnout = Turnout { set_aside }
  for at, id in everyone {
    invariant turnout.finished == everyone[..at].filter(it => has_finished(db, round_id, it))
    invariant turnout.partway == everyone[..at].filter(it => not has_finished(db, round_id, it))

    numbers = answered[id]
    if wall.all(sketch => numbers.has(sketch.number)) {
      turnout.finished.push(id)
    } else {
      turnout.partway.push(id)
    }
  }

  turnout
}

// Gives how many of those who count had made any guess in an earlier round, counted there or not.
pub fn returning(db: State, round_id: Str, earlier_id: Str) -> Int {
  claim result == of(db, round_id).finished.count(id => has_begun(db, earlier_id, id))

  answered = numbers_answered(db, earlier_id)
  of(db, round_id).finished.count(id => answered.has(id))
}

// Gives the numbers that each person has chosen a role for.
fn numbers_answered(db: State, round_id: Str) -> Map<Text, Set<Int>> {
  claim every id: Text { result.has(id) == has_begun(db, round_id, id) }
  claim every id, numbers in result {
    every number: Int {
      numbers.has(number) == (db.guesses.row((round_id, id, number)) is not none)
    }
  }

  keys = db.guesses.all().under(round_id).keys()
  prove every key in keys { key.0 == round_id and db.guesses.row(key) is not none }
  prove every key: (Text, Text, Int) {
    if key.0 == round_id and db.guesses.row(key) is not none { keys.has(key) }
  }

  var answered = Map<Text, Set<Int>>()
  for at, (_, id, number) in keys {
    invariant every key in keys[..at] {
      answered.get(key.1) is some(numbers) and numbers.has(key.2)
    }

    invariant every who, numbers in answered {
      has_begun(db, round_id, who)
        and every n in numbers { db.guesses.row((round_id, who, n)) is not none }
    }

    answered.get_or_insert(id, Set()).add(number)
  }

  answered
}

pub spec fn has_begun(db: State, round_id: Str, user_id: Str) -> Bool {
  any key: (Text, Text, Int) {
    key.0 == round_id and key.1 == user_id and db.guesses.row(key) is not none
  }
}

pub spec fn has_finished(db: State, round_id: Str, user_id: Str) -> Bool {
  db.sketches_in(round_id)
    .all(sketch => db.guesses.row((round_id, user_id, sketch.number)) is not none)
}
