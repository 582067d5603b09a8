// Who has answered a round. This goes by the keys alone, so it can't show what anyone guessed.
import ./state { State }

// Only those who have `finished`, by choosing a role for every number, count in the results.
pub data Turnout { finished: List<Text> = [], partway: List<Text> = [] }

pub fn of(db: State, round_id: Str) -> Turnout {
  // Nobody is listed twice, and everyone who has made a guess is in the one list that fits them.
  claim result.finished.all_distinct(id => id) and result.partway.all_distinct(id => id)
  claim result.finished.strictly_sorted((a, b) => a < b)
  claim result.partway.strictly_sorted((a, b) => a < b)
  claim every id: Text {
    result.finished.has(id) == (has_begun(db, round_id, id) and has_finished(db, round_id, id))
  }

  claim every id: Text {
    result.partway.has(id) == (has_begun(db, round_id, id) and not has_finished(db, round_id, id))
  }

  wall = db.sketches_in(round_id)
  answered = numbers_answered(db, round_id)
  everyone = answered.keys().sorted()
  prove everyone.strictly_sorted((a, b) => a < b)
  prove every id: Text { everyone.has(id) == has_begun(db, round_id, id) }
  var turnout = Turnout {}
  for at, id in everyone {
    invariant turnout.finished == everyone[..at].filter(it => has_finished(db, round_id, it))
    invariant turnout.partway == everyone[..at].filter(it => not has_finished(db, round_id, it))

    numbers = answered[id]
    if wall.all(sketch => numbers.has(sketch.number)) {
      turnout.finished.push(id)
    } else {
      turnout.partway.push(id)
    }
  }

  turnout
}

// Gives the numbers that each person has chosen a role for.
fn numbers_answered(db: State, round_id: Str) -> Map<Text, Set<Int>> {
  claim every id: Text { result.has(id) == has_begun(db, round_id, id) }
  claim every id, numbers in result {
    every number: Int {
      numbers.has(number) == (db.guesses.row((round_id, id, number)) is not none)
    }
  }

  keys = db.guesses.all().under(round_id).keys()
  prove every key in keys { key.0 == round_id and db.guesses.row(key) is not none }
  prove every key: (Text, Text, Int) {
    if key.0 == round_id and db.guesses.row(key) is not none { keys.has(key) }
  }

  var answered = Map<Text, Set<Int>>()
  for at, (_, id, number) in keys {
    invariant every key in keys[..at] {
      answered.get(key.1) is some(numbers) and numbers.has(key.2)
    }

    invariant every who, numbers in answered {
      has_begun(db, round_id, who)
        and every n in numbers { db.guesses.row((round_id, who, n)) is not none }
    }

    answered.get_or_insert(id, Set()).add(number)
  }

  answered
}

pub spec fn has_begun(db: State, round_id: Str, user_id: Str) -> Bool {
  any key: (Text, Text, Int) {
    key.0 == round_id and key.1 == user_id and db.guesses.row(key) is not none
  }
}

pub spec fn has_finished(db: State, round_id: Str, user_id: Str) -> Bool {
  db.sketches_in(round_id)
    .all(sketch => db.guesses.row((round_id, user_id, sketch.number)) is not none)
}

// What a guess says makes no difference to the turnout of any round.
pub proof fn goes_by_keys(a: State, b: State, round_id: Str) {
  require identical(a.sketches, b.sketches)
  require every key: (Text, Text, Int) {
    (a.guesses.row(key) is none) == (b.guesses.row(key) is none)
  }

  claim identical(of(a, round_id), of(b, round_id))

  prove every id: Text { has_begun(a, round_id, id) == has_begun(b, round_id, id) }
  prove every id: Text {
    has_finished(a, round_id, id) == has_finished(b, round_id, id)
  }

  same_members_sorted(of(a, round_id).finished, of(b, round_id).finished, (x, y) => x < y)
  same_members_sorted(of(a, round_id).partway, of(b, round_id).partway, (x, y) => x < y)
}
