// Who has answered a round. This goes by the keys alone, so it can't show what anyone guessed.
import ./state { State }

// Only those who have `finished`, by choosing a role for every number, count in the results.
pub data Turnout { finished: List<Text> = [], partway: List<Text> = [] }

pub fn of(db: State, round_id: Str) -> Turnout {
  var answered = Map<Text, Int>()
  for (_, user_id, _) in db.guesses.all().under(round_id).keys() {
    answered.get_or_insert(user_id, 0) += 1
  }

  sketch_count = db.sketches.count_under(round_id)
  var turnout = Turnout {}
  for user_id, count in answered {
    if count == sketch_count {
      turnout.finished.push(user_id)
    } else {
      turnout.partway.push(user_id)
    }
  }

  turnout
}
