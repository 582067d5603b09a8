// What an artist has left to redraw while the next pass is being pinned. It's worked out from the
// earlier round's results, so it can't count differently from them.
import server/backend { User }
import ./access
import ./comparison { Version }
import ./redraws
import ./results { ConfusedPair, Outcome, Results }
import ./rows { Round }
import ./sketches { Card, Intent }
import ./state { State }

// A sketch of the earlier round, and the numbers of its redraws in this one. `next_try` is what
// the form for a redraw starts with, or none if this round doesn't list its role.
pub data Reminder { version: Version, redrawn_as: List<Int>, next_try: Intent? }

pub type Outlook = will_be_retested | waiting_for(List<Int>) | own_half_redrawn

// `anothers` is the number of the sketch that's someone else's, if one is. Its redraws are its
// artist's secret until closing, so the `outlook` leaves it out.
pub data PairReminder { pair: ConfusedPair, outlook: Outlook, anothers: Int? }

pub data ToRedraw { sketches: List<Reminder> = [], pairs: List<PairReminder> = [] }

// It's empty unless the round is in pinning, and follows one that has the user's work.
export query mine(user: User, db: State, round_id: Text) -> ToRedraw {
  round = access.round(db, round_id)
  if round.stage is not :pinning { return ToRedraw {} }
  earlier_id = round.follows else return ToRedraw {}
  if access.standing(db, user.id, earlier_id) is not :artist { return ToRedraw {} }

  before = results.of(user, db, earlier_id) else panic("only a closed round is followed")
  to_redraw(before, round, sketches.wall(user, db, round_id))
}

// `before` and `wall` are as they're sent to the artist.
fn to_redraw(before: Results, round: Round, wall: [Card]) -> ToRedraw {
  due = before.outcomes.filter(it => it.card.is_mine and needs_another_try(it, before.pairs))
  own = Set.of(before.outcomes.filter(it => it.card.is_mine).map(it => Int(it.card.pin.number)))
  ToRedraw {
    sketches: due.map(outcome => Reminder {
      version: comparison.version(outcome, before.counted),
      redrawn_as: redraws_of(outcome.card.pin.number, wall),
      next_try: next_try(outcome, round),
    }),
    pairs: before.pairs
      .filter(pair => own.has(pair.first.number) or own.has(pair.second.number))
      .map(pair => pair_reminder(pair, own, wall)),
  }
}

fn needs_another_try(outcome: Outcome, flagged: [ConfusedPair]) -> Bool {
  number = outcome.card.pin.number
  outcome.verdict is :misread
    or flagged.any(pair => pair.first.number == number or pair.second.number == number)
}

fn next_try(original: Outcome, round: Round) -> Intent? {
  role = try redraws.as_listed(round, original.intent.role)
  Intent { role, clues: original.intent.clues, redraw_of: original.card.pin.number }
}

fn pair_reminder(pair: ConfusedPair, own: Set<Int>, wall: [Card]) -> PairReminder {
  numbers: List<Int> = [pair.first.number, pair.second.number]
  missing = numbers.filter(number => own.has(number) and redraws_of(number, wall).is_empty())
  anothers = copy numbers.first_where(number => not own.has(number))
  outlook: Outlook = if not missing.is_empty() {
    :waiting_for(missing)
  } else if anothers is none {
    :will_be_retested
  } else {
    :own_half_redrawn
  }

  PairReminder { pair, outlook, anothers }
}

fn redraws_of(original: Int, wall: [Card]) -> List<Int> {
  wall.filter(card => card.intent?.redraw_of == original).map(card => Int(card.pin.number))
}
