// What an artist has left to redraw while the next pass is being pinned. It's worked out from the
// earlier round's results, so it can't count differently from them.
part proofs/reminders

import json { Json }
import server/backend { User }
import ./access
import ./comparison { Version }
import ./redraws
import ./results { ConfusedPair, Outcome, Results }
import ./rows { Round }
import ./sketches { Card, IntentAndMark }
import ./state { State }

// A sketch of the earlier round, and the numbers of its redraws in this one. `next_try` is what
// the form for a redraw starts with, or none if this round doesn't list its role.
pub data Reminder { version: Version, redrawn_as: List<Int>, next_try: IntentAndMark? }

pub type Outlook = will_be_retested | waiting_for(List<Int>) | own_half_redrawn

// If one of its sketches is someone else's, that has the `other_artists_number`. Its redraws are
// its artist's secret until closing, so the `outlook` leaves it out.
pub data PairReminder { pair: ConfusedPair, outlook: Outlook, other_artists_number: Int? }

// A page that an earlier release served reads it by this name.
pub PairReminder is Json { other_artists_number as "anothers" }

pub data ToRedraw { sketches: List<Reminder> = [], pairs: List<PairReminder> = [] }

// It's empty unless the round is in pinning, and follows one that has the user's work.
export query mine(user: User, db: State, round_id: Text) -> ToRedraw {
  // It agrees with the results that the earlier round's own page gets, under today's chosen number.
  claim if db.rounds.row(round_id) is some(its_round) {
    if its_round.stage is :pinning and its_round.follows is some(id) {
      if results.of(user, db, id) returns some(was)
          and sketches.wall(user, db, round_id) returns wall {
        succeeds
          and lists_sketches(result.sketches, was, wall)
          and lists_pairs(result.pairs, was, wall)
      }
    } else {
      succeeds and result.sketches.is_empty() and result.pairs.is_empty()
    }
  }

  // Nobody is promised a retest that the saved marks wouldn't give.
  claim if succeeds {
    every line in result.pairs {
      if line.outlook is :will_be_retested {
        has_a_redraw(db, user, round_id, line.pair.first.number)
          and has_a_redraw(db, user, round_id, line.pair.second.number)
      }
    }
  }

  round = access.round(db, round_id)
  if round.stage is not :pinning { return ToRedraw {} }
  earlier_id = round.follows else return ToRedraw {}
  if not access.has_work_on(db.sketches_in(earlier_id), user.id) { return ToRedraw {} }

  before = results.of(user, db, earlier_id) else panic("only a closed round is followed")
  to_redraw(before, round, sketches.wall(user, db, round_id))
}

// `before` and `wall` are as they're sent to the artist.
fn to_redraw(before: Results, round: Round, wall: [Card]) -> ToRedraw {
  claim lists_sketches(result.sketches, before, wall)
  claim lists_pairs(result.pairs, before, wall)

  due = before.outcomes.filter(it => it.card.is_mine and needs_another_try(it, before.pairs))
  ToRedraw {
    sketches: due.map(outcome => Reminder {
      version: comparison.version(outcome, before.counted),
      redrawn_as: redraws_of(outcome.card.pin.number, wall),
      next_try: next_try(outcome, round),
    }),
    pairs: pair_reminders(before, wall),
  }
}

fn needs_another_try(outcome: Outcome, flagged: [ConfusedPair]) -> Bool {
  number = outcome.card.pin.number
  outcome.verdict is :misread
    or flagged.any(pair => pair.first.number == number or pair.second.number == number)
}

fn next_try(original: Outcome, round: Round) -> IntentAndMark? {
  role = try redraws.as_listed(round, original.intent.role)
  IntentAndMark { role, clues: original.intent.clues, redraw_of: original.card.pin.number }
}

fn pair_reminders(before: Results, wall: [Card]) -> List<PairReminder> {
  claim lists_pairs(result, before, wall)

  before.pairs
    .filter(pair => drew(pair.first.number, before) or drew(pair.second.number, before))
    .map(pair => pair_reminder(pair, before, wall))
}

fn pair_reminder(pair: ConfusedPair, before: Results, wall: [Card]) -> PairReminder {
  claim result.pair == pair and has_its_outlook(result, before, wall)

  numbers: List<Int> = [pair.first.number, pair.second.number]
  missing = numbers.filter(number => drew(number, before) and redraws_of(number, wall).is_empty())
  other_artists_number = copy numbers.first_where(number => not drew(number, before))
  outlook: Outlook = if not missing.is_empty() {
    :waiting_for(missing)
  } else if other_artists_number is none {
    :will_be_retested
  } else {
    :own_half_redrawn
  }

  PairReminder { pair, outlook, other_artists_number }
}

fn drew(number: Int, before: Results) -> Bool {
  before.outcomes.any(it => it.card.pin.number == number and it.card.is_mine)
}

fn redraws_of(original: Int, wall: [Card]) -> List<Int> {
  claim are_redraws_of(result, original, wall)

  wall.filter(card => card.intent?.redraw_of == original).map(card => Int(card.pin.number))
}

// ## What the list has to say
// Only claims use these, so keep them apart from the code above.

// Just the artist's misread and confused sketches are listed, each with its figures and redraws.
spec fn lists_sketches(sent: [Reminder], report: Results, wall: [Card]) -> Bool {
  due = report.outcomes.filter(outcome => is_due(outcome, report))
  sent.size == due.size and every i, reminder in sent {
    comparison.is_taken_from(reminder.version, due[i], report) and every number: Int {
      reminder.redrawn_as.has(number) == wall.any(
        card => card.pin.number == number and card.intent?.redraw_of == due[i].card.pin.number
      )
    }
  }
}

spec fn are_redraws_of(numbers: [Int], original: Int, wall: [Card]) -> Bool {
  numbers.all(
    number => wall.any(card => card.pin.number == number and card.intent?.redraw_of == original)
  )
    and every card in wall {
      if card.intent?.redraw_of == original { numbers.has(card.pin.number) }
    }
}

spec fn is_due(outcome: Outcome, report: Results) -> Bool {
  outcome.card.is_mine
    and (outcome.verdict is :misread
      or report.pairs.any(pair => is_in(outcome.card.pin.number, pair)))
}

// Just the flagged pairs that have a sketch of theirs are listed, each with the outlook that's due.
spec fn lists_pairs(sent: [PairReminder], report: Results, wall: [Card]) -> Bool {
  due = report.pairs.filter(
    pair => is_own(pair.first.number, report) or is_own(pair.second.number, report)
  )

  sent.size == due.size
    and every i, line in sent { line.pair == due[i] and has_its_outlook(line, report, wall) }
}

spec fn has_its_outlook(line: PairReminder, report: Results, wall: [Card]) -> Bool {
  (a, b) = (line.pair.first.number, line.pair.second.number)
  is_shared = not is_own(a, report) or not is_own(b, report)
  is_waiting = is_missing(a, report, wall) or is_missing(b, report, wall)
  (line.other_artists_number is not none) == is_shared
    and (if line.other_artists_number is some(number) {
      is_in(number, line.pair) and not is_own(number, report)
    })
    and match line.outlook {
      :will_be_retested => not is_waiting and not is_shared
      :own_half_redrawn => not is_waiting and is_shared
      :waiting_for(numbers) => is_waiting and every number: Int {
        numbers.has(number) == (is_in(number, line.pair) and is_missing(number, report, wall))
      }
    }
}

spec fn is_in(number: Int, pair: ConfusedPair) -> Bool {
  number == pair.first.number or number == pair.second.number
}

spec fn is_own(number: Int, report: Results) -> Bool {
  report.outcomes.any(outcome => outcome.card.pin.number == number and outcome.card.is_mine)
}

spec fn is_missing(number: Int, report: Results, wall: [Card]) -> Bool {
  is_own(number, report) and not wall.any(card => card.intent?.redraw_of == number)
}

spec fn has_a_redraw(db: State, user: User, round_id: Str, original: Int) -> Bool {
  db.sketches_in(round_id)
    .any(sketch => access.mark(db, user.id, round_id, sketch.number)?.redraw_of == original)
}
