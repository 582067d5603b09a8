// What a closed round shows about the one that it follows.
part proofs/passes

import server/backend { User }
import ./access
import ./comparison { EarlierPair, Redraw }
import ./results
import ./state { State }
import ./turnout

// `returning` is how many of the people `counted` had made any guess in the earlier round.
pub data Comparison {
  earlier_id: Text,
  earlier_title: Text,
  counted: Int,
  returning: Int,
  redraws: List<Redraw>,
  pairs: List<EarlierPair>,
}

// Gives none unless the round is closed and follows another.
export query compare(user: User, db: State, round_id: Text) -> Comparison? {
  claim if db.rounds.row(round_id) is some(its_round) {
    if its_round.stage is :closed and its_round.follows is some(id) {
      if db.rounds.row(id)?.stage == :closed { succeeds and result is not none }
    } else {
      succeeds and result is none
    }
  }

  // It's made from the results that each round's own page gets, under today's chosen numbers.
  claim if succeeds and result is some(sent) {
    db.rounds.row(round_id) is some(its_round)
      and its_round.follows == sent.earlier_id
      and results.of(user, db, sent.earlier_id) is some(was)
      and results.of(user, db, round_id) is some(now)
      and sent.counted == now.counted
      and sent.returning == turnout.returning(db, round_id, sent.earlier_id)
      and sent.redraws == comparison.redraws(was, now)
      and sent.pairs == comparison.pairs(was, now, its_round.setup.thresholds.times)
  }

  round = access.round(db, round_id)
  earlier_id = try round.follows
  after = try results.of(user, db, round_id)
  before = try results.of(user, db, earlier_id)
  Comparison {
    earlier_id,
    earlier_title: access.round(db, earlier_id).setup.title,
    counted: after.counted,
    returning: turnout.returning(db, round_id, earlier_id),
    redraws: comparison.redraws(before, after),
    pairs: comparison.pairs(before, after, round.setup.thresholds.times),
  }
}
