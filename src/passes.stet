// What a closed round shows about the one that it follows.
import server/backend { User }
import ./access
import ./comparison { EarlierPair, Redraw }
import ./results
import ./state { State }
import ./turnout

// `returning` is how many of the people `counted` had made any guess in the earlier round.
pub data Comparison {
  earlier_id: Text,
  earlier_title: Text,
  counted: Int,
  returning: Int,
  redraws: List<Redraw>,
  pairs: List<EarlierPair>,
}

// Gives none unless the round is closed and follows another.
export query compare(user: User, db: State, round_id: Text) -> Comparison? {
  round = access.round(db, round_id)
  earlier_id = try round.follows
  after = try results.of(user, db, round_id)
  before = try results.of(user, db, earlier_id)
  Comparison {
    earlier_id,
    earlier_title: access.round(db, earlier_id).setup.title,
    counted: after.counted,
    returning: turnout.returning(db, round_id, earlier_id),
    redraws: comparison.redraws(before, after),
    pairs: comparison.pairs(before, after, round.setup.thresholds.times),
  }
}
