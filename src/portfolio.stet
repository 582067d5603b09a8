// An artist's own sketches from every round, so that they can see whether a redraw helped.
part proofs/portfolio

import server/backend { User }
import ./access
import ./results { Outcome, Results }
import ./rows { Round, Stage }
import ./sketches { Card }
import ./state { State }

// `outcome` is none until the round is closed.
pub data Work { round_title: Text, stage: Stage, card: Card, outcome: Outcome? }

// Gives those of the newest round first.
export query mine(user: User, db: State) -> List<Work> {
  db.rounds.all()
    .reversed()
    .to_list()
    .map(((id, round)) => works_in(user, db, id, round))
    .flat_map(works => works)
}

fn works_in(user: User, db: State, id: Text, round: Round) -> List<Work> {
  if access.standing(db, user.id, id) is not :artist { return [] }
  own_works(round, sketches.wall(user, db, id), results.of(user, db, id)) catch _ {
    panic("neither refuses a round that exists")
  }
}

fn own_works(round: Round, wall: [Card], report: Results?) -> List<Work> {
  outcomes = report?.outcomes else []
  wall.filter(card => card.is_mine).map(card => Work {
    round_title: round.setup.title,
    stage: round.stage,
    card,
    outcome: copy outcomes.first_where(it => it.card.pin == card.pin),
  })
}
