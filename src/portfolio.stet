// An artist's own sketches from every round, so that they can see whether a redraw helped.
import server/backend { User }
import ./access
import ./results { Outcome }
import ./rows { Stage }
import ./sketches { Card }
import ./state { State }

// `outcome` is none until the round is closed.
pub data Work { round_title: Text, stage: Stage, card: Card, outcome: Outcome? }

// Gives those of the newest round first.
export query mine(user: User, db: State) -> List<Work> {
  var works = List<Work>()
  for (id, round) in db.rounds.all().reversed().to_list() {
    if access.standing(db, user.id, id) is not :artist { continue }
    outcomes = results.of(user, db, id)?.outcomes else []
    for card in sketches.wall(user, db, id).filter(card => card.is_mine) {
      outcome = copy outcomes.first_where(it => it.card.pin == card.pin)
      works.push(Work { round_title: round.setup.title, stage: round.stage, card, outcome })
    }
  }

  works
}
