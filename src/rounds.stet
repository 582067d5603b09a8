// The rounds, as every member sees them.
import server/backend { User }
import ./access
import ./account
import ./rows { Round, Setup, Stage }
import ./state { State }

pub data Summary { key id: Text, setup: Setup, director: Text, stage: Stage, stage_began: Moment }

// Gives the newest first.
export query list(_user: User, db: State) -> List<Summary> {
  db.rounds.all().reversed().to_list().map(((id, round)) => summarize(db, id, round))
}

export query one(_user: User, db: State, id: Text) -> Summary {
  summarize(db, id, access.round(db, id))
}

fn summarize(db: State, id: Str, round: Round) -> Summary {
  Summary {
    id,
    setup: round.setup,
    director: account.name_of(db, round.director_id),
    stage: round.stage,
    stage_began: round.stage_began,
  }
}
