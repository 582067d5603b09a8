// The rounds, as every member sees them.
import server/backend { User }
import ./access { Standing }
import ./account
import ./rows { Round, Setup, Stage }
import ./state { State }

pub data Glimpse { number: Int, picture_id: Text? }

const cover_size = 4

// A round, and the user's part in it.
pub data Summary {
  key id: Text,
  setup: Setup,
  director: Text,
  stage: Stage,
  stage_began: Moment,
  sketch_count: Int,
  cover: List<Glimpse>,
  standing: Standing,
  answered: Int,
  is_followed: Bool,
}

// Gives the newest first.
export query list(user: User, db: State) -> List<Summary> {
  db.rounds.all().reversed().to_list().map(((id, round)) => summarize(db, user, id, round))
}

export query one(user: User, db: State, id: Text) -> Summary {
  summarize(db, user, id, access.round(db, id))
}

fn summarize(db: State, user: User, id: Str, round: Round) -> Summary {
  Summary {
    id,
    setup: round.setup,
    director: account.name_of(db, round.director_id),
    stage: round.stage,
    stage_began: round.stage_began,
    sketch_count: db.sketches.count_under(id),
    cover: db.sketches.all()
      .under(id)
      .limit(cover_size)
      .values()
      .map(sketch => Glimpse { number: sketch.number, picture_id: sketch.picture?.id }),
    standing: access.standing(db, user.id, id),
    answered: db.guesses.count_under((id, user.id)),
    is_followed: db.is_followed(id),
  }
}
