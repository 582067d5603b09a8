// An artist's own sketches from every round, so that they can see whether a redraw helped.
part proofs/portfolio

import server/backend { User }
import ./access
import ./comparison { Change, Version }
import ./results { Outcome, Results }
import ./rows { Round, Stage }
import ./sketches { Card }
import ./state { State }

pub data EarlierVersion { round_title: Text, version: Version }

// `outcome` is none until the round is closed. A redraw has its `earlier` versions, oldest first,
// and once it's closed its `change` from the last of them.
pub data Work {
  round_title: Text,
  stage: Stage,
  card: Card,
  outcome: Outcome?,
  earlier: List<EarlierVersion> = [],
  change: Change? = none,
}

// Gives those of the newest round first.
export query mine(user: User, db: State) -> List<Work> { with_history(entries(user, db)) }

// A work, before its history is added. `original` is the round and the number of what it redraws.
data Entry { work: Work, version: Version?, original: (Text, Int)? }

fn entries(user: User, db: State) -> List<Entry> {
  db.rounds.all()
    .reversed()
    .to_list()
    .map(((id, round)) => works_in(user, db, id, round))
    .flat_map(works => works)
}

fn works_in(user: User, db: State, id: Text, round: Round) -> List<Entry> {
  if not access.has_work_on(db.sketches_in(id), user.id) { return [] }
  own_works(round, sketches.wall(user, db, id), results.of(user, db, id)) catch _ {
    panic("neither refuses a round that exists")
  }
}

fn own_works(round: Round, wall: [Card], report: Results?) -> List<Entry> {
  (outcomes, counted) = (report?.outcomes else [], report?.counted else 0)
  wall.filter(card => card.is_mine).map(card => {
    outcome = copy outcomes.first_where(it => it.card.pin == card.pin)
    Entry {
      work: Work { round_title: round.setup.title, stage: round.stage, card, outcome },
      version: outcome.map(it => comparison.version(it, counted)),
      original: original_of(round, card),
    }
  })
}

fn original_of(round: Round, card: Card) -> (Text, Int)? {
  (Text(try round.follows), Int(try card.intent?.redraw_of))
}

// An original is by the same artist, so every earlier version is among their own works.
fn with_history(own: [Entry]) -> List<Work> {
  var places = Map<(Text, Int), Int>()
  for at, entry in own {
    places[(entry.work.card.pin.round_id, entry.work.card.pin.number)] = at
  }

  own.map(entry => {
    var work = copy entry.work, next = copy entry.original
    while next is some(key) {
      original = own[places[key]]
      version = original.version else panic("only a closed round is followed")
      work.earlier.push(EarlierVersion { round_title: original.work.round_title, version })
      next = original.original
    }

    if work.earlier.first() is some(latest) and entry.version is some(now) {
      work.change = comparison.change(latest.version, now)
    }

    work.earlier.reverse()
    work
  })
}
