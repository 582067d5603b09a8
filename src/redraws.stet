// Which sketch of the earlier round a sketch may be marked as a redraw of.
import calls
import server/backend { User }
import ./access
import ./names
import ./rows { Number, RoleName, Round }
import ./sketches { Card, IntentAndMark }
import ./state { State }

// `listed_as` is its role as the later round spells it, or none if that doesn't list it.
pub data Original { card: Card, intent: IntentAndMark, listed_as: RoleName? }

// Gives the user's own sketches from the round that this one follows.
export query originals(user: User, db: State, round_id: Text) -> List<Original> {
  round = access.round(db, round_id)
  earlier_id = round.follows else return []
  sketches.wall(user, db, earlier_id).filter(card => card.is_mine).map(card => {
    intent = card.intent else panic("an artist may see their own intent")
    Original { card, intent, listed_as: as_listed(round, intent.role) }
  })
}

// Refuses unless the artist may mark a sketch that's meant as `role` as a redraw of `original`.
pub fn check_mark(db: State, artist_id: Str, round: Round, role: RoleName, original: Number?) {
  proved require round.setup.roles.has(role)
  claim succeeds == may_mark(db, artist_id, round, role, original)

  number = original else return
  earlier_id = round.follows else fail bad_mark("This round doesn't follow another.")
  if db.sketches.get((earlier_id, number))?.artist_id != artist_id {
    fail bad_mark("Number {number} in the last pass isn't one of your sketches.")
  }

  was = access.intent(db, artist_id, earlier_id, number)
    else panic("an artist may see their own intent")
  listed = as_listed(round, was.role)
    else fail bad_mark("Number {number} was meant as “{was.role}”, which this round doesn't list.")

  if names.key(role) != names.key(was.role) {
    fail calls.invalid(
      "A redraw of number {number} has to be meant as “{listed}”, as that was.",
      field: "role",
    )
  }
}

fn bad_mark(message: Str) -> calls.CallError { calls.invalid(message, field: "redraw_of") }

// Gives an earlier round's role as this round spells it. An old round may list it in two spellings.
pub fn as_listed(round: Round, role: RoleName) -> RoleName? {
  if round.setup.roles.has(role) { return role }
  copy round.setup.roles.first_where(listed => names.key(listed) == names.key(role))
}

// The proof of the store's rule needs to know that both keys can be worked out.
pub spec fn may_mark(
  db: State,
  artist_id: Str,
  round: Round,
  role: RoleName,
  original: Number?,
) -> Bool {
  if original is some(number) {
    round.follows is some(earlier_id)
      and db.sketches.row((earlier_id, number))?.artist_id == artist_id
      and access.intent(db, artist_id, earlier_id, number) is some(was)
      and names.key(was.role) returns _
      and names.key(role) returns _
      and names.key(was.role) == names.key(role)
  }
}
