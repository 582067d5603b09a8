// The sketches on a round's wall, and what their artists mean them to be.
import calls { Edit }
import server/backend { Tx, User }
import server/private_rows { Private }
import ./access
import ./account
import ./account_roles { Role }
import ./character_roles
import ./redraws
import ./rows { Intent, Mark, Number, Remark, RoleName, Round, Sketch }
import ./rules
import ./state { State }

// Which sketch someone is looking at. A number can be used again once its sketch is taken down.
pub data Pin { id: Text, round_id: Text, number: Number }

// The page's copy of two saved rows, which an artist edits together.
pub data IntentAndMark { role: RoleName, clues: Remark = "", redraw_of: Number? = none }

// Gives none while it's a secret from this user.
fn shown(db: State, user_id: Str, round_id: Str, number: Int) -> IntentAndMark? {
  claim match access.intent(db, user_id, round_id, number) {
    some(saved) => result is some(seen)
      and seen.role == saved.role
      and seen.clues == saved.clues
      and seen.redraw_of == access.mark(db, user_id, round_id, number)?.redraw_of
    none => result is none
  }

  saved = try access.intent(db, user_id, round_id, number)
  redraw_of = access.mark(db, user_id, round_id, number)?.redraw_of
  IntentAndMark { role: saved.role, clues: saved.clues, redraw_of }
}

fn save(edit db: State, artist_id: Str, round: Round, pin: Pin, intent: IntentAndMark) {
  proved require db.rounds.row(pin.round_id) == round
  proved require db.sketches.row((pin.round_id, pin.number))?.artist_id == artist_id
  proved require redraws.may_mark(db, artist_id, round, intent.role, intent.redraw_of)
  claim rules.matches_its_original(db, (Text(pin.round_id), Int(pin.number)))

  key = (Text(pin.round_id), Int(pin.number))
  db.intents.put(key, Private(artist_id, Intent { role: intent.role, clues: intent.clues }))
  if round.follows is not none {
    db.marks.put(key, Private(artist_id, Mark { redraw_of: intent.redraw_of }))
    prove access.mark(db, artist_id, pin.round_id, pin.number)?.redraw_of == intent.redraw_of
    prove access.intent(db, artist_id, pin.round_id, pin.number)?.role == intent.role
    prove redraws.may_mark(db, artist_id, round, intent.role, intent.redraw_of)
  }
}

// A sketch, with only as much as the user may know of it.
pub data Card {
  pin: Pin,
  picture_id: Text?,
  artist: Text?,
  intent: IntentAndMark?,
  is_mine: Bool,
  may_take_down: Bool,
}

// Gives the sketches in the order of their numbers.
export query wall(user: User, db: State, round_id: Text) -> List<Card> {
  // There's a card for each sketch, with the intent that the user may see.
  spec hung = db.sketches_in(round_id)
  claim succeeds == (db.rounds.row(round_id) is not none)
  claim if succeeds {
    result.size == hung.size and every i, card in result {
      card.pin.number == hung[i].number
        and card.intent == shown(db, user.id, round_id, hung[i].number)
        and card.is_mine == (hung[i].artist_id == user.id)
    }
  }

  // A card names its artist exactly when the round is closed, or for them or an art director.
  claim if succeeds {
    every i, card in result {
      card.artist
        == if db.rounds.row(round_id)?.stage == :closed
            or hung[i].artist_id == user.id
            or user.role >= Role.director.rank() {
              some(account.name_of(db, hung[i].artist_id))
            } else {
              none
            }
    }
  }

  stage = access.round(db, round_id).stage
  db.sketches_in(round_id).map(sketch => Card {
    pin: pin_of(round_id, sketch),
    picture_id: sketch.picture?.id,
    artist: if access.may_know_artist(user, stage, sketch) {
      account.name_of(db, sketch.artist_id)
    } else {
      none
    },
    intent: shown(db, user.id, round_id, sketch.number),
    is_mine: sketch.artist_id == user.id,
    may_take_down: stage is :pinning and access.may_take_down(user.id, user.role, sketch),
  })
}

pub fn pin_of(round_id: Str, sketch: Sketch) -> Pin {
  Pin { id: sketch.id, round_id, number: sketch.number }
}

export mutation pin(
  edit db: State,
  edit tx: Tx,
  round_id: Text,
  number: Number,
  intent: IntentAndMark,
) -> Pin {
  // Anyone with a team can pin under a free number, and the role and any mark are saved as they
  // gave them.
  claim succeeds
    == ((old db).rounds.row(round_id) is some(its_round)
      and its_round.stage is :pinning
      and its_round.setup.roles.has(intent.role)
      and redraws.may_mark(old db, tx.user_id, its_round, intent.role, intent.redraw_of)
      and (old db).teams.row(tx.user_id) is not none
      and (old db).sketches.row((round_id, number)) is none)
  claim if succeeds {
    is_saved(db, tx.user_id, (Text(round_id), Int(number)), intent)
  }

  round = access.round_to_pin(db, round_id)
  if not db.teams.has(tx.user_id) { fail calls.forbidden(access.no_team) }
  character_roles.check_offered(round.setup.roles, intent.role)
  redraws.check_mark(db, tx.user_id, round, intent.role, intent.redraw_of)
  if db.sketches.has((round_id, number)) {
    fail calls.invalid("Another sketch already has number {number}.", field: "number")
  }

  sketch = Sketch { id: tx.new_id(), number, artist_id: tx.user_id }
  db.sketches.put((round_id, number), sketch)
  save(edit db, tx.user_id, round, pin_of(round_id, sketch), intent)
  pin_of(round_id, sketch)
}

export mutation change_intent(
  edit db: State,
  edit tx: Tx,
  pin: Pin,
  change: Edit<IntentAndMark>,
) -> IntentAndMark {
  claim if succeeds {
    is_saved(db, tx.user_id, (Text(pin.round_id), Int(pin.number)), result)
  }

  // What's saved is what was typed, be it the role, the clues or the mark.
  claim if succeeds {
    shown(old db, old tx.user_id, pin.round_id, pin.number) is some(was)
      and result == change.over(was)
  }

  round = access.round_to_pin(db, pin.round_id)
  access.check_is_artist(tx.user_id, pinned(db, pin))
  saved =
    shown(db, tx.user_id, pin.round_id, pin.number) else panic("an artist may see their own intent")

  intent = change.over(saved)
  character_roles.check_offered(round.setup.roles, intent.role)
  redraws.check_mark(db, tx.user_id, round, intent.role, intent.redraw_of)
  save(edit db, tx.user_id, round, pin, intent)
  intent
}

spec fn is_saved(db: State, artist_id: Str, key: (Text, Int), intent: IntentAndMark) -> Bool {
  db.intents.row(key) == Private(artist_id, Intent { role: intent.role, clues: intent.clues })
    and if db.rounds.row(key.0)?.follows is none {
      intent.redraw_of is none
    } else {
      db.marks.row(key) == Private(artist_id, Mark { redraw_of: intent.redraw_of })
    }
}

export mutation take_down(edit db: State, edit tx: Tx, pin: Pin) {
  _ = access.round_to_pin(db, pin.round_id)
  if not access.may_take_down(tx.user_id, tx.role, pinned(db, pin)) {
    fail calls.forbidden("Only its artist or an art director can take a sketch down.")
  }

  db.sketches.remove((pin.round_id, pin.number))
  db.intents.remove((pin.round_id, pin.number))
  db.marks.remove((pin.round_id, pin.number))
}

// Refuses a screen that's out of date, even if another sketch has taken the number since.
pub fn pinned(db: State, pin: Pin) -> Sketch {
  if db.sketches.get((pin.round_id, pin.number)) is some(sketch) and sketch.id == pin.id {
    return sketch
  }

  fail calls.not_found("That sketch has been taken down.")
}
