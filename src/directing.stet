// What art directors do to a round. Each export takes `Staff`, so it refuses anyone else.
import calls { Edit, Seen }
import server/backend { Staff, Tx }
import server/members { Members }
import ./access
import ./character_roles
import ./names
import ./rows { RoleList, Round, Setup, Stage }
import ./sketches { Pin }
import ./state { database, State }
import ./turnout

// Returns the new round's id. `follows` is that of the round that it's the next pass of.
export mutation create(
  director: Staff,
  edit db: State,
  edit tx: Tx,
  follows: Text?,
  setup: Setup,
) -> Text {
  claim if succeeds { is_set_up(db, result, setup, none) }
  claim if succeeds {
    db.rounds.row(result) is some(round) and round.follows == follows
  }

  if follows is some(earlier_id) and access.round(db, earlier_id).stage is not :closed {
    fail calls.invalid("A round has to be closed before its next pass is set up.")
  }

  id = tx.new_id()
  db.rounds.insert(id, Round {
    setup: tidy(setup),
    director_id: director.id,
    stage_began: tx.now,
    follows,
  })

  id
}

export mutation update(_director: Staff, edit db: State, id: Text, change: Edit<Setup>) -> Setup {
  claim if succeeds {
    (old db).rounds.row(id) is some(was)
      and is_set_up(db, id, change.over(was.setup), was.setup.roles)
  }

  // No role comes to be listed twice, edited or not. `State.invariants` says that none was before.
  claim if succeeds
      and (old db).rounds.row(id) is some(was)
      and was.setup.roles.all_distinct(role => role) {
    db.rounds.row(id) is some(now) and now.setup.roles.all_distinct(role => role)
  }

  // An edit that leaves the roles alone is accepted, even if two of them look alike.
  claim if (old db).rounds.row(id) is some(was) and change.over(was.setup) returns typed {
    succeeds or typed.roles != was.setup.roles
  }

  round = access.round(db, id)
  given = change.over(round.setup)

  // A list that wasn't edited stays as it was saved, or its round's numbers might be stuck with it.
  setup = if given.roles == round.setup.roles { given } else { tidy(given) }
  if setup.roles != round.setup.roles { check_new_roles(db, id, round, setup.roles) }
  db.rounds.put(id, Round { ..round, setup })
  setup
}

// The findings go by the numbers that the art director chose, and a new list has no role twice.
spec fn is_set_up(db: State, id: Str, given: Setup, earlier_roles: RoleList?) -> Bool {
  db.rounds.row(id) is some(round)
    and round.setup.thresholds == given.thresholds
    and (round.setup.roles == earlier_roles
      or round.setup.roles.all_distinct(role => names.key(role)))
}

// This doesn't look at which roles are in use, since a refusal would then give them away.
fn check_new_roles(db: State, id: Str, round: Round, roles: RoleList) {
  if round.stage is not :pinning {
    fail calls.invalid("The roles can't change once guessing has begun.", field: "roles")
  }

  if db.sketches.count_under(id) > 0 and not round.setup.roles.all(role => roles.has(role)) {
    fail calls.invalid(
      "Sketches have been pinned, so roles can be added but not removed.",
      field: "roles",
    )
  }
}

fn tidy(setup: Setup) -> Setup {
  roles = character_roles.tidy(setup.roles)
    else fail calls.invalid("List at least two different roles.", field: "roles")

  Setup { ..setup, roles }
}

// Opening fixes the wall, so it has to be the one that the art director is looking at.
export mutation open(
  _director: Staff,
  edit db: State,
  edit tx: Tx,
  id: Text,
  wall: Seen<List<Pin>>,
) {
  claim if succeeds {
    db.rounds.row(id)?.stage == :guessing and db.sketches_in(id).size >= 2
  }

  round = access.round(db, id)
  if round.stage is not :pinning { fail calls.invalid("This round has already been opened.") }
  pins = db.sketches_in(id).map(sketch => sketches.pin_of(id, sketch))
  wall.check_unchanged(pins)
  if pins.size < 2 { fail calls.invalid("A round needs at least two sketches.") }
  db.rounds.put(id, Round { ..round, stage: :guessing, stage_began: tx.now })
}

// Those who would be set aside aren't among the `finished` or the `partway`.
pub data Progress { finished: Int, partway: Int, set_aside: Int }

// A query that takes `db` can't read the accounts.
export query progress(_director: Staff, id: Text) -> Progress {
  progress_in(database.state(), database.members(), id)
}

pub fn progress_in(db: State, accounts: Members, id: Str) -> Progress {
  so_far = if db.rounds.get(id)?.stage == :closed {
    turnout.of(db, id)
  } else {
    turnout.with_set_aside(db, id, turnout.to_set_aside(db, accounts, id))
  }

  Progress {
    finished: so_far.finished.size,
    partway: so_far.partway.size,
    set_aside: so_far.set_aside.size,
  }
}

export mutation close(_director: Staff, edit db: State, edit tx: Tx, id: Text) {
  // The roles would stay hidden even if no round could close, so this claims that any open one can.
  claim succeeds == ((old db).rounds.row(id)?.stage is some(:guessing | :closed))
  claim if succeeds { db.rounds.row(id)?.stage == :closed }

  // Everyone who finished is counted, unless they're on an artist's team or disabled.
  claim if (old db).rounds.row(id)?.stage == :guessing {
    every person: Text {
      turnout.of(db, id).finished.has(person)
        == (turnout.has_begun(db, id, person)
          and turnout.has_finished(db, id, person)
          and not access.is_on_an_artists_team(db, person, id)
          and tx.members.get(person)?.disabled != true)
    }
  }

  round = access.round(db, id)
  match round.stage {
    :pinning => fail calls.invalid("This round hasn't been opened for guessing yet.")
    :guessing => {
      set_aside = turnout.to_set_aside(db, tx.members, id)
      db.rounds.put(id, Round { ..round, stage: :closed, stage_began: tx.now, set_aside })
    }
    :closed => {}  // Another art director got there first.
  }
}

// What the decision to delete a round rests on.
pub data Stakes { stage: Stage, is_followed: Bool = false }

export mutation delete(_director: Staff, edit db: State, id: Text, stakes: Seen<Stakes>) {
  // The rounds that followed it then follow none, and every other round is left as it was.
  claim if succeeds and (old db).rounds.row(id) is not none {
    every other: Text {
      if other != id and (old db).rounds.row(other) is some(was) {
        db.rounds.row(other) == if was.follows == id { Round { ..was, follows: none } } else { was }
      }
    }
  }

  // No other round loses a sketch, an intent or a guess, nor a mark unless it followed this one.
  claim every key: (Text, Int) {
    if key.0 != id {
      db.sketches.row(key) == (old db).sketches.row(key)
        and db.intents.row(key) == (old db).intents.row(key)
        and ((old db).rounds.row(key.0)?.follows == id
          or db.marks.row(key) == (old db).marks.row(key))
    }
  }

  claim every key: (Text, Text, Int) {
    key.0 == id or db.guesses.row(key) == (old db).guesses.row(key)
  }

  round = db.rounds.get(id) else return
  stakes.check_unchanged(Stakes { stage: round.stage, is_followed: db.is_followed(id) })
  release_followers(edit db, id)
  db.rounds.remove(id)
  _ = db.sketches.remove_range(:under(id))
  _ = db.intents.remove_range(:under(id))
  _ = db.marks.remove_range(:under(id))
  _ = db.guesses.remove_range(:under(id))
  prove every other: Text { db.rounds.row(other)?.follows != id }
}

// The rounds that follow this one then follow none, and their redraws are ordinary sketches.
fn release_followers(edit db: State, id: Str) {
  claim identical(db, State { ..old db, rounds: db.rounds, marks: db.marks })
  claim not db.is_followed(id)
  claim every other: Text {
    is_released(old db, db, other, (old db).rounds.row(other)?.follows == id)
  }

  later_ids = db.rounds.all_with_key(it => it.follows, id).keys()
  prove every other: Text {
    later_ids.has(other) == (db.rounds.row(other)?.follows == id)
  }

  for done, later_id in later_ids {
    invariant every other: Text { is_released(old db, db, other, later_ids[..done].has(other)) }

    _ = db.rounds.update(later_id, later => { later.follows = none })
    _ = db.marks.remove_range(:under(later_id))
  }
}

spec fn is_released(before: State, after: State, id: Str, is_due: Bool) -> Bool {
  after.rounds.row(id)
      == before.rounds.row(id).map(was => if is_due { Round { ..was, follows: none } } else { was })
    and (not is_due or after.marks.count_in(:under(id)) == 0)
    and every number: Int {
      after.marks.row((id, number)) == if is_due { none } else { before.marks.row((id, number)) }
    }
}
