// What art directors do to a round. Each export takes `Staff`, so it refuses anyone else.
import calls { Edit }
import server/backend { Staff, Tx }
import ./access
import ./role_list
import ./rows { RoleList, Round, Setup }
import ./state { State }

// Returns the new round's id.
export mutation create(director: Staff, edit db: State, edit tx: Tx, setup: Setup) -> Text {
  id = tx.new_id()
  db.rounds.insert(id, Round { setup: tidy(setup), director_id: director.id, stage_began: tx.now })
  id
}

export mutation update(_director: Staff, edit db: State, id: Text, change: Edit<Setup>) -> Setup {
  round = access.round(db, id)
  setup = tidy(change.over(round.setup))
  if setup.roles != round.setup.roles { check_new_roles(db, id, round, setup.roles) }
  db.rounds.put(id, Round { ..round, setup })
  setup
}

// This doesn't look at which roles are in use, since a refusal would then give them away.
fn check_new_roles(db: State, id: Str, round: Round, roles: RoleList) {
  if round.stage is not :pinning {
    fail calls.invalid("The roles can't change once guessing has begun.", field: "roles")
  }

  if db.sketches.count_under(id) > 0 and not round.setup.roles.all(role => roles.has(role)) {
    fail calls.invalid(
      "Sketches have been pinned, so roles can be added but not removed.",
      field: "roles",
    )
  }
}

fn tidy(setup: Setup) -> Setup {
  roles = role_list.tidy(setup.roles)
    else fail calls.invalid("List at least two different roles.", field: "roles")

  Setup { ..setup, roles }
}
