// What art directors do to a round. Each export takes `Staff`, so it refuses anyone else.
import calls { Edit }
import server/backend { Staff, Tx }
import ./access
import ./role_list
import ./rows { Round, Setup }
import ./state { State }

// Returns the new round's id.
export mutation create(director: Staff, edit db: State, edit tx: Tx, setup: Setup) -> Text {
  id = tx.new_id()
  db.rounds.insert(id, Round { setup: tidy(setup), director_id: director.id, stage_began: tx.now })
  id
}

export mutation update(_director: Staff, edit db: State, id: Text, change: Edit<Setup>) -> Setup {
  round = access.round(db, id)
  setup = tidy(change.over(round.setup))
  db.rounds.put(id, Round { ..round, setup })
  setup
}

fn tidy(setup: Setup) -> Setup {
  roles = role_list.tidy(setup.roles)
    else fail calls.invalid("List at least two different roles.", field: "roles")

  Setup { ..setup, roles }
}
