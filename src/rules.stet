// What each change to the saved rows has to keep to. `State.rules` names these and runs them.
import ./roles { Role }
import ./state { State }

// One transaction, and who it was made for.
pub data Change { before: read State, after: read State, user_id: Text, role: Int }

fn Change.is_by_director(self) -> Bool { @role >= Role.director.rank() }

pub fn Change.names_are_own(self) -> Bool {
  @is_by_director() or @after.names.all_changes(@before.names, (id, _, _) => id == @user_id)
}

pub fn Change.teams_are_chosen_once(self) -> Bool {
  @is_by_director()
    or @after.teams.all_changes(
      @before.teams,
      (id, old_team, _) => id == @user_id and old_team is none,
    )
}

pub fn Change.rounds_are_directed(self) -> Bool {
  @is_by_director() or @after.rounds.all_changes(@before.rounds, (_, _, _) => false)
}
