// Who may see and do what. Queries and mutations get their rows from these functions, and don't
// test the user themselves. An export that's only for art directors takes `Staff`.
import calls
import server/backend { User }
import ./roles { Role }
import ./rows { Round }
import ./state { State }

pub fn is_director(user: User) -> Bool { user.role >= Role.director.rank() }
pub fn is_admin(user: User) -> Bool { user.role >= Role.admin.rank() }

// Every member may see every round.
pub fn round(db: State, id: Str) -> Round {
  db.rounds.get(id) else fail calls.not_found("That round doesn't exist, or has been deleted.")
}
