// What the server saves. Rows are held in memory, and each change is synced to a log on disk before
// the reply is sent.
import server/members
import server/saved_state
import server/store
import ./roles { Role }
import ./rows { Round, TeamName, UserName }
import ./rules

pub type State {
  // By user id. Show these to others, and not email addresses.
  pub names: store.Table<Text, UserName> = store.Table(),
  pub teams: store.Table<Text, TeamName> = store.Table(),  // by user id
  pub rounds: store.Table<Text, Round> = store.Table(),    // by id, so the oldest is first
}

pub State is store.Tables

pub const database = saved_state.Database<State>.new()

// Users sign in with an email address that they've shown is theirs. Their session is in a cookie.
pub const store_options: saved_state.Options = saved_state.Options {
  members: members.Options {
    token_transport: :cookie,
    names: :confirmed_emails,
    top_role: Role.admin.rank(),  // So that an admin who leaves can be removed by another.
  },
}

pub State is saved_state.Stored {
  keeps_members = true
  keeps_jobs = true
  staff_role = Role.director.rank()  // The lowest rank for an export that takes `Staff`.

  // This runs after every change, whichever mutation, job or sign-up made it. If a rule is broken,
  // nothing is saved. Each `proved require` has `stet prove` show that no mutation breaks one.
  fn rules(before: State, after: State, edit tx: saved_state.Tx) {
    // A new table won't compile until it's listed here, so that it isn't left without a rule.
    State { names: _, teams: _, rounds: _ } = after
    change = rules.Change { before, after, user_id: tx.user_id, role: tx.role }

    tx.guard_rule("only an art director can set someone else's name", change.names_are_own())

    teams_stay = tx.keeps_rule(
      "only an art director can change a team that's been chosen",
      change.teams_are_chosen_once(),
    )
    proved require teams_stay

    directed =
      tx.keeps_rule("only an art director can change a round", change.rounds_are_directed())
    proved require directed
  }
}
