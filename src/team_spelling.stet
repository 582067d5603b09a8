// The store's rule for how teams are spelled, which says less than teams.stet does.
//
// Who is a teammate goes by `names.key`, and so does the spelling that teams.stet saves. This rule
// goes by `names.old_key`, since a release won't start on rows that break it. So it refuses "Art"
// beside "ART", but allows "Bo's team" beside "Bo’s team", which an earlier release may have saved.
part proofs/team_spelling

import ./names
import ./rows { TeamName }
import ./state { State }

pub spec fn is_unique_by_old_key(db: State) -> Bool {
  every one: Text {
    every other: Text {
      if db.teams.row(one) is some(a) and db.teams.row(other) is some(b) {
        are_equal_or_differ_by_old_key(a, b)
      }
    }
  }
}

pub spec fn are_equal_or_differ_by_old_key(a: TeamName, b: TeamName) -> Bool {
  if names.old_key(a) returns a_key and names.old_key(b) returns b_key { a == b or a_key != b_key }
}

// This reads every team, so it's skipped unless one was saved.
pub fn stays_unique_by_old_key(before: State, after: State) -> Bool {
  claim if result and before.teams.size() == 0 { is_unique_by_old_key(after) }

  is_unchanged = after.teams.all_changes(before.teams, (_, _, team) => team is none)
  (is_unchanged and before.teams.size() > 0) or has_one_per_old_key(after)
}

fn has_one_per_old_key(db: State) -> Bool {
  claim if result { is_unique_by_old_key(db) }

  teams = db.teams.all().values()
  spellings = Map.of(teams, team => (names.old_key(team), team))
  teams.all(team => spellings.get(names.old_key(team)) == team)
}
