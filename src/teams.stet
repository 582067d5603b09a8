// Which team each person is on. That decides which rounds they may answer.
import calls { Edit }
import unicode
import server/backend { Staff, Tx, User }
import ./names
import ./rows { TeamName }
import ./state { State }
import ./team_spelling

// The teams that anyone is on, in alphabetical order.
export query list(_user: User, db: State) -> List<Text> {
  var seen = Set<Text>(), teams = List<Text>()
  for team in db.teams.all().values() {
    if seen.add(names.key(team)) { teams.push(team) }
  }

  teams.sorted_by(team => names.key(team))
}

// A person chooses only once, or they could leave a team just to answer its round.
export mutation choose(edit db: State, edit tx: Tx, team: TeamName) {
  claim succeeds == ((old db).teams.row(tx.user_id) is none)
  claim if succeeds { is_on(db, tx.user_id, team) }

  if db.teams.get(tx.user_id) is some(current) {
    fail calls.forbidden("You're already on {current}. An art director can change that.")
  }

  db.teams.put(tx.user_id, usual_spelling(db, team, tx.user_id))
}

export mutation correct(
  _director: Staff,
  edit db: State,
  person_id: Text,
  change: Edit<TeamName?>,
) -> TeamName? {
  claim if succeeds {
    change.over((old db).teams.row(person_id)) is some(given) and is_on(db, person_id, given)
  }

  if not db.names.has(person_id) { fail calls.not_found("That person is no longer here.") }
  typed = change.over(db.teams.get(person_id)) else fail calls.invalid("Enter their team.")
  team = usual_spelling(db, typed, person_id)
  db.teams.put(person_id, team)
  team
}

// Someone who types "audio " joins those who are already on "Audio", and is shown as they are.
fn usual_spelling(db: State, typed: TeamName, person_id: Str) -> TeamName {
  claim names.key(result) == names.key(trimmed(typed))
  claim if team_spelling.is_unique_by_old_key(db) {
    every id: Text {
      if id != person_id and db.teams.row(id) is some(team) {
        team_spelling.are_equal_or_differ_by_old_key(team, result)
      }
    }
  }

  name = trimmed(typed)
  wanted = names.key(name)
  for (id, team) in db.teams.all().to_list() {
    prove db.teams.row(id) == team
    if id != person_id and names.key(team) == wanted { return team }
  }

  prove every id: Text {
    if id != person_id and db.teams.row(id) is some(team) { names.key(team) != wanted }
  }

  name
}

fn trimmed(typed: TeamName) -> TeamName { TeamName.of(Text(unicode.trim(typed))) else typed }

spec fn is_on(db: State, person_id: Str, typed: TeamName) -> Bool {
  db.teams.row(person_id) is some(team) and names.key(team) == names.key(trimmed(typed))
}
