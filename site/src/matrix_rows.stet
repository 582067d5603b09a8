// The rows and columns of the table of intended roles against guesses.
import fields
import ../../src/results { Outcome, Results }
import ./percentages { percent }

// One sketch, or all those that are meant as one role. `counts` has a number for each column, and
// `confused_with` the roles of the sketches that these are paired with.
pub data MatrixRow {
  role: Text,
  numbers: List<Int>,
  counts: List<Int>,
  percent_right: Int,
  confused_with: List<Text>,
}

pub MatrixRow is fields.Fields

// Decoys go last, so that the right answers run down the diagonal.
pub fn column_roles(results: Results) -> List<Text> {
  roles = results.outcomes.first()?.counts.keys() else []
  roles.sorted_by(role => is_decoy(results, role))
}

pub fn is_decoy(results: Results, role: Str) -> Bool { meant_as(results, role).is_empty() }

pub fn rows(results: Results, is_by_role: Bool) -> List<MatrixRow> {
  var found = List<MatrixRow>()
  for role in column_roles(results) {
    outcomes = meant_as(results, role)
    if not is_by_role {
      for outcome in outcomes { found.push(row_for(results, role, [outcome])) }
    } else if not outcomes.is_empty() {
      found.push(row_for(results, role, outcomes))
    }
  }

  found
}

fn meant_as(results: Results, role: Str) -> List<Outcome> {
  results.outcomes.filter(outcome => outcome.intent.role == role)
}

fn row_for(results: Results, role: Str, outcomes: [Outcome]) -> MatrixRow {
  numbers = outcomes.map(outcome => Int(outcome.card.pin.number))
  MatrixRow {
    role,
    counts: column_roles(results).map(guess => outcomes.sum(outcome => outcome.counts[guess])),
    percent_right: percent(
      outcomes.sum(outcome => outcome.counts[role]),
      results.counted * outcomes.size,
    ),
    confused_with: results.pairs
      .flat_map(pair => [pair.first, pair.second])
      .filter(mix_up => numbers.has(mix_up.number))
      .map(mix_up => mix_up.taken_for),
    numbers,
  }
}

// How often a role was given to a sketch that was meant as something else.
pub fn wrong_guesses(results: Results, role: Str) -> Int {
  results.outcomes
    .filter(outcome => outcome.intent.role != role)
    .sum(outcome => outcome.counts[role])
}
