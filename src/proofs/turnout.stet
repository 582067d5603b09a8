// What the turnout depends on.
part of turnout

import ./two_states

// What a guess says makes no difference to the turnout of any round, and nor does anyone's team.
pub proof fn goes_by_keys(a: State, b: State, round_id: Str) {
  require two_states.have_same_keys(a, b)
  claim identical(of(a, round_id), of(b, round_id))

  with_set_aside_goes_by_keys(a, b, round_id, a.rounds.row(round_id)?.set_aside else [])
}

pub proof fn with_set_aside_goes_by_keys(a: State, b: State, round_id: Str, set_aside: [Text]) {
  require two_states.have_same_keys(a, b)
  claim identical(with_set_aside(a, round_id, set_aside), with_set_aside(b, round_id, set_aside))

  prove every id: Text { has_begun(a, round_id, id) == has_begun(b, round_id, id) }
  prove every id: Text {
    has_finished(a, round_id, id) == has_finished(b, round_id, id)
  }

  (from_a, from_b) =
    (with_set_aside(a, round_id, set_aside), with_set_aside(b, round_id, set_aside))
  same_members_sorted(from_a.finished, from_b.finished, (x, y) => x < y)
  same_members_sorted(from_a.partway, from_b.partway, (x, y) => x < y)
}

// Nor does what a guess says decide who would be set aside.
pub proof fn setting_aside_goes_by_keys(a: State, b: State, accounts: Members, round_id: Str) {
  require two_states.have_same_keys(a, b), identical(a.teams, b.teams)
  claim identical(to_set_aside(a, accounts, round_id), to_set_aside(b, accounts, round_id))

  prove every id: Text { has_begun(a, round_id, id) == has_begun(b, round_id, id) }

  (from_a, from_b) = (to_set_aside(a, accounts, round_id), to_set_aside(b, accounts, round_id))
  prove every id: Text { from_a.has(id) == from_b.has(id) }
  same_members_sorted(from_a, from_b, (x, y) => x < y)
}

// Nor does it decide who has guessed before.
pub proof fn returning_goes_by_keys(a: State, b: State, round_id: Str, earlier_id: Str) {
  require two_states.have_same_keys(a, b)
  claim returning(a, round_id, earlier_id) == returning(b, round_id, earlier_id)

  goes_by_keys(a, b, round_id)
  prove every id: Text { has_begun(a, earlier_id, id) == has_begun(b, earlier_id, id) }
}
