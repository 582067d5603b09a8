// The rule holds before anything is saved, and src/state.stet proves that each change keeps it.
part of team_spelling

pub proof fn starts_unique_by_old_key() { claim is_unique_by_old_key(State {}) }
