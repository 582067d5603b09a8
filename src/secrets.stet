// Proofs that what the page reads gives no secret away. Nothing calls these. Each reads everything,
// changes a secret, reads everything again, and compares the two. The round that's asked about may
// be any, and not just the one whose secret changed. The lemmas are in proofs/.
import server/backend { User }
import server/members { Members }
import server/private_rows { Private }
import ./access
import ./directing
import ./guessing
import ./passes
import ./portfolio
import ./proofs/two_states
import ./redraws
import ./reminders
import ./results { Trade }
import ./rounds
import ./rows { Guess, Intent, Mark }
import ./sketches
import ./state { State }
import ./turnout

// Someone who reads about one round. `accounts` is for the art directors' figures.
pub data Asking { user: User, accounts: Members, round_id: Text }

pub fn hides_intents(
  edit db: State,
  asking: Asking,
  round_id: Text,
  number: Int,
  other: Intent,
) -> ProofOnly<Bool> fails nothing {
  claim result

  stored = db.intents.get((round_id, number)) else return proof_only(true)
  if stored.owner == asking.user.id or is_closed(db, round_id) { return proof_only(true) }
  before = copy db
  db.intents.put((round_id, number), Private(stored.owner, other))
  look_alike(before, db, asking)
}

// `other` may name another original, or none.
pub fn hides_marks(
  edit db: State,
  asking: Asking,
  round_id: Text,
  number: Int,
  other: Mark,
) -> ProofOnly<Bool> fails nothing {
  claim result

  stored = db.marks.get((round_id, number)) else return proof_only(true)
  if stored.owner == asking.user.id or is_closed(db, round_id) { return proof_only(true) }
  before = copy db
  db.marks.put((round_id, number), Private(stored.owner, other))
  look_alike(before, db, asking)
}

pub fn hides_guesses(
  edit db: State,
  asking: Asking,
  key: (Text, Text, Int),
  other: Guess,
) -> ProofOnly<Bool> fails nothing {
  claim result

  stored = db.guesses.get(key) else return proof_only(true)
  if stored.owner == asking.user.id or is_closed(db, key.0) { return proof_only(true) }
  before = copy db
  db.guesses.put(key, Private(stored.owner, other))
  look_alike(before, db, asking)
}

// Two people who finished trade their guesses for one sketch, reasons and all. Nobody's results
// change, so they can't show who gave which reason, or that two reasons came from one person.
pub fn hides_who_guessed_what(
  edit db: State,
  user: User,
  trade: Trade,
  asked_id: Text,
) -> ProofOnly<Bool> fails nothing {
  claim result

  Trade { round_id, number, one_id, other_id } = trade
  finished = turnout.of(db, round_id).finished
  if not finished.has(one_id) or not finished.has(other_id) { return proof_only(true) }
  if not is_closed(db, round_id) { return proof_only(true) }
  ones = access.guess(db, user.id, (round_id, one_id, number)) else return proof_only(true)
  others = access.guess(db, user.id, (round_id, other_id, number)) else return proof_only(true)
  before = copy db
  db.guesses.put((round_id, one_id, number), Private(one_id, others))
  db.guesses.put((round_id, other_id, number), Private(other_id, ones))

  prove trade.leads(before, db, user)
  prove two_states.agree_but_for_guesses(before, db, user)
  prove every id: Text { two_states.give_same_results_in(before, db, user, id) } by {
    results.ignore_a_trade(before, db, user, trade, id)
  }

  findings_look_alike(before, db, user, asked_id)
}

// Nobody's results depend on a guess or a reason that was set aside.
pub fn ignores_what_is_set_aside(
  edit db: State,
  user: User,
  key: (Text, Text, Int),
  other: Guess,
  asked_id: Text,
) -> ProofOnly<Bool> fails nothing {
  claim result

  stored = db.guesses.get(key) else return proof_only(true)
  if not turnout.of(db, key.0).set_aside.has(key.1) { return proof_only(true) }
  before = copy db
  db.guesses.put(key, Private(stored.owner, other))

  prove two_states.agree_but_for_guesses(before, db, user)
  prove every id: Text { two_states.give_same_results_in(before, db, user, id) } by {
    results.go_by_what_counts(before, db, user, id)
  }

  findings_look_alike(before, db, user, asked_id)
}

fn is_closed(db: State, round_id: Str) -> Bool { db.rounds.get(round_id)?.stage == :closed }

// These, with the findings, are all the queries that read the table of intents, of marks or of
// guesses.
fn look_alike(a: State, b: State, asking: Asking) -> ProofOnly<Bool> {
  proved require two_states.agree_but_for_secrets(a, b, asking.user)
  claim result

  Asking { user, accounts, round_id } = asking
  prove every id: Text { two_states.give_same_results_in(a, b, user, id) } by {
    results.go_by_what_counts(a, b, user, id)
  }

  proof turnout.goes_by_keys(a, b, round_id)
  proof turnout.setting_aside_goes_by_keys(a, b, accounts, round_id)
  spec set_aside = turnout.to_set_aside(a, accounts, round_id)
  proof turnout.with_set_aside_goes_by_keys(a, b, round_id, set_aside)

  agreements = [
    findings_look_alike(a, b, user, round_id),
    proved_alone(agree(a, b, db => sketches.wall(user, db, round_id))),
    proved_alone(agree(a, b, db => guessing.mine(user, db, round_id))),
    proved_alone(agree(a, b, db => rounds.one(user, db, round_id))),
    proved_alone(agree(a, b, db => rounds.list(user, db))),
    proved_alone(agree(a, b, db => directing.progress_in(db, accounts, round_id))),
    proved_alone(agree(a, b, db => redraws.originals(user, db, round_id))),
  ]
  proof_only(every agreed in agreements { agreed })
}

// The findings are a round's results, and all the queries that are worked out from those.
fn findings_look_alike(a: State, b: State, user: User, round_id: Text) -> ProofOnly<Bool> {
  proved require two_states.agree_but_for_guesses(a, b, user)
  proved require two_states.give_same_results(a, b, user)
  claim result

  proof portfolio.goes_by_the_results(a, b, user)
  proof passes.goes_by_the_results(a, b, user, round_id)
  proof reminders.go_by_the_results(a, b, user, round_id)

  agreements = [
    proved_alone(agree(a, b, db => results.of(user, db, round_id))),
    proved_alone(agree(a, b, db => portfolio.mine(user, db))),
    proved_alone(agree(a, b, db => passes.compare(user, db, round_id))),
    proved_alone(agree(a, b, db => reminders.mine(user, db, round_id))),
  ]
  proof_only(every agreed in agreements { agreed })
}

// Has each query proved by itself, which is quicker than all at once, and shows which one leaks.
fn proved_alone(agreement: ProofOnly<Bool>) -> ProofOnly<Bool> {
  proved require agreement
  claim result

  agreement
}

fn agree<T, E>(a: State, b: State, query: fn(State) -> T fails E) -> ProofOnly<Bool> {
  (first, second) = (response(() => query(a)), response(() => query(b)))
  proof_only(identical(first, second))
}

// A refusal could give a secret away too, so that's compared as well.
type Response<T, E> = replied(T) | refused(E)

fn response<T, E>(query: fn() -> T fails E) -> Response<T, E> {
  :replied(query() catch failure { return :refused(failure) })
}
