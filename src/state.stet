// What the server saves. Rows are held in memory, and each change is synced to a log on disk before
// the reply is sent.
import server/attachments
import server/members
import server/private_rows { Private }
import server/saved_state
import server/store
import ./account_roles { Role }
import ./rows { Guess, Intent, Mark, Round, Sketch, TeamName, UserName }
import ./rules
import ./team_spelling

pub type State {
  // By user id. Show these to others, and not email addresses.
  pub names: store.Table<Text, UserName> = store.Table(),
  pub teams: store.Table<Text, TeamName> = store.Table(),  // by user id

  // By id, so the oldest is first.
  pub rounds: store.Table<Text, Round, store.InMemory, RoundIndexes> = store.Table(),

  // By round and number. An intent belongs to its sketch's artist.
  pub sketches: store.Table<(Text, Int), Sketch> = store.Table(),
  pub intents: store.Table<(Text, Int), Private<Intent>> = store.Table(),

  // Every sketch in a round that follows another has one, so having one gives nothing away.
  pub marks: store.Table<(Text, Int), Private<Mark>> = store.Table(),

  // By round, guesser and number, so nobody can have two guesses for one sketch.
  pub guesses: store.Table<(Text, Text, Int), Private<Guess>> = store.Table(),
}

pub State is store.Tables

pub data RoundIndexes { follows: store.Index<Text> }

pub RoundIndexes is store.Indexes<Text, Round> {
  fn add_keys(edit self, _id: Text, round: Round) {
    if round.follows is some(earlier_id) { @follows.add(earlier_id) }
  }
}

pub fn State.is_followed(self, round_id: Str) -> Bool {
  claim result == any id: Text { @rounds.row(id)?.follows == round_id }

  @rounds.count_by(it => it.follows, round_id) > 0
}

pub fn State.sketches_in(self, round_id: Str) -> List<Sketch> {
  // The rules and the code both call this, so only these claims would notice if it missed a sketch,
  // or took one from another round.
  claim every number: Int {
    if @sketches.row((round_id, number)) is some(sketch) { result.has(sketch) }
  }

  claim every sketch in result {
    any key: (Text, Int) { key.0 == round_id and @sketches.row(key) == sketch }
  }

  @sketches.all().under(round_id).values()
}

pub const database = saved_state.Database<State>.new()

// Users sign in with an email address that they've shown is theirs. Their session is in a cookie.
pub const store_options: saved_state.Options = saved_state.Options {
  members: members.Options {
    token_transport: :cookie,
    names: :confirmed_emails,
    top_role: Role.admin.rank(),  // So that an admin who leaves can be removed by another.
  },
  // Anyone may join, so one account mustn't be able to fill the disk.
  files: attachments.Options { max_bytes_per_owner: 2_000_000_000, max_files_per_owner: 5_000 },
}

pub State is saved_state.Stored {
  keeps_members = true
  keeps_jobs = true
  keeps_files = true
  staff_role = Role.director.rank()  // The lowest rank for an export that takes `Staff`.

  // This runs after every change, whichever mutation, job or sign-up made it. If a rule is broken,
  // nothing is saved. Each `proved require` has `stet prove` show that no mutation breaks one.
  fn rules(before: State, after: State, edit tx: saved_state.Tx) {
    // A new table won't compile until it's listed here, so that it isn't left without a rule.
    State { names: _, teams: _, rounds: _, sketches: _, intents: _, marks: _, guesses: _ } = after
    change = rules.Transaction { before, after, user_id: tx.user_id, role: tx.role }

    tx.guard_rule("only an art director can set someone else's name", change.names_are_own())

    teams_stay = tx.keeps_rule(
      "only an art director can change a team that's been chosen",
      change.teams_are_chosen_once(),
    )
    proved require teams_stay

    // `invariants` tests this, and here it's proved that no mutation fails that test.
    if not tx.skips_proof {
      proved require if team_spelling.is_unique_by_old_key(before) {
        team_spelling.is_unique_by_old_key(after)
      }
    }

    directed =
      tx.keeps_rule("only an art director can change a round", change.rounds_are_directed())
    proved require directed

    in_order = tx.keeps_rule("a round only moves forward", change.rounds_move_forward())
    proved require in_order

    in_line = tx.keeps_rule(
      "a round follows a closed one, until that's deleted",
      change.rounds_follow_closed_ones(),
    )
    proved require in_line

    own_sketches =
      tx.keeps_rule("only its artist can pin or change a sketch", change.sketches_are_own())
    proved require own_sketches

    wall_stays =
      tx.keeps_rule("the wall only changes during pinning", change.wall_changes_in_pinning())
    proved require wall_stays

    own_marks = tx.keeps_rule(
      "a mark is its artist's, and is fixed once guessing has begun",
      change.marks_are_own_and_made_in_pinning(),
    )
    proved require own_marks

    roles_stay =
      tx.keeps_rule("a role that may be in use stays on the list", change.roles_stay_listed())
    proved require roles_stay

    from_the_list =
      tx.keeps_rule("only a role on the round's list is saved", change.roles_are_from_the_list())
    proved require from_the_list

    own_guesses = tx.keeps_rule("nobody guesses in someone else's name", change.guesses_are_own())
    proved require own_guesses

    in_time =
      tx.keeps_rule("guesses only change during guessing", change.guesses_change_in_guessing())
    proved require in_time

    not_own_work = tx.keeps_rule(
      "an artist can't answer a round that has their work",
      change.guessers_are_not_artists(),
    )
    proved require not_own_work

    not_own_team = tx.keeps_rule(
      "nobody answers a round that has their team's work",
      change.guessers_are_from_other_teams(),
    )
    proved require not_own_team

    settled = tx.keeps_rule(
      "who is set aside is settled at closing",
      change.closing_settles_who_counts(tx.members),
    )
    proved require settled

    all_gone = tx.keeps_rule("a deleted round leaves nothing behind", change.rounds_go_whole())
    proved require all_gone
  }

  // These are true of all the rows, so a new release also tests them on those that it starts with.
  fn invariants(before: State, after: State, edit checks: saved_state.Checks) {
    numbered = checks.keeps_rule(
      "a sketch is saved under its own number",
      rules.sketches_are_under_their_numbers(before, after),
    )
    proved require numbered

    paired = checks.keeps_rule(
      "each sketch has an intent, which belongs to its artist",
      rules.sketches_have_intents(before, after),
    )
    proved require paired

    redrawn = checks.keeps_rule(
      "a redraw has the same artist and role as its original",
      rules.redraws_match_their_originals(before, after),
    )
    proved require redrawn

    listed_once =
      checks.keeps_rule("no round lists a role twice", rules.roles_are_listed_once(before, after))
    proved require listed_once

    spelled = team_spelling.stays_unique_by_old_key(before, after)
    checks.guard_rule("a team is spelled one way", spelled)
    prove if checks.have_passed() { spelled }  // The proof for a start needs this.
    proved require if team_spelling.is_unique_by_old_key(before) and checks.have_passed() {
      team_spelling.is_unique_by_old_key(after)
    }
  }
}
