// What each change to the saved rows has to keep to. src/state.stet names these and runs them.
import server/members { Members }
import ./access
import ./account_roles { Role }
import ./names
import ./rows { RoleName, Stage }
import ./state { State }
import ./turnout

// One transaction, and who it was made for.
pub data Transaction { before: read State, after: read State, user_id: Text, role: Int }

fn Transaction.is_by_director(self) -> Bool { @role >= Role.director.rank() }

pub fn Transaction.names_are_own(self) -> Bool {
  @is_by_director() or @after.names.all_changes(@before.names, (id, _, _) => id == @user_id)
}

pub fn Transaction.teams_are_chosen_once(self) -> Bool {
  @is_by_director()
    or @after.teams.all_changes(
      @before.teams,
      (id, old_team, _) => id == @user_id and old_team is none,
    )
}

pub fn Transaction.rounds_are_directed(self) -> Bool {
  @is_by_director() or @after.rounds.all_changes(@before.rounds, (_, _, _) => false)
}

pub fn Transaction.rounds_move_forward(self) -> Bool {
  @after.rounds.all_changes(@before.rounds, (_, old_round, new_round) => {
    match (old_round?.stage, new_round?.stage) {
      (none, some(:pinning))
        | (some(:pinning), some(:guessing))
        | (some(:guessing), some(:closed))
        | (_, none) => true
      (old_stage, new_stage) => old_stage == new_stage
    }
  })
}

pub fn Transaction.rounds_follow_closed_ones(self) -> Bool {
  @after.rounds.all_changes(@before.rounds, (_, old_round, new_round) => {
    now = new_round else return true
    match (old_round, now.follows) {
      (none, none) => true
      (none, some(earlier_id)) => @after.rounds.get(earlier_id)?.stage == :closed
      (some(was), none) => not (was.follows is some(earlier_id) and @after.rounds.has(earlier_id))
      (some(was), some(earlier_id)) => was.follows == earlier_id
    }
  })
}

// An art director may take someone's sketch down, but can't put another in their name.
pub fn Transaction.sketches_are_own(self) -> Bool {
  own_sketches = @after.sketches.all_changes(@before.sketches, (_, old_sketch, new_sketch) => {
    was_own = old_sketch is none or old_sketch?.artist_id == @user_id
    match new_sketch {
      some(sketch) => was_own and sketch.artist_id == @user_id
      none => was_own or @is_by_director()
    }
  })

  // An intent belongs to its sketch's artist, and is only removed along with that sketch.
  own_intents = @after.intents.all_changes(@before.intents, (key, _, new_intent) => {
    match new_intent {
      some(intent) => intent.owner == @user_id and @after.sketches.get(key)?.artist_id == @user_id
      none => not @after.sketches.has(key)
    }
  })

  own_sketches and own_intents
}

pub fn Transaction.wall_changes_in_pinning(self) -> Bool {
  @after.sketches.all_changes(
    @before.sketches,
    (key, _, sketch) => @may_write(key.0, :pinning, sketch is none),
  )
    and @after.intents.all_changes(
      @before.intents,
      (key, _, intent) => @may_write(key.0, :pinning, intent is none),
    )
}

// A mark is only removed along with its sketch, or once its round follows no other.
pub fn Transaction.marks_are_own_and_made_in_pinning(self) -> Bool {
  @after.marks.all_changes(@before.marks, (key, _, new_mark) => {
    is_following = @after.rounds.get(key.0)?.follows is not none
    match new_mark {
      some(mark) => is_following
        and mark.owner == @user_id
        and @after.sketches.get(key)?.artist_id == @user_id
        and @may_write(key.0, :pinning, false)
      none => not is_following or not @after.sketches.has(key)
    }
  })
}

// A round's rows change at just one stage, apart from being removed along with it.
fn Transaction.may_write(self, round_id: Str, stage: Stage, is_removal: Bool) -> Bool {
  match @after.rounds.get(round_id) {
    some(round) => round.stage == stage and @before.rounds.get(round_id)?.stage == stage
    none => is_removal
  }
}

// The list is free while the wall is empty, can grow during the rest of pinning, and is then fixed.
pub fn Transaction.roles_stay_listed(self) -> Bool {
  @after.rounds.all_changes(@before.rounds, (id, old_round, new_round) => {
    (some(was), some(now)) = (old_round, new_round) else return true
    if was.setup.roles == now.setup.roles { return true }
    was.stage is :pinning
      and (@after.sketches.count_under(id) == 0
        or was.setup.roles.all(role => now.setup.roles.has(role)))
  })
}

// The results have a column for each listed role, so a guess of any other would be lost.
pub fn Transaction.roles_are_from_the_list(self) -> Bool {
  @after.intents.all_changes(@before.intents, ((round_id, number), _, row) => {
    row is none or @offers(round_id, access.intent(@after, @user_id, round_id, number)?.role)
  })
    and @after.guesses.all_changes(@before.guesses, (key, _, row) => {
      role = access.guess(@after, @user_id, key)?.role
      row is none or role == access.guess(@before, @user_id, key)?.role or @offers(key.0, role)
    })
}

fn Transaction.offers(self, round_id: Str, role: RoleName?) -> Bool {
  @after.rounds.get(round_id) is some(round) and round.setup.roles.any(listed => listed == role)
}

// A guess can be changed, but is only removed along with its round.
pub fn Transaction.guesses_are_own(self) -> Bool {
  @after.guesses.all_changes(@before.guesses, (key, _, new_guess) => {
    (round_id, guesser_id, number) = key
    match new_guess {
      some(guess) => guesser_id == @user_id
        and guess.owner == @user_id
        and @after.sketches.has((round_id, number))
      none => not @after.rounds.has(round_id)
    }
  })
}

pub fn Transaction.guesses_change_in_guessing(self) -> Bool {
  @after.guesses.all_changes(
    @before.guesses,
    (key, _, guess) => @may_write(key.0, :guessing, guess is none),
  )
}

// The wall is fixed before the first guess, so a guesser can't become an artist afterward.
pub fn Transaction.guessers_are_not_artists(self) -> Bool {
  @after.guesses.all_changes(@before.guesses, (key, _, guess) => {
    (round_id, guesser_id, _) = key
    guess is none or @after.sketches_in(round_id).all(sketch => sketch.artist_id != guesser_id)
  })
}

pub fn Transaction.guessers_are_from_other_teams(self) -> Bool {
  @after.guesses.all_changes(@before.guesses, (key, _, guess) => {
    (round_id, guesser_id, _) = key
    guess is none
      or (@after.teams.get(guesser_id) is some(own)
        and not @after.sketches_in(round_id).any(sketch => {
          @after.teams.get(sketch.artist_id) is some(team) and names.key(team) == names.key(own)
        }))
  })
}

// A closed round's wall and guesses are fixed too, so that leaves nothing to change who is counted.
pub fn Transaction.closing_settles_who_counts(self, accounts: Members) -> Bool {
  @after.rounds.all_changes(@before.rounds, (id, old_round, new_round) => {
    now = new_round else return true
    if old_round?.stage == :guessing and now.stage is :closed {
      now.set_aside == turnout.to_set_aside(@before, accounts, id)
    } else {
      now.set_aside == (old_round?.set_aside else [])
    }
  })
}

pub fn Transaction.rounds_go_whole(self) -> Bool {
  @after.rounds.all_changes(@before.rounds, (id, old_round, new_round) => {
    match new_round {
      some(round) => round.follows == old_round?.follows
        or old_round is none
        or @after.marks.count_under(id) == 0
      none => @after.sketches.count_under(id) == 0
        and @after.intents.count_under(id) == 0
        and @after.marks.count_under(id) == 0
        and @after.guesses.count_under(id) == 0
        and not @after.is_followed(id)
    }
  })
}

// ## Invariants

// Its intent and its guesses are saved under its key, and looked for under its `number`.
pub fn sketches_are_under_their_numbers(before: State, after: State) -> Bool {
  after.sketches.all_changes(before.sketches, (key, old_sketch, sketch) => {
    sketch is none or sketch?.number == old_sketch?.number or sketch?.number == key.1
  })
}

// A role that was listed twice would count twice toward a magnet. This goes letter for letter,
// since an old round may have two that only look alike.
pub fn roles_are_listed_once(before: State, after: State) -> Bool {
  after.rounds.all_new_values(
    before.rounds,
    round => round.setup.roles,
    roles => has_no_repeats(roles),
  )
}

fn has_no_repeats(roles: [RoleName]) -> Bool {
  claim result == roles.all_distinct(role => role)

  for at, role in roles {
    if roles[..at].has(role) { return false }
  }

  true
}

// An intent is shown to its owner, and a round with one missing could have no results.
pub fn sketches_have_intents(before: State, after: State) -> Bool {
  after.sketches.all_changes(before.sketches, (key, old_sketch, sketch) => {
    old_sketch?.artist_id == sketch?.artist_id or is_paired(after, key)
  }) and after.intents.all_changes(before.intents, (key, _, _) => is_paired(after, key))
}

fn is_paired(db: State, key: (Text, Int)) -> Bool {
  db.sketches.get(key)?.artist_id == db.intents.get(key)?.owner
}

// An original is in a closed round, so only the redraw's side can change.
pub fn redraws_match_their_originals(before: State, after: State) -> Bool {
  after.marks.all_changes(before.marks, (key, _, _) => matches_its_original(after, key))
    and after.intents.all_changes(before.intents, (key, _, _) => matches_its_original(after, key))
}

pub fn matches_its_original(db: State, key: (Text, Int)) -> Bool {
  artist_id = db.marks.get(key)?.owner else return true
  earlier_id = db.rounds.get(key.0)?.follows else return true
  original = access.mark(db, artist_id, key.0, key.1)?.redraw_of else return true
  db.sketches.get(key)?.artist_id == artist_id
    and db.sketches.get((earlier_id, original))?.artist_id == artist_id
    and access.intent(db, artist_id, key.0, key.1) is some(now)
    and access.intent(db, artist_id, earlier_id, original) is some(was)
    and names.key(now.role) == names.key(was.role)
}
