// What a closed round's results have to say, read plainly from the saved rows. Only claims use
// this, so keep it apart from the code in results.stet that it checks.
import ./access
import ./results { ConfusedPair, Magnet, MixUp, Outcome, Results }
import ./rows { Number, Setup, Sketch }
import ./state { State }
import ./turnout

pub data Recount { db: State, round_id: Text, setup: Setup }

// Anyone may read a closed round's intents, marks and guesses.
const anyone = ""

pub spec fn role_given(db: State, round_id: Str, guesser_id: Str, number: Int) -> Text {
  access.guess(db, anyone, (round_id, guesser_id, number))?.role else ""
}

pub spec fn Recount.meant_as(self, number: Int) -> Text {
  access.intent(@db, anyone, @round_id, number)?.role else ""
}

pub spec fn Recount.redraw_of(self, number: Int) -> Number? {
  access.mark(@db, anyone, @round_id, number)?.redraw_of
}

pub spec fn Recount.wall(self) -> List<Sketch> { @db.sketches_in(@round_id) }
pub spec fn Recount.finished(self) -> List<Text> { turnout.of(@db, @round_id).finished }
pub spec fn Recount.set_aside(self) -> List<Text> { turnout.of(@db, @round_id).set_aside }

pub spec fn Recount.times_given(self, number: Int, role: Str) -> Int {
  opaque
  @finished().count(id => role_given(@db, @round_id, id, number) == role)
}

pub spec fn Recount.is_taken_for(self, number: Int, role: Str) -> Bool {
  role != @meant_as(number) and @times_given(number, role) >= @setup.thresholds.times
}

// ## The table

// There's a row for each sketch, with a count for each role and the verdict that's due.
pub spec fn Recount.agrees_on_counts(self, sent: Results) -> Bool {
  sent.counted == @finished().size
    and sent.left_out == turnout.of(@db, @round_id).partway.size
    and sent.set_aside == @set_aside().size
    and sent.outcomes.size == @wall().size
    and every i, outcome in sent.outcomes { @agrees_on_sketch(@wall()[i].number, outcome) }
}

pub spec fn Recount.agrees_on_sketch(self, number: Int, sent: Outcome) -> Bool {
  counted = @finished().size
  correct = @times_given(number, @meant_as(number))
  sent.card.pin.number == number
    and sent.intent.role == @meant_as(number)
    and sent.intent.redraw_of == @redraw_of(number)
    and @setup.roles.all(role => sent.counts.get(role) == @times_given(number, role))
    and (sent.verdict is :unanswered) == (counted == 0)
    and (sent.verdict is :clear) == (counted > 0 and 3 * correct >= 2 * counted)
    and (sent.verdict is :misread) == any role: Text { @times_given(number, role) > correct }
}

// ## Confused pairs

// Every pair that's sent was confused both ways, and no such pair is missed.
pub spec fn Recount.agrees_on_pairs(self, sent: [ConfusedPair]) -> Bool {
  wall = @wall()
  sent.all(pair => @is_mix_up(pair.first, pair.second.number))
    and sent.all(pair => @is_mix_up(pair.second, pair.first.number))
    and every i in 0..wall.size {
      every j in i + 1..wall.size {
        (a, b) = (wall[i].number, wall[j].number)
        if @is_taken_for(a, @meant_as(b)) and @is_taken_for(b, @meant_as(a)) {
          sent.any(pair => pair.first.number == a and pair.second.number == b)
        }
      }
    }
}

pub spec fn Recount.is_mix_up(self, sent: MixUp, other_number: Int) -> Bool {
  @wall().any(sketch => sketch.number == sent.number)
    and sent.role == @meant_as(sent.number)
    and sent.taken_for == @meant_as(other_number)
    and sent.times == @times_given(sent.number, sent.taken_for)
    and @is_taken_for(sent.number, sent.taken_for)
}

// ## Magnets

// The roles that are sent are those that draw from enough others, and each names those others.
pub spec fn Recount.agrees_on_magnets(self, sent: [Magnet]) -> Bool {
  @setup.roles.all(role => sent.any(magnet => magnet.role == role) == @is_magnet(role))
    and sent.all(magnet => @setup.roles.any(role => role == magnet.role))
    and sent.all(magnet => magnet.drawn_from == @drawn_to(magnet.role))
}

spec fn Recount.is_magnet(self, role: Str) -> Bool {
  @drawn_to(role).size >= @setup.thresholds.magnet_roles
}

pub spec fn Recount.drawn_to(self, role: Str) -> List<Text> {
  @setup.roles.map(other => Text(other)).filter(other => @draws_from(role, other))
}

pub spec fn Recount.draws_from(self, role: Str, other: Str) -> Bool {
  @wall().any(sketch => @meant_as(sketch.number) == other and @is_taken_for(sketch.number, role))
}
