// What changed from one pass to the next. These are plain functions of the two rounds' results, so
// they can't count differently from either.
import ./confusion { Verdict }
import ./results { ConfusedPair, MixUp, Outcome, Results }
import ./rows { Times }
import ./sketches { Card }

// ## Redraws

// A sketch in a closed round, and how many of those who were counted read it right.
pub data Version { card: Card, verdict: Verdict, right: Int, counted: Int }

pub fn version(outcome: Outcome, counted: Int) -> Version {
  Version {
    card: outcome.card,
    verdict: outcome.verdict,
    right: outcome.counts[outcome.intent.role],
    counted,
  }
}

pub type Change = better | worse | same | incomparable

pub fn change(before: Version, after: Version) -> Change {
  if before.counted == 0 or after.counted == 0 { return :incomparable }

  // The share rose by `rise / whole`, and 20 percentage points is a fifth.
  rise = after.right * before.counted - before.right * after.counted
  whole = before.counted * after.counted
  if 5 * rise >= whole { :better } else if 5 * rise <= -whole { :worse } else { :same }
}

pub data Redraw { before: Version, after: Version, change: Change }

// Gives them in the order of their numbers.
pub fn redraws(before: Results, after: Results) -> List<Redraw> {
  after.outcomes.filter(outcome => outcome.intent.redraw_of is not none).map(outcome => {
    original = before.outcomes.first_where(it => it.card.pin.number == outcome.intent.redraw_of)
      else panic("an original stays until its round is deleted, and then the mark goes too")

    (was, now) = (version(original, before.counted), version(outcome, after.counted))
    Redraw { before: was, after: now, change: change(was, now) }
  })
}

// ## Confused pairs

pub type Finding = too_few_answers | still_confused | one_way | came_apart

// A redraw of each sketch in a pair, and how often each was given the other's role.
pub data Retest { first: MixUp, second: MixUp, finding: Finding }

// A pair that's flagged in the earlier round. It has no `retests` unless both have a redraw.
pub data EarlierPair { pair: ConfusedPair, retests: List<Retest> }

// `times` is the later round's chosen number.
pub fn pairs(before: Results, after: Results, times: Times) -> List<EarlierPair> {
  flagged = Set.of(after.pairs.map(pair => (pair.first.number, pair.second.number)))
  before.pairs.map(pair => {
    firsts = after.outcomes.filter(it => it.intent.redraw_of == pair.first.number)
    seconds = after.outcomes.filter(it => it.intent.redraw_of == pair.second.number)
    retests = firsts.flat_map(a => seconds.map(b => retest(a, b, flagged, after.counted, times)))
    EarlierPair { pair, retests }
  })
}

fn retest(a: Outcome, b: Outcome, flagged: Set<(Int, Int)>, counted: Int, times: Times) -> Retest {
  (first, second) = (mix_up(a, b), mix_up(b, a))
  finding: Finding = if counted < times {
    :too_few_answers
  } else if flagged.has((first.number, second.number))
      or flagged.has((second.number, first.number)) {
    :still_confused
  } else if (first.times >= times) != (second.times >= times) {
    :one_way
  } else {
    :came_apart
  }

  Retest { first, second, finding }
}

fn mix_up(sketch: Outcome, other: Outcome) -> MixUp {
  MixUp {
    number: sketch.card.pin.number,
    role: sketch.intent.role,
    taken_for: other.intent.role,
    times: sketch.counts[other.intent.role],
  }
}
