// What changed from one pass to the next. These are plain functions of the two rounds' results, so
// they can't count differently from either.
import ./confusion { Verdict }
import ./results { ConfusedPair, MixUp, Outcome, Results }
import ./rows { Times }
import ./sketches { Card }

// ## Redraws

// A sketch in a closed round, and how many of those who were counted read it right.
pub data Version { card: Card, verdict: Verdict, right: Int, counted: Int }

pub fn version(outcome: Outcome, counted: Int) -> Version {
  Version {
    card: outcome.card,
    verdict: outcome.verdict,
    right: outcome.counts[outcome.intent.role],
    counted,
  }
}

pub type Change = better | worse | same | incomparable

pub fn change(before: Version, after: Version) -> Change {
  // The shares are compared as exact percentages, over a common denominator.
  spec points = 100 * after.right * before.counted - 100 * before.right * after.counted
  spec twenty = 20 * before.counted * after.counted
  claim (result is :incomparable) == (before.counted == 0 or after.counted == 0)
  claim if before.counted > 0 and after.counted > 0 {
    (result is :better) == (points >= twenty) and (result is :worse) == (points <= -twenty)
  }

  // An artist is never told that a redraw did better if no more of as many people read it right, or
  // worse if no fewer did.
  claim if before.counted == after.counted > 0 {
    (result is not :better or after.right > before.right)
      and (result is not :worse or after.right < before.right)
  }

  if before.counted == 0 or after.counted == 0 { return :incomparable }

  // The share rose by `rise / whole`, and 20 percentage points is a fifth.
  rise = after.right * before.counted - before.right * after.counted
  whole = before.counted * after.counted
  if 5 * rise >= whole { :better } else if 5 * rise <= -whole { :worse } else { :same }
}

pub data Redraw { before: Version, after: Version, change: Change }

// Gives them in the order of their numbers.
pub fn redraws(before: Results, after: Results) -> List<Redraw> {
  // Just the marked sketches are listed, and each side has the figures of its own round's results.
  spec marked = after.outcomes.filter(outcome => outcome.intent.redraw_of is not none)
  claim result.size == marked.size and every i, redraw in result {
    is_taken_from(redraw.after, marked[i], after)
      and redraw.before.card.pin.number == marked[i].intent.redraw_of
      and before.outcomes.any(original => is_taken_from(redraw.before, original, before))
      and redraw.change == change(redraw.before, redraw.after)
  }

  after.outcomes.filter(outcome => outcome.intent.redraw_of is not none).map(outcome => {
    original = before.outcomes.first_where(it => it.card.pin.number == outcome.intent.redraw_of)
      else panic("an original stays until its round is deleted, and then the mark goes too")

    (was, now) = (version(original, before.counted), version(outcome, after.counted))
    Redraw { before: was, after: now, change: change(was, now) }
  })
}

pub spec fn is_taken_from(sent: Version, outcome: Outcome, report: Results) -> Bool {
  sent.card == outcome.card
    and sent.verdict == outcome.verdict
    and outcome.counts.get(outcome.intent.role) == sent.right
    and sent.counted == report.counted
}

// ## Confused pairs

pub type Finding = too_few_answers | still_confused | one_way | came_apart

// A redraw of each sketch in a pair, and how often each was given the other's role.
pub data Retest { first: MixUp, second: MixUp, finding: Finding }

// A pair that's flagged in the earlier round. It has no `retests` unless both have a redraw.
pub data EarlierPair { pair: ConfusedPair, retests: List<Retest> }

// `times` is the later round's chosen number.
pub fn pairs(before: Results, after: Results, times: Times) -> List<EarlierPair> {
  // Just the flagged pairs are listed, with a line for every pairing of their redraws and no other.
  claim result.map(earlier => earlier.pair) == before.pairs
  claim every earlier in result { are_retests_of(earlier.retests, earlier.pair, after, times) }

  // Nobody is told that a pair came apart, even one way, while the same page flags it.
  claim every earlier in result {
    every line in earlier.retests {
      if line.finding is :came_apart | :one_way { not is_flagged(line, after) }
    }
  }

  flagged = Set.of(after.pairs.map(pair => (pair.first.number, pair.second.number)))
  before.pairs.map(pair => EarlierPair { pair, retests: retests(pair, after, flagged, times) })
}

fn retests(
  pair: ConfusedPair,
  after: Results,
  flagged: Set<(Int, Int)>,
  times: Times,
) -> List<Retest> {
  proved require are_flags_of(flagged, after)
  claim are_retests_of(result, pair, after, times)

  firsts = after.outcomes.filter(it => it.intent.redraw_of == pair.first.number)
  seconds = after.outcomes.filter(it => it.intent.redraw_of == pair.second.number)
  lines = firsts.flat_map(a => seconds.map(b => retest(a, b, after, flagged, times)))
  prove every line in lines {
    any a in firsts {
      any b in seconds { line == retest(a, b, after, flagged, times) }
    }
  }

  prove every a in firsts {
    every b in seconds { lines.has(retest(a, b, after, flagged, times)) }
  }

  lines
}

fn retest(
  a: Outcome,
  b: Outcome,
  after: Results,
  flagged: Set<(Int, Int)>,
  times: Times,
) -> Retest {
  proved require are_flags_of(flagged, after)
  claim is_about(result, a, b) and has_its_finding(result, after, times)

  (first, second) = (mix_up(a, b), mix_up(b, a))
  finding: Finding = if after.counted < times {
    :too_few_answers
  } else if flagged.has((first.number, second.number))
      or flagged.has((second.number, first.number)) {
    :still_confused
  } else if (first.times >= times) != (second.times >= times) {
    :one_way
  } else {
    :came_apart
  }

  Retest { first, second, finding }
}

fn mix_up(sketch: Outcome, other: Outcome) -> MixUp {
  MixUp {
    number: sketch.card.pin.number,
    role: sketch.intent.role,
    taken_for: other.intent.role,
    times: sketch.counts[other.intent.role],
  }
}

spec fn are_retests_of(lines: [Retest], pair: ConfusedPair, report: Results, times: Times) -> Bool {
  lines.all(line => has_its_finding(line, report, times))
    and every line in lines {
      any a in report.outcomes {
        any b in report.outcomes { redraw_both(a, b, pair) and is_about(line, a, b) }
      }
    }
    and every a in report.outcomes {
      every b in report.outcomes {
        if redraw_both(a, b, pair) { lines.any(line => is_about(line, a, b)) }
      }
    }
}

spec fn are_flags_of(flagged: Set<(Int, Int)>, report: Results) -> Bool {
  every numbers: (Int, Int) {
    flagged.has(numbers) == report.pairs.any(
      pair => pair.first.number == numbers.0 and pair.second.number == numbers.1
    )
  }
}

spec fn redraw_both(a: Outcome, b: Outcome, pair: ConfusedPair) -> Bool {
  a.intent.redraw_of == pair.first.number and b.intent.redraw_of == pair.second.number
}

spec fn is_about(line: Retest, a: Outcome, b: Outcome) -> Bool {
  line.first.number == a.card.pin.number
    and line.second.number == b.card.pin.number
    and a.counts.get(b.intent.role) == line.first.times
    and b.counts.get(a.intent.role) == line.second.times
}

spec fn is_flagged(line: Retest, report: Results) -> Bool {
  (a, b) = (line.first.number, line.second.number)
  report.pairs.any(pair => pair.first.number == a and pair.second.number == b)
    or report.pairs.any(pair => pair.first.number == b and pair.second.number == a)
}

spec fn has_its_finding(line: Retest, report: Results, times: Times) -> Bool {
  is_one_way =
    min(line.first.times, line.second.times) < times <= max(line.first.times, line.second.times)
  match line.finding {
    :too_few_answers => report.counted < times
    :still_confused => report.counted >= times and is_flagged(line, report)
    :one_way => report.counted >= times and not is_flagged(line, report) and is_one_way
    :came_apart => report.counted >= times and not is_flagged(line, report) and not is_one_way
  }
}
