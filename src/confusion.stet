// What a round's guesses add up to. These are plain functions, which know nothing of the store.
import ./rows { Thresholds, Times }

// The role that a sketch was meant as, and the role that each person gave it.
pub data Reading { intended: Text, given: List<Text> }

pub fn Reading.times(self, role: Str) -> Int { @given.count(guess => guess == role) }

fn Reading.is_taken_for(self, role: Str, times: Times) -> Bool {
  role != @intended and @times(role) >= times
}

// Returns the positions of each two sketches that were taken for each other, the earlier first.
pub fn confused_pairs(readings: [Reading], times: Times) -> List<(Size, Size)> {
  // A pair is flagged only when each sketch was given the other's role often enough.
  claim every (i, j) in result {
    i < j < readings.size
      and readings[i].given.count(guess => guess == readings[j].intended) >= times
      and readings[j].given.count(guess => guess == readings[i].intended) >= times
  }

  // No such pair is missed.
  claim every i in 0..readings.size {
    every j in i + 1..readings.size {
      if readings[i].intended != readings[j].intended
          and readings[i].given.count(guess => guess == readings[j].intended) >= times
          and readings[j].given.count(guess => guess == readings[i].intended) >= times {
        result.has((i, j))
      }
    }
  }

  // Nobody is told to redraw a sketch that everyone read correctly, even if it has a twin.
  claim every (i, j) in result {
    readings[i].given.any(guess => guess != readings[i].intended)
      and readings[j].given.any(guess => guess != readings[j].intended)
  }

  var pairs = List<(Size, Size)>()
  for i, first in readings {
    for j in i + 1..readings.size {
      second = readings[j]
      if first.is_taken_for(second.intended, times) and second.is_taken_for(first.intended, times) {
        pairs.push((i, j))
      }
    }
  }

  pairs
}

// Returns the other roles that have a sketch which was taken for `role`.
pub fn drawn_to(role: Str, roles: [Text], readings: [Reading], times: Times) -> List<Text> {
  claim every other in roles {
    result.has(other)
      == (other != role
        and readings.any(
          sketch => sketch.intended == other and sketch.given.count(guess => guess == role) >= times
        ))
  }

  roles.filter(
    other => readings.any(sketch => sketch.intended == other and sketch.is_taken_for(role, times))
  )
}

pub fn is_magnet(role: Str, roles: [Text], readings: [Reading], thresholds: Thresholds) -> Bool {
  // It's a magnet exactly when enough other roles have a sketch that was given it often enough.
  spec others = roles.count(other => {
    other != role and readings.any(sketch => {
      sketch.intended == other and sketch.given.count(guess => guess == role) >= thresholds.times
    })
  })

  claim result == (others >= thresholds.magnet_roles)

  // A role that was only ever chosen correctly isn't blamed for anything.
  claim if result {
    readings.any(sketch => sketch.intended != role and sketch.given.has(role))
  }

  drawn_to(role, roles, readings, thresholds.times).size >= thresholds.magnet_roles
}

pub type Verdict = clear | mixed | misread | unanswered

pub fn Reading.verdict(self) -> Verdict {
  // Each verdict is given exactly when it's due, which leaves `mixed` for the rest.
  spec correct = @given.count(guess => guess == @intended)
  claim (result is :unanswered) == @given.is_empty()
  claim (result is :clear) == (not @given.is_empty() and 3 * correct >= 2 * @given.size)
  claim (result is :misread) == @given.any(role => @given.count(guess => guess == role) > correct)

  // An artist is never told that a sketch reads clearly if more than a third got it wrong, or that
  // it was misread if no role beat theirs, or if half got it right.
  claim if result is :clear { 3 * @given.count(guess => guess != @intended) <= @given.size }
  claim if result is :misread { @given.any(guess => @times(guess) > @times(@intended)) }
  claim if result is :misread { 2 * correct < @given.size }

  right = @times(@intended)
  if @given.is_empty() { return :unanswered }
  if 3 * right >= 2 * @given.size { return :clear }
  if @given.any(guess => @times(guess) > right) { :misread } else { :mixed }
}
