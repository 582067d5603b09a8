// Each letter of `given` is one person's guess.
fn reading(intended: Str, given: Str) -> Reading {
  Reading { intended, given: given.bytes.map(letter => "{Char(letter)}") }
}

test "a pair needs the chosen number of mix-ups in both directions" {
  healer = reading("H", "HMMM")
  expect confused_pairs([healer, reading("M", "MMHH")], 2) == [(0, 1)]
  expect confused_pairs([healer, reading("M", "MMHH")], 3).is_empty()

  // Four mix-ups in all aren't two each way.
  expect confused_pairs([healer, reading("M", "MMMH")], 2).is_empty()
}

test "a circle of mix-ups has no pair" {
  circle = [reading("H", "MMM"), reading("M", "TTT"), reading("T", "HHH")]
  expect confused_pairs(circle, 1).is_empty()
}

test "sketches of one role are judged one by one, and aren't confused with each other" {
  sketches = [reading("H", "HHM"), reading("H", "HMM"), reading("M", "HHM")]
  expect confused_pairs(sketches, 2) == [(1, 2)]
  expect confused_pairs(sketches, 1) == [(0, 2), (1, 2)]
}

test "a round with no answers or no sketches has no findings" {
  expect confused_pairs([], 1).is_empty()
  expect confused_pairs([reading("H", ""), reading("M", "")], 1).is_empty()
  expect reading("H", "").verdict() is :unanswered
}

test "a magnet draws from enough different roles, each often enough" {
  roles: List<Text> = ["G", "H", "M", "T"]
  sketches = [
    reading("G", "GGM"), reading("H", "MMH"), reading("H", "MMM"), reading("M", "MMM"),
    reading("T", "MMT"),
  ]
  expect drawn_to("M", roles, sketches, 2) == ["H", "T"]
  expect is_magnet("M", roles, sketches, Thresholds { times: 2, magnet_roles: 2 })
  expect not is_magnet("M", roles, sketches, Thresholds { times: 2, magnet_roles: 3 })
  expect is_magnet("M", roles, sketches, Thresholds { times: 1, magnet_roles: 3 })
  expect not is_magnet("H", roles, sketches, Thresholds { times: 1, magnet_roles: 2 })
}

test "a role that nobody drew can be a magnet" {
  sketches = [reading("H", "PP"), reading("M", "PP")]
  expect is_magnet("P", ["H", "M", "P"], sketches, Thresholds { times: 2, magnet_roles: 2 })
}

test "a verdict at each of its edges" {
  expect reading("H", "HHM").verdict() is :clear
  expect reading("H", "HHHMM").verdict() is :mixed
  expect reading("H", "HHMMT").verdict() is :mixed
  expect reading("H", "HMM").verdict() is :misread
  expect reading("H", "M").verdict() is :misread
}
