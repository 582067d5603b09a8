import ./sketches { Pin }

fn scored(right: Int, counted: Int) -> Version {
  card = Card {
    pin: Pin { id: "s", round_id: "r", number: 1 },
    picture_id: none,
    artist: none,
    intent: none,
    is_mine: false,
    may_take_down: false,
  }

  Version { card, verdict: :mixed, right, counted }
}

test "20 points is a change, and a hair less isn't, though it rounds to 20" {
  // In floating point, 0.6 - 0.4 is under 0.2.
  expect change(scored(2, 5), scored(3, 5)) is :better
  expect change(scored(3, 5), scored(4, 10)) is :worse

  // The first two are 19.05 points apart. The others are 19.6 apart, and show as 47% and 67%.
  for (low, high) in [(scored(1, 7), scored(1, 3)), (scored(8, 17), scored(2, 3))] {
    expect change(low, high) is :same and change(high, low) is :same
  }
}

test "a round that counted nobody can't be compared" {
  other = each(scored(0, 0), scored(0, 3), scored(3, 3))
  expect change(scored(0, 0), other) is :incomparable
  expect change(other, scored(0, 0)) is :incomparable
}
