// Episodes 1 and 2 both cut episode 0, and never meet each other.
const fork: List<Cut> = [Cut { older: 0, younger: 1 }, Cut { older: 0, younger: 2 }]

test "two veins that never meet may come in either order" {
  expect judge([0, 1, 2], 3, fork) == :accepted
  expect judge([0, 2, 1], 3, fork) == :accepted
  expect count_orders(3, fork) == 2
}

test "a wrong guess is shown the crossing that it has backward" {
  expect judge([1, 0, 2], 3, fork) == :contradicted(0)
  expect judge([2, 0, 1], 3, fork) == :contradicted(1)
}

test "a guess has to name every episode once" {
  expect judge(each([0, 1], [0, 1, 1], [0, 1, 3], [0, 1, 2, 2]), 3, fork) == :incomplete
}

test "with no crossings, every order is right" {
  expect judge([2, 1, 0], 3, []) == :accepted
  expect count_orders(8, []) == 40_320
  expect count_orders(0, []) == 1
}

test "the count of orders is the number of guesses that are accepted" (pairs: [(u8, u8)]) {
  var cuts = List<Cut>()
  for (a, b) in pairs {
    if a % 4 < b % 4 { cuts.push(Cut { older: a % 4, younger: b % 4 }) }
  }

  guesses = List.filled_by(256, n => List.filled_by(4, place => (n >> (place * 2)) & 3))
  expect count_orders(4, cuts) == guesses.count(guess => judge(guess, 4, cuts) == :accepted)
}
