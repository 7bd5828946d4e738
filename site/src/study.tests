import ./crossings { weathered }

fn study_of(stone: Stone, seed: Int = 1) -> Study {
  var rng = random.new(seed)
  Study.new(stone, edit rng)
}

test "the list begins out of order, and the true order is accepted" {
  var study = study_of(weathered(1), seed: each(0..6))
  expect study.guess.sorted() == [0, 1, 2, 3, 4, 5]
  expect not study.check()
  study.reorder([0, 1, 2, 3, 4, 5])
  expect study.check() and study.checks == 2
}

test "an objection stands until the guess agrees with that crossing" {
  var study = study_of(weathered(2))
  study.reorder([5, 4, 3, 2, 1, 0])
  expect not study.check() and study.objection is not none
  study.reorder([5, 4, 3, 2, 1, 0])
  expect study.objection is not none
  study.reorder([0, 1, 2, 3, 4, 5])
  expect study.objection is none
}

test "the tour of the crossings takes in each one, and begins again" {
  var study = study_of(weathered(3))
  for crossing in study.crossings + [study.crossings[0]] { expect study.visit_next() == crossing }
}

test "a stone with no crossings has nothing to visit, and no wrong order" {
  var study = study_of(Stone.new(1))
  expect study.visit_next() is none and study.check()
}
