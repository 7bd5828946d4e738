import shading { vec2 }
import ./testing/stones { weathered }

fn study_of(stone: Stone, seed: Int = 1) -> Study {
  var rng = random.new(seed)
  Study.new(stone, edit rng)
}

test "the list begins out of order, and the true order is accepted" {
  var study = study_of(weathered(1), seed: each(0..6))
  expect study.guess.sorted() == [0, 1, 2, 3, 4, 5]
  expect not study.check()
  study.reorder([0, 1, 2, 3, 4, 5])
  expect study.check() and study.checks == 2
}

test "an objection stands until the guess agrees with that crossing" {
  var study = study_of(weathered(2))
  study.reorder([5, 4, 3, 2, 1, 0])
  expect not study.check() and study.objection is not none
  study.reorder([5, 4, 3, 2, 1, 0])
  expect study.objection is not none
  study.reorder([0, 1, 2, 3, 4, 5])
  expect study.objection is none
}

test "the tour of the crossings takes in each one, and begins again" {
  var study = study_of(weathered(3))
  for crossing in study.crossings + [study.crossings[0]] { expect study.visit_next() == crossing }
}

test "a stone with no crossings has nothing to visit, and no wrong order" {
  var study = study_of(Stone.new(1))
  expect study.visit_next() is none and study.check()
}

// Rings along a line, each of a different pair of veins. The true order is the only answer.
fn study_with_rings_at(places: [F32]) -> Study {
  rings = List.filled_by(places.size, k => Crossing {
    at: vec2(places[k], 0),
    heading: vec2(1, 0),
    cut: Cut { older: k, younger: k + 1 },
  })

  Study { crossings: rings, guess: [], episode_count: places.size + 1 }
}

test "the ring with the nearest center is named, and a tie goes to the lower number" {
  study = study_with_rings_at([0, 20, 200])
  places: List<F32> = [-33, -31, 9, 10, 11, 51, 53, 200]
  expect places.map(x => study.named_ring(vec2(x, 0))) == [none, 0, 0, 0, 1, 1, none, 2]
  expect study.named_ring(vec2(222, 22)) == 2 and study.named_ring(vec2(223, 23)) is none
}

test "of two rings in one place, the tour and a check name the one that they went to" {
  var study = study_with_rings_at([0, 0])
  for ring in [0, 1, 0] {
    expect study.visit_next() is not none and study.named_ring(vec2(0, 0)) == ring
  }

  study.reorder([2, 0, 1])
  expect not study.check() and study.named_ring(vec2(0, 0)) == 1
  study.reorder([0, 1, 2])
  expect study.named_ring(vec2(0, 0)) == 1
  study.free_loupe()
  expect study.named_ring(vec2(0, 0)) == 0
}
