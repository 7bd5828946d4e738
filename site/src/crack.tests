import random
import shading { vec2 }
import ./fracture { Blow, Target }
import ./outline { Outline }
import ./testing/stones { level, upright }

fn episode_at(cracks: [Crack], x: F32, y: F32) -> Int? { youngest_at(cracks, vec2(x, y))?.episode }

test "the younger of two veins shows where they cross" {
  cracks = [upright(0), level(0)]
  expect episode_at(cracks, 0, 0) == 1
  expect episode_at(cracks, 0, 9) == 1
  expect episode_at(cracks, 0, 11) == 0
  expect episode_at(cracks, 50, 50) is none
}

test "a crack pushes its walls apart by about its width, and leaves far stone alone" {
  crack = level(0)
  expect crack.before_opening(vec2(0, 10)).length() < 2
  expect crack.before_opening(vec2(0, -10)).length() < 2
  expect crack.before_opening(vec2(0, 200)) == vec2(0, 200)
}

test "a crack that slips leaves the two halves of an older vein out of line" {
  cracks = [upright(0), level(0, slip: 1)]
  expect episode_at(cracks, 15, 12) == 0 and episode_at(cracks, -15, 12) is none
  expect episode_at(cracks, -15, -12) == 0 and episode_at(cracks, 15, -12) is none
}

test "opening a crack and closing it again puts the stone back" {
  (crack, point) = (level(0, slip: -0.8), vec2(each(-395, 0, 120), each(-60, 4, 25)))
  expect (crack.before_opening(crack.after_opening(point)) - point).length() < 0.5
}

// ## A slow model, which goes through every stretch

fn plain_stretch_at(stretches: [Stretch], point: Vec2) -> Stretch? {
  stretches
    .filter(it => it.bearing(point).clearance() < 0)
    .min_by(it => it.bearing(point).clearance())
}

fn plain_before_opening(stretches: [Stretch], point: Vec2) -> Vec2 {
  var total = Vec2.zero()
  for stretch in stretches.filter(it => it.is_within_reach(point)) { total += stretch.shift(point) }
  point - total
}

test "passing over distant bundles changes no bit of any answer" (seed: u16, force: u8) {
  var rng = random.new(seed)
  blow = Blow { at: vec2(0, 0), angle: F32(seed % 6), force: F32(force) / 255, seed }
  bare = Target { outline: Outline { seed: 1 }, cracks: [], strengths: [] }
  crack = fracture.fracture(bare, blow).crack
  for stretch in crack.stretches {
    // These are on a wall, inside the crack, and at the limit of a stretch's reach.
    for distance in [stretch.from_radius, stretch.from_radius / 2, 190] {
      point = stretch.from + shading.direction(F32(rng.float()) * 6.28) * distance
      expect crack.stretch_at(point) == plain_stretch_at(crack.stretches, point)
      expect crack.before_opening(point) == plain_before_opening(crack.stretches, point)
    }
  }
}
