// Blows, cracks and stones for tests to work on.
import random
import shading { Vec2, vec2 }
import ../crack { Crack, Stretch }
import ../feed { Feed }
import ../fracture { Blow }
import ../game { Game }
import ../minerals { Mineral }
import ../stone { Stone }

// ## Cracks that are drawn by hand

// A straight crack with round ends.
pub fn straight(from: Vec2, to: Vec2, slip: F32 = 0, radius: F32 = 10) -> Crack {
  count = ((to - from).length() / 10).to_int_clamped()
  stretches = List.filled_by(count, k => Stretch {
    from: from.mix(to, F32(k) / F32(count)),
    to: from.mix(to, F32(k + 1) / F32(count)),
    from_radius: radius,
    to_radius: radius,
    along: F32(k) * 10,
    slip,
  })

  Crack.new(stretches)
}

pub fn level(y: F32, slip: F32 = 0, radius: F32 = 10) -> Crack {
  straight(vec2(-400, y), vec2(400, y), slip: slip, radius: radius)
}

pub fn upright(x: F32, radius: F32 = 10) -> Crack {
  straight(vec2(x, -400), vec2(x, 400), radius: radius)
}

// ## Stones that are struck

pub fn blow_at(x: F32, y: F32, angle: F32, seed: Int = 1) -> Blow {
  Blow { at: vec2(x, y), angle, force: 0.7, seed }
}

pub fn stone_from(blows: [Blow]) -> Stone {
  var stone = Stone.new(1)
  for k, blow in blows { expect stone.strike(blow, Mineral.all[k], :stream) }
  stone
}

// Six blows, scattered over the middle of the slab.
pub fn weathered(seed: Int) -> Stone {
  stone_from(List.filled_by(6, k => {
    luck = seed * 20 + k * 3
    (x, y) = (shading.random(luck) * 900 - 450, shading.random(luck + 1) * 500 - 250)
    blow_at(x, y, shading.random(luck + 2) * 3.14, seed: luck)
  }))
}

pub fn puzzle_stone(seed: Int) -> Stone {
  var game = Game.new(seed)
  game.find_puzzle()
  game.stone
}

// All eight minerals, struck close together as a player might.
pub fn knotted(seed: Int, feed: Feed = :stream) -> Stone {
  var stone = Stone.new(seed), rng = random.new(seed)
  while rng.choice(stone.unused_minerals()) is some(mineral) {
    blow = Blow {
      at: vec2(F32(rng.float()), F32(rng.float())) * 300 - 150,
      angle: F32(rng.float()) * 6.28,
      force: F32(rng.float()),
      seed: rng.below(1_000_000),
    }

    expect stone.strike(blow, mineral, feed)
  }

  stone
}

// Six of the sea's blows, and then a drag and a tap.
pub fn full_stone(seed: Int) -> Stone {
  var game = Game.on_the_beach(seed)
  while game.stone.episodes.size < 6 { game.step(0.25) }
  for (from, to) in [(vec2(-310.5, 120.25), vec2(-95, -33)), (vec2(205, -77.7), vec2(205, -77.7))] {
    game.set_feed(Feed.all[(seed + game.stone.episodes.size) % 3])
    game.press(:keys, from)
    game.point(:keys, to)
    game.release(:keys)
  }

  game.stone
}
