// The blows that the sea deals when nobody else is striking the stone.
import random { Rng }
import shading { Vec2, direction, mix, vec2 }
import ./feed { Feed }
import ./fracture { Blow }
import ./seeds
import ./stone { Stone }

// An angle that's likely to cross the last crack.
pub fn crosswise(stone: Stone, edit rng: Rng) -> F32 {
  (stone.episodes.last()?.blow.angle else -1.2) + 0.7 + F32(rng.float()) * 0.9
}

// Strikes with any mineral that's left.
pub fn strike(edit stone: Stone, edit rng: Rng) {
  mineral = rng.choice(stone.unused_minerals()) else panic("the sea stops before the minerals do")
  angle = crosswise(stone, edit rng)
  blow = Blow {
    at: fresh_place(stone, angle, edit rng),
    angle,
    force: mix(0.6, 1, F32(rng.float())),
    seed: seeds.draw(edit rng),
  }

  feed = Feed.all[rng.below(Feed.all.size)]
  if not stone.strike(blow, mineral, feed) { panic("the sea strikes well inside the slab") }
}

// Of a few places, the one that's farthest from any earlier blow. They're all off to one side of
// the line through the middle, so that the veins make a net and don't all meet in one knot.
fn fresh_place(stone: Stone, angle: F32, edit rng: Rng) -> Vec2 {
  var best = Vec2.zero(), most_room: F32 = -1
  for k in 0..4 {
    (along, aside) = rng.float32_pair()
    offset = vec2(along - 0.5, mix(0.4, 1, aside) * (F32(k % 2) * 2 - 1))
    place = offset.rotate(direction(angle)) * vec2(470, 300)
    room = stone.episodes.map(episode => (episode.blow.at - place).length()).min() else 0
    if room > most_room { (best, most_room) = (place, room) }
  }

  best
}

test "the sea never misses" (seed: u16) {
  var stone = Stone.new(seed), rng = random.new(seed)
  for _ in 0..2 { strike(edit stone, edit rng) }
  expect stone.episodes.size == 2
}
