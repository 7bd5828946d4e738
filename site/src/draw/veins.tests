// These run the shader's own code on the CPU, and compare what it draws with crack.youngest_at.
import shading { direction, vec2 }
import ../crack
import ../crossings { Crossing, search }
import ../feed { Feed }
import ../playback { Playback }
import ../testing/stones { blow_at, knotted, puzzle_stone }

const rock = -1

// A trickle leaves no gaps, which have no color to be known by.
fn solid_knot(seed: Int) -> Stone { knotted(seed, feed: :trickle) }

// Shows the first few episodes, each dyed so that its red over its green is its number.
fn show_dyed(edit veins: Veins, stone: Stone, episode_count: Int) {
  var playback = Playback.new()
  playback.seek(stone, F32(episode_count))
  veins.show(stone, playback.showing)
  veins.habits = gpu.Buffer.of(List.filled_by(stone.episodes.size, episode => {
    dye = rgb(F32(episode), 1, 0) * 1000
    Habit { early: dye, late: dye, breadth: 5, point: 1 }
  }))
}

fn drawn_at(veins: Veins, point: Vec2) -> Int {
  color = veins.inlay_at(point, 0.001, 0).color
  if color.g < 1 { rock } else { (color.r / color.g).round().to_int_clamped() }
}

fn found_at(cracks: [Crack], point: Vec2) -> Int {
  crack.youngest_at(cracks, point)?.episode else rock
}

// The shader roughens each wall, and only knows how the stone has moved at the knots of its chart.
fn is_by_a_wall(cracks: [Crack], point: Vec2) -> Bool {
  here = found_at(cracks, point)
  List
    .filled_by(48, k => point + direction(F32(k / 2) * 0.2618) * F32(k % 2 + 1))
    .any(near => found_at(cracks, near) != here)
}

// Where two branches of a crack run together, the chart may know only one of them, and the shader
// then leaves a speck out of the other. Only branches have stretches equally far from the blow.
fn is_in_a_fork(cracks: [Crack], point: Vec2) -> Bool {
  seen = crack.youngest_at(cracks, point) else return false
  alongs = cracks[seen.episode].stretches
    .filter(stretch => stretch.bearing(seen.at).clearance() < 5)
    .map(stretch => stretch.along)
  alongs.any(along => alongs.count(other => other == along) > 1)
}

// The points are closest together in the middle, where the veins are, and reach the slab's corners.
fn expect_drawn_as_found(veins: Veins, cracks: [Crack]) {
  var wrong = List<Vec2>(), drawn_episodes = Set<Int>()
  for k in 0..150 * 150 {
    spread = vec2(F32(k % 150), F32(k / 150)) / 74.5 - 1
    point = spread * (spread * spread + 0.6) * vec2(525, 375)
    drawn = drawn_at(veins, point)
    drawn_episodes.add(drawn)
    if drawn == found_at(cracks, point) { continue }
    if not is_by_a_wall(cracks, point) and not is_in_a_fork(cracks, point) { wrong.push(point) }
  }

  expect wrong == []
  expect drawn_episodes.size == cracks.size + 1
}

test "all over a stone with eight veins, the shader draws the one that the game finds" {
  set_time_limit(2m)
  stone = solid_knot(each(0, 8, 18, 21))
  var veins = Veins.new()
  show_dyed(edit veins, stone, 8)
  expect_drawn_as_found(veins, stone.cracks)
}

test "a replay draws the stone as it was, and a new stone keeps nothing of the last" {
  set_time_limit(2m)
  var veins = Veins.new()
  for stone in [solid_knot(4), solid_knot(5)] {
    for episode_count in [5, 0, 2, 5] {
      show_dyed(edit veins, stone, episode_count)
      expect_drawn_as_found(veins, stone.cracks[..episode_count])
    }
  }
}

test "at every ring the shader draws the younger vein" {
  set_time_limit(2m)
  stone = solid_knot(each(0..3))
  var veins = Veins.new()
  show_dyed(edit veins, stone, 8)
  rings = search(stone.face())
  expect rings.size >= 12
  expect rings.filter(ring => drawn_at(veins, ring.at) != ring.cut.younger) == []
}

// How many square units of the older vein the loupe shows brightly on one side of a ring. The dark
// line along a wall dims it, and so does a gap.
fn older_drawn(edit veins: Veins, stone: Stone, ring: Crossing, side: F32) -> Int {
  veins.habits = gpu.Buffer.of(List.filled_by(stone.episodes.size, episode => {
    dye = rgb(if episode == ring.cut.older { 1000 } else { 0 }, 0, 0)
    Habit { early: dye, late: dye, breadth: 5, point: 1, banding: 0, luster: 0 }
  }))

  List
    .filled_by(89 * 60, k => vec2(F32(k % 89 - 44), F32(k / 89 + 1) * side).rotate(ring.heading))
    .filter(offset => offset.length() < 60 and stone.outline.depth(ring.at + offset) > 0)
    .count(offset => veins.inlay_at(ring.at + offset, 0.5, 0).color.r > 400)
}

// The first of these stones has the least that can be seen, which is the very tip of a crack. Each
// of the others has a place where the older vein is only a sliver on one side.
test "at every ring the shader draws the older vein on both sides" {
  set_time_limit(2m)
  stone = each(puzzle_stone(each(485, 8, 733, 1301)), knotted(each(77, 141)))
  var veins = Veins.new()
  show_dyed(edit veins, stone, stone.episodes.size)
  rings = search(stone.face())
  expect rings.size >= 5
  for ring in rings {
    expect older_drawn(edit veins, stone, ring, 1) >= 7
    expect older_drawn(edit veins, stone, ring, -1) >= 7
  }
}

test "a stone that has the last one's cracks is drawn with its own gaps" {
  var veins = Veins.new()
  for feed in [Feed.trickle, :flood] {
    var stone = Stone.new(1)
    expect stone.strike(blow_at(0, 0, 0), :quartz, feed)
    var playback = Playback.new()
    playback.seek(stone, 1)
    veins.show(stone, playback.showing)
    has_gaps = veins.pieces.items().any(piece => piece.to.left + piece.to.right < 0.9)
    expect has_gaps == (feed == :flood)
  }
}
