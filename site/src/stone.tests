import shading { vec2 }
import ./testing/stones { blow_at }

// The share of a crack that's left as gaps, averaged over ten stones.
fn share_left_open(feed: Feed) -> F64 {
  var open = 0, whole = 0
  for seed in 0..10 {
    var stone = Stone.new(seed)
    expect stone.strike(blow_at(0, 0, 0.3, seed: seed), :quartz, feed)
    open += stone.episodes[0].vein.fills.sum(fill => fill.room)
    whole += stone.episodes[0].vein.sites.sum(site => site.width)
  }

  F64(open) / F64(whole)
}

test "a trickle fills a crack solid, and a flood leaves gaps" {
  expect share_left_open(:trickle) == 0
  expect 0.02 < share_left_open(:stream) < share_left_open(:flood) < 0.3
}

test "a blow on the sand does nothing, and nor does a mineral that's been used" {
  var stone = Stone.new(1)
  expect not stone.strike(blow_at(830, 590, 0), :quartz, :stream)
  expect stone.strike(blow_at(0, 0, 0), :quartz, :stream)
  expect not stone.strike(blow_at(100, 100, 1), :quartz, :stream)
  expect stone.episodes.size == 1 and stone.unused_minerals().size == 7
}

test "a blow anywhere leaves its mineral where it fell" (
  seed: u8,
  blows: [(i8, i8, u8, u8, Feed)],
) {
  var stone = Stone.new(seed)
  for k, (x, y, angle, force, feed) in blows[..min(blows.size, 4)] {
    at = vec2(F32(x) * 6.6, F32(y) * 4.7)
    blow = Blow { at, angle: F32(angle), force: F32(force) / 255, seed: Int(seed) + k }
    if not stone.strike(blow, Mineral.all[k], feed) { continue }

    newest = stone.episodes.size - 1
    expect stone.face().vein_at(at)?.episode == newest
    expect stone.episodes[newest].vein.sites.size == stone.cracks[newest].stretches.size
    expect 100 < stone.episodes[newest].vein.ticks < 400
  }
}

test "a vein is fed along its own crack, and holds as much as there's room for" (
  seed: u8,
  feed: Feed,
) {
  var stone = Stone.new(seed)
  expect stone.strike(blow_at(0, 0, 0, seed: seed), :quartz, feed)
  stretches = stone.cracks[0].stretches
  for k, site in stone.episodes[0].vein.sites {
    feeder = stretches[site.upstream]
    expect if stretches[k].along == 0 { site.upstream == 0 } else { stretches[k].from == feeder.to }

    // A square unit holds 200 micrograms, and a width is rounded to a whole number of ticks. What
    // fits by the edge has a test of its own.
    if area_on_slab(stone, stretches[k]) < stretches[k].radius() * 19.99 { continue }
    area = (stretches[k].from_radius + stretches[k].to_radius) * 10
    expect (F32(site.width) - area * 200).abs() <= 500
  }
}

// How many strides of some slanting cracks lie inside an older vein of this mineral.
fn strides_inside(mineral: Mineral) -> Int {
  var strides = 0
  for seed in 0..5 {
    var stone = Stone.new(1)
    expect stone.strike(blow_at(0, 100, 0, seed: seed), mineral, :stream)
    expect stone.strike(blow_at(-150, 0, 0.8, seed: seed + 9), :pyrite, :stream)
    strides += stone.cracks[1].stretches.count(
      it => crack.youngest_at(stone.cracks[..1], it.to) is not none
    )
  }

  strides
}

test "the same blows follow a vein of calcite, and cut one of quartz" {
  expect strides_inside(:calcite) > 2 * strides_inside(:quartz)
}

test "the hardest blow on a weak vein runs far along the stone" {
  var stone = Stone.new(192)
  expect stone.strike(Blow { ..blow_at(0, 0, 0, seed: 192), force: 0.75 }, :calcite, :trickle)
  blow = Blow { at: vec2(109, -9), angle: 1.925, force: 1, seed: 1192 }
  expect stone.face().vein_at(blow.at)?.episode == 0 and stone.strike(blow, :pyrite, :trickle)
  expect stone.cracks[1].extent() > 500
}

test "a blow by the edge leaves no more mineral in its vein than the slab has room for" {
  var stone = Stone.new(1), x: F32 = 600
  while stone.can_be_struck_at(vec2(x + 1, 0)) { x += 1 }
  expect stone.strike(Blow { ..blow_at(x, 0, 1.57), force: 1 }, :quartz, :trickle)

  // Each of these points stands for four square units, which hold 800 micrograms.
  points = List.filled_by(200 * 600, k => vec2(F32(k % 200) * 2 + 450, F32(k / 200) * 2 - 600))
  room = points.count(point => stone.face().vein_at(point) is not none) * 800
  expect stone.episodes[0].vein.deposited() < room * 5 / 4
}

// The area of a stretch that's on the slab, counted at 400 points.
fn area_on_slab(stone: Stone, stretch: crack.Stretch) -> F32 {
  points = List.filled_by(400, k => {
    (along, across) = ((F32(k % 20) + 0.5) / 20, (F32(k / 20) - 9.5) / 10)
    stretch.from.mix(stretch.to, along)
      + stretch.heading().perpendicular() * (across * stretch.radius())
  })

  F32(points.count(point => stone.outline.depth(point) > 0)) / 400 * stretch.radius() * 20
}

test "wherever a blow falls, its vein holds what fits on the slab, and has no gaps off it" (
  seed: u8,
  bearing: u8,
  angle: u8,
  inset: u8,
  feed: Feed,
) {
  var stone = Stone.new(seed), at = shading.direction(F32(bearing)) * 900
  while stone.outline.depth(at) < 13 + F32(inset) / 4 { at *= 0.995 }
  expect stone.strike(
    Blow { ..blow_at(at.x, at.y, F32(angle), seed: seed), force: 1 },
    :quartz,
    feed,
  )

  vein = stone.episodes[0].vein
  areas = stone.cracks[0].stretches.map(stretch => area_on_slab(stone, stretch))
  expect (F32(vein.sites.sum(site => site.width)) / (areas.sum() * 200) - 1).abs() < 0.05
  expect feed != :trickle or vein.is_solid()
  for k, stretch in stone.cracks[0].stretches {
    is_in_the_air = stone.outline.depth(stretch.middle()) < -stretch.radius() * 1.5 - 5
    expect not is_in_the_air or vein.sites[k].width == 0
  }
}

// A stone with one old vein, and a newer crack that's fed like this. A blow that would miss is
// moved in to the slab's edge.
fn struck_with(feed: Feed, blow: Blow) -> Stone {
  var stone = Stone.new(blow.seed)
  expect stone.strike(blow_at(0, 0, 0, seed: blow.seed), :calcite, :flood)
  var at = blow.at
  while not stone.can_be_struck_at(at) { at *= 0.99 }
  expect stone.strike(Blow { ..blow, at }, :quartz, feed)
  stone
}

fn any_blow(drawn: (i8, i8, u8, u8, u8)) -> Blow {
  (x, y, angle, force, seed) = drawn
  Blow { at: vec2(F32(x) * 6.6, F32(y) * 4.7), angle: F32(angle), force: F32(force) / 255, seed }
}

type Tick = Int where 1 <= it <= 280

fn eased_at(stone: Stone, tick: Size) -> Stone {
  var eased = copy stone
  eased.ease_off(tick)
  eased
}

test "easing off before any crystal has grown gives the very stone that a trickle would have" (
  drawn: (i8, i8, u8, u8, u8),
) {
  set_time_limit(2m)
  blow = any_blow(drawn)
  expect eased_at(struck_with(each(:stream, :flood), blow), 0) == struck_with(:trickle, blow)
}

// Where a crack only grazes the slab, each wall gains the least that it can, so it can't slow down.
fn is_past_graze(episode: Episode, k: Size) -> Bool {
  site = episode.trickle[k]
  site.left_rate + site.right_rate == 2 or (k > 0 and is_past_graze(episode, site.upstream))
}

test "easing off seals a crack in the same tick, and never leaves it less solid" (
  drawn: (i8, i8, u8, u8, u8),
  tick: Tick,
) {
  set_time_limit(2m)
  stone = struck_with(each(:stream, :flood), any_blow(drawn))
  (alone, eased) = (stone.episodes[1].vein, eased_at(stone, tick).episodes[1].vein)
  expect eased.ticks == alone.ticks and eased.supplied == alone.supplied
  expect eased.deposited() >= alone.deposited()
  for k, fill in eased.fills {
    expect fill.room <= alone.fills[k].room or is_past_graze(stone.episodes[1], k)
  }
}

test "a branch that grazes the rim is sealed off as soon as it would be, but its vein still gains" {
  var stone = Stone.new(228)
  blow = Blow { at: vec2(284.2091, -507.93738), angle: 3.2181852, force: 0.51070964, seed: 228 }
  expect stone.strike(blow, :quartz, :flood)
  (alone, eased) = (stone.episodes[0].vein, eased_at(stone, 39).episodes[0].vein)
  expect eased.fills[125].room > alone.fills[125].room and is_past_graze(stone.episodes[0], 125)
  expect eased.deposited() > alone.deposited() + 200_000
}

test "the sooner a hard flood is eased off, the more solid its vein" {
  stone = struck_with(:flood, Blow { ..blow_at(50, 50, 1.2, seed: each(0..6)), force: 1 })
  stones = [0, 30, 60, 90, 120, 150].map(tick => eased_at(stone, tick)) + [stone]
  gaps = stones.map(it => it.episodes[1].vein.fills.sum(fill => fill.room))
  expect gaps[0] == 0
  for k in 1..gaps.size { expect gaps[k - 1] < gaps[k] }
}

// A place is fed for the whole of the tick in which it's sealed off, so a later press may gain
// that.
test "no place loses more than a tick's growth by being eased off sooner" (
  drawn: (i8, i8, u8, u8, u8),
  one: Tick,
  other: Tick,
) {
  set_time_limit(2m)
  stone = struck_with(each(:stream, :flood), any_blow(drawn))
  sooner = eased_at(stone, min(one, other)).episodes[1].vein
  later = eased_at(stone, max(one, other)).episodes[1].vein
  for k, site in stone.episodes[1].trickle {
    expect sooner.fills[k].room <= later.fills[k].room + site.left_rate + site.right_rate
      or is_past_graze(stone.episodes[1], k)
  }
}

test "a stream that would have sealed solid still does, whenever it's eased off" {
  var stone = Stone.new(11)
  blow = Blow { at: vec2(150, -120), angle: 11, force: 0, seed: 11 }
  expect stone.strike(blow, :quartz, :stream) and stone.episodes[0].vein.is_solid()
  for tick in 0..=280 { expect eased_at(stone, tick).episodes[0].vein.is_solid() }
}
