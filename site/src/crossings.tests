import shading { vec2 }
import ./fracture { Blow }
import ./onlooker
import ./stone { Stone }
import ./testing/stones {
  blow_at, knotted, level, puzzle_stone, stone_from, straight, upright, weathered,
}

fn gentle(x: F32, y: F32, angle: F32) -> Blow { Blow { ..blow_at(x, y, angle), force: 0 } }

test "two veins that cross once make one crossing" {
  found = search(stone_from([gentle(-100, 0, 0), gentle(0, -100, 1.57)]).face())
  expect found.map(crossing => crossing.cut) == [Cut { older: 0, younger: 1 }]
  expect found[0].at.length() < 50
}

test "veins that never meet make none" {
  expect search(stone_from([gentle(0, -300, 0), gentle(0, 300, 0)]).face()).is_empty()
  expect search(stone_from([]).face()).is_empty()
}

test "a crossing isn't counted where a third vein has broken it up" {
  stone = stone_from([gentle(-100, 0, 0), gentle(0, -100, 1.57)])
  meeting = meetings(stone.face()).max_by(it => it.boldness) else panic("the veins cross")
  broken = stone_from([
    gentle(-100, 0, 0),
    gentle(0, -100, 1.57),
    blow_at(meeting.at.x, meeting.at.y, 0.8),
  ])
  expect meeting.locate(stone.face())?.is_visible(stone.face()) == true
  expect meeting.locate(broken.face())?.is_visible(broken.face()) != true
}

test "at every crossing the younger vein shows, with the older close by" {
  stone = weathered(each(0..8))
  found = search(stone.face())
  expect found.size >= 5
  for crossing in found {
    expect stone.face().vein_at(crossing.at)?.episode == crossing.cut.younger
    nearby = List.filled_by(1600, k => crossing.at + vec2(F32(k % 40 - 20), F32(k / 40 - 20)) * 2)
    expect nearby.any(point => stone.face().vein_at(point)?.episode == crossing.cut.older)
  }
}

// This looks only at the finished stone, for a vein that's interrupted by another and goes on
// beyond it. It's slow, and knows nothing of how the search works.
fn is_interrupted(stone: Stone, older: Int, younger: Int) -> Bool {
  stone.cracks[older].stretches.any(stretch => {
    ends = [stretch.from, stretch.to].map(end => carried(stone, older, end))
    stretch.radius() > 4
      and stone.outline.depth(ends[0]) > 40
      and ends.all(end => stone.face().vein_at(end)?.episode == older)
      and stone.face().vein_at(ends[0].mix(ends[1], 0.5))?.episode == younger
  })
}

fn carried(stone: Stone, episode: Int, point: Vec2) -> Vec2 {
  var at = point
  for later in stone.cracks[episode + 1..] { at = later.after_opening(at) }
  at
}

test "wherever a vein is plainly cut in two, the search has those veins in that order" {
  stone = weathered(each(0..8))
  cuts = search(stone.face()).map(crossing => crossing.cut)
  var plain = List<Cut>()
  for younger in 0..6 {
    for older in 0..younger {
      if is_interrupted(stone, older, younger) { plain.push(Cut { older, younger }) }
    }
  }

  expect not plain.is_empty() and plain.all(cut => cuts.has(cut))
}

fn expect_rings_on_plain_cuts(stone: Stone) {
  ringed = search(stone.face()).map(crossing => crossing.cut)
  plain = onlooker.plain_cuts(stone)
  expect plain.size >= 5 and plain.filter(cut => not ringed.has(cut)) == []
}

// Each of the first seven stones has a crossing that's easy to miss, as where the younger vein has
// been split lengthwise.
test "every pair of veins that an onlooker sees cross has a ring" {
  set_time_limit(2m)
  expect_rings_on_plain_cuts(puzzle_stone(each(2, 42, 107, 127, 200, 228, 244, 0, 1, 3)))
}

test "so does every pair in a knot of eight, where later cracks have squeezed the veins" {
  set_time_limit(2m)
  expect_rings_on_plain_cuts(knotted(each(1029, 1077)))
}

// On each of the first five stones, a crossing has been pushed well away from where it was made.
test "an onlooker can read every ring" {
  set_time_limit(2m)
  stone = puzzle_stone(each(23, 41, 46, 57, 100, 137, 152, 212))
  rings = search(stone.face())
  expect rings.size >= 5
  expect rings.filter(ring => not onlooker.can_read(stone, ring.at, ring.cut)) == []
}

// ## What counts as visible, on cracks that are drawn by hand

// The cracks are listed from oldest to youngest.
fn face_with(cracks: [Crack]) -> Face { Face { outline: Stone.new(1).outline, cracks } }

// Each ring's older and younger episode.
fn ringed(cracks: List<Crack>) -> List<(Int, Int)> {
  search(face_with(cracks)).map(ring => (Int(ring.cut.older), Int(ring.cut.younger))).sorted()
}

test "a vein that's cut has a ring, however far its halves have slipped" {
  cracks = [
    upright(0, radius: each(1.6, 10)),
    level(0, slip: each(-1, 0, 1), radius: each(1.6, 25)),
  ]
  [ring] = search(face_with(cracks)) else panic("there's one crossing")
  expect ring.cut == Cut { older: 0, younger: 1 } and ring.at.length() < 3
}

test "so does a thin one that's cut at a slant" {
  x = F32(each(0..8)) * 0.3
  older = straight(vec2(x - 300, -300), vec2(x + 300, 300), radius: 1.1)
  expect ringed([older, level(0, radius: 4)]) == [(0, 1)]
}

test "a vein that's split lengthwise has a ring" {
  expect ringed([level(0), straight(vec2(-50, 0), vec2(50, 0), radius: 3)]) == [(0, 1)]
}

test "an older vein on only one side has none, and nor does a sliver of it on the other" {
  side: F32 = each(-1, 1)

  // Its round end reaches this far past the line where the younger vein opens.
  past: F32 = each(1.5, 8)
  older = straight(vec2(0, side * -400), vec2(0, side * (past - 10)))
  cracks = [older, level(0)]
  face = face_with(cracks)
  expect not meetings(face).is_empty() and face.vein_at(vec2(0, side * 10.2))?.episode == 0
  expect search(face).size == if past > 3 { 1 } else { 0 }
}

test "a hairline has no ring, whether it's the older vein or the younger" {
  expect ringed([upright(0, radius: 0.9), level(0)]) == []
  expect ringed([upright(0), level(0, radius: 0.9)]) == []
  expect ringed([upright(0, radius: 1.1), level(0, radius: 1.1)]) == [(0, 1)]
}

// Two thin veins that cross this far inside the slab's right edge.
fn crossed_at_depth(depth: F32) -> List<Crack> {
  var x: F32 = 500
  while Stone.new(1).outline.depth(vec2(x, 0)) > depth { x += 0.25 }
  [upright(x, radius: 1.6), straight(vec2(500, 0), vec2(900, 0), radius: 1.6)]
}

test "a crossing on the slab's rim or beyond it has no ring" {
  expect ringed(crossed_at_depth(each(-10, 5, 13))) == []
  expect ringed(crossed_at_depth(17)) == [(0, 1)]
}

test "a third vein inside the younger leaves the crossing, wherever it runs" {
  third = level(each(-6, 0, 3), slip: each(-1, 1), radius: each(2, 9))
  expect ringed([upright(0), level(0), third]) == [(0, 1), (1, 2)]
}

test "a third vein that parts the younger from the older leaves no crossing of those two" {
  third = level(each(-10, 10), radius: 4)
  expect not ringed([upright(0), level(0), third]).has((0, 1))
}

test "a pair that crosses twice has one ring, at the bolder place" {
  side: F32 = each(-1, 1)
  forked = Crack.new(upright(side * -250, radius: 3).stretches + upright(side * 250).stretches)
  [ring] = search(face_with([forked, level(0)])) else panic("a pair has one ring")
  expect (ring.at - vec2(side * 250, 0)).length() < 3
}

test "the rings are listed from left to right, which gives away nothing of their ages" {
  rings = search(face_with([upright(0), upright(250), upright(-250), level(0)]))
  expect rings.map(ring => ring.cut.older) == [2, 0, 1]
}
