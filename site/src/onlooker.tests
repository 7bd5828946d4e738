// A slow model of what someone sees on a finished stone, which the search is tested against. It
// reads the stone point by point, and shares neither code nor limits with the search.
import math { pi }
import shading { Vec2, direction, vec2 }
import ./puzzle { Cut }
import ./stone { Stone }

// This stands for anything but a vein, and is less than any episode.
const rock = -1

// ## Reading a ring

// Whether the younger vein shows at a place, clear of the rim, with the older on both sides of it.
pub fn can_read(stone: Stone, at: Vec2, cut: Cut) -> Bool {
  if stone.outline.depth(at) <= 15 or stone.face().vein_at(at)?.episode != cut.younger {
    return false
  }

  // It looks every 3 degrees, and takes ways that are 135 degrees or more apart for two sides.
  meets = List.filled_by(120, k => leads_to_older(stone, at, direction(F32(k) * pi / 60), cut))
  for way in 0..120 {
    for apart in 45..=60 {
      if meets[way] and meets[(way + apart) % 120] { return true }
    }
  }

  false
}

// Whether going this way leads straight from the younger vein into the older, within the loupe's
// field. Later veins may lie inside the younger.
fn leads_to_older(stone: Stone, at: Vec2, way: Vec2, cut: Cut) -> Bool {
  var last = cut.younger
  for halves in 1..=124 {
    seen = stone.face().vein_at(at + way * (F32(halves) / 2))?.episode else rock
    if seen < cut.younger { return seen == cut.older and last == cut.younger }
    last = seen
  }

  false
}

// ## Looking for crossings

// The episode that shows in each cell of a grid, for the cells in the veins and beside them.
type Tracing { cells: Map<(Int, Int), Int> = Map() }

const cell_size: F32 = 2

fn cell_of(place: Vec2) -> (Int, Int) {
  (place.x.round().to_int_clamped(), place.y.round().to_int_clamped())
}

// Spreads out from every stretch, since most of a stone is bare and not worth looking at.
fn trace_veins(stone: Stone) -> Tracing {
  var tracing = Tracing {}, waiting = List<(Int, Int)>()
  for episode, crack in stone.cracks {
    for stretch in crack.stretches {
      var at = stretch.from
      for later in stone.cracks[episode + 1..] { at = later.after_opening(at) }
      waiting.push(cell_of(at / cell_size))
    }
  }

  while waiting.pop() is some((x, y)) {
    if tracing.cells.has((x, y)) { continue }
    seen = plain_vein_at(stone, vec2(F32(x), F32(y)) * cell_size)
    tracing.cells[(x, y)] = seen
    if seen != rock {
      waiting.extend([(x + 1, y), (x - 1, y), (x, y + 1), (x, y - 1)])
    }
  }

  tracing
}

// Nothing is plain near the slab's edge, or at the very tip of a crack.
fn plain_vein_at(stone: Stone, at: Vec2) -> Int {
  if stone.outline.depth(at) < 25 { return rock }
  if stone.face().vein_at(at) is some(seen) and seen.stretch.radius() >= 1.5 {
    seen.episode
  } else {
    rock
  }
}

fn Tracing.at(self, place: Vec2) -> Int { @cells.get(cell_of(place)) else rock }

// Each pair of veins for which some straight line runs from the older, through the younger and into
// the older again.
pub fn plain_cuts(stone: Stone) -> List<Cut> {
  tracing = trace_veins(stone)
  var found = List<Cut>()
  for cell, older in tracing.cells {
    if older == rock { continue }
    start = vec2(F32(cell.0), F32(cell.1))
    for turn in 0..16 {
      way = direction(F32(turn) * pi / 16)
      younger = tracing.at(start + way)
      if younger <= older or found.has(Cut { older, younger }) { continue }
      line = List.filled_by(43, k => tracing.at(start + way * F32(k - 2)))
      if reads_as_cut(line, older, younger) { found.push(Cut { older, younger }) }
    }
  }

  found
}

// Three cells of the older vein lie beyond each wall, and two of the younger inside it. Between
// those there may be later veins too.
fn reads_as_cut(line: [Int], older: Int, younger: Int) -> Bool {
  end = 3 + (line[3..line.size - 2].find_where(seen => seen < younger) else return false)
  line[..5] == [older, older, older, younger, younger]
    and line[end - 2..end + 3] == [younger, younger, older, older, older]
}
