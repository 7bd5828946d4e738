// A grid over the slab for each crack, which lets a shader find its way through the stone without
// looking at every stretch. It stays on the GPU.
import gpu
import graphics { Grid }
import shading { Vec2, floor, vec2 }
import ../crack { Crack, Stretch }
import ../minerals { Mineral }

const spacing: F32 = 5
const columns = 344
const rows = 248
const top_left: Vec2 = vec2(-F32(columns), -F32(rows)) * (spacing / 2)

// `shift` is how far the crack moved the stone here. `nearest` is the stretch whose wall is
// closest, and `clearance` is how far away that is. Until the crack opens it's only a line, so the
// stretch to draw is `central`, whose middle is closest.
pub data Knot { shift: Vec2, nearest: u32, central: u32, clearance: F32 }

const untouched = Knot { shift: vec2(0, 0), nearest: 0, central: 0, clearance: 1000 }

// The cracks' grids are stacked one below another.
pub type Chart { knots: Grid<Knot> }

pub fn Chart.new() -> Chart {
  Chart { knots: Grid.filled(columns, rows * Mineral.all.size, untouched) }
}

// `first` is the number to give the crack's first stretch.
pub fn Chart.plot(edit self, layer: Int, crack: Crack, first: u32) {
  stretches = gpu.Buffer.of(crack.stretches)
  top = layer * rows
  @knots.update((x, y, edit knot) => {
    if y < top or y >= top + rows { return }
    knot = measure(stretches.items(), top_left + vec2(F32(x), F32(y - top)) * spacing, first)
  })
}

fn measure(stretches: [Stretch], point: Vec2, first: u32) -> Knot {
  var knot = untouched, least_across: F32 = 1000
  for k, stretch in stretches {
    if not stretch.is_within_reach(point) { continue }
    knot.shift += stretch.shift(point)
    (number, bearing) = (first +% u32.wrap(k), stretch.bearing(point))
    if bearing.clearance() < knot.clearance {
      (knot.nearest, knot.clearance) = (number, bearing.clearance())
    }

    if bearing.across.abs() < least_across {
      (knot.central, least_across) = (number, bearing.across.abs())
    }
  }

  knot
}

// The four knots round a point, and where the point lies among them.
pub data Mesh { knots: [Knot; 4], within: Vec2 }

pub inline fn Chart.around(self, layer: u8, point: Vec2) -> Mesh {
  place = (point - top_left) / spacing
  x = place.x.to_int_clamped(0, columns - 2)
  y = place.y.to_int_clamped(0, rows - 2) + Int(layer) * rows
  Mesh {
    knots: [@knots.at(x, y), @knots.at(x + 1, y), @knots.at(x, y + 1), @knots.at(x + 1, y + 1)],
    within: place - place.map(floor),
  }
}

pub fn Mesh.shift(self) -> Vec2 {
  above = @knots[0].shift.mix(@knots[1].shift, @within.x)
  below = @knots[2].shift.mix(@knots[3].shift, @within.x)
  above.mix(below, @within.y)
}

pub fn Mesh.is_near_crack(self) -> Bool { @knots[0].clearance < spacing * 2.5 }
