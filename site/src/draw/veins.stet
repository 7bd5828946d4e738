// The veins as the GPU sees them. Its walk through them is the one that crack.vein_at makes.
import gpu
import shading { Rgb, Vec2, black, noise, smoothstep }
import ../crack { Bearing, Crack, Stretch }
import ../stone { Stone }
import ../vein { Vein }
import ./chart { Chart, Mesh }
import ./crystals { Growth, Spot }
import ./habits { Habit }

// A stretch, with the growth at each of its ends.
data Piece { stretch: Stretch, from: Growth, to: Growth }

// `plotted` is the cracks that the chart has, and `count` is how many of them show.
pub type Veins {
  chart: Chart,
  plotted: List<Crack> = [],
  pieces: gpu.Buffer<Piece>,
  habits: gpu.Buffer<Habit>,
  count: u8 = 0,
}

pub fn Veins.new() -> Veins {
  Veins {
    chart: Chart.new(),
    pieces: gpu.Buffer.of(List<Piece>()),
    habits: gpu.Buffer.of(List<Habit>()),
  }
}

pub fn Veins.show(edit self, stone: Stone) {
  if @plotted == stone.cracks { return }
  var pieces = List<Piece>()
  for layer, crack in stone.cracks {
    if @plotted.get(layer) != crack { @chart.plot(layer, crack, u32(pieces.size)) }
    pieces.append(pieces_of(crack, stone.episodes[layer].vein))
  }

  @plotted = stone.cracks
  @pieces = gpu.Buffer.of(pieces)
  @habits = gpu.Buffer.of(stone.episodes.map(episode => habits.habit(episode.mineral)))
  @count = u8(stone.cracks.size)
}

fn pieces_of(crack: Crack, vein: Vein) -> List<Piece> {
  List.filled_by(crack.stretches.size, k => Piece {
    stretch: crack.stretches[k],
    from: growth_at(vein, vein.sites[k].upstream),
    to: growth_at(vein, k),
  })
}

fn growth_at(vein: Vein, site: Int) -> Growth {
  fill = vein.fills[site]
  Growth { left: F32(fill.left), right: F32(fill.right) } / F32(vein.sites[site].width)
}

// What the veins put at one pixel. `bare` is how much of the rock shows there too, and `origin` is
// where that rock was before the first blow.
pub data Inlay { color: Rgb, bare: F32, origin: Vec2 }

// `blur` is the size of a pixel.
pub fn Veins.inlay_at(self, point: Vec2, blur: F32, glint: F32) -> Inlay {
  var inlay = Inlay { color: black, bare: 1, origin: point }
  for layer in reverse 0..@count {
    mesh = @chart.around(layer, inlay.origin)
    if mesh.is_near_crack() {
      spot = @spot_at(mesh, inlay.origin, blur)
      inlay.cover_with(spot, @habits.items()[layer], glint)
      if inlay.bare == 0 { break }
    }

    inlay.origin -= mesh.shift()
  }

  inlay
}

// A dark line along each wall sets a vein off from whatever it cuts.
fn Inlay.cover_with(edit self, spot: Spot, habit: Habit, glint: F32) {
  clearance = spot.across.abs() - spot.radius
  cover = smoothstep(spot.blur * 0.7, -spot.blur * 0.7, clearance)
  if cover > 0 {
    @color += crystals.vein_color(spot, habit, glint) * (cover * @bare)
  }

  selvage = smoothstep(1.6 + spot.blur, 0.4, clearance) * smoothstep(0, 3, spot.radius)
  @bare *= (1 - cover) * (1 - selvage * 0.75)
}

// Near a fork, each knot of the mesh may name a different stretch.
fn Veins.spot_at(self, mesh: Mesh, point: Vec2, blur: F32) -> Spot {
  pieces = @pieces.items()
  var nearest = mesh.knots[0].nearest, least: F32 = 1000
  for knot in mesh.knots {
    clearance = pieces[knot.nearest].stretch.bearing(point).clearance()
    if clearance < least { (nearest, least) = (knot.nearest, clearance) }
  }

  Piece { stretch, from, to } = pieces[nearest]
  bearing = stretch.bearing(point)
  roughness = (noise(point * 0.21) - 0.5) * min(bearing.radius * 0.5, 1.8)
  Spot {
    along: stretch.along + (point - stretch.from).dot(stretch.heading()),
    across: bearing.across,
    radius: bearing.radius + roughness,
    growth: from + (to - from) * bearing.share,
    blur,
  }
}
