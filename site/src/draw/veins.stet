// The veins as the GPU sees them. Its walk through them is the one that crack.youngest_at makes.
import gpu
import shading { Rgb, Vec2, black, exp, mix, noise, rgb, smoothstep }
import ../crack { Crack, Stretch }
import ../playback { Instant, Showing }
import ../recipe { Recipe }
import ../stone { Stone }
import ../vein { Vein }
import ./chart { Chart, Mesh }
import ./crystals { Growth, Spot }
import ./habits { Habit }
import ./light { sunward }

// A stretch, with the growth at each of its ends.
data Piece { stretch: Stretch, from: Growth, to: Growth }

// How far a crack has got. It has run for `length` from the blow, and the fluid has come `wetted`
// of the way. `opening` goes from 0 to 1 as its walls part.
data Progress { length: F32, opening: F32, wetted: F32 }

const finished = Progress { length: 100_000, opening: 1, wetted: 0 }

// A crack is this wide on each side before it opens.
const hairline: F32 = 1.3

// `plotted` is the stretches of each crack that the chart has, and `count` is how many of those
// cracks show. `pieces` was made for the instant `shown` of the stone that has this `recipe`.
pub type Veins {
  chart: Chart,
  plotted: List<List<Stretch>> = [],
  recipe: Recipe? = none,
  shown: Instant? = none,
  pieces: gpu.Buffer<Piece>,
  habits: gpu.Buffer<Habit>,
  count: u8 = 0,
  newest: Progress = finished,
}

pub fn Veins.new() -> Veins {
  Veins {
    chart: Chart.new(),
    pieces: gpu.Buffer.of(List<Piece>()),
    habits: gpu.Buffer.of(List<Habit>()),
  }
}

pub fn Veins.show(edit self, stone: Stone, showing: Showing?) {
  if not @has_plotted(stone) { @plot(stone) }
  if @shown == showing?.instant { return }
  (@shown, @count) = (showing?.instant, 0)
  Showing { instant, vein } = showing else return

  var pieces = List<Piece>()
  for k in 0..instant.episode {
    pieces.append(pieces_of(stone.cracks[k], stone.episodes[k].vein))
  }

  pieces.append(pieces_of(stone.cracks[instant.episode], vein))
  @pieces = gpu.Buffer.of(pieces)
  @count = u8(instant.episode + 1)
  @newest = progress_at(instant, stone.cracks[instant.episode].extent())
}

fn Veins.has_plotted(self, stone: Stone) -> Bool {
  for layer, crack in stone.cracks {
    if not @has_layer(layer, crack) { return false }
  }

  @recipe == Recipe.of(stone)
}

fn Veins.has_layer(self, layer: Int, crack: Crack) -> Bool {
  @plotted.get(layer) == crack.stretches
}

fn Veins.plot(edit self, stone: Stone) {
  var first = 0
  for layer, crack in stone.cracks {
    if not @has_layer(layer, crack) { @chart.plot(layer, crack, u32(first)) }
    first += crack.stretches.size
  }

  @habits = gpu.Buffer.of(stone.episodes.map(episode => habits.habit(episode.mineral)))
  @plotted = stone.cracks.map(crack => crack.stretches)
  (@recipe, @shown, @count) = (Recipe.of(stone), none, 0)
}

// The crack's glow trails behind its tips, so it goes on running a while after they've stopped.
fn progress_at(instant: Instant, extent: F32) -> Progress {
  if instant.stage() == :sealed { return finished }
  Progress {
    length: instant.progress(:running) * extent + instant.progress(:opening) * 1500,
    opening: smoothstep(0, 1, instant.progress(:opening)),
    wetted: instant.progress(:wetting) * (extent + 80),
  }
}

fn pieces_of(crack: Crack, vein: Vein) -> List<Piece> {
  fed = vein.fed_sites()
  var growths = List<Growth>()
  for k, site in vein.sites {
    (fill, width) = (vein.fills[k], F32(site.width))

    // Past the edge a crack holds nothing, so any of it that shows is drawn like the part before.
    growths.push(
      if site.width == 0 {
        copy growths[site.upstream]
      } else {
        Growth {
          left: F32(fill.left) / width,
          right: F32(fill.right) / width,
          wet: if fed[k] { 1 } else { 0 },
        }
      }
    )
  }

  List.filled_by(fed.size, k => Piece {
    stretch: crack.stretches[k],
    from: growths[vein.sites[k].upstream],
    to: growths[k],
  })
}

// What the veins put at one pixel. `bare` is how much of the rock shows there too, and `origin` is
// where that rock was before the first blow. `glow` is light of the crack's own.
pub data Inlay { color: Rgb = black, glow: Rgb = black, bare: F32 = 1, origin: Vec2 }

// `blur` is the size of a pixel.
pub fn Veins.inlay_at(self, point: Vec2, blur: F32, time: F32) -> Inlay {
  var inlay = Inlay { origin: point }, progress = @newest
  for layer in reverse 0..@count {
    mesh = @chart.around(layer, inlay.origin)
    if mesh.is_near_crack() {
      spot = progress.apply_to(@spot_at(mesh, inlay.origin, progress.opening, blur))
      if spot.along < progress.length {
        inlay.glow += progress.flash(spot)
        inlay.cover_with(spot, @habits.items()[layer], time)
      }

      if inlay.bare == 0 { break }
    }

    inlay.origin -= mesh.shift() * progress.opening
    progress = finished
  }

  inlay
}

fn Progress.apply_to(self, spot: Spot) -> Spot {
  wet = spot.growth.wet * smoothstep(0, 60, @wetted - max(spot.along, 0))
  Spot {
    ..spot,
    radius: mix(min(hairline, spot.radius), spot.radius, @opening),
    growth: Growth { ..spot.growth, wet },
  }
}

// Breaking rock flashes, which shows a running crack that would be too dark and thin to see.
fn Progress.flash(self, spot: Spot) -> Rgb {
  heat =
    exp((spot.along - @length) / 420) * smoothstep(0, 30, @length - spot.along) * (1 - @opening)
  from_wall = (spot.across.abs() - spot.radius).abs()
  rgb(1, 0.45 + heat * 0.4, 0.15 + heat * 0.5)
    * (heat * (exp(-from_wall / 0.9) * 1.6 + smoothstep(8, 0, from_wall) * 0.1))
}

// A dark line along each wall sets a vein off from whatever it cuts.
fn Inlay.cover_with(edit self, spot: Spot, habit: Habit, time: F32) {
  clearance = spot.across.abs() - spot.radius
  cover = smoothstep(spot.blur * 0.7, -spot.blur * 0.7, clearance)
  if cover > 0 {
    @color += crystals.vein_color(spot, habit, time) * (cover * @bare)
  }

  selvage = smoothstep(1.6 + spot.blur, 0.4, clearance) * smoothstep(0, 3, spot.radius)
  @bare *= (1 - cover) * (1 - selvage * 0.75)
}

// Near a fork, each knot of the mesh may name a different stretch.
fn Veins.spot_at(self, mesh: Mesh, point: Vec2, opening: F32, blur: F32) -> Spot {
  pieces = @pieces.items()
  var nearest = mesh.knots[0].nearest, least: F32 = 1000
  for knot in mesh.knots {
    named = if opening < 0.6 { knot.central } else { knot.nearest }
    seen = pieces[named].stretch.bearing(point)
    clearance = seen.across.abs() - seen.radius * opening
    if clearance < least { (nearest, least) = (named, clearance) }
  }

  Piece { stretch, from, to } = pieces[nearest]
  bearing = stretch.bearing(point)
  roughness = (noise(point * 0.21) - 0.5) * min(bearing.radius * 0.5, 1.8)
  Spot {
    along: stretch.along + (point - stretch.from).dot(stretch.heading()),
    across: bearing.across,
    radius: bearing.radius + roughness,
    growth: from + (to - from) * bearing.share,
    sunlit: -stretch.heading().cross(sunward.xy()) * 1.4,
    blur,
  }
}
