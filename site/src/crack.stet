// The shape of a crack, and how it moves the stone as it opens. Lengths are in tenths of a
// millimeter, measured from the middle of the slab, with y running down.
import math { pi }
import shading { Vec2, mix, saturate }

// How far from a stretch the stone is still moved by it.
const reach: F32 = 190

// A short straight piece of a crack. `along` is how far its start is from the blow, by way of the
// crack. `slip` is how far the walls slide past each other, for each unit that they open.
pub data Stretch { from: Vec2, to: Vec2, from_radius: F32, to_radius: F32, along: F32, slip: F32 }

// A point, as seen from a stretch. `share` runs from 0 at its start to 1 at its end, `across` is
// the signed distance from its middle line, and `radius` is half its width there.
pub data Bearing { share: F32, across: F32, radius: F32 }

pub fn Stretch.length(self) -> F32 { (@to - @from).length() }

pub fn Stretch.heading(self) -> Vec2 { (@to - @from).normalize_or_zero() }

pub fn Stretch.middle(self) -> Vec2 { @from.mix(@to, 0.5) }

pub fn Stretch.radius(self) -> F32 { (@from_radius + @to_radius) / 2 }

pub fn Stretch.is_within_reach(self, point: Vec2) -> Bool {
  (point - @middle()).length_squared() < reach * reach
}

pub fn Stretch.bearing(self, point: Vec2) -> Bearing {
  span = @to - @from
  share = saturate((point - @from).dot(span) / span.length_squared())
  offset = point - @from.mix(@to, share)
  across = if span.cross(offset) < 0 { -offset.length() } else { offset.length() }
  Bearing { share, across, radius: mix(@from_radius, @to_radius, share) }
}

// Whether a line passes through this stretch's middle line. One that only starts on it doesn't.
pub fn Stretch.is_crossed_by(self, from: Vec2, to: Vec2) -> Bool {
  (span, line) = (@to - @from, to - from)
  span.cross(from - @from) * span.cross(to - @from) < 0
    and line.cross(@from - from) * line.cross(@to - from) < 0
}

// The distance to the nearer wall, which is negative inside the crack.
pub fn Bearing.clearance(self) -> F32 { @across.abs() - @radius }

// How far this stretch has moved the stone that's now at `point`.
pub fn Stretch.shift(self, point: Vec2) -> Vec2 { Wedge.of(self).shift(point) }

// What a stretch's shift depends on, worked out ahead. `way` is the way that its walls part.
pub data Wedge { from: Vec2, to: Vec2, middle: Vec2, way: Vec2, radius: F32 }

fn Wedge.of(stretch: Stretch) -> Wedge {
  heading = stretch.heading()
  way = heading.perpendicular() + heading * stretch.slip
  Wedge {
    from: stretch.from,
    to: stretch.to,
    middle: stretch.middle(),
    way,
    radius: stretch.radius(),
  }
}

// The shift goes by the angle that the stretch fills as seen from the point, which jumps from one
// side to the other and is smooth everywhere else. So the moves of all the stretches simply add up,
// even at a fork or a tip. Out of reach, it's exactly zero.
inline fn Wedge.shift(self, point: Vec2) -> Vec2 {
  (to_start, to_end) = (@from - point, @to - point)
  angle = to_start.cross(to_end).atan2(to_start.dot(to_end) + 0.0001)
  fade = saturate(1 - (point - @middle).length_squared() / (reach * reach))
  @way * (@radius * angle / pi * fade * fade)
}

// As many F32s as fit in one of Wasm's vectors.
const bundle_size = 4

// A few stretches in a row, which are passed over together or worked on side by side. Their walls
// are all within `extent` of `center`. A short bundle is filled up with wedges that move nothing.
pub data Bundle { center: Vec2, extent: F32, wedges: [Wedge; bundle_size] }

fn Bundle.of(stretches: [Stretch]) -> Bundle {
  first = stretches[0]
  center = first.from.mix(stretches[stretches.size - 1].to, 0.5)
  var extent: F32 = 0, wedges = [Wedge { ..Wedge.of(first), radius: 0 }; bundle_size]
  for k, it in stretches {
    farthest_end = max((it.from - center).length(), (it.to - center).length())

    // The extra unit is far more than rounding can take.
    extent = max(extent, farthest_end + max(it.from_radius, it.to_radius) + 1)
    wedges[k] = Wedge.of(it)
  }

  Bundle { center, extent, wedges }
}

inline fn Bundle.is_within(self, distance: F32, point: Vec2) -> Bool {
  (point - @center).length_squared() < (@extent + distance) * (@extent + distance)
}

// Wasm only takes plain data, which can have no claim. So it's Stone that claims each of its cracks
// `is_bundled`.
pub data Crack { stretches: List<Stretch>, bundles: List<Bundle> }

// The bundles are worked out from these very stretches, and leave none out.
pub spec fn Crack.is_bundled(self) -> Bool {
  @bundles.size == @stretches.size.ceil_div(bundle_size)
    and every k, bundle in @bundles { identical(bundle, Bundle.of(bundled(@stretches, k))) }
}

pub fn Crack.new(take stretches: List<Stretch>) -> Crack {
  claim result.is_bundled()

  count = stretches.size.ceil_div(bundle_size)
  bundles = List.filled_by(count, k => Bundle.of(bundled(stretches, k)))
  Crack { stretches, bundles }
}

// The stretches of a crack's kth bundle.
inline fn bundled(stretches: [Stretch], k: Size) -> [Stretch] {
  stretches[k * bundle_size..min((k + 1) * bundle_size, stretches.size)]
}

// How far the crack runs from the blow, by its longest way.
pub fn Crack.extent(self) -> F32 {
  @stretches.map(stretch => stretch.along + stretch.length()).max() else 0
}

// The stretch that a point lies deepest in, if it's between the crack's walls.
pub fn Crack.stretch_at(self, point: Vec2) -> Stretch? {
  var found: Stretch? = none, deepest: F32 = 0
  for k, bundle in @bundles {
    if not bundle.is_within(0, point) { continue }
    for stretch in bundled(@stretches, k) {
      clearance = stretch.bearing(point).clearance()
      if clearance < deepest { (found, deepest) = (some(stretch), clearance) }
    }
  }

  found
}

// The shifts are added one by one and in order, since any other way would round differently.
simd fn Crack.shift(self, point: Vec2) -> Vec2 {
  var total = Vec2.zero()
  for bundle in @bundles {
    if not bundle.is_within(reach, point) { continue }
    var xs = [F32(0); bundle_size], ys = [F32(0); bundle_size]
    for k in 0..bundle_size {
      shift = bundle.wedges[k].shift(point)
      (xs[k], ys[k]) = (shift.x, shift.y)
    }

    for k in 0..bundle_size { total += Vec2 { x: xs[k], y: ys[k] } }
  }

  total
}

// Where the stone that's at `point` was before this crack opened.
pub fn Crack.before_opening(self, point: Vec2) -> Vec2 { point - @shift(point) }

// Where the stone that was at `point` is once this crack has opened. The shift changes slowly from
// place to place, so a few rounds of guessing come close.
pub fn Crack.after_opening(self, point: Vec2) -> Vec2 {
  var guess = point
  for _ in 0..6 { guess = point + @shift(guess) }
  guess
}

// The vein that shows at some point, and the point as it was when that vein was new.
pub data Sighting { episode: Size, stretch: Stretch, at: Vec2 }

// The youngest of these cracks that passes a point, given them from oldest to youngest. It closes
// them again one by one, youngest first, until the point falls inside one.
pub fn youngest_at(cracks: [Crack], point: Vec2) -> Sighting? {
  // The younger vein cuts the older: a vein shows only where no younger one passes.
  claim if result is some(seen) {
    seen.episode < cracks.size
      and passes(cracks, seen.episode, point)
      and every younger in seen.episode + 1..cracks.size { not passes(cracks, younger, point) }
  }

  // Bare stone shows only where no vein passes at all.
  claim if result is none {
    every episode in 0..cracks.size { not passes(cracks, episode, point) }
  }

  var at = point
  for episode in reverse 0..cracks.size {
    // `at` is the point as it was before the cracks that have been closed so far.
    invariant episode == 0 or identical(at, traced_back(cracks, episode, point))

    if cracks[episode].stretch_at(at) is some(stretch) { return Sighting { episode, stretch, at } }

    // Closing a crack is the costly part, and there's nothing to find behind the oldest.
    if episode > 0 { at = cracks[episode].before_opening(at) }
  }

  none
}

// Where a point of the slab was when it had only its first `count` cracks.
spec fn traced_back(cracks: [Crack], count: Int, point: Vec2) -> Vec2 {
  decreases max(cracks.size - count, 0)

  if count < 0 or count >= cracks.size { return point }
  cracks[count].before_opening(traced_back(cracks, count + 1, point))
}

spec fn passes(cracks: [Crack], episode: Int, point: Vec2) -> Bool {
  0 <= episode < cracks.size
    and cracks[episode].stretch_at(traced_back(cracks, episode + 1, point)) is not none
}
