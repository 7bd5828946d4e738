// Where the cracks from a blow run. They wander and fork through bare stone, and at an old vein
// they either cut through or turn and split it lengthwise for a while.
import math { pi }
import random { Rng }
import shading { Vec2, direction, mix, noise, saturate, sign, smoothstep, vec2 }
import ./crack { Crack, Sighting, Stretch, youngest_at }
import ./minerals { Strength }
import ./outline { Outline }

const stride: F32 = 10
const most_tips = 14

// A crack never narrows to less than this before its very end, so that mineral can get into it.
const least_radius: F32 = 1.6

// A crack dies out when it comes this near to another from the same blow. They mustn't cross, since
// neither is the younger.
const elbow_room: F32 = 42

// The cracks set out both ways along `angle`. `force` runs from 0 to 1, and `seed` settles all
// that's left to chance.
pub data Blow { at: Vec2, angle: F32, force: F32, seed: Int }

// The slab that's struck. Its cracks have all healed, and `strengths` has the strength of each.
pub data Target { outline: Outline, cracks: [Crack], strengths: [Strength] }

// For each stretch of the crack, `upstream` has the earlier one that it grew from, and `on_slab`
// has the share of it that's stone. A crack goes a little past the edge, to put its end out of
// sight.
pub data Fracture { crack: Crack, upstream: List<Size>, on_slab: List<F32> }

// The running end of a crack. `course` is the angle that it tends toward, and `kink` is how far off
// that it's running for now. `girth` is its radius before any swelling, and `left` is how much
// farther it can run.
data Tip {
  at: Vec2,
  heading: Vec2,
  course: F32,
  kink: F32 = 0,
  girth: F32,
  radius: F32,
  left: F32,
  along: F32 = 0,
  upstream: Size = 0,
  grain: F32,
  detour: Detour? = none,
  last_met: Int? = none,
}

// The old vein that a tip is following, and for how many more strides.
data Detour { episode: Int, strides: Int }

type Run {
  rng: Rng,
  slip: F32,
  stretches: List<Stretch> = [],
  upstream: List<Size> = [],
  on_slab: List<F32> = [],
}

pub fn fracture(target: Target, blow: Blow) -> Fracture {
  claim result.crack.is_bundled()

  var rng = random.new(blow.seed)
  slip = between(edit rng, 0.45, 1.0) * either_way(edit rng)
  var run = Run { rng, slip }
  var waiting = run.first_tips(blow)
  var spare_tips = most_tips - waiting.size

  // The broadest runs first, and to its end, so that no thinner crack can stand in its way.
  while not waiting.is_empty() {
    waiting.sort_by(tip => -tip.girth)
    var tip = waiting.remove(0)
    while tip.left > 0 {
      run.advance(edit tip, target)
      if spare_tips > 0 and run.fork(tip) is some(branch) {
        waiting.push(branch)
        spare_tips -= 1
      }
    }
  }

  Fracture { crack: Crack.new(run.stretches), upstream: run.upstream, on_slab: run.on_slab }
}

fn between(edit rng: Rng, low: F32, high: F32) -> F32 { mix(low, high, F32(rng.float())) }

fn either_way(edit rng: Rng) -> F32 {
  if rng.chance(0.5) { 1 } else { -1 }
}

// Every blow sends a crack each way, and a hard one adds short splinters at the sides.
fn Run.first_tips(edit self, blow: Blow) -> List<Tip> {
  girth = mix(7, 12, blow.force)
  length = mix(420, 1500, blow.force)
  var tips: List<Tip> = [
    @new_tip(blow.at, blow.angle, girth, length),
    @new_tip(blow.at, blow.angle + pi, girth, length),
  ]

  for k in 0..(blow.force * 3.5).to_int_clamped() {
    aside = blow.angle + between(edit @rng, 0.9, 2.2) + F32(k) * pi
    splinter = @new_tip(blow.at, aside, girth * 0.3, length * between(edit @rng, 0.06, 0.2))
    tips.push(splinter)
  }

  tips
}

fn Run.new_tip(edit self, at: Vec2, course: F32, girth: F32, length: F32) -> Tip {
  Tip {
    at,
    heading: direction(course),
    course,
    girth,
    radius: girth * 1.5,
    left: length * between(edit @rng, 0.85, 1.15),
    grain: between(edit @rng, 0, 200),
  }
}

// Now and then a wide crack throws off a thinner one.
fn Run.fork(edit self, tip: Tip) -> Tip? {
  can_fork = tip.detour is none and tip.girth > 3 and tip.left > 200 and tip.along > 60
  if not (can_fork and @rng.chance(0.045)) { return none }

  course = tip.heading.y.atan2(tip.heading.x) + between(edit @rng, 0.3, 0.7) * either_way(edit @rng)
  length = min(tip.left, 900) * between(edit @rng, 0.3, 0.6)
  branch = @new_tip(tip.at, course, tip.girth * between(edit @rng, 0.2, 0.45), length)
  Tip { ..branch, along: tip.along, upstream: tip.upstream, last_met: tip.last_met }
}

fn Run.advance(edit self, edit tip: Tip, target: Target) {
  tip.heading = @steer(edit tip, target)
  if @is_crowded(tip) { tip.left = min(tip.left, 4 * stride) }

  to = tip.at + tip.heading * stride
  if @stretches.any(other => other.is_crossed_by(tip.at, to)) {
    tip.left = 0
    return
  }

  tip.left = if target.outline.depth(to) < -30 { 0 } else { tip.left - stride }
  radius = tip.next_radius(@slip)
  stretch = Stretch {
    from: tip.at,
    to,
    from_radius: tip.radius,
    to_radius: radius,
    along: tip.along,
    slip: @slip,
  }

  // A crack that has left the slab can't come back, since nothing could feed it.
  on_slab = share_on_slab(stretch, target.outline)
  if tip.along > 0 and @on_slab[tip.upstream] == 0 and on_slab > 0 {
    tip.left = 0
    return
  }

  @upstream.push(tip.upstream)
  @on_slab.push(on_slab)
  tip.upstream = @stretches.size
  @stretches.push(stretch)
  (tip.at, tip.radius, tip.along) = (to, radius, tip.along + stride)
}

// By the edge, this tries five rows of five points.
fn share_on_slab(stretch: Stretch, outline: Outline) -> F32 {
  if outline.depth(stretch.middle()) > stretch.radius() * 2 + stride { return 1 }

  aside = stretch.heading().perpendicular() * stretch.radius()
  points = List.filled_by(25, k => {
    stretch.from.mix(stretch.to, F32(k % 5) * 0.2 + 0.1) + aside * (F32(k / 5 - 2) * 0.4)
  })

  F32(points.count(point => outline.depth(point) > 0)) / 25
}

// Whether a tip is heading for another crack of the same blow. They all spread at one speed, so
// only what's as near the blow is there yet.
fn Run.is_crowded(self, tip: Tip) -> Bool {
  ahead = tip.at + tip.heading * (elbow_room + 3 * stride)
  @stretches.any(other => {
    other.along <= tip.along
      and (other.to - ahead).length() < elbow_room * 0.6 + other.to_radius * 0.5
  })
}

// A crack pinches and swells as it goes, and tapers to nothing at its end. As its walls slide, a
// kink one way is pulled open, and a kink the other way is pressed shut.
fn Tip.next_radius(self, slip: F32) -> F32 {
  swell = max(0.45 + noise(vec2(@along / 130, @grain)) * 1.1 - @kink * slip * 1.7, 0.4)
  taper = mix(0.25, 1, smoothstep(0, 600, @left))
  squeeze: F32 = if @detour is none { 1 } else { 0.6 }
  eased = mix(@radius, max(@girth * swell * taper * squeeze, least_radius), 0.5)
  min(eased, 0.4 + max(@left, 0) * 0.14)
}

// The way that a tip goes next.
fn Run.steer(edit self, edit tip: Tip, target: Target) -> Vec2 {
  if tip.follow_detour(target) is some(heading) { return heading }

  heading = @wander(edit tip)
  met = youngest_at(target.cracks, tip.at + heading * stride)
  is_new = met?.episode != tip.last_met
  tip.last_met = met?.episode
  if met is some(vein) and is_new and is_turned_by(vein, heading, target) {
    weakness = minerals.greatest_strength - target.strengths[vein.episode]
    tip.detour = Detour { episode: vein.episode, strides: 4 + weakness * @rng.between(2, 4) }
  }

  heading
}

// Stone is brittle, so a crack runs straight for a while and then kinks, most often back toward its
// course.
fn Run.wander(edit self, edit tip: Tip) -> Vec2 {
  if @rng.chance(0.2) { tip.kink = between(edit @rng, -0.36, 0.36) - tip.kink * 0.4 }
  direction(tip.course + tip.kink + between(edit @rng, -0.09, 0.09))
}

// A vein that's thinner than a stride is cut before the crack can turn.
fn is_turned_by(vein: Sighting, heading: Vec2, target: Target) -> Bool {
  angle = saturate(heading.dot(vein.stretch.heading()).abs()).acos().to_degrees()
  vein.stretch.radius() * 2 > stride * 0.7
    and minerals.deflects(target.strengths[vein.episode], angle.to_int_clamped(0, 90))
}

// Keeps to the middle of the old vein, where its crystals met and it's weakest. The detour ends
// when its strides are used up, or if the vein ends or is cut off.
fn Tip.follow_detour(edit self, target: Target) -> Vec2? {
  detour = try @detour.take()
  vein = try youngest_at(target.cracks, @at)
  if vein.episode != detour.episode or detour.strides == 0 { return none }

  @detour = Detour { ..detour, strides: detour.strides - 1 }
  lengthwise = vein.stretch.heading()
  forward = lengthwise * sign(lengthwise.dot(@heading))
  inward = lengthwise.perpendicular() * (-vein.stretch.bearing(vein.at).across / stride)
  (forward + inward * 0.6).normalize()
}
