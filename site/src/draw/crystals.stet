// The inside of a vein: two rows of crystals, and whatever gap is left between them.
import shading {
  Rgb, Vec2, abs, floor, fract, gray, mix, noise, rgb, saturate, sin, smoothstep, vec2,
}
import ./habits { Habit }

// How much of a site's width the crystals on each wall have taken. `wet` is 1 where mineral is
// still flowing in, and 0 where it isn't.
pub data Growth { left: F32, right: F32, wet: F32 }

pub Growth is vector

// A place in a vein. `along` is measured from the blow, and `across` from the middle line. `sunlit`
// runs from -1 to 1, and says which wall faces the sun. `blur` is the size of a pixel.
pub data Spot { along: F32, across: F32, radius: F32, growth: Growth, sunlit: F32, blur: F32 }

// The crystal that does or would grow over a spot from one wall. `depth` is how thick the wall's
// crust has to be to reach the spot, `flank` runs from -1 to 1 across the crystal, and `luck` is a
// random number of its own.
data Crystal { depth: F32, flank: F32, luck: F32 }

// Crystals start small and even, and grow more ragged as they get farther from the wall.
fn crystal_at(along: F32, from_wall: F32, wall: F32, habit: Habit) -> Crystal {
  unit = along / habit.breadth + wall * 37.3
  lean = (noise(vec2(unit * 0.55, wall + 3)) - 0.5) * from_wall / habit.breadth
  row = unit + noise(vec2(unit * 0.9, wall)) * 0.9 + lean * 0.9
  luck = noise(vec2(floor(row), 7))
  flank = fract(row) * 2 - 1
  tip = mix(1 - abs(flank), 1 - flank * flank, habit.roundness)
  reach = tip * mix(0.5, 1.3, luck) - 0.5
  Crystal { depth: from_wall - reach * min(from_wall * 0.7, habit.point), flank, luck }
}

pub fn vein_color(spot: Spot, habit: Habit, time: F32) -> Rgb {
  width = spot.radius * 2
  left = crystal_at(spot.along, max(spot.radius + spot.across, 0), 0, habit)
  right = crystal_at(spot.along, max(spot.radius - spot.across, 0), 1, habit)

  // These are negative inside each wall's crust.
  past_left = left.depth - spot.growth.left * width
  past_right = right.depth - spot.growth.right * width
  crystal = if past_left < past_right { left } else { right }

  // The last of the mineral goes into the notches between the points.
  room = 1 - spot.growth.left - spot.growth.right
  past_tips = min(past_left, past_right) - (habit.point + spot.blur) * smoothstep(0.07, 0.005, room)
  seam = smoothstep(0.7 + spot.blur, 0, abs(past_left - past_right)) * smoothstep(3, 8, spot.radius)
  solid = crystal_color(crystal, spot, habit, time) * (1 - seam * 0.3)
  gap = gap_color(spot, past_tips, habit, time).mix(fluid_color(spot, habit, time), spot.growth.wet)

  // The faces that are growing shine.
  is_growing = spot.growth.wet * saturate((1 - room) * 12)
  shine = smoothstep(1.1 + spot.blur, 0, abs(past_tips + 0.4)) * is_growing
  solid.mix(gap, smoothstep(-spot.blur, spot.blur, past_tips))
    + habit.late.mix(gray(1), 0.3) * (shine * 0.7)
}

fn crystal_color(crystal: Crystal, spot: Spot, habit: Habit, time: F32) -> Rgb {
  age = saturate(crystal.depth / (spot.radius * 0.8 + 1) + smoothstep(6, 1, spot.radius) * 0.3)

  // Detail that's finer than a pixel would only shimmer, so it fades out.
  sharpness = smoothstep(2.6, 0.5, spot.blur)
  bands = sin(crystal.depth * 1.9 + sin(crystal.depth * 0.83) * 2) * habit.banding * sharpness
  boundary = smoothstep(0.72, 1, abs(crystal.flank)) * (1 - habit.roundness * 0.7) * sharpness
  face = smoothstep(-0.15, 0.15, crystal.flank) * (1 - habit.roundness)
  flash = sin(crystal.luck * 40 + face * 1.7 + time * 0.5)
  body = habit.early.mix(habit.late, saturate(age + bands * 0.35))
  body * (0.86 + bands * 0.22 + flash * habit.luster * 0.38) * (1 - boundary * 0.3)
    + habit.late.mix(gray(1), 0.4) * (smoothstep(0.9, 1, flash) * habit.luster * 0.45)
}

// A gap is dark, but for the wall that the sun reaches and the crystals that glitter on its floor.
fn gap_color(spot: Spot, past_tips: F32, habit: Habit, time: F32) -> Rgb {
  grain = noise(vec2(spot.along, spot.across) * 0.55)
  twinkle = saturate(sin(grain * 9 + spot.along * 0.3 + time))
  glitter = 0.05 * smoothstep(4, 0, past_tips) + smoothstep(0.72, 0.95, grain) * twinkle * 0.5
  wall = smoothstep(0.1, 0.9, spot.across / spot.radius * spot.sunlit) * (0.05 + grain * 0.12)
  lining = saturate((spot.growth.left + spot.growth.right) * 3)
  gray(wall).mix(habit.late * glitter, lining)
}

// The fluid streams away from the blow, carrying motes of mineral.
fn fluid_color(spot: Spot, habit: Habit, time: F32) -> Rgb {
  streaks = noise(vec2((spot.along - time * 70) * 0.035, spot.across * 0.4))
  motes = smoothstep(0.8, 0.95, noise(vec2((spot.along - time * 45) * 0.35, spot.across * 0.7 + 9)))
  tint = rgb(0.03, 0.5, 0.8).mix(habit.late, 0.12)
  tint * (0.13 + streaks * streaks * 0.5) + habit.late * (motes * 0.6)
}
