// The slab: dark rock with the veins set in it, lit from the top left.
import shading {
  Rgb, Vec2, Vec3, abs, direction, exp, floor, fract, gray, mix, noise, rgb, saturate, sin,
  smoothstep, sqrt, vec2,
}
import ../outline { Outline }
import ./light
import ./veins { Veins }

// The top is flat, and rounds off over this distance to the edge.
const shoulder: F32 = 120

// `polish` goes from 0 to 1 as the polishing crosses the slab from left to right.
pub data Slab { outline: Outline, polish: F32, time: F32 }

pub fn Slab.color_at(self, veins: Veins, point: Vec2, blur: F32) -> Rgb {
  inlay = veins.inlay_at(point, blur, @time)
  rock = rock_color(inlay.origin + @outline.seed * 31, blur) * inlay.bare
  normal = @normal_at(point)

  // This is how far the polishing has gone past the point.
  behind = mix(-1250, 1350, @polish) - point.dot(vec2(0.94, 0.34)) + noise(point * 0.012) * 60
  rough = rough_color(inlay.color + rock, normal, point, blur)
  glossy = @glossy_color(inlay.color * 1.15 + rock * 0.55, normal, point)
  rough.mix(glossy, smoothstep(0, 90, behind)) + inlay.glow + @slurry(point, behind)
}

// A rough surface scatters some light of its own, which dulls the colors under it.
fn rough_color(color: Rgb, normal: Vec3, point: Vec2, blur: F32) -> Rgb {
  pitted = (normal + Vec3.of(pitting(point, blur), 0)).normalize_or_zero()
  dusty = color.mix(gray((color.r + color.g + color.b) / 3), 0.12)
  dusty * light.falling_on(pitted) + gray(0.036 * light.highlight(pitted, 22))
}

// A polished one mirrors the sky, as a broad sheen that drifts to and fro. Any edge in it would
// look like a fault in the rock.
fn Slab.glossy_color(self, color: Rgb, normal: Vec3, point: Vec2) -> Rgb {
  mirrored = normal.xy().dot(vec2(-0.1, -0.09)) - point.dot(vec2(0.00016, 0.0002))
  from_sheen = (mirrored - 0.14 - sin(@time * 0.21) * 0.025) / 0.085
  sky = exp(-from_sheen * from_sheen) * 0.04 + saturate(1 - normal.z).powi(2) * 0.14
  sun = light.highlight(normal, 24)
  color * light.falling_on(normal) + rgb(0.6, 0.78, 1) * sky + gray(sun * 0.03)
}

// The milky, glittering paste at the edge of the polishing.
fn Slab.slurry(self, point: Vec2, behind: F32) -> Rgb {
  glitter =
    smoothstep(0.85, 0.98, noise(point.rotate(vec2(0.2, 0.12)) + floor(fract(@time) * 12) * 7.3))
  swirl = noise(point * 0.02 + direction(@time * 9) * 0.8)
  rgb(0.8, 0.88, 1) * (smoothstep(130, 0, abs(behind - 20)).powi(2) * (swirl * 0.3 + glitter * 1.5))
}

fn Slab.normal_at(self, point: Vec2) -> Vec3 {
  depth = @outline.depth(point)
  outward =
    vec2(depth - @outline.depth(point + vec2(2, 0)), depth - @outline.depth(point + vec2(0, 2)))
  tilt = saturate(1 - depth / shoulder).powi(2) * 0.9
  slope = outward.normalize_or_zero() * tilt + point * 0.00009
  Vec3.of(slope, sqrt(max(1 - slope.length_squared(), 0.01)))
}

// The sea leaves a pebble's surface finely pitted.
fn pitting(point: Vec2, blur: F32) -> Vec2 {
  turned = point.rotate(vec2(0.8, 0.6))
  coarse = vec2(noise(turned * 0.045), noise(turned * 0.045 + 31)) - 0.5
  fine = vec2(noise(turned * 0.3), noise(turned * 0.3 + 17)) - 0.5
  coarse * 0.07 + fine * (0.2 * smoothstep(5, 1, blur))
}

// A gray-blue mudstone, with faint beds that show how far each crack has slipped.
fn rock_color(at: Vec2, blur: F32) -> Rgb {
  turned = at.rotate(vec2(0.92, 0.39))
  cloud = noise(turned * 0.004)
  bed = turned.y + cloud * 110
  beds = noise(vec2(turned.x * 0.0015, bed * 0.022)) * 0.6
    + noise(vec2(turned.x * 0.004, bed * 0.11)) * 0.4
  grain =
    mix(noise(turned * 0.42), noise(at.rotate(vec2(0.6, 1.0))), smoothstep(1, 0.4, blur) * 0.55)
  flecks = smoothstep(0.86, 0.97, noise(at.rotate(vec2(0.2, 0.14)))) * grain
  base = rgb(0.008, 0.01, 0.014).mix(rgb(0.03, 0.035, 0.043), beds * 0.75 + cloud * 0.25)
  base * (1 + (grain - 0.5) * 0.7 * smoothstep(4, 1, blur)) + gray(flecks * 0.05)
}
