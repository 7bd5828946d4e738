// The slab: dark rock with the veins set in it, lit from the top left.
import shading { Rgb, Vec2, Vec3, gray, mix, noise, rgb, saturate, smoothstep, sqrt, vec2 }
import ../outline { Outline }
import ./light
import ./veins { Veins }

// The top is flat, and rounds off over this distance to the edge.
const shoulder: F32 = 120

pub data Slab { outline: Outline, time: F32 }

pub fn Slab.color_at(self, veins: Veins, point: Vec2, blur: F32) -> Rgb {
  inlay = veins.inlay_at(point, blur, @time)
  color = inlay.color + rock_color(inlay.origin + @outline.seed * 31, blur) * inlay.bare
  normal = (@normal_at(point) + Vec3.of(pitting(point, blur), 0)).normalize_or_zero()
  color * light.falling_on(normal) + gray(0.036 * light.highlight(normal, 22)) + inlay.glow
}

fn Slab.normal_at(self, point: Vec2) -> Vec3 {
  depth = @outline.depth(point)
  outward =
    vec2(depth - @outline.depth(point + vec2(2, 0)), depth - @outline.depth(point + vec2(0, 2)))
  tilt = saturate(1 - depth / shoulder).powi(2) * 0.9
  slope = outward.normalize_or_zero() * tilt + point * 0.00009
  Vec3.of(slope, sqrt(max(1 - slope.length_squared(), 0.01)))
}

// The sea leaves a pebble's surface finely pitted.
fn pitting(point: Vec2, blur: F32) -> Vec2 {
  turned = point.rotate(vec2(0.8, 0.6))
  coarse = vec2(noise(turned * 0.045), noise(turned * 0.045 + 31)) - 0.5
  fine = vec2(noise(turned * 0.3), noise(turned * 0.3 + 17)) - 0.5
  coarse * 0.07 + fine * (0.2 * smoothstep(5, 1, blur))
}

// A gray-blue mudstone, with faint beds that show how far each crack has slipped.
fn rock_color(at: Vec2, blur: F32) -> Rgb {
  turned = at.rotate(vec2(0.92, 0.39))
  cloud = noise(turned * 0.004)
  bed = turned.y + cloud * 110
  beds = noise(vec2(turned.x * 0.0015, bed * 0.022)) * 0.6
    + noise(vec2(turned.x * 0.004, bed * 0.11)) * 0.4
  grain = mix(noise(turned * 0.42), noise(at.rotate(vec2(0.6, 1.0))), smoothstep(1, 0.4, blur) * 0.55)
  flecks = smoothstep(0.86, 0.97, noise(at.rotate(vec2(0.2, 0.14)))) * grain
  base = rgb(0.008, 0.01, 0.014).mix(rgb(0.03, 0.035, 0.043), beds * 0.75 + cloud * 0.25)
  base * (1 + (grain - 0.5) * 0.7 * smoothstep(4, 1, blur)) + gray(flecks * 0.05)
}
