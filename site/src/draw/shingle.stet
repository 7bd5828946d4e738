// The sand, and the small pebbles that lie about on it.
import graphics { Fragment }
import math { tau }
import shading {
  Quad, Rgb, Rgba, Vec2, Vec3, abs, black, direction, gray, noise, random, rgb, smoothstep, sqrt,
  vec2,
}
import ../outline { Outline }
import ./light { sunward }

pub fn sand_color(point: Vec2, blur: F32) -> Rgb {
  turned = point.rotate(vec2(0.87, 0.5))
  drift = noise(turned * 0.0035)
  ripples = (turned.y * 0.052 + drift * 9 + noise(turned * 0.011) * 2.5).sin()
  grains = noise(turned * 0.3) + noise(point.rotate(vec2(0.1, 0.47))) - 1
  base = rgb(0.4, 0.32, 0.215).mix(rgb(0.5, 0.425, 0.31), drift)
  base * (1 + ripples * 0.055 + grains * 0.3 * smoothstep(7, 1, blur))
}

// `luck` is a random number, which settles a pebble's shape and its markings.
pub data Pebble { at: Vec2, radius: F32, turn: Vec2, color: Rgb, luck: F32 }

const colors: [Rgb; 6] = [
  rgb(0.07, 0.08, 0.095),
  rgb(0.16, 0.17, 0.18),
  rgb(0.25, 0.11, 0.07),
  rgb(0.56, 0.52, 0.44),
  rgb(0.12, 0.15, 0.13),
  rgb(0.33, 0.24, 0.15),
]

// Pebbles that touch neither the slab nor each other. They gather in drifts, and most are small.
pub fn scatter(outline: Outline) -> List<Pebble> {
  var pebbles = List<Pebble>()
  for k in 0..2400 {
    at = (vec2(random(k * 5), random(k * 5 + 1)) - 0.5) * vec2(3800, 2800)
    radius = 7 + random(k * 5 + 2).powi(5) * 72
    if noise(at * 0.003) < 0.4 or outline.depth(at) > -radius * 1.3 - 20 { continue }
    if pebbles.any(other => (other.at - at).length() < (other.radius + radius) * 0.95) { continue }

    luck = random(k * 5 + 3)
    color = colors[k % colors.size] * (0.8 + luck * 0.4)
    pebbles.push(Pebble { at, radius, turn: direction(random(k * 5 + 4) * tau), color, luck })
  }

  pebbles
}

pub fn Pebble.quad(self) -> Quad { Quad.square(@at, @radius * 1.6) }

// A point in the pebble's own frame, in which it's about a unit circle.
fn Pebble.local(self, point: Vec2) -> Vec2 {
  turned = (point - @at).rotate(@turn) / @radius * vec2(1, 1.2 + @luck * 0.35)
  turned * (1 + noise(turned.normalize_or_zero() * 0.8 + @luck * 90) * 0.22)
}

pub fn Pebble.color_at(self, pixel: Fragment, blur: F32) -> Rgba {
  point = pixel.position_2d()
  local = @local(point)
  cover = smoothstep(blur, -blur, (local.length() - 1) * @radius)
  shadow = smoothstep(1.25, 0.75, @local(point + sunward.xy() * (@radius * 0.4)).length()) * 0.6

  slope = (point - @at).normalize_or_zero() * min(local.length_squared(), 1) * 0.92
  normal = Vec3.of(slope, sqrt(max(1 - slope.length_squared(), 0)))
  lit = @markings(local, point) * light.falling_on(normal)
    + gray(light.highlight(normal, 40) * 0.07)
  alpha = max(cover, shadow)
  (lit * (cover / max(alpha, 0.001))).with_alpha(alpha)
}

// Many have white lines of their own.
fn Pebble.markings(self, local: Vec2, point: Vec2) -> Rgb {
  bowed = local + local.length_squared() * 0.14
  first = smoothstep(0.07, 0.03, abs(bowed.x + bowed.y * 0.3 - @luck + 0.3))
  second = smoothstep(0.04, 0.015, abs(bowed.y - bowed.x * @luck * 3 - 0.2))
  lines = max(first, second) * smoothstep(0.5, 0.49, @luck) * smoothstep(16, 22, @radius)
  (@color * (0.8 + noise(point * 0.25) * 0.4)).mix(gray(0.7), lines * 0.85)
}
