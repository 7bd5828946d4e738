// The edge of a slab: a rounded oblong, made a little lopsided by its seed.
import shading { Vec2, abs, noise, sqrt, vec2 }

// No slab reaches farther than this from its middle.
pub const half_size: Vec2 = vec2(840, 600)

pub const seed_limit: F32 = 100

pub data Outline { seed: F32 }

// About how far a point is inside the edge. It's negative outside.
pub fn Outline.depth(self, point: Vec2) -> F32 {
  scaled = point / half_size
  boxiness = sqrt(sqrt(scaled.x.powi(4) + scaled.y.powi(4)))
  toward = scaled.normalize_or_zero()
  lumps = noise(toward * 0.95 + vec2(@seed, @seed * 0.37))
  distance = scaled.length() * 0.62 + boxiness * 0.38
  (0.99 - lumps * 0.13 - distance) * (half_size.y + abs(toward.x) * 200)
}
