// The sunlight, which everything on the beach shares.
import shading { Rgb, Vec3, rgb, saturate, vec3 }

// The way to the sun, which is up and to the left.
pub const sunward: Vec3 = vec3(-0.42, -0.54, 0.73)

// The light of the sun and the sky on a surface that faces this way.
pub fn falling_on(normal: Vec3) -> Rgb {
  rgb(0.2, 0.23, 0.28) + rgb(1.08, 1.02, 0.93) * saturate(normal.dot(sunward))
}

// The sun's highlight, from 0 to 1. A smoother surface has a greater `tightness`.
pub fn highlight(normal: Vec3, tightness: F32) -> F32 {
  halfway = (sunward + vec3(0, 0, 1)).normalize_or_zero()
  ((normal.dot(halfway) - 1) * tightness).exp()
}
