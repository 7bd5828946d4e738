// Which part of the beach the canvas shows.
import shading { Camera2d, Vec2, vec2 }
import ../outline

// The slab is as large as will fit, and most of any spare height goes below it, for the loupe.
// `aspect` is the canvas's width over its height.
pub fn framing(aspect: F32) -> Camera2d {
  needed = outline.half_size * 2.08
  size = vec2(aspect, 1) * max(needed.y, needed.x / aspect)
  Camera2d { top_left: vec2(size.x, needed.y + (size.y - needed.y) * 0.45) * -0.5, size }
}

// The place on the beach that's `x` and `y` pixels from the corner of a canvas of this size.
pub fn place_at(x: F64, y: F64, width: F64, height: F64) -> Vec2 {
  camera = framing_of(width, height)
  camera.top_left + vec2(F32(x), F32(y)) / canvas_size(width, height) * camera.size
}

pub fn framing_of(width: F64, height: F64) -> Camera2d {
  size = canvas_size(width, height)
  framing(size.x / size.y)
}

fn canvas_size(width: F64, height: F64) -> Vec2 {
  vec2(F32(max(width, 1.0)), F32(max(height, 1.0)))
}
