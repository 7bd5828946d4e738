// These run the shader's own code on the CPU, on a slab of one even color.

// How bright the polished slab looks here, from 0 to 255.
fn brightness(slab: Slab, point: Vec2) -> F32 {
  slab.glossy_color(gray(0.012), slab.normal_at(point), point).to_srgb().g * 255
}

test "the reflection has no hard edge at the upper left" {
  slab = Slab { outline: Outline { seed: 1 }, polish: 1, time: 0 }
  levels = List.filled_by(60, k => brightness(slab, vec2(-450, -325) + vec2(4, 3) * F32(k)))
  expect List.filled_by(59, k => abs(levels[k + 1] - levels[k])).filter(step => step > 3) == []
}
