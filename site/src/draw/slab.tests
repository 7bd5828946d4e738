// These run the shader's own code on the CPU, on a slab of one even color.

// How bright the polished slab looks here, from 0 to 255.
fn brightness(slab: Slab, point: Vec2) -> F32 {
  slab.glossy_color(gray(0.012), slab.normal_at(point), point).to_srgb().g * 255
}

test "the reflection has no hard edge at the upper left" {
  slab = Slab { outline: Outline { seed: 1 }, polish: 1, time: 0 }
  levels = List.filled_by(60, k => brightness(slab, vec2(-450, -325) + vec2(4, 3) * F32(k)))
  expect List.filled_by(59, k => abs(levels[k + 1] - levels[k])).filter(step => step > 3) == []
}

test "on any slab at any time, there's a sheen, and it's soft everywhere but on the rim" {
  slab = Slab {
    outline: Outline { seed: F32(each(0..4)) },
    polish: 1,
    time: F32(each(0, 7, 15, 22)),
  }

  places = List.filled_by(169 * 121, k => vec2(F32(k % 169 - 84), F32(k / 169 - 60)) * 10)
  edges = places.filter(place => [place + vec2(10, 0), place + vec2(0, 10)].any(next => {
    is_off_rim = min(slab.outline.depth(place), slab.outline.depth(next)) > 15
    is_off_rim and abs(brightness(slab, next) - brightness(slab, place)) > 10
  }))

  expect edges.size == 0
  expect brightness(slab, vec2(-380, -260)) > brightness(slab, vec2(380, 260)) + 15
}
