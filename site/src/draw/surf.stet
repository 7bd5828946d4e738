// The edge of the sea, which washes down the beach from the top left, round the slab and back.
import shading { Rgb, Vec2, abs, exp, floor, fract, gray, noise, rgb, saturate, smoothstep, vec2 }

const wave_seconds: F32 = 11

// The way that the waves run.
const shoreward: Vec2 = vec2(0.42, 0.907)

// `edge` is how far the water has come, and `froth` fades from 1 to 0 as each wave spends itself.
pub data Surf { time: F32, edge: F32, froth: F32 }

// A wave rushes up and drains slowly, and no two reach just as far.
pub fn Surf.at(time: F32) -> Surf {
  waves = time / wave_seconds + 0.16
  age = fract(waves)
  rise = smoothstep(0, 0.36, age) * smoothstep(1, 0.36, age)
  reach = 620 + noise(vec2(floor(waves), 0)) * 380
  Surf {
    time,
    edge: rise * reach - 640,
    froth: smoothstep(0, 0.12, age) * smoothstep(0.9, 0.3, age),
  }
}

// How far a point is behind the water's edge. It's negative on the open sand.
fn Surf.depth(self, point: Vec2) -> F32 {
  sideways = point.cross(shoreward)
  lobes = noise(vec2(sideways * 0.003, @time * 0.09)) * 170
    + noise(vec2(sideways * 0.014, @time * 0.2)) * 40
  @edge + lobes - point.dot(shoreward)
}

// How far the ripples seem to move the sand beneath them.
pub fn Surf.refraction(self, point: Vec2) -> Vec2 {
  at = point * 0.014 - shoreward * (@edge * 0.006) + @time * 0.35
  (vec2(noise(at), noise(at + 19)) - 0.5) * (16 * smoothstep(0, 260, @depth(point)))
}

// The ground as it looks through whatever water covers it. `from_slab` is the distance to the slab,
// where foam gathers.
pub fn Surf.wash(self, ground: Rgb, point: Vec2, from_slab: F32) -> Rgb {
  depth = @depth(point)
  dampness = smoothstep(560, 330, point.dot(shoreward) + noise(point * 0.004) * 140)
  damp = ground * gray(1).mix(rgb(0.68, 0.67, 0.68), dampness)

  carried = point - shoreward * (@edge * 0.55)
  deepness = saturate(depth / 900)
  sunbeams =
    @net(carried * 0.011).powi(4) * smoothstep(20, 300, depth) * smoothstep(10, 90, from_slab)
  under =
    damp * gray(1).mix(rgb(0.22, 0.8, 0.98), smoothstep(-0.1, 0.7, deepness)) * (1 + sunbeams * 0.9)
  water = under + rgb(0.012, 0.055, 0.07) * (0.3 + deepness)

  edge_shadow = smoothstep(-16, 0, depth) * 0.25
  wetted = (damp * (1 - edge_shadow)).mix(water, smoothstep(-2, 3, depth))
  wetted.mix(rgb(0.86, 0.89, 0.88), @foam(carried, depth, from_slab))
}

// Foam is thick at the water's edge, and opens into lace behind it.
fn Surf.foam(self, carried: Vec2, depth: F32, from_slab: F32) -> F32 {
  amount = exp(-max(depth, 0) / (14 + 120 * @froth)) * (0.75 + @froth * 0.25)
    + exp(-max(from_slab, 0) / 22) * (0.35 + @froth * 0.3)
  bubbles = noise(carried * 0.16)
  lace = max(@net(carried * 0.017 + 40), @net(carried * 0.04) * 0.9) + (bubbles - 0.5) * 0.22
  smoothstep(1.02, 1.3, lace * 0.92 + amount * 0.6) * smoothstep(-3, 3, depth) * 0.9
}

// A shifting net of lines, which is 1 on them and less between.
fn Surf.net(self, at: Vec2) -> F32 {
  drift = vec2(0.16, 0.1) * @time
  saturate(1 - abs(noise(at + drift) - noise(at.rotate(vec2(0.7, 1.1)) - drift)) * 2.4)
}
