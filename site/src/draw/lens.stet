// The loupe's glass and its brass rim. It magnifies by asking the scene for other points, so the
// crystals are as sharp in it as the screen allows.
import shading { Camera2d, Rgb, Vec2, gray, rgb, saturate, smoothstep, vec2 }
import ../loupe { Loupe, field }
import ../outline
import ./light { sunward }

// The middle of the rim is this far outside the glass, and the brass reaches this far each way.
const rim_offset: F32 = 4
const rim_radius: F32 = 9

pub data Lens { center: Vec2, radius: F32, sight: Vec2 }

// The lens is larger where the canvas has room to spare beside the slab or below it.
pub fn Lens.new(loupe: Loupe, framing: Camera2d) -> Lens {
  spare = framing.size - outline.half_size * 2
  radius = min(185 + max(spare.x * 0.15, spare.y * 0.2), 320)
  corner = framing.top_left + framing.size - (radius + 34)
  Lens { center: vec2(corner.x * loupe.side, corner.y), radius, sight: loupe.sight }
}

pub fn Lens.covers(self, point: Vec2) -> Bool { (point - @center).length() < @radius }

// Whether the glass or its rim lies over this point.
pub fn Lens.hides(self, point: Vec2) -> Bool {
  (point - @center).length() < @radius + rim_offset + rim_radius
}

pub fn Lens.power(self) -> F32 { @radius / field }

// The place that's seen through this point of the glass.
pub fn Lens.seen_at(self, point: Vec2) -> Vec2 { @sight + (point - @center) / @power() }

// Puts the rim, its shadow and the glare of the glass over a color.
pub fn Lens.frame(self, color: Rgb, point: Vec2, blur: F32) -> Rgb {
  offset = point - @center
  distance = offset.length()
  shadow = smoothstep(@radius + 50, @radius - 10, (offset + sunward.xy() * 40).length())
  sunny = offset.normalize_or_zero().dot(sunward.xy())
  glare = smoothstep(0.84, 0.93, distance / @radius) * smoothstep(0.5, 0.7, sunny) * 0.05
  behind = if @covers(point) {
    color * (1 - smoothstep(0.8, 1, distance / @radius) * 0.5) + gray(glare)
  } else {
    color * (1 - shadow * 0.55)
  }

  // The rim is round in section, so its outer side faces the sun where its inner side faces away.
  across_rim = (distance - @radius - rim_offset) / rim_radius
  shine = saturate(0.45 + across_rim * sunny * 0.9 - across_rim * across_rim * 0.3)
  brass = rgb(0.1, 0.055, 0.015).mix(rgb(1.1, 0.78, 0.33), shine * shine)
  behind.mix(brass, smoothstep(rim_radius + blur, rim_radius - blur, across_rim.abs() * rim_radius))
}
