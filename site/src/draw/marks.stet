// The lines, rings and specks that are drawn over the scene.
import math { tau }
import shading {
  Quad, Rgb, Rgba, Vec2, abs, black, direction, exp, mix, random, rgb, saturate, smoothstep, vec2,
}
import ../aim { Aim }
import ../fracture { Blow }

// All that lies within `thickness` of an outline, which runs `radius` from the line between `from`
// and `to`. So it's a plain line if it has no radius, and a ring if it has no length.
pub data Mark { from: Vec2, to: Vec2, radius: F32 = 0, thickness: F32, color: Rgba }

pub const chalk: Rgb = rgb(1, 0.92, 0.78)

pub fn ring(at: Vec2, radius: F32, thickness: F32, color: Rgba) -> Mark {
  Mark { from: at, to: at, radius, thickness, color }
}

pub fn Mark.quad(self, blur: F32) -> Quad {
  Quad.stroke(@from, @to + vec2(0.01, 0), @radius + @thickness + blur * 3)
}

// A faint dark edge lets a mark show against a pale vein too.
pub fn Mark.color_at(self, point: Vec2, blur: F32) -> Rgba {
  span = @to - @from
  share = saturate((point - @from).dot(span) / max(span.length_squared(), 0.001))
  outside = abs((point - @from - span * share).length() - @radius) - max(@thickness, blur * 0.5)
  cover = smoothstep(blur * 0.6, -blur * 0.6, outside)
  alpha = max(cover, smoothstep(blur * 2.2, 0, outside) * 0.35)
  black.mix(@color.rgb(), cover).with_alpha(alpha * @color.a)
}

// A dashed line shows which way the cracks will set out, and grows with the force of the blow.
pub fn aiming(aim: Aim) -> List<Mark> {
  var marks: List<Mark> = [ring(aim.from, 20, 2.5, chalk.opaque())]
  if aim.is_tap() { return marks }

  heading = direction(aim.angle())
  length = mix(260, 900, aim.force())
  color = chalk.mix(rgb(1, 0.5, 0.15), aim.force())
  for dash in 1..(length / 36).to_int_clamped() {
    distance = F32(dash) * 36
    for side in [heading, -heading] {
      marks.push(Mark {
        from: aim.from + side * distance,
        to: aim.from + side * (distance + 17),
        thickness: mix(1.5, 3.5, aim.force()),
        color: color.with_alpha(smoothstep(length, length * 0.4, distance)),
      })
    }
  }

  marks
}

const impact_seconds: F32 = 1.1

// The shock of a blow, and the sparks and chips that fly from it. They depend on the time alone, so
// a replay shows them too.
pub fn impact(blow: Blow, seconds: F32) -> List<Mark> {
  if seconds > impact_seconds { return [] }
  shock = ring(blow.at, 20 + (1 - exp(-seconds * 5)) * 300, 2, chalk.with_alpha(exp(-seconds * 7)))
  count = mix(30, 80, blow.force).to_int_clamped(0, 80)
  List.filled_by(count, k => chip(blow, blow.seed + k * 3, seconds)) + [shock]
}

fn chip(blow: Blow, seed: Int, seconds: F32) -> Mark {
  (size, speed) = (random(seed), random(seed + 1))
  flight = direction(random(seed + 2) * tau) * (mix(40, 420, speed * speed) * (0.5 + blow.force))
  color = if size < 0.55 { rgb(1.6, 0.9, 0.35) } else { rgb(0.3, 0.32, 0.35) }
  Mark {
    from: blow.at + flight * (1 - exp(-seconds * 4.5)),
    to: blow.at + flight * (1 - exp(-(seconds + 0.025) * 4.5)),
    thickness: 0.8 + size * size * 3.2,
    color: color.with_alpha(smoothstep(impact_seconds * (0.4 + size * 0.6), 0.2, seconds)),
  }
}
