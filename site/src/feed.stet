// How fast a crack is fed, and so how fast the crystals grow at each place in it.
import shading { mix, noise, vec2 }
import ./crack { Stretch }
import ./fracture { Fracture }
import ./vein { Site }

// A trickle has time to reach the tips, and fills the crack from there back to the mouth. A flood
// coats every wall at once, so the narrow places choke and leave gaps behind them. `haste` goes
// from the one to the other.
pub table Feed | label: Str | haste: F32 {
  trickle      | "Trickle"  | 0.0
  stream       | "Stream"   | 0.5
  flood        | "Flood"    | 0.85
}

// How long the mouth takes to close.
pub const mouth_ticks = 280

// This many micrograms of mineral fill one square unit of crack.
const density: F32 = 200

// One site for each stretch of the crack, in the same order.
pub fn Feed.sites(self, made: Fracture) -> List<Site> {
  // Mineral takes the way that the crack took, so a gap can't be fed round the place that sealed
  // it.
  claim result.size == made.crack.stretches.size
  claim every k, site in result { site.upstream == made.upstream[k] }

  stretches = made.crack.stretches
  farthest = made.crack.extent()
  mouth_radius = stretches[0].radius()
  List.filled_by(stretches.size, k => {
    stretch = stretches[k]
    by_distance = 1 - 0.7 * stretch.along / farthest
    by_width = 0.15 + 0.85 * stretch.radius() / mouth_radius
    ticks = F32(mouth_ticks) * mix(by_distance, by_width, @haste)
    site_for(stretch, made.upstream[k], made.on_slab[k], ticks.to_int_clamped(1, 1000))
  })
}

// A site that closes in just this many ticks. Its width is rounded to suit, since a site that
// closed a tick early by rounding would seal off a sliver beyond it.
fn site_for(stretch: Stretch, upstream: Size, on_slab: F32, ticks: Int) -> Site {
  if on_slab == 0 {
    return Site { upstream, width: 0, left_rate: 1, right_rate: 1 }
  }

  width = stretch.radius() * 2 * stretch.length() * on_slab * density
  rate = (width / F32(ticks)).round().to_int_clamped(2, 1000)

  // One wall usually outgrows the other, so the seam where they meet wanders from side to side.
  left_share = 0.35 + 0.3 * noise(vec2(stretch.along / 70, 0.5))
  left_rate = (F32(rate) * left_share).to_int_clamped(1, rate - 1)
  Site { upstream, width: rate * ticks, left_rate, right_rate: rate - left_rate }
}
