// All that it takes to make a stone again. The same blows always make the same veins, so those
// needn't be sent or kept.
import math { pi }
import ./feed { Feed, mouth_ticks }
import ./fracture { Blow }
import ./minerals { Mineral }
import ./outline { Outline }
import ./seeds
import ./stone { Episode, Stone }

// A drag's angle is at most pi, and each of seven taps after it can add 1.6.
const greatest_angle: F32 = 15

// `eased_at` is how many ticks its crystals had grown when the flow was eased off.
pub data Strike { blow: Blow, mineral: Mineral, feed: Feed, eased_at: Size? = none }

fn Strike.of(episode: Episode) -> Strike {
  Episode { blow, mineral, feed, vein, .. } = episode
  Strike { blow, mineral, feed, eased_at: vein.easing?.tick }
}

// The strikes are listed from first to last.
pub data Recipe { outline: Outline, strikes: List<Strike> }

pub fn Recipe.of(stone: Stone) -> Recipe {
  Recipe { outline: stone.outline, strikes: stone.episodes.map(episode => Strike.of(episode)) }
}

// Whether the game could have made this stone. It runs no cracks, so it's quick.
pub fn Recipe.is_possible(self) -> Bool {
  if not (0 <= @outline.seed <= outline.seed_limit) { return false }
  bare = Stone.bare(@outline)
  for k, Strike { blow, mineral, feed, eased_at } in @strikes {
    could_land = bare.can_be_struck_at(blow.at)
      and -pi <= blow.angle <= greatest_angle
      and 0 <= blow.force <= 1
      and seeds.is_possible(blow.seed)
    if not could_land or @strikes[..k].any(earlier => earlier.mineral == mineral) { return false }

    // A flow that's eased off before anything grows is recorded as a trickle.
    if eased_at is some(tick) and (feed == :trickle or not (0 < tick <= mouth_ticks)) {
      return false
    }
  }

  true
}

pub fn Recipe.make(self) -> Stone {
  require @is_possible()
  claim identical(Recipe.of(result), self)

  var stone = Stone.bare(@outline)
  for Strike { blow, mineral, feed, eased_at } in @strikes {
    if not stone.strike(blow, mineral, feed) { panic("each blow of a possible stone lands") }
    if eased_at is some(tick) { stone.ease_off(tick) }
  }

  stone
}
