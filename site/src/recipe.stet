// All that it takes to make a stone again. The same blows always make the same veins, so those
// needn't be sent or kept.
import math { pi }
import ./feed { Feed }
import ./fracture { Blow }
import ./minerals { Mineral }
import ./outline { Outline }
import ./stone { Stone }

// A drag's angle is at most pi, and each of seven taps after it can add 1.6.
const greatest_angle: F32 = 15

pub data Strike { blow: Blow, mineral: Mineral, feed: Feed }

// The strikes are listed from first to last.
pub data Recipe { outline: Outline, strikes: List<Strike> }

pub fn Recipe.of(stone: Stone) -> Recipe {
  Recipe {
    outline: stone.outline,
    strikes: stone.episodes.map(it => Strike { blow: it.blow, mineral: it.mineral, feed: it.feed }),
  }
}

// Whether the game could have made this stone. It runs no cracks, so it's quick.
pub fn Recipe.is_possible(self) -> Bool {
  if not (0 <= @outline.seed <= outline.seed_limit) { return false }
  bare = Stone.bare(@outline)
  for k, Strike { blow, mineral, .. } in @strikes {
    could_land = bare.can_be_struck_at(blow.at)
      and -pi <= blow.angle <= greatest_angle
      and 0 <= blow.force <= 1
      and 0 <= blow.seed < 1 << 30
    if not could_land or @strikes[..k].any(earlier => earlier.mineral == mineral) { return false }
  }

  true
}

pub fn Recipe.make(self) -> Stone {
  require @is_possible()
  claim identical(Recipe.of(result), self)

  var stone = Stone.bare(@outline)
  for Strike { blow, mineral, feed } in @strikes {
    if not stone.strike(blow, mineral, feed) { panic("each blow of a possible stone lands") }
  }

  stone
}
