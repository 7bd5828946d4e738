// The seeds of blows and of games. A link is only opened if each of its blows has a seed that could
// have been drawn here, so a lower limit would break links that have been sent.
import random { Rng }

pub const limit = 1 << 30

pub fn is_possible(seed: Int) -> Bool { 0 <= seed < limit }

pub fn draw(edit rng: Rng) -> Int {
  claim is_possible(result)

  rng.below(limit)
}
