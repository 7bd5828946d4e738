// A stone as the browser keeps it, and how far its players had come.
import ./code
import ./feed { Feed }
import ./minerals { Mineral }
import ./puzzle
import ./recipe { Recipe }
import ./replay { Outcome }

pub type Progress =
  | making(mineral: Mineral?, feed: Feed)
  | studying(guess: List<Int>, checks: Int)
  | polished(Outcome)

pub data Kept { code: Text, progress: Progress }

// This is none if it isn't something that the page could have kept.
pub fn Kept.recipe(self) -> Recipe? {
  claim if result is some(recipe) { recipe.is_possible() }

  recipe = try code.read(@code)
  count = recipe.strikes.size
  fits = match @progress {
    :making(some(mineral), _) => count > 0 and recipe.strikes.all(it => it.mineral != mineral)
    :making(none, _) => count == Mineral.all.size
    :studying(guess, checks) =>
      count >= 2 and checks >= 0 and puzzle.judge(guess, count, []) == :accepted
    :polished(_) => count >= 2
  }

  if fits { recipe } else { none }
}
