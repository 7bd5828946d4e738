// A stone and how far its players had come, which is all that it takes to come back to it.
import ./code
import ./feed { Feed }
import ./minerals { Mineral }
import ./puzzle
import ./recipe { Recipe }
import ./replay { Outcome }

pub type Progress =
  | making(mineral: Mineral?, feed: Feed)
  | studying(guess: List<Int>, checks: Int)
  | polished(Outcome)

pub data Snapshot { code: Text, progress: Progress }

// This is none if it isn't something that the page could have kept.
pub fn Snapshot.recipe(self) -> Recipe? {
  claim if result is some(recipe) { recipe.is_possible() }

  recipe = try code.read(@code)
  count = recipe.strikes.size
  fits = match @progress {
    :making(some(mineral), _) => count > 0 and recipe.strikes.all(it => it.mineral != mineral)
    :making(none, _) => count == Mineral.all.size
    :studying(guess, checks) =>
      count >= puzzle.fewest_veins and checks >= 0 and puzzle.is_complete(guess, count)
    :polished(_) => count >= puzzle.fewest_veins
  }

  if fits { recipe } else { none }
}
