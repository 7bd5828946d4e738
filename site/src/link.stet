// What a link holds, and what its sender is told.
import ./code
import ./crossings
import ./puzzle
import ./recipe { Recipe }
import ./stone { Stone }

pub fn can_hold(stone: Stone) -> Bool { stone.episodes.size >= puzzle.fewest_veins }

// The part of a link that follows its #, which a browser sends to no server.
pub fn code_of(stone: Stone) -> Text { code.write(Recipe.of(stone)) }

// It runs no cracks, so it's quick. This is none if the link can't be read.
pub fn veins_in(text: Str) -> Int? { code.read(text)?.strikes.size }

// This is none if the link is damaged.
pub fn stone_in(text: Str) -> Stone? {
  recipe = try code.read(text)
  if recipe.strikes.size >= puzzle.fewest_veins { recipe.make() } else { none }
}

// What a friend would get to work with.
pub fn describe(stone: Stone) -> Text {
  cuts = crossings.search(stone.face()).map(crossing => crossing.cut)
  describe_counts(cuts.size, puzzle.count_orders(stone.episodes.size, cuts))
}

fn describe_counts(rings: Int, orders: Int) -> Text {
  if rings == 0 { return "No crossings, so any order fits." }
  "{rings.with_noun("crossing", "crossings")}, and {orders.with_noun("order fits", "orders fit")}."
}

test describe_counts {
  5, 3     => "5 crossings, and 3 orders fit."
  1, 1     => "1 crossing, and 1 order fits."
  1, 20160 => "1 crossing, and 20,160 orders fit."
  0, 2     => "No crossings, so any order fits."
}
