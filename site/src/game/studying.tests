import shading { vec2 }
import ../testing/moves { mouse, run_for, studying_ladder, tap }

fn outcome(game: Game) -> replay.Outcome? {
  if game.phase is :replaying(ending) { ending.outcome } else { none }
}

test "an order that isn't the real one is still right if the crossings allow it" {
  var game = studying_ladder()
  game.reorder([2, 1, 0])
  game.check()
  expect outcome(game) is none
  game.reorder([1, 0, 2])
  game.check()
  expect outcome(game) == :solved(checks: 2, answers: 2, is_history: false)
}

// Every way to put the episodes in order.
fn all_orders(count: Int) -> List<List<Int>> {
  if count == 0 { return [[]] }
  all_orders(count - 1)
    .flat_map(order => List.filled_by(count, at => order[..at] + [count - 1] + order[at..]))
}

test "of all the orders, the button takes just those that fit the rings, and counts them" {
  set_time_limit(2m)
  (seed, least_fitting) = each((1, 3), (152, 1))
  var game = Game.new(seed)
  game.find_puzzle()
  :studying(study) = game.phase else panic("a puzzle is studied")
  fitting = all_orders(6).filter(order => study.crossings.all(ring => {
    (order.find(ring.cut.older) else 9) < (order.find(ring.cut.younger) else -1)
  }))

  expect fitting.size >= least_fitting
  for order in all_orders(6) {
    var tried = copy game
    tried.reorder(order)
    tried.check()
    solved = replay.Outcome.solved(1, fitting.size, order == [0, 1, 2, 3, 4, 5])
    expect outcome(tried) == if fitting.has(order) { some(solved) } else { none }
  }
}

test "a crossing still counts when its younger vein has been split lengthwise" {
  var game = Game.new(200)
  game.find_puzzle()
  game.reorder([0, 1, 2, 4, 3, 5])
  game.check()
  :studying(study) = game.phase else panic("the fifth vein cuts the fourth")
  ring = study.objection else panic("a wrong order is shown a crossing")
  expect (ring.cut.older, ring.cut.younger) == (3, 4) and (ring.at - vec2(-304, -249)).length() < 32
  expect game.loupe.goal == ring.at
}

test "an order isn't refused for a crossing that the picture doesn't show" {
  var game = Game.new(1092)
  game.find_puzzle()
  game.reorder([0, 1, 2, 3, 5, 4])
  game.check()
  expect outcome(game) is some(:solved(_, _, false))
}

test "the ring that the loupe was sent to is named until the player really moves it" {
  var game = studying_ladder()
  game.visit_next_crossing()
  game.point(mouse, vec2(850, 600))
  game.press(:keys, game.loupe.goal)
  run_for(edit game, 1)
  expect game.phase is :studying(study) and study.sent_to == 1 and game.named_ring() == 1

  game.point(:keys, game.loupe.goal + vec2(2, 0))
  expect game.named_ring() == 1
  game.point(:keys, game.loupe.goal + vec2(40, 0))
  expect game.named_ring() is none
}

test "a stone that's being studied has healed, and can't be struck" {
  var game = studying_ladder()
  tap(edit game, vec2(300, 0))
  expect game.stone.episodes.size == 3 and game.playback.position == 3
}
