import shading { vec2 }
import ../testing/moves { drag, mouse, run_for, tap }

test "a drag sets the line of a blow and its force" {
  var game = Game.new(1)
  drag(edit game, vec2(50, -20), vec2(50, 170))
  blow = game.stone.episodes[0].blow
  expect blow.at == vec2(50, -20) and blow.angle.is_near(1.571, 0.001) and blow.force == 0.5
}

test "a blow falls as its own hand aimed it, whatever the others do meanwhile" (
  others: [(u8, u8)],
) {
  var game = Game.new(1)
  game.press(mouse, vec2(50, -20))
  game.point(mouse, vec2(50, 170))
  for (who, what) in others {
    (hand, at) = (if who == 1 { Hand.keys } else { Hand.pointer(who) }, vec2(F32(what) * 4, 0))
    match what % 4 {
      0 => game.press(hand, at)
      1 => game.point(hand, at)
      2 => game.release(hand)
      else => game.cancel_aim(hand)
    }
  }

  game.release(mouse)
  [episode] = game.stone.episodes else panic("there was one blow")
  expect episode.blow.at == vec2(50, -20) and episode.blow.force == 0.5
}

test "a press on the sand strikes nothing" {
  var game = Game.new(1)
  drag(edit game, vec2(850, 600), vec2(0, 0))
  expect game.stone.episodes.is_empty()
}

test "an episode takes eight seconds, unless another blow cuts it short" {
  var game = Game.new(1)
  tap(edit game, vec2(0, 0))
  run_for(edit game, 4)
  expect game.playback.position.is_near(0.501, 0.001)
  tap(edit game, vec2(100, 100))
  expect game.playback.position == 1.001
  run_for(edit game, 20)
  expect game.playback.position == 2
}

test "each blow takes the next mineral, until there are none" {
  var game = Game.new(1)
  for k in 0..10 { tap(edit game, vec2(F32(k) * 100 - 450, 0)) }
  expect game.stone.episodes.map(episode => episode.mineral) == Mineral.all
  expect game.mineral is none
}
