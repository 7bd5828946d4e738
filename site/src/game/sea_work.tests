import shading { vec2 }
import ../testing/moves { mouse, players_game, run_for, studying_ladder, tap }

test "left alone, the sea fills a stone with veins, polishes it, and brings another" {
  var game = Game.on_the_beach(1)
  first = game.stone.outline
  run_for(edit game, 36)
  expect game.stone.episodes.size == 6 and game.phase is :making
  run_for(edit game, 10)
  expect game.polish() == 1
  run_for(edit game, 50)
  expect game.stone.outline != first and game.stone.episodes.size == 1 and game.is_left_to_sea
}

test "the sea neither polishes a player's stone nor takes it away" {
  var game = players_game(each(2, 6))
  made = copy game.stone
  game.leave_to_sea(true)
  for _ in 0..300 {
    run_for(edit game, 1)
    expect game.phase is :making and game.stone.outline == made.outline
  }

  expect game.stone.episodes.size == 6 and game.stone.episodes[..2] == made.episodes[..2]
  expect not game.is_left_to_sea
}

test "the sea gives a player's stone back just as its sixth vein has healed, even during the question" {
  var game = players_game(5)
  game.leave_to_sea(true)
  run_for(edit game, 7)
  expect game.stone.episodes.size == 6 and game.is_left_to_sea and not game.has_sea_finished
  if each(false, true) { game.start_over() }
  while game.playback.position < 6 { game.step(0.1) }
  expect game.has_sea_finished and not game.is_left_to_sea
}

test "choosing a mineral or a flow, or dropping an aim, leaves the stone the sea's to polish" {
  var game = Game.on_the_beach(1)
  game.choose(game.stone.unused_minerals()[1])
  game.set_feed(:flood)
  game.press(mouse, vec2(0, 0))
  game.cancel_aim(mouse)
  game.release(mouse)
  game.leave_to_sea(true)
  run_for(edit game, 46)
  expect game.polish() == 1
}

test "a blow takes the stone back from the sea, but a look doesn't" {
  var game = Game.on_the_beach(1)
  game.point(mouse, vec2(100, 100))
  expect game.is_left_to_sea
  tap(edit game, vec2(100, 100))
  run_for(edit game, 30)
  expect game.stone.episodes.size == 3
}

test "a blow that's held while the sea takes over can't land on the polished slab" {
  var game = Game.on_the_beach(1)
  game.press(mouse, vec2(0, 0))
  game.leave_to_sea(true)
  run_for(edit game, 46)
  expect game.polish() == 1
  game.release(mouse)
  expect game.stone.episodes.size == 6
}

test "the sea can't be given a stone that's being studied" {
  var game = studying_ladder()
  game.leave_to_sea(true)
  run_for(edit game, 3)
  expect game.stone.episodes.size == 3 and game.phase is :studying(_)
}
