import shading { vec2 }
import ../testing/moves { run_for, studying_ladder }

test "the slab is polished, wound back and played through, and then rests" {
  var game = studying_ladder()
  game.give_up()
  game.show_answer()
  run_for(edit game, 2)
  expect game.polish().is_near(0.5, 0.01) and game.playback.position == 3
  run_for(edit game, 4)
  expect game.polish() == 1 and game.playback.position < 0.1
  run_for(edit game, 8)
  expect 1 < game.playback.position < 2 and game.loupe.goal == vec2(0, 280)
  run_for(edit game, 20)
  expect game.playback.position == 3

  game.play_or_pause()
  run_for(edit game, 1)
  expect game.playback.position < 2
}
