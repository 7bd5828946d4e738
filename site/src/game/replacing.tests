import shading { vec2 }
import ../testing/moves { mouse, players_game, tap }

test "a blow that's held when the question comes never lands" {
  var game = players_game(1)
  game.press(mouse, vec2(0, 0))
  game.start_over()
  game.release(mouse)
  tap(edit game, vec2(0, 0))
  game.cancel_discard()
  game.release(mouse)
  expect game.stone.episodes.size == 1 and game.phase is :making
}

test "a puzzle that's found has six veins, and isn't solved already" {
  var game = Game.new(each(1..4))
  game.find_puzzle()
  game.check()
  expect game.stone.episodes.size == 6 and game.phase is :studying(_)
}
