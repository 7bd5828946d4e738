import shading { vec2 }
import ../testing/moves { drag, run_for }

fn struck_hard(feed: Feed) -> Game {
  var game = Game.new(1)
  game.set_feed(feed)
  drag(edit game, vec2(0, 0), vec2(400, 0))
  game
}

test "until a crystal has grown, easing off gives the vein and the ledger that a trickle would have" {
  var trickled = struck_hard(:trickle), eased = struck_hard(each(:stream, :flood))
  eased.step(each(0, 0.5, 1.5, 2.5, 2.96))
  eased.ease_off()
  run_for(edit trickled, 9)
  run_for(edit eased, 9)
  expect eased.stone == trickled.stone and eased.ledger() == trickled.ledger()
}

test "easing off later takes back nothing that has grown, and the crack seals when it would have" {
  var alone = struck_hard(:flood)
  alone.step(each(2.98, 3.46, 5, 7.58))
  var eased = copy alone
  eased.ease_off()
  expect eased.playback.showing?.vein.fills == alone.playback.showing?.vein.fills
  expect eased.ledger() == alone.ledger() and eased.stone.cracks == alone.stone.cracks

  while not alone.playback.is_at_end(alone.stone) {
    is_sealed = alone.playback.showing?.vein.is_sealed() == true
    expect eased.playback.showing?.vein.is_sealed() == is_sealed
    expect alone.can_ease_off() != is_sealed and eased.is_easing_off() != is_sealed
    expect not eased.can_ease_off() and not alone.is_easing_off()
    alone.step(0.016)
    eased.step(0.016)
  }

  expect eased.playback.showing?.vein == eased.stone.episodes[0].vein
  expect eased.ledger().in_veins >= alone.ledger().in_veins
}

test "a hard flood that's eased off half a second into its growth has more in veins" {
  var alone = struck_hard(:flood)
  alone.step(3.46)
  var eased = copy alone
  eased.ease_off()
  run_for(edit alone, 5)
  run_for(edit eased, 5)
  (more, less) = (eased.ledger().in_milligrams(), alone.ledger().in_milligrams())
  expect more.in_veins > less.in_veins and more.left_over < less.left_over
}

test "a player's blow can be eased off with the sea on, and the sea's next blow can't" {
  var game = struck_hard(:flood)
  game.leave_to_sea(true)
  if each(false, true) {
    game.ease_off()
    expect game.is_easing_off() and game.is_left_to_sea
  }

  run_for(edit game, 8)
  while game.is_left_to_sea {
    expect not game.can_ease_off() and not game.is_easing_off()
    game.step(0.25)
  }

  expect game.stone.episodes.size == 6
}

test "a crack can't be eased off behind the question, but can once the stone is kept" {
  var game = struck_hard(:flood)
  game.start_over()
  expect not game.can_ease_off()
  game.cancel_discard()
  expect game.can_ease_off()
}
