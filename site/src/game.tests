import shading { vec2 }
import ./testing/moves { Move, drag, make, mouse, players_game, run_for, tap }

test "a drag sets the line of a blow and its force" {
  var game = Game.new(1)
  drag(edit game, vec2(50, -20), vec2(50, 170))
  blow = game.stone.episodes[0].blow
  expect blow.at == vec2(50, -20) and blow.angle.is_near(1.571, 0.001) and blow.force == 0.5
}

test "a blow falls as its own hand aimed it, whatever the others do meanwhile" (
  others: [(u8, u8)],
) {
  var game = Game.new(1)
  game.press(mouse, vec2(50, -20))
  game.point(mouse, vec2(50, 170))
  for (who, what) in others {
    (hand, at) = (if who == 1 { Hand.keys } else { Hand.pointer(who) }, vec2(F32(what) * 4, 0))
    match what % 4 {
      0 => game.press(hand, at)
      1 => game.point(hand, at)
      2 => game.release(hand)
      else => game.cancel_aim(hand)
    }
  }

  game.release(mouse)
  [episode] = game.stone.episodes else panic("there was one blow")
  expect episode.blow.at == vec2(50, -20) and episode.blow.force == 0.5
}

test "a press on the sand strikes nothing" {
  var game = Game.new(1)
  drag(edit game, vec2(850, 600), vec2(0, 0))
  expect game.stone.episodes.is_empty()
}

test "an episode takes eight seconds, unless another blow cuts it short" {
  var game = Game.new(1)
  tap(edit game, vec2(0, 0))
  run_for(edit game, 4)
  expect game.playback.position.is_near(0.501, 0.001)
  tap(edit game, vec2(100, 100))
  expect game.playback.position == 1.001
  run_for(edit game, 20)
  expect game.playback.position == 2
}

test "each blow takes the next mineral, until there are none" {
  var game = Game.new(1)
  for k in 0..10 { tap(edit game, vec2(F32(k) * 100 - 450, 0)) }
  expect game.stone.episodes.map(episode => episode.mineral) == Mineral.all
  expect game.mineral is none
}

// Two long veins that lie side by side, and a third that cuts them both.
fn studying_ladder() -> Game {
  var game = Game.new(1)
  drag(edit game, vec2(0, -280), vec2(60, -280))
  drag(edit game, vec2(0, 280), vec2(60, 280))
  drag(edit game, vec2(0, 0), vec2(0, 130))
  game.hand_over()
  game
}

fn outcome(game: Game) -> replay.Outcome? {
  if game.phase is :replaying(ending) { ending.outcome } else { none }
}

test "an order that isn't the real one is still right if the crossings allow it" {
  var game = studying_ladder()
  game.reorder([2, 1, 0])
  game.check()
  expect outcome(game) is none
  game.reorder([1, 0, 2])
  game.check()
  expect outcome(game) == :solved(checks: 2, answers: 2, is_history: false)
}

// Every way to put the episodes in order.
fn all_orders(count: Int) -> List<List<Int>> {
  if count == 0 { return [[]] }
  all_orders(count - 1)
    .flat_map(order => List.filled_by(count, at => order[..at] + [count - 1] + order[at..]))
}

test "of all the orders, the button takes just those that fit the rings, and counts them" {
  set_time_limit(2m)
  (seed, least_fitting) = each((1, 3), (152, 1))
  var game = Game.new(seed)
  game.find_puzzle()
  :studying(study) = game.phase else panic("a puzzle is studied")
  fitting = all_orders(6).filter(order => study.crossings.all(ring => {
    (order.find(ring.cut.older) else 9) < (order.find(ring.cut.younger) else -1)
  }))

  expect fitting.size >= least_fitting
  for order in all_orders(6) {
    var tried = copy game
    tried.reorder(order)
    tried.check()
    solved = replay.Outcome.solved(1, fitting.size, order == [0, 1, 2, 3, 4, 5])
    expect outcome(tried) == if fitting.has(order) { some(solved) } else { none }
  }
}

test "a crossing still counts when its younger vein has been split lengthwise" {
  var game = Game.new(200)
  game.find_puzzle()
  game.reorder([0, 1, 2, 4, 3, 5])
  game.check()
  :studying(study) = game.phase else panic("the fifth vein cuts the fourth")
  ring = study.objection else panic("a wrong order is shown a crossing")
  expect (ring.cut.older, ring.cut.younger) == (3, 4) and (ring.at - vec2(-304, -249)).length() < 32
  expect game.loupe.goal == ring.at
}

test "an order isn't refused for a crossing that the picture doesn't show" {
  var game = Game.new(1092)
  game.find_puzzle()
  game.reorder([0, 1, 2, 3, 5, 4])
  game.check()
  expect outcome(game) is some(:solved(_, _, false))
}

test "the ring that the loupe was sent to is named until the player really moves it" {
  var game = studying_ladder()
  game.visit_next_crossing()
  game.point(mouse, vec2(850, 600))
  game.press(:keys, game.loupe.goal)
  run_for(edit game, 1)
  expect game.phase is :studying(study) and study.sent_to == 1 and game.named_ring() == 1

  game.point(:keys, game.loupe.goal + vec2(2, 0))
  expect game.named_ring() == 1
  game.point(:keys, game.loupe.goal + vec2(40, 0))
  expect game.named_ring() is none
}

test "a stone that's being studied has healed, and can't be struck" {
  var game = studying_ladder()
  tap(edit game, vec2(300, 0))
  expect game.stone.episodes.size == 3 and game.playback.position == 3
}

test "the slab is polished, wound back and played through, and then rests" {
  var game = studying_ladder()
  game.give_up()
  game.show_answer()
  run_for(edit game, 2)
  expect game.polish().is_near(0.5, 0.01) and game.playback.position == 3
  run_for(edit game, 4)
  expect game.polish() == 1 and game.playback.position < 0.1
  run_for(edit game, 8)
  expect 1 < game.playback.position < 2 and game.loupe.goal == vec2(0, 280)
  run_for(edit game, 20)
  expect game.playback.position == 3

  game.play_or_pause()
  run_for(edit game, 1)
  expect game.playback.position < 2
}

test "left alone, the sea fills a stone with veins, polishes it, and brings another" {
  var game = Game.on_the_beach(1)
  first = game.stone.outline
  run_for(edit game, 36)
  expect game.stone.episodes.size == 6 and game.phase is :making
  run_for(edit game, 10)
  expect game.polish() == 1
  run_for(edit game, 50)
  expect game.stone.outline != first and game.stone.episodes.size == 1 and game.is_left_to_sea
}

test "the sea neither polishes a player's stone nor takes it away" {
  var game = players_game(each(2, 6))
  made = copy game.stone
  game.leave_to_sea(true)
  for _ in 0..300 {
    run_for(edit game, 1)
    expect game.phase is :making and game.stone.outline == made.outline
  }

  expect game.stone.episodes.size == 6 and game.stone.episodes[..2] == made.episodes[..2]
  expect not game.is_left_to_sea
}

test "the sea gives a player's stone back just as its sixth vein has healed, even during the question" {
  var game = players_game(5)
  game.leave_to_sea(true)
  run_for(edit game, 7)
  expect game.stone.episodes.size == 6 and game.is_left_to_sea and not game.has_sea_finished
  if each(false, true) { game.start_over() }
  while game.playback.position < 6 { game.step(0.1) }
  expect game.has_sea_finished and not game.is_left_to_sea
}

test "choosing a mineral or a flow, or dropping an aim, leaves the stone the sea's to polish" {
  var game = Game.on_the_beach(1)
  game.choose(game.stone.unused_minerals()[1])
  game.set_feed(:flood)
  game.press(mouse, vec2(0, 0))
  game.cancel_aim(mouse)
  game.release(mouse)
  game.leave_to_sea(true)
  run_for(edit game, 46)
  expect game.polish() == 1
}

test "a blow that's held when the question comes never lands" {
  var game = players_game(1)
  game.press(mouse, vec2(0, 0))
  game.start_over()
  game.release(mouse)
  tap(edit game, vec2(0, 0))
  game.cancel_discard()
  game.release(mouse)
  expect game.stone.episodes.size == 1 and game.phase is :making
}

test "a blow takes the stone back from the sea, but a look doesn't" {
  var game = Game.on_the_beach(1)
  game.point(mouse, vec2(100, 100))
  expect game.is_left_to_sea
  tap(edit game, vec2(100, 100))
  run_for(edit game, 30)
  expect game.stone.episodes.size == 3
}

test "a blow that's held while the sea takes over can't land on the polished slab" {
  var game = Game.on_the_beach(1)
  game.press(mouse, vec2(0, 0))
  game.leave_to_sea(true)
  run_for(edit game, 46)
  expect game.polish() == 1
  game.release(mouse)
  expect game.stone.episodes.size == 6
}

test "the sea can't be given a stone that's being studied" {
  var game = studying_ladder()
  game.leave_to_sea(true)
  run_for(edit game, 3)
  expect game.stone.episodes.size == 3 and game.phase is :studying(_)
}

test "a puzzle that's found has six veins, and isn't solved already" {
  var game = Game.new(each(1..4))
  game.find_puzzle()
  game.check()
  expect game.stone.episodes.size == 6 and game.phase is :studying(_)
}

fn struck_hard(feed: Feed) -> Game {
  var game = Game.new(1)
  game.set_feed(feed)
  drag(edit game, vec2(0, 0), vec2(400, 0))
  game
}

test "until a crystal has grown, easing off gives the vein and the ledger that a trickle would have" {
  var trickled = struck_hard(:trickle), eased = struck_hard(each(:stream, :flood))
  eased.step(each(0, 0.5, 1.5, 2.5, 2.96))
  eased.ease_off()
  run_for(edit trickled, 9)
  run_for(edit eased, 9)
  expect eased.stone == trickled.stone and eased.ledger() == trickled.ledger()
}

test "easing off later takes back nothing that has grown, and the crack seals when it would have" {
  var alone = struck_hard(:flood)
  alone.step(each(2.98, 3.46, 5, 7.58))
  var eased = copy alone
  eased.ease_off()
  expect eased.playback.showing?.vein.fills == alone.playback.showing?.vein.fills
  expect eased.ledger() == alone.ledger() and eased.stone.cracks == alone.stone.cracks

  while not alone.playback.is_at_end(alone.stone) {
    is_sealed = alone.playback.showing?.vein.is_sealed() == true
    expect eased.playback.showing?.vein.is_sealed() == is_sealed
    expect alone.can_ease_off() != is_sealed and eased.is_easing_off() != is_sealed
    expect not eased.can_ease_off() and not alone.is_easing_off()
    alone.step(0.016)
    eased.step(0.016)
  }

  expect eased.playback.showing?.vein == eased.stone.episodes[0].vein
  expect eased.ledger().in_veins >= alone.ledger().in_veins
}

test "a hard flood that's eased off half a second into its growth has more in veins" {
  var alone = struck_hard(:flood)
  alone.step(3.46)
  var eased = copy alone
  eased.ease_off()
  run_for(edit alone, 5)
  run_for(edit eased, 5)
  (more, less) = (eased.ledger().in_milligrams(), alone.ledger().in_milligrams())
  expect more.in_veins > less.in_veins and more.left_over < less.left_over
}

test "a player's blow can be eased off with the sea on, and the sea's next blow can't" {
  var game = struck_hard(:flood)
  game.leave_to_sea(true)
  if each(false, true) {
    game.ease_off()
    expect game.is_easing_off() and game.is_left_to_sea
  }

  run_for(edit game, 8)
  while game.is_left_to_sea {
    expect not game.can_ease_off() and not game.is_easing_off()
    game.step(0.25)
  }

  expect game.stone.episodes.size == 6
}

test "a crack can't be eased off behind the question, but can once the stone is kept" {
  var game = struck_hard(:flood)
  game.start_over()
  expect not game.can_ease_off()
  game.cancel_discard()
  expect game.can_ease_off()
}

test "no run of moves offers a used mineral, studies half a stone or alters a finished one" (
  seed: u8,
  moves: [Move],
) {
  set_time_limit(2m)
  var game = Game.on_the_beach(seed)
  for move in moves[..min(moves.size, 12)] {
    finished = if game.phase is :making | :asking(_) or game.is_left_to_sea {
      none
    } else {
      some(copy game.stone)
    }

    make(edit game, move)
    if finished is some(stone) and move is not :start_over | :find_puzzle {
      expect game.stone == stone
    }

    unused = game.stone.unused_minerals()
    expect if game.mineral is some(mineral) { unused.has(mineral) } else { unused.is_empty() }
    if game.phase is :studying(_) { expect game.playback.is_at_end(game.stone) }
  }
}

test "no run of moves spoils a player's stone before it's handed over or discarded" (
  moves: [Move],
) {
  set_time_limit(2m)
  var game = players_game(each(1, 5))
  for move in moves[..min(moves.size, 12)] {
    (made, was_asking) = (copy game.stone, game.phase is :asking(_))
    spared = made.episodes.size - if move == :ease_off and game.can_ease_off() { 1 } else { 0 }
    make(edit game, move)
    if was_asking and move == :discard { return }
    if was_asking { expect game.stone == made }
    expect game.stone.outline == made.outline
    expect game.stone.episodes[..spared] == made.episodes[..spared]
    expect game.stone.cracks[..made.cracks.size] == made.cracks
    if game.phase is :studying(_) | :replaying(_) {
      expect move == :hand_over and game.phase is :studying(_)
      return
    }
  }
}
