import ./testing/moves { Move, make, players_game }

test "no run of moves offers a used mineral, studies half a stone or alters a finished one" (
  seed: u8,
  moves: [Move],
) {
  set_time_limit(2m)
  var game = Game.on_the_beach(seed)
  for move in moves[..min(moves.size, 12)] {
    finished = if game.phase is :making | :asking(_) or game.is_left_to_sea {
      none
    } else {
      some(copy game.stone)
    }

    make(edit game, move)
    if finished is some(stone) and move is not :start_over | :find_puzzle {
      expect game.stone == stone
    }

    unused = game.stone.unused_minerals()
    expect if game.mineral is some(mineral) { unused.has(mineral) } else { unused.is_empty() }
    if game.phase is :studying(_) { expect game.playback.is_at_end(game.stone) }
  }
}

test "no run of moves spoils a player's stone before it's handed over or discarded" (
  moves: [Move],
) {
  set_time_limit(2m)
  var game = players_game(each(1, 5))
  for move in moves[..min(moves.size, 12)] {
    (made, was_asking) = (copy game.stone, game.phase is :asking(_))
    spared = made.episodes.size - if move == :ease_off and game.can_ease_off() { 1 } else { 0 }
    make(edit game, move)
    if was_asking and move == :discard { return }
    if was_asking { expect game.stone == made }
    expect game.stone.outline == made.outline
    expect game.stone.episodes[..spared] == made.episodes[..spared]
    expect game.stone.cracks[..made.cracks.size] == made.cracks
    if game.phase is :studying(_) | :replaying(_) {
      expect move == :hand_over and game.phase is :studying(_)
      return
    }
  }
}
