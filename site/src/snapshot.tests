import ./game { Game }
import ./link
import ./testing/moves { Move, make, players_game, run_for }

fn snapshot_of(game: Game) -> Snapshot {
  game.snapshot() else panic("it's a player's or has been studied")
}

test "after any run of moves, what's kept brings back that very stone, as far as it had come" (
  seed: u8,
  moves: [Move],
) {
  set_time_limit(2m)
  var game = if each(false, true) { players_game(3) } else { Game.on_the_beach(seed) }
  for move in moves[..min(moves.size, 12)] { make(edit game, move) }
  kept = game.snapshot() else {
    expect not game.is_players and game.phase is not :studying(_)
    return
  }

  back = Game.resume(kept, 99) else panic("the page can read what it keeps")
  expect back.stone == game.stone and back.snapshot() == kept
}

test "a stone that was healing and in question comes back healed, with its ledger and choices" {
  var game = players_game(2)
  game.leave_to_sea(true)
  run_for(edit game, 1)
  game.choose(:chrysocolla)
  game.set_feed(:flood)
  game.leave_to_sea(true)
  game.start_over()
  expect game.stone.episodes.size == 3 and not game.playback.is_at_end(game.stone)

  back = Game.resume(snapshot_of(game), 99) else panic("it can be read")
  run_for(edit game, 10)
  expect back.ledger() == game.ledger() and (back.mineral, back.feed) == (:chrysocolla, :flood)
  expect back.phase is :making and back.is_players and not back.is_left_to_sea
}

test "a stone comes back as it was eased off, at any moment, and can't be eased off then" {
  var game = players_game(2)
  make(edit game, :drag(0, 20, 90, 0))
  game.step(each(0, 2.98, 4, 7.59))
  if each(false, true) { game.ease_off() }

  back = Game.resume(snapshot_of(game), 99) else panic("it can be read")
  expect back.stone == game.stone and not back.can_ease_off() and not back.is_easing_off()
  expect Game.open_link(link.code_of(game.stone), none, 1)?.stone == game.stone
}

test "a slab that the sea polished isn't kept, but one that was given up on is" {
  var game = Game.on_the_beach(1)
  run_for(edit game, 46)
  game.play_or_pause()
  expect game.polish() == 1 and game.snapshot() is none

  game.find_puzzle()
  game.give_up()
  game.show_answer()
  expect snapshot_of(game).progress == :polished(:revealed)
  expect Game.resume(snapshot_of(game), 99)?.polish() == 1
}

test "what the page couldn't have kept can't be read" {
  three = snapshot_of(players_game(3))
  for progress in [
    Progress.making(:quartz, :stream),
    :making(none, :stream),
    :studying([0, 1], 0),
    :studying([0, 1, 1], 0),
    :studying([0, 1, 3], 0),
    :studying([2, 1, 0], -1),
  ] {
    expect Snapshot { ..three, progress }.recipe() is none
  }

  expect Snapshot { ..three, progress: :studying([2, 1, 0], 4) }.recipe() is not none
  expect Snapshot { ..three, code: three.code[1..] }.recipe() is none
  expect Snapshot { ..snapshot_of(players_game(1)), progress: :studying([0], 0) }.recipe() is none
  expect snapshot_of(players_game(8)).recipe() is not none
}

fn progress_on_opening(code: Str, last: Snapshot?) -> Progress? {
  Game.open_link(code, last, 1)?.snapshot()?.progress
}

test "a link resumes its own unfinished study, and begins afresh after any other" {
  code = link.code_of(players_game(3).stone)
  fresh = progress_on_opening(code, none)
  expect fresh is some(:studying(_, 0))

  left = Snapshot { code, progress: :studying([0, 1, 2], 4) }
  expect progress_on_opening(code, left) == left.progress
  expect progress_on_opening(code, Snapshot { code, progress: :polished(:revealed) }) == fresh
  expect progress_on_opening(code, Snapshot { code, progress: :studying([0, 7], 4) }) == fresh
  expect progress_on_opening(code, Snapshot { ..left, code: snapshot_of(players_game(4)).code })
    == fresh
}

test "a link to a stone with fewer than two veins is damaged" {
  veins = each(0..3)
  expect (Game.open_link(link.code_of(players_game(veins).stone), none, 1) is none) == (veins < 2)
}
