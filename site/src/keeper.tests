import ./link
import ./testing/moves { Move, make, players_game }

type Tab { game: Game, keeper: Keeper }

fn tab_with(game: Game) -> Tab { Tab { game, keeper: Keeper.new(game.snapshot()) } }

fn Tab.play(edit self, edit kept: Snapshot?, moves: [Move]) {
  for move in moves {
    make(edit @game, move)
    kept = @keeper.choose(@game, kept)
  }
}

const blow = Move.drag(0, 20, 30, 0)

test "one tab keeps its own stone, or none, whatever is played" (seed: u8, moves: [Move]) {
  set_time_limit(2m)
  var tab = tab_with(Game.on_the_beach(seed)), kept: Snapshot? = none
  for move in moves[..min(moves.size, 12)] {
    tab.play(edit kept, [move])
    expect kept == tab.game.snapshot()
  }
}

test "of two tabs, the one that was last struck or studied has the kept stone" {
  var first = tab_with(Game.new(1)), second = tab_with(Game.new(2)), kept: Snapshot? = none
  first.play(edit kept, [blow, blow])
  second.play(edit kept, [blow])
  first.play(edit kept, [
    :choose(:amethyst), :leave_to_sea(true), :wait(39), :start_over, :cancel_discard,
  ])
  expect first.game.stone.episodes.size == 3 and kept == second.game.snapshot()

  for move in [blow, :hand_over, :check, :reverse_guess] {
    second.play(edit kept, [blow])
    first.play(edit kept, [move])
    expect kept == first.game.snapshot()
  }

  second.play(edit kept, [:start_over, :discard])
  expect second.game.snapshot() is none and kept == first.game.snapshot()
}

test "easing off is kept, even with the sea on, but doesn't cost another tab its stone" {
  var first = tab_with(Game.new(1)), second = tab_with(Game.new(2)), kept: Snapshot? = none
  easing: List<Move> = [:leave_to_sea(each(false, true)), :wait(each(0, 16)), :ease_off]
  first.play(edit kept, [blow] + easing)
  expect first.game.is_easing_off() and kept == first.game.snapshot()

  first.play(edit kept, [blow])
  second.play(edit kept, [blow])
  first.play(edit kept, easing)
  expect first.game.is_easing_off() and kept == second.game.snapshot()
}

test "two tabs that have the same stone" {
  var first = tab_with(players_game(2))
  var second = tab_with(players_game(2))
  var kept = players_game(2).snapshot()
  first.play(edit kept, [:choose(:amethyst)])
  second.play(edit kept, [:choose(:pyrite)])
  expect kept == second.game.snapshot()

  // A choice doesn't undo a study, and a stone that's discarded isn't brought back by the sea.
  first.play(edit kept, [:hand_over])
  second.play(edit kept, [:choose(:calcite)])
  expect kept == first.game.snapshot()
  second.play(edit kept, [:start_over, :discard])
  var third = tab_with(players_game(2))
  third.play(edit kept, [:leave_to_sea(true), :wait(39)])
  expect third.game.stone.episodes.size > 2 and kept is none
}

test "the kept stone outlasts a link to itself, until another stone is struck or studied" (
  moves: [Move],
) {
  set_time_limit(2m)
  var tab = tab_with(players_game(2)), kept = players_game(2).snapshot()
  before = copy kept
  tab.game = Game.open_link(link.code_of(tab.game.stone), none, 1) else panic("it's sound")
  tab.play(edit kept, [:release])
  for move in moves[..min(moves.size, 12)] {
    tab.play(edit kept, [move])
    if not tab.game.is_from_link and tab.game.snapshot() is not none { return }
    expect kept == before
  }
}
