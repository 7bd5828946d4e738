// Playing a Game with no page.
import shading { Vec2, vec2 }
import ../aim { Hand }
import ../game { Game }
import ../minerals { Mineral }

pub const mouse = Hand.pointer(1)

pub fn drag(edit game: Game, from: Vec2, to: Vec2) {
  game.press(mouse, from)
  game.point(mouse, to)
  game.release(mouse)
}

pub fn tap(edit game: Game, at: Vec2) { drag(edit game, at, at) }

pub fn run_for(edit game: Game, seconds: Int) {
  for _ in 0..seconds * 10 { game.step(0.1) }
}

// A stone that a player has struck a few times, and that has healed.
pub fn players_game(blows: Int) -> Game {
  var game = Game.new(1)
  for k in 0..blows { tap(edit game, vec2(F32(k) * 100 - 350, 0)) }
  run_for(edit game, 10)
  game
}

// Two long veins that lie side by side, and a third that cuts them both.
pub fn studying_ladder() -> Game {
  var game = Game.new(1)
  drag(edit game, vec2(0, -280), vec2(60, -280))
  drag(edit game, vec2(0, 280), vec2(60, 280))
  drag(edit game, vec2(0, 0), vec2(0, 130))
  game.hand_over()
  game
}

// Anything that a player can do, for tests that try runs of them.
pub type Move =
  | drag(i8, i8, i8, i8)
  | press
  | release
  | choose(Mineral)
  | ease_off
  | wait(u8)
  | leave_to_sea(Bool)
  | start_over
  | find_puzzle
  | cancel_discard
  | discard
  | hand_over
  | next_crossing
  | reverse_guess
  | check
  | give_up
  | cancel_giving_up
  | show_answer
  | play_or_pause
  | scrub(u8)

pub fn make(edit game: Game, move: Move) {
  match move {
    :drag(x, y, dx, dy) => {
      from = vec2(F32(x), F32(y)) * 6
      drag(edit game, from, from + vec2(F32(dx), F32(dy)) * 4)
    }
    :press => game.press(mouse, vec2(0, 0))
    :release => game.release(mouse)
    :choose(mineral) => game.choose(mineral)
    :ease_off => game.ease_off()
    :wait(quarters) => for _ in 0..quarters % 40 { game.step(0.25) }
    :leave_to_sea(is_left) => game.leave_to_sea(is_left)
    :start_over => game.start_over()
    :find_puzzle => game.find_puzzle()
    :cancel_discard => game.cancel_discard()
    :discard => game.discard()
    :hand_over => game.hand_over()
    :next_crossing => game.visit_next_crossing()
    :reverse_guess => if game.phase is :studying(study) { game.reorder(study.guess.reversed()) }
    :check => game.check()
    :give_up => game.give_up()
    :cancel_giving_up => game.cancel_giving_up()
    :show_answer => game.show_answer()
    :play_or_pause => game.play_or_pause()
    :scrub(position) => game.scrub(F32(position) / 30)
  }
}
