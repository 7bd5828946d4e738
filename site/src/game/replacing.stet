// Replacing the stone, and the question that comes first if it's a player's.
part of game

// What a player may want in place of the stone that's on the beach.
pub type Replacement = bare_stone | puzzle

pub fn Game.start_over(edit self) { @ask_for(:bare_stone) }

// A puzzle for someone who's playing alone, since nobody has seen it being made.
pub fn Game.find_puzzle(edit self) { @ask_for(:puzzle) }

fn Game.ask_for(edit self, replacement: Replacement) {
  // A player's stone that's being made gets a question, however often it's asked for. No other
  // does.
  claim if old @is_players and old @phase is :making | :asking(_) {
    identical(self, Game { ..old self, aim: none, phase: :asking(replacement) })
  } else {
    not @is_players and @phase is not :asking(_)
  }

  if @is_players and @phase is :making | :asking(_) {
    (@aim, @phase) = (none, :asking(replacement))
  } else {
    @replace_with(replacement)
  }
}

// The sea rests again before it goes on, so that the stone is first seen as it was left.
pub fn Game.cancel_discard(edit self) {
  claim identical(self, Game { ..old self, phase: @phase, rested: @rested })
  claim if old @phase is :asking(_) { @phase is :making } else { identical(self, old self) }

  if @phase is :asking(_) { (@phase, @rested) = (:making, 0) }
}

pub fn Game.discard(edit self) {
  claim old @phase is :asking(_) or identical(self, old self)

  if @phase is :asking(replacement) { @replace_with(replacement) }
}

fn Game.replace_with(edit self, replacement: Replacement) {
  // No caller can skip the question.
  proved require not (@is_players and @phase is :making)

  self = Game { ..Game.new(seeds.draw(edit @rng)), feed: @feed }
  if replacement == :puzzle {
    @weather(sea_episodes)
    @hand_over()
  }
}
