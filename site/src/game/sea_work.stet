// Leaving the stone to the sea.
part of game

// How many veins the sea gives a stone, and how long it rests between blows and between stones.
const sea_episodes = 6
const rest_seconds: F32 = 1
const admiring_seconds: F32 = 7

// All that's left for the sea to do is to polish the stone, and that's up to its player.
pub fn Game.is_too_full_for_sea(self) -> Bool {
  @is_players and @stone.episodes.size >= sea_episodes
}

// A player who does anything but look takes the stone back.
pub fn Game.leave_to_sea(edit self, is_left: Bool) {
  claim if is_left and old @is_players and old @stone.episodes.size >= 6 {
    identical(self, old self)
  }

  if is_left and @is_too_full_for_sea() { return }
  if @phase is :making { (@aim, @is_left_to_sea) = (none, is_left) }
}

fn Game.is_still(self) -> Bool {
  is_moving = @phase is :replaying(replay) and replay.motion != :paused
  @playback.is_at_end(@stone) and not is_moving
}

// The sea strikes a stone until it's full of veins, then polishes it, and in the end brings
// another. But it gives a player's stone back as soon as that's full and has healed.
fn Game.let_sea_work(edit self) {
  proved require @is_left_to_sea

  if @phase is :replaying(_) {
    if @rested > admiring_seconds {
      self = Game { ..Game.new(seeds.draw(edit @rng)), is_left_to_sea: true }
    }
  } else if @is_too_full_for_sea() {
    if @is_still() { (@is_left_to_sea, @has_sea_finished) = (false, true) }
  } else if @phase is :asking(_) {
    return
  } else if @rested > rest_seconds and @stone.episodes.size >= sea_episodes {
    @phase = :replaying(Replay.new(:revealed))
  } else if @rested > rest_seconds {
    @weather(1)
    @begin_episode(@stone.episodes.size - 1)
  }
}

// Has the sea strike a few times, with no wait for the cracks to heal.
fn Game.weather(edit self, blows: Int) {
  proved require @phase is :making

  @valve = :out_of_reach
  for _ in 0..blows { sea.strike(edit @stone, edit @rng) }
  @playback.seek(@stone, F32(@stone.episodes.size))
  @replace_used_mineral()
}
