// Turning the newest crack's flow down to a trickle while it heals.
part of game

// A player's blow with a stream or a flood leaves the newest crack's flow `within_reach`.
type Valve = out_of_reach | within_reach | eased_off

fn Game.is_healing(self) -> Bool {
  @playback.showing is some(showing) and showing.instant.stage() != :sealed
}

pub fn Game.can_ease_off(self) -> Bool {
  @phase is :making and @valve == :within_reach and @is_healing()
}

pub fn Game.is_easing_off(self) -> Bool { @valve == :eased_off and @is_healing() }

pub fn Game.ease_off(edit self) {
  claim if old @can_ease_off() { @valve == :eased_off } else { identical(self, old self) }

  // It moves no crack and changes no older vein, and it leaves the choices and the sea as they are.
  claim @stone.is_same_but_newest_vein(old @stone)
  claim identical(self, Game { ..old self, stone: @stone, playback: @playback, valve: @valve })

  if not @can_ease_off() { return }
  showing = @playback.showing else panic("a crack is healing")
  @stone.ease_off(showing.vein.ticks)
  @playback.refresh(@stone)
  @valve = :eased_off
}
