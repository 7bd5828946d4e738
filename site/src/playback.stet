// Plays a stone's history. An episode is worked out whole as soon as the stone is struck, so
// watching it for the first time and replaying it later are the same thing.
import shading { saturate }
import ./stone { Stone }
import ./vein { Vein }

pub const episode_seconds: F32 = 8

// The stages of an episode, and the share of it that has passed when each begins and ends.
pub table Stage | begins: F32 | ends: F32 {
  running       | 0.0         | 0.15
  opening       | 0.15        | 0.25
  wetting       | 0.25        | 0.37
  growing       | 0.37        | 0.95
  sealed        | 0.95        | 1.0
}

// A time within an episode. `share` is over 0, and is 1 at its end.
pub data Instant { episode: Size, share: F32 }

pub fn Instant.stage(self) -> Stage {
  Stage.all.first_where(stage => @share < stage.ends) else :sealed
}

// This is 0 before the stage, and 1 after it.
pub fn Instant.progress(self, stage: Stage) -> F32 {
  saturate((@share - stage.begins) / (stage.ends - stage.begins))
}

// The newest episode that shows, and its vein after `ticks` of growth.
pub data Showing { instant: Instant, vein: Vein, ticks: Int }

// `position` counts episodes, so at 2.5 two have ended and the third is half over. A Playback
// belongs to one stone.
pub type Playback { pub readonly position: F32 = 0, pub readonly showing: Showing? = none }

pub fn Playback.new() -> Playback { Playback {} }

pub fn Playback.is_at_end(self, stone: Stone) -> Bool { @position >= F32(stone.episodes.size) }

pub fn Playback.seek(edit self, stone: Stone, position: F32) {
  @position = position.clamp(0, F32(stone.episodes.size))
  before = @showing.take()
  if @position == 0 { return }

  episode = @position.ceil().to_int_clamped() - 1
  instant = Instant { episode, share: @position - F32(episode) }
  healed = stone.episodes[episode]
  ticks = (instant.progress(:growing) * F32(healed.ticks)).to_int_clamped()

  // Crystals can't shrink, so going backward means growing the vein again from the start.
  var showing = match take before {
    some(kept) if kept.instant.episode == episode and kept.ticks <= ticks => kept
    else => Showing { instant, vein: Vein.new(healed.vein.sites), ticks: 0 }
  }

  for _ in showing.ticks..ticks { showing.vein.grow() }
  (showing.instant, showing.ticks) = (instant, ticks)
  @showing = showing
}

// The mineral of all the episodes so far, in micrograms.
pub type Ledger {
  pub readonly supplied: Int = 0,
  pub readonly in_veins: Int = 0,
  pub readonly left_over: Int = 0,
}
  claim @supplied == @in_veins + @left_over

fn Ledger.add(edit self, vein: Vein) {
  @supplied += vein.supplied
  @in_veins += vein.deposited()
  @left_over += vein.left_over
}

// An episode's mineral is supplied once its crack has opened.
pub fn Playback.ledger(self, stone: Stone) -> Ledger {
  var ledger = Ledger {}
  showing = @showing else return ledger
  for episode in stone.episodes[..showing.instant.episode] { ledger.add(episode.vein) }
  if showing.instant.progress(:opening) == 1 { ledger.add(showing.vein) }
  ledger
}
