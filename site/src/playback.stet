// Plays a stone's history. An episode is worked out whole as soon as the stone is struck, so
// watching it for the first time and replaying it later are the same thing.
import shading { saturate }
import ./stone { Stone }
import ./vein { Vein, gram, mineral_in }

pub const episode_seconds: F32 = 8

// The stages of an episode, and the share of it that has passed when each begins and ends.
pub table Stage | begins: F32 | ends: F32 {
  running       | 0.0         | 0.15
  opening       | 0.15        | 0.25
  wetting       | 0.25        | 0.37
  growing       | 0.37        | 0.95
  sealed        | 0.95        | 1.0
}

// A time within an episode. `share` is over 0, and is 1 at its end.
pub data Instant { episode: Size, share: F32 }

pub fn Instant.stage(self) -> Stage {
  Stage.all.first_where(stage => @share < stage.ends) else :sealed
}

// This is 0 before the stage, and 1 after it.
pub fn Instant.progress(self, stage: Stage) -> F32 {
  saturate((@share - stage.begins) / (stage.ends - stage.begins))
}

// The newest episode that shows, and its vein as far as it has grown.
pub data Showing { instant: Instant, vein: Vein }

// `position` counts episodes, so at 2.5 two have ended and the third is half over. A Playback
// belongs to one stone.
pub type Playback { pub readonly position: F32 = 0, pub readonly showing: Showing? = none }

// The vein that's showing is in the crack of that episode of this stone.
pub spec fn Playback.is_of(self, stone: Stone) -> Bool {
  showing = @showing else return true
  showing.instant.episode < stone.episodes.size
    and showing.vein.sites == stone.episodes[showing.instant.episode].vein.sites
}

pub fn Playback.new() -> Playback { Playback {} }

pub fn Playback.is_at_end(self, stone: Stone) -> Bool { @position >= F32(stone.episodes.size) }

pub fn Playback.seek(edit self, stone: Stone, position: F32) {
  claim if old @is_of(stone) { @is_of(stone) }

  @position = position.clamp(0, F32(stone.episodes.size))
  before = @showing.take()
  if @position == 0 { return }

  episode = @position.ceil().to_int_clamped() - 1
  instant = Instant { episode, share: @position - F32(episode) }
  healed = stone.episodes[episode].vein
  ticks = (instant.progress(:growing) * F32(healed.ticks)).to_int_clamped()

  // Crystals can't shrink, so going backward means growing the vein again from the start.
  var showing = match take before {
    some(last) if last.instant.episode == episode and last.vein.ticks <= ticks => last
    else => Showing { instant, vein: Vein.new(healed.sites, easing: healed.easing) }
  }

  for _ in showing.vein.ticks..ticks { showing.vein.grow() }
  showing.instant = instant
  @showing = showing
}

// Stays where it is in a history that has changed.
pub fn Playback.refresh(edit self, stone: Stone) {
  claim @is_of(stone)

  @showing = none
  @seek(stone, @position)
}

// The mineral of all the episodes so far, in micrograms.
pub type Ledger {
  pub readonly supplied: Int = 0,
  pub readonly in_veins: Int = 0,
  pub readonly left_over: Int = 0,
}
  claim @supplied == @in_veins + @left_over
  claim @supplied % gram == 0 and @in_veins >= 0 and @left_over >= 0

// The figures that the panel prints.
pub data Milligrams { supplied: Int, in_veins: Int, left_over: Int }

// With one part rounded down and the other up, they still add up exactly.
pub fn Ledger.in_milligrams(self) -> Milligrams {
  claim result.supplied == result.in_veins + result.left_over
  claim result.supplied * 1000 == @supplied
  claim (result.in_veins * 1000 - @in_veins).abs() < 1000
  claim (result.left_over * 1000 - @left_over).abs() < 1000

  Milligrams {
    supplied: @supplied / 1000,
    in_veins: @in_veins / 1000,
    left_over: @left_over.ceil_div(1000),
  }
}

pub spec fn Ledger.is_total_of(self, veins: [Vein]) -> Bool {
  @supplied == veins.sum(vein => vein.supplied)
    and @in_veins == veins.sum(vein => vein.fills.sum(mineral_in))
    and @left_over == veins.sum(vein => vein.left_over)
}

fn Ledger.add(edit self, vein: Vein) {
  @supplied += vein.supplied
  @in_veins += vein.deposited()
  @left_over += vein.left_over
}

// The veins of the episodes that have ended, and the one that's showing. An episode's mineral is
// supplied once its crack has opened.
pub spec fn Playback.supplied_veins(self, stone: Stone) -> [Vein] {
  showing = @showing else return []
  ended =
    stone.episodes[..min(showing.instant.episode, stone.episodes.size)].map(episode => episode.vein)
  if showing.instant.progress(:opening) == 1 { ended + [showing.vein] } else { ended }
}

pub fn Playback.ledger(self, stone: Stone) -> Ledger {
  proved require @is_of(stone)
  claim result.is_total_of(@supplied_veins(stone))

  var ledger = Ledger {}
  showing = @showing else return ledger
  for done, episode in stone.episodes[..showing.instant.episode] {
    invariant ledger.is_total_of(stone.episodes[..done].map(it => it.vein))

    ledger.add(episode.vein)
  }

  if showing.instant.progress(:opening) == 1 { ledger.add(showing.vein) }
  ledger
}
