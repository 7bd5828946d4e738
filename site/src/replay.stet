// The ending: the slab is polished, its history is wound back, and then it plays again.
import ./playback { Playback, episode_seconds }
import ./stone { Stone }

const polish_seconds: F32 = 4
const rewind_episodes_a_second: F32 = 1.6
const episodes_a_second: F32 = 1.3 / episode_seconds

// How the study ended. `answers` is how many orders the crossings allow, and `is_history` says
// whether the one that was given is the one that happened.
pub type Outcome = solved(checks: Int, answers: Int, is_history: Bool) | revealed

pub type Motion = polishing | rewinding | playing | paused

// `polish` goes from 0 to 1 as the polishing crosses the slab.
pub type Replay {
  pub readonly outcome: Outcome,
  pub readonly motion: Motion = :polishing,
  pub readonly polish: F32 = 0,
}

pub fn Replay.new(outcome: Outcome) -> Replay { Replay { outcome } }

// A slab that was polished on an earlier visit.
pub fn Replay.finished(outcome: Outcome) -> Replay {
  Replay { outcome, motion: :paused, polish: 1 }
}

pub fn Replay.step(edit self, edit playback: Playback, stone: Stone, seconds: F32) {
  @polish = min(@polish + seconds / polish_seconds, 1)
  match @motion {
    :polishing => if @polish == 1 { @motion = :rewinding }
    :rewinding => {
      playback.seek(stone, playback.position - seconds * rewind_episodes_a_second)
      if playback.position == 0 { @motion = :playing }
    }
    :playing => {
      playback.seek(stone, playback.position + seconds * episodes_a_second)
      if playback.is_at_end(stone) { @motion = :paused }
    }
    :paused => {}
  }
}

pub fn Replay.pause(edit self) { @motion = :paused }

// From the end, it winds back first.
pub fn Replay.play(edit self, is_at_end: Bool) {
  @motion = if is_at_end { :rewinding } else { :playing }
}
