// All that the players can do, and what happens as time passes. It knows nothing of the page.
import random { Rng }
import shading { Vec2 }
import ./aim { Aim }
import ./feed { Feed }
import ./fracture { Blow }
import ./loupe { Loupe }
import ./minerals { Mineral }
import ./playback { Playback, episode_seconds }
import ./replay { Replay }
import ./stone { Stone }
import ./study { Study }

const tap_force: F32 = 0.75

pub type Phase = making | studying(Study) | replaying(Replay)

// `mineral` will feed the next crack, and is none once they've all been used.
pub type Game {
  pub readonly stone: Stone,
  pub readonly phase: Phase = :making,
  pub readonly playback: Playback = Playback.new(),
  pub readonly mineral: Mineral? = :quartz,
  pub readonly feed: Feed = :stream,
  pub readonly aim: Aim? = none,
  pub readonly loupe: Loupe = Loupe.new(),
  rng: Rng,
}

pub fn Game.new(seed: Int) -> Game { Game { stone: Stone.new(seed), rng: random.new(seed) } }

pub fn Game.start_over(edit self) { self = Game { ..Game.new(@rng.below(1 << 30)), feed: @feed } }

pub fn Game.step(edit self, seconds: F32) {
  @loupe.step(seconds)
  if edit @phase is :replaying(replay) {
    before = @playback.showing?.instant.episode
    replay.step(edit @playback, @stone, seconds)
    if replay.motion == :playing and @playback.showing?.instant.episode != before {
      @look_at_blow()
    }
  } else if not @playback.is_at_end(@stone) {
    @playback.seek(@stone, @playback.position + seconds / episode_seconds)
  }
}

// The mouth of a crack is the last place to seal, so it's the best place to watch.
fn Game.look_at_blow(edit self) {
  episode = @playback.showing?.instant.episode else return
  @loupe.look_at(@stone.episodes[episode].blow.at)
}

fn Game.begin_episode(edit self, episode: Int) {
  @playback.seek(@stone, F32(episode) + 0.001)
  @look_at_blow()
}

// ## Making a stone

pub fn Game.choose(edit self, mineral: Mineral) {
  if not @stone.has(mineral) { @mineral = mineral }
}

pub fn Game.set_feed(edit self, feed: Feed) { @feed = feed }

pub fn Game.press(edit self, at: Vec2) {
  @point(at)
  if @phase is :making and @mineral is not none and @stone.can_be_struck_at(at) {
    @aim = Aim { from: at, to: at }
  }
}

pub fn Game.point(edit self, at: Vec2) {
  if edit @aim is some(aim) {
    aim.to = at
  } else if @stone.outline.depth(at) > 0 {
    @loupe.look_at(at)
  }
}

pub fn Game.release(edit self) {
  aim = @aim.take() else return
  if aim.is_tap() {
    @strike(aim.from, @crosswise(), tap_force)
  } else {
    @strike(aim.from, aim.angle(), aim.force())
  }
}

pub fn Game.cancel_aim(edit self) { @aim = none }

// An angle that's likely to cross the last crack.
fn Game.crosswise(edit self) -> F32 {
  (@stone.episodes.last()?.blow.angle else -1.2) + 0.7 + F32(@rng.float()) * 0.9
}

// If the last crack is still healing, it's finished at once.
fn Game.strike(edit self, at: Vec2, angle: F32, force: F32) {
  mineral = @mineral else return
  blow = Blow { at, angle, force, seed: @rng.below(1 << 30) }
  if not @stone.strike(blow, mineral, @feed) { return }

  @begin_episode(@stone.episodes.size - 1)
  @mineral = @stone.unused_minerals().first()
}

// ## Studying it

pub fn Game.can_hand_over(self) -> Bool { @phase is :making and @stone.episodes.size >= 2 }

// A crack that's still healing would give itself away, so it's finished at once. The loupe is moved
// off the last blow for the same reason.
pub fn Game.hand_over(edit self) {
  if not @can_hand_over() { return }
  @playback.seek(@stone, F32(@stone.episodes.size))
  (@aim, @loupe) = (none, Loupe.new())
  @phase = :studying(Study.new(@stone, edit @rng))
  @visit_next_crossing()
}

pub fn Game.visit_next_crossing(edit self) {
  if edit @phase is :studying(study) and study.visit_next() is some(crossing) {
    @loupe.look_at(crossing.at)
  }
}

pub fn Game.reorder(edit self, guess: List<Int>) {
  if edit @phase is :studying(study) { study.reorder(guess) }
}

pub fn Game.check(edit self) {
  if edit @phase is :studying(study) {
    is_right = study.check()
    if study.objection is some(crossing) { @loupe.look_at(crossing.at) }
    if is_right {
      @phase =
        :replaying(Replay.new(:solved(study.checks, study.count_answers(), study.is_history())))
    }
  }
}

pub fn Game.give_up(edit self) {
  if @phase is :studying(_) { @phase = :replaying(Replay.new(:revealed)) }
}

// ## Replaying it

pub fn Game.polish(self) -> F32 {
  if @phase is :replaying(replay) { replay.polish } else { 0 }
}

pub fn Game.play_or_pause(edit self) {
  if edit @phase is :replaying(replay) {
    if replay.motion == :paused { replay.play(@playback.is_at_end(@stone)) } else { replay.pause() }
  }
}

pub fn Game.scrub(edit self, position: F32) {
  if edit @phase is :replaying(replay) {
    replay.pause()
    @playback.seek(@stone, position)
  }
}

pub fn Game.replay_episode(edit self, episode: Int) {
  if edit @phase is :replaying(replay) {
    replay.play(false)
    @begin_episode(episode)
  }
}
