// Playing the polished slab's history.
part of game

pub fn Game.polish(self) -> F32 {
  if @phase is :replaying(replay) { replay.polish } else { 0 }
}

pub fn Game.play_or_pause(edit self) {
  @is_left_to_sea = false
  if edit @phase is :replaying(replay) {
    if replay.motion == :paused { replay.play(@playback.is_at_end(@stone)) } else { replay.pause() }
  }
}

pub fn Game.scrub(edit self, position: F32) {
  @is_left_to_sea = false
  if edit @phase is :replaying(replay) {
    replay.pause()
    @playback.seek(@stone, position)
  }
}

pub fn Game.replay_episode(edit self, episode: Int) {
  @is_left_to_sea = false
  if edit @phase is :replaying(replay) {
    replay.play(false)
    @begin_episode(episode)
  }
}
