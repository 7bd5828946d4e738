// Which marks the game calls for.
import ../game { Game }
import ../playback { episode_seconds }
import ./marks { Mark }

pub fn marks_for(game: Game) -> List<Mark> {
  var all = List<Mark>()
  if game.playback.showing?.instant is some(instant) {
    blow = game.stone.episodes[instant.episode].blow
    all.append(marks.impact(blow, instant.share * episode_seconds))
  }

  if game.aim is some(aim) { all.append(marks.aiming(aim)) }
  all
}
