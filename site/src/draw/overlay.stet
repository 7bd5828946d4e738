// Which marks the game calls for.
import ../game { Game }
import ../loupe
import ../playback { episode_seconds }
import ./marks { Mark, chalk }

pub fn marks_for(game: Game) -> List<Mark> {
  var all: List<Mark> = [marks.ring(game.loupe.sight, loupe.field, 0.8, chalk.with_alpha(0.3))]
  if game.playback.showing?.instant is some(instant) {
    blow = game.stone.episodes[instant.episode].blow
    all.append(marks.impact(blow, instant.share * episode_seconds))
  }

  if game.aim is some(aim) { all.append(marks.aiming(aim)) }
  all
}
