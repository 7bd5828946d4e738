// Which marks the game calls for.
import shading { rgb, sin }
import ../game { Game }
import ../loupe
import ../playback { episode_seconds }
import ../study { Study, ring_radius }
import ./marks { Mark, chalk }

pub fn marks_for(game: Game, time: F32) -> List<Mark> {
  var all: List<Mark> = [marks.ring(game.loupe.sight, loupe.field, 0.8, chalk.with_alpha(0.3))]
  if game.playback.showing?.instant is some(instant) {
    blow = game.stone.episodes[instant.episode].blow
    all.append(marks.impact(blow, instant.share * episode_seconds))
  }

  if game.aim is some(aim) { all.append(marks.aiming(aim)) }
  if game.phase is :studying(study) { all.append(rings(study, game.named_ring(), time)) }
  all
}

// Each crossing that counts has a ring. The one that's named is bold, and one that speaks against
// the guess throbs in red.
fn rings(study: Study, named: Size?, time: F32) -> List<Mark> {
  var all = study.crossings.map(
    crossing => marks.ring(crossing.at, ring_radius, 1.3, chalk.with_alpha(0.75))
  )
  if named is some(ring) {
    all.push(marks.ring(study.crossings[ring].at, ring_radius, 6, chalk.opaque()))
  }

  if study.objection is some(crossing) {
    all.push(marks.ring(crossing.at, 44 + sin(time * 5) * 3, 5, rgb(1, 0.03, 0.03).opaque()))
  }

  all
}
