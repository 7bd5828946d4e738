// The words for what's happening to the stone.
import ../playback { Showing }
import ../stone { Stone }

pub fn describe(stone: Stone, showing: Showing) -> Text {
  mineral = stone.episodes[showing.instant.episode].mineral
  match showing.instant.stage() {
    :running | :opening => "Cracks run out from the blow, and the stone parts."
    :wetting => "Water flows in, heavy with {mineral.name}."
    :growing => "{mineral.label} grows from both walls."
    :sealed if showing.vein.is_solid() => "The {mineral.name} has sealed the crack solid."
    :sealed => "The {mineral.name} has sealed the crack, and shut in gaps that will never fill."
  }
}
