import ../finding
import ../game { Game }
import ../keeping
import ./double_taps

pub view BackToMyStone(edit game: Game, ...button) {
  action go_back() {
    skip if running

    await finding.announce(keeping.veins_in_kept_study())
    @game = keeping.leave_link()
    double_taps.hold_footer()
  }

  <button on.click={go_back()} ...>"Back to my stone"</button>
}
