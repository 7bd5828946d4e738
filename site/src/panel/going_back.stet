import ../game { Game }
import ../keeping
import ./footer

pub view BackToMyStone(edit game: Game, ...button) {
  fn go_back() {
    @game = keeping.leave_link()
    footer.hold()
  }

  <button on.click={go_back()} ...>"Back to my stone"</button>
}
