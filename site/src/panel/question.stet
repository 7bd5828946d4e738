// What's asked before a player's stone is discarded, or a study's answer is shown.
import widgets/dialog { AlertDialog }
import ../game { Game }

// The slip that asked for it may come twice. So a second Enter finds the focus on "Keep it", and a
// click outside is no answer. Stet itself drops the rest of a double click that falls inside.
pub view Question(edit game: Game) {
  <AlertDialog class="question" aria-labelledby="question" on.close={@game.cancel_discard()}>
    <h2 id="question">"Discard this stone?"</h2>
    <p>"Its {@game.stone.episodes.size.with_noun("vein", "veins")} will be lost."</p>
    <footer>
      <button autofocus on.click={@game.cancel_discard()}>"Keep it"</button>
      <button class="danger" on.click={@game.discard()}>"Discard it"</button>
    </footer>
  </AlertDialog>
}

pub view GivingUp(edit game: Game) {
  <AlertDialog class="question" aria-labelledby="question" on.close={@game.cancel_giving_up()}>
    <h2 id="question">"Show the answer?"</h2>
    <p>"The slab will be polished, and tell what really happened."</p>
    <footer>
      <button autofocus on.click={@game.cancel_giving_up()}>"Keep trying"</button>
      <button class="danger" on.click={@game.show_answer()}>"Show me"</button>
    </footer>
  </AlertDialog>
}
