// Copying a link to the stone, or showing it if the browser won't.
import browser
import widgets/dialog { AlertDialog }
import widgets/toasts
import ../finding
import ../game { Game }
import ../link
import ../stone { Stone }

// The clipboard is behind a port so that a test can have it refuse.
pub port Copier {
  write(text: Str) within forever -> copied | refused
}

pub data BrowserCopier {}

pub BrowserCopier is Copier {
  fn write(self, text: Str) -> Copier.write {
    if await Clipboard.write(text) { :copied } else { :refused }
  }
}

// `about` is what the friend will get. A study or a polished slab has none, since it would tell
// someone who's studying how many answers there are.
data Parcel { address: Text, about: Text? }

var uncopied: Parcel? = none

pub fn put_away() { @uncopied = none }

// A browser only copies just after a press, so that comes before the slow count of crossings.
action send(stone: Stone, is_being_made: Bool) {
  restart if running

  address = "{window.origin}{window.location.pathname}#{link.code_of(stone)}"
  is_copied = (await Copier.write(address)) == :copied
  if is_being_made { await finding.announce(stone.episodes.size) }
  about = if is_being_made { link.describe(stone) } else { none }
  if is_copied {
    toasts.show(if about is some(counts) { "Link copied. {counts}" } else { "Link copied." })
  } else {
    @uncopied = Parcel { address, about }
  }
}

pub view CopyLink(game: Game) {
  <button
    class="ghost"
    disabled={not link.can_hold(game.stone)}
    on.click={send(game.stone, game.phase is :making)}
  >
    "Copy a link"
  </button>
}

pub view UncopiedLink() {
  parcel = @uncopied else return

  <AlertDialog class="uncopied" aria-labelledby="uncopied" on.close={put_away()}>
    <h2 id="uncopied">"Copy this link by hand"</h2>
    <textarea
      aria-label="Link"
      readonly
      autofocus
      value={parcel.address}
      on.mount={element.select()}
    ></textarea>
    if parcel.about is some(about) { <p>{about}</p> }
    <footer><button on.click={put_away()}>"Done"</button></footer>
  </AlertDialog>
}
