// Copying a link to the stone, or showing it if the browser won't.
import browser
import widgets/dialog { AlertDialog }
import widgets/toasts
import ../game { Game }
import ../link

// The clipboard is behind a port so that a test can have it refuse.
pub port Copier {
  write(text: Str) within forever -> copied | refused
}

pub data BrowserCopier {}

pub BrowserCopier is Copier {
  fn write(self, text: Str) -> Copier.write {
    if await Clipboard.write(text) { :copied } else { :refused }
  }
}

// `about` is what the friend will get. A study or a polished slab has none, since it would tell
// someone who's studying how many answers there are.
data Parcel { address: Text, about: Text? }

var uncopied: Parcel? = none

action send(parcel: Parcel) {
  restart if running

  if (await Copier.write(parcel.address)) != :copied {
    @uncopied = parcel
    return
  }

  toasts.show(if parcel.about is some(about) { "Link copied. {about}" } else { "Link copied." })
}

fn parcel_of(game: Game) -> Parcel {
  Parcel {
    address: "{window.origin}{window.location.pathname}#{link.code_of(game.stone)}",
    about: if game.phase is :making { link.describe(game.stone) } else { none },
  }
}

pub view CopyLink(game: Game) {
  <button class="ghost" disabled={not link.can_hold(game.stone)} on.click={send(parcel_of(game))}>
    "Copy a link"
  </button>
}

pub view UncopiedLink() {
  parcel = @uncopied else return

  <AlertDialog class="uncopied" aria-labelledby="uncopied" on.close={@uncopied = none}>
    <h2 id="uncopied">"Copy this link by hand"</h2>
    <textarea
      aria-label="Link"
      readonly
      autofocus
      value={parcel.address}
      on.mount={element.select()}
    ></textarea>
    if parcel.about is some(about) { <p>{about}</p> }
    <footer><button on.click={@uncopied = none}>"Done"</button></footer>
  </AlertDialog>
}
