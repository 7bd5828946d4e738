// Each screen's opening words are at the top of the panel, and so is the answer to a check.
import browser
import ../game { Game }
import ../outline { Outline }

// What the words at the top are about. It's new for each screen and for each check.
pub type Topic =
  | making(Outline)
  | studying(code: Text?, is_from_link: Bool, checks: Int)
  | replaying(is_from_link: Bool)

pub fn topic(game: Game) -> Topic {
  match game.phase {
    :making | :asking(_) => :making(game.stone.outline)
    :studying(study) => :studying(game.snapshot()?.code, game.is_from_link, study.checks)
    :replaying(_) => :replaying(game.is_from_link)
  }
}

pub fn go_to_top() { Window.scroll("panel", 0, 0) }

pub fn is_at_top() -> Bool { document.element("aside#panel").scroll_top < 1 }
