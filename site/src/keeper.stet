// Which stone the browser keeps, when each of its tabs may have another.
import ./code
import ./fracture { Blow }
import ./game { Game }
import ./snapshot { Snapshot }

// Each tab has one. `noted` is its own stone as it was when the keeper last looked.
pub type Keeper { pub readonly noted: Snapshot? }

pub fn Keeper.new(noted: Snapshot?) -> Keeper { Keeper { noted } }

// Looks at this tab's game again, and returns what the browser should keep in place of `kept`.
pub fn Keeper.choose(edit self, game: Game, kept: Snapshot?) -> Snapshot? {
  spec was = old @noted
  spec is_now = if game.is_from_link { none } else { game.snapshot() }
  spec is_struck = game.phase is :making | :asking(_) and not has_same_blows(is_now, was)
  spec is_studied = game.phase is :studying(_) | :replaying(_) and is_now != was
  spec is_played = is_now is not none and not game.is_left_to_sea and (is_struck or is_studied)
  claim @noted == is_now

  // A link's stone is never kept, and opening one never loses the stone that is.
  claim if game.is_from_link { result == kept }

  // An idle tab overwrites nothing, and a stone that a player has just struck or studied is kept.
  claim if is_now == was { result == kept }
  claim if is_played { result == is_now }

  // Whatever becomes of the kept stone in its own tab is kept, so one that's discarded is gone.
  claim if kept is not none and kept == was and not game.is_from_link { result == is_now }

  // Nothing else costs another tab its stone: not the sea, a choice, easing off or a discard.
  claim if not is_played and kept?.code != was?.code { result == kept }

  // Nor does any of those but a discard undo the study that another tab has made of this stone.
  claim if not is_played
      and is_now is not none
      and kept != was
      and kept?.progress is some(:studying(_, _) | :polished(_)) {
    result == kept
  }

  if game.is_from_link {
    @noted = none
    return kept
  }

  now = game.snapshot()
  before = replace(edit @noted, now)
  is_kept_stone = kept is not none and kept?.code == before?.code
  is_studied_elsewhere = kept != before and not is_being_made(kept)
  match news_of(before, now, game.is_left_to_sea) {
    :nothing => kept
    :struck_or_studied => now
    :discarded => if is_kept_stone { none } else { kept }
    :adjusted => if is_kept_stone and not is_studied_elsewhere { now } else { kept }
  }
}

// What has become of a tab's stone. It's `adjusted` by the sea's blows, a choice of mineral or
// flow, or easing off.
type News = nothing | struck_or_studied | discarded | adjusted

fn news_of(before: Snapshot?, now: Snapshot?, is_left_to_sea: Bool) -> News {
  if now == before { return :nothing }
  if now is none { return :discarded }
  if is_left_to_sea or (is_being_made(now) and has_same_blows(now, before)) { return :adjusted }
  :struck_or_studied
}

fn is_being_made(snapshot: Snapshot?) -> Bool { snapshot?.progress is some(:making(_, _)) }

// Easing off changes a stone's code, but it isn't a blow.
fn has_same_blows(one: Snapshot?, other: Snapshot?) -> Bool {
  one?.code == other?.code or (blows_in(one) is some(blows) and blows_in(other) == blows)
}

fn blows_in(snapshot: Snapshot?) -> List<Blow>? {
  recipe = try code.read(try snapshot?.code)
  recipe.strikes.map(strike => strike.blow)
}
