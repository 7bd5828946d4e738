// Which stone the browser keeps, when each of its tabs may have another.
import ./code
import ./fracture { Blow }
import ./game { Game }
import ./snapshot { Snapshot }

// Each tab has one. `noted` is its own stone as it was when the keeper last looked.
pub type Keeper { pub readonly noted: Snapshot? }

pub fn Keeper.new(noted: Snapshot?) -> Keeper { Keeper { noted } }

// Looks at this tab's game again, and returns what the browser should keep in place of `kept`.
pub fn Keeper.choose(edit self, game: Game, kept: Snapshot?) -> Snapshot? {
  spec was = old @noted
  spec is_now = if game.is_from_link { none } else { game.snapshot() }
  spec is_struck = game.phase is :making | :asking(_) and not has_same_blows(is_now, was)
  spec is_studied = game.phase is :studying(_) | :replaying(_) and is_now != was
  spec is_played = is_now is not none and not game.is_left_to_sea and (is_struck or is_studied)
  claim @noted == is_now

  // A link's stone is never kept, and opening one never loses the stone that is.
  claim if game.is_from_link { result == kept }

  // An idle tab overwrites nothing, and a stone that a player has just struck or studied is kept.
  claim if is_now == was { result == kept }
  claim if is_played { result == is_now }

  // Whatever becomes of the kept stone in its own tab is kept, so one that's discarded is gone.
  claim if kept is not none and kept == was and not game.is_from_link { result == is_now }

  // Nothing else costs another tab its stone: not the sea, a choice, easing off or a discard.
  claim if not is_played and kept?.code != was?.code { result == kept }

  if game.is_from_link {
    @noted = none
    return kept
  }

  now = game.snapshot()
  before = replace(edit @noted, now)
  if now == before { return kept }
  is_choice = is_being_made(now) and has_same_blows(now, before)
  if now is not none and not is_choice and not game.is_left_to_sea { return now }

  // Another tab may have gone on to study this very stone, and only a discard undoes that.
  is_this_stone = kept is not none and kept?.code == before?.code
  if is_this_stone and (now is none or kept == before or is_being_made(kept)) { now } else { kept }
}

fn is_being_made(kept: Snapshot?) -> Bool { kept?.progress is some(:making(_, _)) }

// Easing off changes a stone's code, but it isn't a blow.
fn has_same_blows(one: Snapshot?, other: Snapshot?) -> Bool {
  one?.code == other?.code or (blows_in(one) is some(blows) and blows_in(other) == blows)
}

fn blows_in(kept: Snapshot?) -> List<Blow>? {
  recipe = try code.read(try kept?.code)
  recipe.strikes.map(strike => strike.blow)
}
