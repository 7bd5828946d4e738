// What's in the browser's storage: the kept stone, and apart from it the last link's. The keys and
// the fields' names are in what players have saved, so they can't change.
import json { Json }
import storage
import ./game { Game }
import ./keeper { Keeper }
import ./snapshot { Snapshot }

data Shelf is Json { kept: Snapshot? = none }

const stone_key = "stone"

// If the browser won't save, a slot still holds its value until the page is closed.
live own = storage.slot(stone_key, Shelf {}, shows_notice: false)
live last_link = storage.slot("link", Shelf {}, shows_notice: false)
live readable = if @own.value.kept?.recipe() is none { none } else { @own.value.kept }

var keeper = Keeper.new(none)

pub fn cannot_keep(game: Game) -> Bool {
  if game.is_from_link { return @last_link.has_failed }
  @own.has_failed and (game.is_players or game.was_studied)
}

pub fn is_stone_waiting(game: Game) -> Bool { game.is_from_link and @readable is not none }

// How many veins have to be searched for crossings to come back to the kept stone.
pub fn veins_in_kept_study() -> Int {
  @own.read_again()
  kept = @readable else return 0
  if kept.progress is :studying(guess, _) { guess.size } else { 0 }
}

// The kept stone, or else one that the sea is working on.
pub fn own_game(seed: Int) -> Game {
  @own.read_again()

  // Coming back to a stone isn't striking or studying it.
  @keeper = Keeper.new(@readable)
  kept = @readable else return Game.on_the_beach(seed)
  Game.resume(kept, seed) else panic("it can be read")
}

// This is none if the link is damaged, or there's no link.
pub fn open_link(link: Str, seed: Int) -> Game? {
  // A tab that's been asleep may have missed another's save.
  @last_link.read_again()
  Game.open_link(link, @last_link.value.kept, seed)
}

pub fn save(game: Game) {
  if game.is_from_link { @last_link.set(Shelf { kept: game.snapshot() }) }

  @own.read_again()
  kept = @keeper.choose(game, @own.value.kept)
  if kept == @own.value.kept { return }
  @own.set(Shelf { kept })

  // A browser that's too full to save will still forget.
  if kept is none and @own.has_failed { _ = Storage.set(:local, stone_key, none) }
}
