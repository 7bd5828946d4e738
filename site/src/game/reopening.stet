// Coming back to a stone, from a snapshot or from a link.
part of game

// What it takes to come back to this stone. One that's only ever been the sea's has none.
pub fn Game.snapshot(self) -> Snapshot? {
  claim (result is not none) == (@is_players or @was_studied)

  if not (@is_players or @was_studied) { return none }
  Snapshot { code: code.write(Recipe.of(@stone)), progress: @progress() }
}

fn Game.progress(self) -> Progress {
  match @phase {
    :making | :asking(_) => :making(@mineral, @feed)
    :studying(study) => :studying(study.guess, study.checks)
    :replaying(replay) => :polished(replay.outcome)
  }
}

// This is none if the snapshot can't be read.
pub fn Game.resume(snapshot: Snapshot, seed: Int) -> Game? {
  claim (result is none) == (snapshot.recipe() is none)
  claim if result is some(game) {
    identical(some(Recipe.of(game.stone)), snapshot.recipe())
      and game.progress() == snapshot.progress
  }

  // It has healed, the sea is off and no question is open. If it was being made, it's a player's.
  claim if result is some(game) {
    game.playback.is_at_end(game.stone)
      and not game.is_left_to_sea
      and game.phase is not :asking(_)
      and not game.is_giving_up()
      and if game.phase is :making { game.is_players } else { game.was_studied }
  }

  var game = Game.healed((try snapshot.recipe()).make(), seed)
  match snapshot.progress {
    :making(mineral, feed) => {
      (game.is_players, game.mineral, game.feed) = (true, mineral, feed)
      game.look_at_blow()
    }
    :studying(guess, checks) => game.begin_study(Study.resume(game.stone, guess, checks))
    :polished(outcome) =>
      (game.phase, game.was_studied) = (:replaying(Replay.finished(outcome)), true)
  }

  game
}

// A study of a link's stone, or none if the link is damaged. `last` is the last link's stone, as it
// was left.
pub fn Game.open_link(text: Str, last: Snapshot?, seed: Int) -> Game? {
  claim (result is not none) == (code.read(text) is some(recipe) and recipe.strikes.size >= 2)
  claim if result is some(game) {
    identical(some(Recipe.of(game.stone)), code.read(text))
      and game.is_from_link
      and game.playback.is_at_end(game.stone)
      and game.phase is :studying(_)
  }

  // It's the study that was left unfinished, or else a fresh one that doesn't begin as an answer.
  claim if result is some(game) and game.phase is :studying(study) {
    if last is some(left)
        and left.code == text
        and left.recipe() is not none
        and left.progress is :studying(guess, checks) {
      study.guess == guess and study.checks == checks
    } else {
      study.checks == 0 and (study.crossings.is_empty() or not study.is_right())
    }
  }

  var game = Game.healed(try link.stone_in(text), seed)
  if last is some(left)
      and left.code == text
      and left.recipe() is not none
      and left.progress is :studying(guess, checks) {
    game.begin_study(Study.resume(game.stone, guess, checks))
  } else {
    game.hand_over()
  }

  game.is_from_link = true
  game
}

fn Game.healed(take stone: Stone, seed: Int) -> Game {
  claim result.playback.is_at_end(result.stone)

  var game = Game { stone, rng: random.new(seed) }
  game.playback.seek(game.stone, F32(game.stone.episodes.size))
  game.replace_used_mineral()
  game
}
