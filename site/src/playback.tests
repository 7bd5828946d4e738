import random
import ./sea
import ./testing/stones { blow_at }

fn twice_struck() -> Stone {
  var stone = Stone.new(1)
  expect stone.strike(blow_at(0, 0, 0), :quartz, :flood)
  expect stone.strike(blow_at(100, 100, 1.5), :calcite, :stream)
  stone
}

fn playback_at(stone: Stone, position: F32) -> Playback {
  var playback = Playback.new()
  playback.seek(stone, position)
  playback
}

test "an episode goes through its stages in order" {
  stone = twice_struck()
  stages = [1.1, 1.2, 1.3, 1.6, 2.0].map(at => playback_at(stone, F32(at)).showing?.instant.stage())
  expect stages == Stage.all.map(stage => some(stage))
  expect playback_at(stone, 0).showing is none
}

test "a replay ends each episode with the very vein that's in the stone" {
  stone = twice_struck()
  expect playback_at(stone, 1).showing?.vein == stone.episodes[0].vein
  expect playback_at(stone, 9).showing?.vein == stone.episodes[1].vein
}

test "what shows depends only on the position, and not on the way there" {
  stone = twice_struck()
  var playback = Playback.new()
  for position in [0.5, 0.8, 1.8, 1.6, 0.9, 2.0, 0.0, 1.7] {
    playback.seek(stone, F32(position))
    expect playback == playback_at(stone, F32(position))
  }
}

test "mineral is supplied when a crack has opened, and then moves into the vein" {
  stone = twice_struck()
  (first, second) = (stone.episodes[0].vein, stone.episodes[1].vein)
  expect playback_at(stone, 0.2).ledger(stone) == Ledger {}
  expect playback_at(stone, 0.3).ledger(stone)
    == Ledger { supplied: first.supplied, left_over: first.supplied }
  expect 0 < playback_at(stone, 0.6).ledger(stone).in_veins < first.deposited()
  expect playback_at(stone, 2).ledger(stone).in_veins == first.deposited() + second.deposited()
}

test "milligrams that are split between the two parts are counted once" {
  ledger = Ledger { supplied: 2_000_000, in_veins: 1_234_500, left_over: 765_500 }
  expect ledger.in_milligrams() == Milligrams { supplied: 2000, in_veins: 1234, left_over: 766 }
}

test "however a history is scrubbed, each episode ends as it did" (seed: u8, positions: [u8]) {
  var stone = Stone.new(seed), rng = random.new(seed), playback = Playback.new()
  for _ in 0..3 {
    sea.strike(edit stone, edit rng)
    if stone.can_be_eased_off() and rng.chance(0.5) { stone.ease_off(rng.below(280)) }
  }

  for position in positions[..min(positions.size, 4)] {
    playback.seek(stone, F32(position % 64) / 20)
    expect playback == playback_at(stone, playback.position)

    ended = Int(position) % 3 + 1
    playback.seek(stone, F32(ended))
    veins = stone.episodes[..ended].map(episode => episode.vein)
    expect playback.showing?.vein == veins.last()
    expect playback.ledger(stone).in_veins == veins.sum(vein => vein.deposited())
  }
}
