import math { pi }
import ./game { Game }
import ./testing/links { eased_recipe }
import ./testing/stones { blow_at, full_stone }

const letters_and_digits = "ABCDEFGHIJKLMNOPQRSTUVWXYZabcdefghijklmnopqrstuvwxyz0123456789"

test "a stone that was made by any blows is made again from its code, bit for bit" (
  seed: u16,
  blows: [(Bool, i16, i16, i16, i16, Mineral, Feed)],
) {
  set_time_limit(2m)
  var game = Game.on_the_beach(seed)
  for (is_tap, x, y, dx, dy, mineral, feed) in blows[..min(blows.size, 6)] {
    from = vec2(F32(x % 2500), F32(y % 1800)) / 3
    game.choose(mineral)
    game.set_feed(feed)
    game.press(:keys, from)
    if not is_tap { game.point(:keys, from + vec2(F32(dx), F32(dy)) / 7) }
    game.release(:keys)
  }

  expect read(write(Recipe.of(game.stone)))?.make() == game.stone
}

test "the angles at both ends of what a player can reach are possible" {
  var game = Game.new(each(0..4))
  game.press(:keys, vec2(0, 0))
  game.point(:keys, vec2(-400, each(0, -1e-9)))
  for k in 0..8 {
    game.release(:keys)
    game.press(:keys, vec2(F32(k) * 100 - 350, 50))
  }

  expect game.stone.episodes.size == 8 and game.stone.episodes[0].blow.angle.abs() == pi
  expect read(write(Recipe.of(game.stone))) == Recipe.of(game.stone)
}

test "the longest code is 285 letters and digits, or 298 if a flow was eased off" {
  (recipe, size) = each((Recipe.of(full_stone(1)), 285), (eased_recipe(), 298))
  code = write(recipe)
  expect code.size == size and code.bytes.all(it => letters_and_digits.has(it))
}

test "a code can't be read if it's cut short, is added to, or has any one character changed" {
  set_time_limit(2m)
  whole = if each(false, true) { eased_recipe() } else { Recipe.of(full_stone(2)) }
  code = write(Recipe { ..whole, strikes: whole.strikes[..each(1..=8)] })
  expect read(code) is not none
  for at in 0..code.size {
    expect read(code[..at]) is none and read(code[..at] + code[at + 1..]) is none
    for other in (letters_and_digits + "=-% é").chars {
      changed = "{code[..at]}{other}{code[at + 1..]}"
      expect changed == code or read(changed) is none
    }
  }

  for other in letters_and_digits.chars { expect read("{code}{other}") is none }
}

fn with_blow(blow: Blow, mineral: Mineral = :pyrite, seed: F32 = 40) -> Recipe {
  first = Strike { blow: blow_at(0, 0, 0), mineral: :calcite, feed: :flood }
  Recipe { outline: Outline { seed }, strikes: [first, Strike { blow, mineral, feed: :trickle }] }
}

test "nor can one that describes an impossible stone, though its checksum is right" {
  blow = blow_at(10, 10, 1)
  expect read(write(with_blow(blow))) == with_blow(blow)
  expect read(write(with_blow(blow, mineral: :calcite))) is none
  expect read(write(with_blow(Blow { ..blow, at: vec2(830, 590) }))) is none
  expect read(write(with_blow(Blow { ..blow, force: 1.01 }))) is none
  expect read(write(with_blow(Blow { ..blow, seed: 1 << 30 }))) is none
  for odd in [F32.nan(), F32.infinity(), -F32.infinity(), F32.max_value(), 1e9, -1000] {
    expect read(write(with_blow(blow, seed: odd))) is none
    expect read(write(with_blow(Blow { ..blow, at: vec2(odd, 0) }))) is none
    expect read(write(with_blow(Blow { ..blow, at: vec2(odd, odd) }))) is none
    expect read(write(with_blow(Blow { ..blow, angle: odd }))) is none
    expect read(write(with_blow(Blow { ..blow, force: odd }))) is none
  }
}

fn with_easing(feed: Feed, tick: Size) -> Recipe {
  var recipe = with_blow(blow_at(10, 10, 1))
  (recipe.strikes[1].feed, recipe.strikes[1].eased_at) = (feed, tick)
  recipe
}

test "a stream or a flood can have been eased off at any tick of its growth, and at no other" {
  for tick in 1..2048 {
    for feed in Feed.all {
      recipe = with_easing(feed, tick)
      expect read(write(recipe))
        == if feed != :trickle and tick <= 280 { some(recipe) } else { none }
    }
  }

  // This is written in format 2 with nothing eased off, which would give its stone a second link.
  expect read(write(with_easing(:flood, 0))) is none
}

test "a forged code is refused, or else it makes a stone that has that very code" (
  changes: [(u8, u8)],
) {
  set_time_limit(2m)
  sound = each(with_blow(blow_at(10, 10, 1)), with_easing(:flood, 100))
  whole = codec.from_base32(write(sound)) else panic("a code is base32")
  var bytes = copy whole[..whole.size - 4]
  for (at, byte) in changes[..min(changes.size, 3)] { bytes[Int(at) % bytes.size] = byte }
  bytes.put_be32(crc.crc32(0, bytes))
  forged = codec.base32_with(bytes, unpadded)
  if read(forged) is some(recipe) { expect write(Recipe.of(recipe.make())) == forged }
}
