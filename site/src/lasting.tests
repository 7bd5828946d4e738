// A link holds only a stone's blows, so it's the same stone only while those blows make the same
// veins. If a test here fails, links that people have sent are broken: mend the code, and not the
// figures.
import crc
import shading { vec2 }
import ./code
import ./crossings
import ./feed { Feed }
import ./fracture { Blow }
import ./game { Game }
import ./minerals { Mineral }
import ./recipe { Recipe }
import ./stone { Stone }

// A checksum of every bit of a stone's edge, cracks, crystals, gaps and rings.
fn fingerprint(stone: Stone) -> Int {
  var lengths = List.filled_by(12, k => stone.outline.depth(shading.direction(F32(k)) * 500))
  var counts = List<Int>()
  for k, episode in stone.episodes {
    for it in stone.cracks[k].stretches {
      lengths.extend([
        it.from.x,
        it.from.y,
        it.to.x,
        it.to.y,
        it.from_radius,
        it.to_radius,
        it.slip,
      ])
    }

    counts.extend([episode.vein.ticks, episode.vein.supplied, episode.vein.left_over])
    for fill in episode.vein.fills { counts.extend([fill.left, fill.right, fill.room]) }
  }

  for ring in crossings.survey(stone) {
    lengths.extend([ring.at.x, ring.at.y])
    counts.extend([ring.cut.older, ring.cut.younger])
  }

  counts.append(lengths.map(length => Int(length.bits())))
  crc.crc32(0, counts.map(count => "{count}").join(" "))
}

// Six of the sea's blows, and then a drag and a tap.
pub fn full_stone(seed: Int) -> Stone {
  var game = Game.on_the_beach(seed)
  while game.stone.episodes.size < 6 { game.step(0.25) }
  for (from, to) in [(vec2(-310.5, 120.25), vec2(-95, -33)), (vec2(205, -77.7), vec2(205, -77.7))] {
    game.set_feed(Feed.all[(seed + game.stone.episodes.size) % 3])
    game.press(:keys, from)
    game.point(:keys, to)
    game.release(:keys)
  }

  game.stone
}

test "the same blows make the same veins and rings as they always have" {
  expect [1, 2, 3, 4].map(seed => fingerprint(full_stone(seed)))
    == [1771200650, 1834713104, 1228807139, 2173217281]
}

// It has every mineral and every feed.
pub const eight_veins = "AEEEDR5CYALEDZFR6TBPZQX7XUAXM4B7EDQAEGDFKNZQ3Q6TYISEGEZK7Q74B7EUH52MVIQFEYYLAAKDQAQ22QZTOD6UAEHXPM7UGA6HBWIG7LA4IO4QNN6C7UUQMQDJBBLD6QQKSYUYXD7FATBZ4WHMYIXU4J2AUMEQUP2MHILCRLAGXYJMF6PKKRBS3KQHIDD7WVJ7LKLHIOMLKJBATQ43IAAEF4EAAC7R4P6SH4ZCKRZZQDJPAGSDJUAABQU3MZTD5GT5JY7UAAAAFPOZ3KUCZGU5S"

test "a code of the first format still makes its stone, and that stone still has that code" {
  stone = code.read(eight_veins)?.make() else panic("it was written by the page")
  expect fingerprint(stone) == 1771200650 and code.write(Recipe.of(stone)) == eight_veins
  expect stone.episodes.map(it => "{it.mineral.name} {it.feed.name}") == [
    "calcite flood",
    "pyrite stream",
    "quartz stream",
    "chrysocolla trickle",
    "carnelian trickle",
    "malachite flood",
    "azurite stream",
    "amethyst flood",
  ]
}

// The same blows, with two of its floods and two of its streams eased off.
pub fn eased_recipe() -> Recipe {
  var recipe = code.read(eight_veins) else panic("it was written by the page")
  for (k, tick) in [(0, 30), (1, 1), (6, 280), (7, 111)] { recipe.strikes[k].eased_at = tick }
  recipe
}

pub const eased_veins = "AIEEDR5CYAB5MQPEWH2MF7GC766QC5TQH4QOAAQYMVJXGABNYPJ4EJCDCMVPYP6A7SKD65GKUICSMMFQAAAUHABBVVBTG4H5IAIPO6Z7IMB4ODMQN6WAAHCDXEDLPQX5FEDEA2IIKY7UECUWFGFY7ZIAATBZ4WHMYIXU4J2AUMEQUP2MHILCRLAGXYABFQXZ5JKEGLNKA5AMP62VH5NJM5BZRNJEEIYJYONUAACC6CAABPY6H7JD6MRFI44YBUXQBX5EGTIAADBJWZTGH2NH2TR7IAAAAK65TWVMCPBMJM"

test "so does a code of the second format, whose flows were eased off" {
  stone = code.read(eased_veins)?.make() else panic("it was written by the page")
  expect fingerprint(stone) == 2403536467 and code.write(Recipe.of(stone)) == eased_veins
  expect Recipe.of(stone) == eased_recipe()
}

// Eight full blows from the middle, all the same way.
pub const along_one_line = "AEEEDR5CYAAQAAAAAAAAAAAAAAAAAAB7QAAAALH4VPNQKAAAAAAAAAAAAAAAAAAAH6AAAABBJ3KWKCIAAAAAAAAAAAAAAAAAAA7YAAAAES7CLVINAAAAAAAAAAAAAAAAAAAD7AAAAAMQXBY6CEAAAAAAAAAAAAAAAAAAAP4AAAACZHUSHAKQAAAAAAAAAAAAAAAAAAB7QAAAACJQJDCBSAAAAAAAAAAAAAAAAAAAH6AAAAAERQATWHIAAAAAAAAAAAAAAAAAAA7YAAAADBSVG42CVGZ7Q"

fn struck_along(angle: F32) -> Stone {
  var stone = Stone.new(2)
  for seed, mineral in Mineral.all.reversed() {
    expect stone.strike(Blow { at: vec2(-90, 40), angle, force: 1, seed }, mineral, :stream)
  }

  stone
}

test "so do blows along one line, where the search for crossings is longest" {
  set_time_limit(4m)
  linked = code.read(along_one_line)?.make() else panic("it was written by the page")
  expect [linked, struck_along(0), struck_along(0.7), struck_along(1.6)].map(fingerprint)
    == [2574218544, 3678957329, 1350893502, 4012617386]
}
