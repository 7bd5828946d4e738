// A link holds only a stone's blows, so it's the same stone only while those blows make the same
// veins. If a test here fails, links that people have sent are broken: mend the code, and not the
// figures.
import crc
import shading { vec2 }
import ./code
import ./crossings
import ./feed { Feed }
import ./fracture { Blow }
import ./game { Game }
import ./minerals { Mineral }
import ./recipe { Recipe }
import ./stone { Stone }
import ./testing/links { along_one_line, eased_recipe, eased_veins, eight_veins }
import ./testing/stones { full_stone }

// A checksum of every bit of a stone's edge, cracks, crystals, gaps and rings.
fn fingerprint(stone: Stone) -> Int {
  var lengths = List.filled_by(12, k => stone.outline.depth(shading.direction(F32(k)) * 500))
  var counts = List<Int>()
  for k, episode in stone.episodes {
    for it in stone.cracks[k].stretches {
      lengths.extend([
        it.from.x,
        it.from.y,
        it.to.x,
        it.to.y,
        it.from_radius,
        it.to_radius,
        it.slip,
      ])
    }

    counts.extend([episode.vein.ticks, episode.vein.supplied, episode.vein.left_over])
    for fill in episode.vein.fills { counts.extend([fill.left, fill.right, fill.room]) }
  }

  for ring in crossings.search(stone.face()) {
    lengths.extend([ring.at.x, ring.at.y])
    counts.extend([ring.cut.older, ring.cut.younger])
  }

  counts.append(lengths.map(length => Int(length.bits())))
  crc.crc32(0, counts.map(count => "{count}").join(" "))
}

test "the same blows make the same veins and rings as they always have" {
  expect [1, 2, 3, 4].map(seed => fingerprint(full_stone(seed)))
    == [1771200650, 1834713104, 1228807139, 2173217281]
}

test "a code of the first format still makes its stone, and that stone still has that code" {
  stone = code.read(eight_veins)?.make() else panic("it was written by the page")
  expect fingerprint(stone) == 1771200650 and code.write(Recipe.of(stone)) == eight_veins
  expect stone.episodes.map(it => "{it.mineral.name} {it.feed.name}") == [
    "calcite flood",
    "pyrite stream",
    "quartz stream",
    "chrysocolla trickle",
    "carnelian trickle",
    "malachite flood",
    "azurite stream",
    "amethyst flood",
  ]
}

test "so does a code of the second format, whose flows were eased off" {
  stone = code.read(eased_veins)?.make() else panic("it was written by the page")
  expect fingerprint(stone) == 2403536467 and code.write(Recipe.of(stone)) == eased_veins
  expect Recipe.of(stone) == eased_recipe()
}

fn struck_along(angle: F32) -> Stone {
  var stone = Stone.new(2)
  for seed, mineral in Mineral.all.reversed() {
    expect stone.strike(Blow { at: vec2(-90, 40), angle, force: 1, seed }, mineral, :stream)
  }

  stone
}

test "so do blows along one line, where the search for crossings is longest" {
  set_time_limit(4m)
  linked = code.read(along_one_line)?.make() else panic("it was written by the page")
  expect [linked, struck_along(0), struck_along(0.7), struck_along(1.6)].map(fingerprint)
    == [2574218544, 3678957329, 1350893502, 4012617386]
}
