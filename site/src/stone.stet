// A slab and its history. Each episode is one blow, and the vein that its crack healed into.
import shading { Vec2 }
import ./crack { Crack, Sighting }
import ./feed { Feed }
import ./fracture { Blow, Target }
import ./minerals { Mineral }
import ./outline { Outline }
import ./vein { Vein }

// `vein` has healed already. Its sites match the crack's stretches.
pub data Episode { mineral: Mineral, feed: Feed, blow: Blow, vein: Vein }

// The episodes are listed from oldest to youngest, and `cracks` has the crack of each.
pub type Stone {
  pub readonly outline: Outline,
  pub readonly episodes: List<Episode> = [],
  pub readonly cracks: List<Crack> = [],
}
  claim @cracks.size == @episodes.size
  claim every k, episode in @episodes { episode.vein.sites.size == @cracks[k].stretches.size }
  // Every crack in the stone has sealed.
  claim every episode in @episodes { episode.vein.is_sealed() }
  // No two episodes have the same mineral, so a vein can be told by its color.
  claim every later in 0..@episodes.size {
    every earlier in 0..later { @episodes[earlier].mineral != @episodes[later].mineral }
  }

pub fn Stone.new(seed: Int) -> Stone {
  claim result.episodes.is_empty()

  Stone.bare(Outline { seed: shading.random(seed) * outline.seed_limit })
}

pub fn Stone.bare(outline: Outline) -> Stone { Stone { outline } }

pub fn Stone.has(self, mineral: Mineral) -> Bool {
  @episodes.any(episode => episode.mineral == mineral)
}

pub fn Stone.unused_minerals(self) -> List<Mineral> {
  Mineral.all.filter(mineral => not @has(mineral))
}

// A blow on the very edge would only glance off.
pub fn Stone.can_be_struck_at(self, point: Vec2) -> Bool { @outline.depth(point) > 12 }

// Breaks the stone and heals it. Returns false if the blow misses, or the mineral has been used.
pub fn Stone.strike(edit self, blow: Blow, mineral: Mineral, feed: Feed) -> Bool {
  claim result == (old @can_be_struck_at(blow.at) and not old @has(mineral))
  claim if not result { identical(self, old self) }
  claim if result {
    @episodes.size == old @episodes.size + 1 and @episodes[@episodes.size - 1].mineral == mineral
  }

  // A new episode adds nothing to an older vein, not even where it breaks into a gap.
  claim every k in 0..old @episodes.size {
    identical(@episodes[k], (old @episodes)[k]) and identical(@cracks[k], (old @cracks)[k])
  }

  if not @can_be_struck_at(blow.at) or @has(mineral) { return false }

  strengths = @episodes.map(episode => episode.mineral.strength)
  made = fracture.fracture(Target { outline: @outline, cracks: @cracks, strengths }, blow)
  var vein = Vein.new(feed.sites(made))
  vein.heal()
  @episodes.push(Episode { mineral, feed, blow, vein })
  @cracks.push(made.crack)
  true
}

pub fn Stone.vein_at(self, point: Vec2) -> Sighting? {
  claim identical(
    result,
    if @outline.depth(point) < 0 { none } else { crack.vein_at(@cracks, point) },
  )

  if @outline.depth(point) < 0 { return none }
  crack.vein_at(@cracks, point)
}
