// A slab and its history. Each episode is one blow, and the vein that its crack healed into.
import shading { Vec2 }
import ./crack { Crack, Sighting }
import ./feed { Feed }
import ./fracture { Blow, Target }
import ./minerals { Mineral }
import ./outline { Outline }
import ./vein { Easing, Site, Vein }

// `vein` has healed already. Its sites match the crack's stretches, and so do those in `trickle`,
// which are the ones that a trickle would have given it.
pub data Episode { mineral: Mineral, feed: Feed, blow: Blow, vein: Vein, trickle: List<Site> }

// The episodes are listed from oldest to youngest, and `cracks` has the crack of each.
pub type Stone {
  pub readonly outline: Outline,
  pub readonly episodes: List<Episode> = [],
  pub readonly cracks: List<Crack> = [],
}
  claim @cracks.size == @episodes.size
  claim every crack in @cracks { crack.is_bundled() }
  claim every k, episode in @episodes { episode.vein.sites.size == @cracks[k].stretches.size }
  claim every episode in @episodes { episode.trickle.size == episode.vein.sites.size }
  // Every crack in the stone has sealed.
  claim every episode in @episodes { episode.vein.is_sealed() }
  // No two episodes have the same mineral, so a vein can be told by its color.
  claim every later in 0..@episodes.size {
    every earlier in 0..later { @episodes[earlier].mineral != @episodes[later].mineral }
  }

pub fn Stone.new(seed: Int) -> Stone {
  claim result.episodes.is_empty()

  Stone.bare(Outline { seed: shading.random(seed) * outline.seed_limit })
}

pub fn Stone.bare(outline: Outline) -> Stone { Stone { outline } }

pub fn Stone.has(self, mineral: Mineral) -> Bool {
  @episodes.any(episode => episode.mineral == mineral)
}

pub fn Stone.unused_minerals(self) -> List<Mineral> {
  Mineral.all.filter(mineral => not @has(mineral))
}

// A blow on the very edge would only glance off.
pub fn Stone.can_be_struck_at(self, point: Vec2) -> Bool { @outline.depth(point) > 12 }

// Breaks the stone and heals it. Returns false if the blow misses, or the mineral has been used.
pub fn Stone.strike(edit self, blow: Blow, mineral: Mineral, feed: Feed) -> Bool {
  claim result == (old @can_be_struck_at(blow.at) and not old @has(mineral))
  claim if not result { identical(self, old self) }
  claim if result {
    @episodes.size == old @episodes.size + 1 and @episodes[@episodes.size - 1].mineral == mineral
  }

  claim if result { @episodes[@episodes.size - 1].vein.easing is none }

  // A new episode adds nothing to an older vein, not even where it breaks into a gap.
  claim every k in 0..old @episodes.size {
    identical(@episodes[k], (old @episodes)[k]) and identical(@cracks[k], (old @cracks)[k])
  }

  if not @can_be_struck_at(blow.at) or @has(mineral) { return false }

  strengths = @episodes.map(episode => episode.mineral.strength)
  made = fracture.fracture(Target { outline: @outline, cracks: @cracks, strengths }, blow)
  vein = healed(feed.sites(made), none)
  @episodes.push(Episode { mineral, feed, blow, vein, trickle: Feed.trickle.sites(made) })
  @cracks.push(made.crack)
  true
}

fn healed(sites: List<Site>, easing: Easing?) -> Vein {
  var vein = Vein.new(sites, easing: easing)
  vein.heal()
  vein
}

// Whether the newest crack is fed by more than a trickle, to the end.
pub fn Stone.can_be_eased_off(self) -> Bool {
  @episodes.last() is some(newest) and newest.feed != :trickle and newest.vein.easing is none
}

// Heals the newest crack again, with its flow turned down to a trickle after `tick` ticks of
// growth.
pub fn Stone.ease_off(edit self, tick: Size) {
  proved require @can_be_eased_off()
  claim @is_same_but_newest_vein(old self) and not @can_be_eased_off()

  edit newest = @episodes[@episodes.size - 1]
  if tick == 0 {
    // Nothing has grown, so it's a trickle from start to end.
    (newest.feed, newest.vein) = (:trickle, healed(newest.trickle, none))
  } else {
    newest.vein = healed(newest.vein.sites, Easing { tick, trickle: newest.trickle })
  }
}

// It has the same outline, cracks, blows and minerals, and every older vein is as it was.
pub spec fn Stone.is_same_but_newest_vein(self, before: Stone) -> Bool {
  identical(@outline, before.outline)
    and identical(@cracks, before.cracks)
    and every k, was in before.episodes {
      identical(@episodes[k].blow, was.blow)
        and @episodes[k].mineral == was.mineral
        and (k == before.episodes.size - 1 or identical(@episodes[k], was))
    }
}

// All that decides which vein shows where. Unlike a Stone, it can be passed to Wasm.
pub data Face { outline: Outline, cracks: [Crack] }

pub fn Stone.face(self) -> Face { Face { outline: @outline, cracks: @cracks } }

// Cracks run a little past the slab's edge, but nothing shows there.
pub fn Face.vein_at(self, point: Vec2) -> Sighting? {
  claim identical(
    result,
    if @outline.depth(point) < 0 { none } else { crack.youngest_at(@cracks, point) },
  )

  if @outline.depth(point) < 0 { return none }
  crack.youngest_at(@cracks, point)
}
