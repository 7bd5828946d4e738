// How a crack heals. Everything here is in whole numbers, so that no mineral is lost to rounding.
//
// A crack is a tree of short sites. Mineral is fed in at site 0, the mouth, and reaches any other
// site through the one upstream of it. Crystals grow from both walls of a site until they meet, and
// that seals off whatever lies beyond.

// Mineral is counted in micrograms, and supplied in whole grams.
pub const gram = 1_000_000

pub type Amount = Int where 0 <= it <= 1_000_000
pub type Rate = Int where 1 <= it <= 1_000_000

// `width` is how much mineral the site can hold. The rates are how much each wall gains in a tick.
pub data Site { upstream: Size, width: Amount, left_rate: Rate, right_rate: Rate }

// The crystals on the two walls of a site, and the room that's still open between them.
pub data Fill { left: Size = 0, right: Size = 0, room: Size }

// After `tick` ticks of growth, each site takes up the pace that it has in `trickle`.
pub data Easing { tick: Size, trickle: List<Site> }

// It has grown for `ticks` so far.
pub type Vein {
  pub readonly sites: List<Site>,
  pub readonly easing: Easing?,
  pub readonly fills: List<Fill>,
  pub readonly supplied: Int,
  pub readonly left_over: Int,
  pub readonly ticks: Size = 0,
}
  claim @fills.size == @sites.size > 0 and is_tree(@sites)
  // Mineral supplied equals mineral in the vein plus mineral left over.
  claim @supplied == @fills.sum(mineral_in) + @left_over
  claim @supplied % gram == 0
  // Crystals never outgrow their crack.
  claim every k in 0..@sites.size { mineral_in(@fills[k]) + @fills[k].room == @sites[k].width }
  // The supply never runs dry before the crack has sealed.
  claim @left_over >= @fills.sum(room_in)

pub fn mineral_in(fill: Fill) -> Int { fill.left + fill.right }

fn room_in(fill: Fill) -> Int { fill.room }

// Every site comes after the one that feeds it, so each has one way to the mouth.
fn is_tree(sites: [Site]) -> Bool {
  every k in 1..sites.size { sites[k].upstream < k }
}

// Whether this site is open, and so is every site between it and the mouth.
spec fn is_fed(sites: [Site], fills: [Fill], k: Size) -> Bool {
  decreases k

  if k >= sites.size or k >= fills.size or fills[k].room == 0 { return false }
  k == 0 or (sites[k].upstream < k and is_fed(sites, fills, sites[k].upstream))
}

// An empty crack, with enough grams to fill it and some to spare.
pub fn Vein.new(sites: List<Site>, easing: Easing? = none) -> Vein {
  require sites.size > 0 and is_tree(sites)
  claim result.sites == sites and result.easing == easing and result.left_over == result.supplied

  fills = sites.map(site => Fill { room: site.width })
  supplied = (fills.sum(room_in) / gram + 1) * gram
  Vein { sites, easing, fills, supplied, left_over: supplied }
}

// This is counted from the crystals themselves, and not worked out from the other two figures.
pub fn Vein.deposited(self) -> Int {
  claim result == @fills.sum(fill => fill.left + fill.right) and result + @left_over == @supplied

  @fills.sum(mineral_in)
}

pub fn Vein.is_sealed(self) -> Bool {
  claim result == (@fills[0].left + @fills[0].right == @sites[0].width)

  @fills[0].room == 0
}

pub fn Vein.is_solid(self) -> Bool { @fills.all(fill => fill.room == 0) }

// For each site, whether mineral can still reach it.
pub fn Vein.fed_sites(self) -> List<Bool> {
  claim result.size == @sites.size
  claim every k in 0..@sites.size { result[k] == is_fed(@sites, @fills, k) }

  var fed = List<Bool>()
  for k, site in @sites {
    fed.push(@fills[k].room > 0 and (k == 0 or fed[site.upstream]))
  }

  fed
}

// One tick of growth.
pub fn Vein.grow(edit self) {
  claim @sites == old @sites and @easing == old @easing and @supplied == old @supplied

  // A sealed-off gap gets no more.
  claim every k in 0..@sites.size {
    if not is_fed(@sites, old @fills, k) { @fills[k] == (old @fills)[k] }
  }

  // Every other site grows, and from both walls unless it has just closed.
  claim every k in 0..@sites.size {
    if is_fed(@sites, old @fills, k) { has_grown((old @fills)[k], @fills[k]) }
  }

  // Unless the flow has been eased off by now, it grows at its own rates.
  claim every k in 0..@sites.size {
    if is_fed(@sites, old @fills, k)
        and not (@easing is some(easing) and easing.tick <= old @ticks) {
      @fills[k] == (old @fills)[k].after_tick(@sites[k])
    }
  }

  fed = @fed_sites()
  for k, site in @sites {
    if not fed[k] { continue }
    paced = if @easing is some(easing) and easing.tick <= @ticks {
      site.at_pace_of(easing.trickle[k], @ticks - easing.tick)
    } else {
      site
    }

    grown = @fills[k].after_tick(paced)
    @left_over -= @fills[k].room - grown.room
    @fills[k] = grown
  }

  @ticks += 1
}

spec fn has_grown(before: Fill, after: Fill) -> Bool {
  after.room < before.room
    and after.left > before.left
    and (after.right > before.right or (after.right == before.right and after.room == 0))
}

fn Fill.after_tick(self, site: Site) -> Fill {
  on_left = min(site.left_rate, @room)
  on_right = min(site.right_rate, @room - on_left)
  Fill { left: @left + on_left, right: @right + on_right, room: @room - on_left - on_right }
}

// This site with its rates for one tick, `since` ticks after the flow was eased off.
//
// Each feed rounds a site's width in its own way, so the pace is the share of the width that a
// trickle fills, and fractions carry over from tick to tick. At the trickle's own rates a site
// could close early, and seal off a sliver that even a flood would have filled.
fn Site.at_pace_of(self, trickle: Site, since: Int) -> Site {
  rate = trickle.left_rate + trickle.right_rate
  due = @width * rate * (since + 1) / trickle.width - @width * rate * since / trickle.width

  // As with any feed, each wall gains something in every tick.
  left_rate = max(due * trickle.left_rate / rate, 1)
  Site { ..self, left_rate, right_rate: max(due - left_rate, 1) }
}

// Grows until the mouth has closed.
pub fn Vein.heal(edit self) {
  claim terminates
  claim @is_sealed() and @sites == old @sites and @easing == old @easing
  claim @supplied == old @supplied

  // However long the rest takes, a gap that was already sealed off is left just as it was.
  claim every k in 0..@sites.size {
    if not is_fed(@sites, old @fills, k) { @fills[k] == (old @fills)[k] }
  }

  while not @is_sealed() {
    decreases @fills[0].room

    prove every k in 0..@sites.size {
      is_fed(@sites, old @fills, k) or not is_fed(@sites, @fills, k)
    } by {
      stays_sealed_off(@sites, old @fills, @fills, k)
    }

    @grow()
  }
}

// Growth only takes room away, so it can't open a way to a site that had none.
proof fn stays_sealed_off(sites: [Site], before: [Fill], after: [Fill], k: Size) {
  require k < sites.size and before.size == sites.size and after.size == sites.size
  require every other in 0..sites.size { after[other].room <= before[other].room }
  claim is_fed(sites, before, k) or not is_fed(sites, after, k)
  decreases k

  if sites[k].upstream < k { stays_sealed_off(sites, before, after, sites[k].upstream) }
}
