// A crack with no branches, whose walls each gain one unit in a tick.
fn unbranched(widths: [Amount]) -> Vein {
  Vein.new(List.filled_by(widths.size, k => Site {
    upstream: max(k - 1, 0),
    width: widths[k],
    left_rate: 1,
    right_rate: 1,
  }))
}

test "a crack that tapers fills completely, and evenly from both walls" {
  var vein = unbranched([8, 6, 2])
  vein.heal()
  expect vein.ticks == 4 and vein.is_solid()
  expect vein.fills.map(fill => (fill.left, fill.right, fill.room))
    == [(4, 4, 0), (3, 3, 0), (1, 1, 0)]
  expect (vein.supplied, vein.deposited(), vein.left_over) == (1_000_000, 16, 999_984)
}

test "a narrow place seals first, and leaves a gap beyond it" {
  var vein = unbranched([20, 4, 10])
  vein.heal()
  expect vein.fills.map(fill => fill.room) == [0, 0, 6] and not vein.is_solid()
}

test "a branch that's sealed off doesn't stop the one beside it" {
  site = Site { upstream: 0, width: 10, left_rate: 1, right_rate: 1 }
  var vein = Vein.new([site, Site { ..site, width: 2 }, Site { ..site, upstream: 1 }, site])
  vein.grow()
  expect vein.fed_sites() == [true, false, false, true]
  vein.heal()
  expect vein.fills.map(fill => fill.room) == [0, 0, 8, 0]
}

test "any crack seals, with all of its mineral accounted for" (drawn: [(u8, u8, u8, u8)]) {
  var sites: List<Site> = [Site { upstream: 0, width: 300, left_rate: 2, right_rate: 1 }]
  for (upstream, width, left, right) in drawn {
    sites.push(Site {
      upstream: Int(upstream) % sites.size,
      width,
      left_rate: Int(left) + 1,
      right_rate: Int(right) + 1,
    })
  }

  var vein = Vein.new(sites)
  vein.heal()
  expect vein.ticks == 100
  expect not vein.fed_sites().has(true)
  expect vein.deposited() + vein.left_over == vein.supplied
}

test "once it's eased off, each place fills at a trickle's pace, however that rounded its width" {
  // A flood closes these in 10, 4 and 10 ticks, and a trickle in 10, 8 and 5.
  flood = unbranched([200, 80, 100]).sites.map(it => Site { ..it, left_rate: 10, right_rate: 10 })
  sites = flood[..2] + [Site { ..flood[2], left_rate: 5, right_rate: 5 }]
  trickle = [
    flood[0],
    Site { upstream: 0, width: 88, left_rate: 5, right_rate: 6 },
    Site { upstream: 1, width: 100, left_rate: 15, right_rate: 5 },
  ]

  var vein = Vein.new(sites, easing: Easing { tick: 3, trickle })
  for _ in 0..3 { vein.grow() }
  expect vein.fills.map(fill => (fill.left, fill.right)) == [(30, 30), (30, 30), (15, 15)]
  vein.grow()
  expect vein.fills.map(fill => (fill.left, fill.right)) == [(40, 40), (34, 36), (30, 20)]
  vein.heal()
  expect vein.ticks == 10 and vein.fills.map(room_in) == [0, 0, 30]
}
