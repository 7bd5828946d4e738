// A crack with no branches, whose walls each gain one unit in a tick.
fn straight(widths: [Amount]) -> Vein {
  Vein.new(List.filled_by(widths.size, k => Site {
    upstream: max(k - 1, 0),
    width: widths[k],
    left_rate: 1,
    right_rate: 1,
  }))
}

test "a crack that tapers fills completely, and evenly from both walls" {
  var vein = straight([8, 6, 2])
  vein.heal()
  expect vein.ticks == 4 and vein.is_solid()
  expect vein.fills.map(fill => (fill.left, fill.right, fill.room))
    == [(4, 4, 0), (3, 3, 0), (1, 1, 0)]
  expect (vein.supplied, vein.deposited(), vein.left_over) == (1_000_000, 16, 999_984)
}

test "a narrow place seals first, and leaves a gap beyond it" {
  var vein = straight([20, 4, 10])
  vein.heal()
  expect vein.fills.map(fill => fill.room) == [0, 0, 6] and not vein.is_solid()
}

test "a branch that's sealed off doesn't stop the one beside it" {
  site = Site { upstream: 0, width: 10, left_rate: 1, right_rate: 1 }
  var vein = Vein.new([site, Site { ..site, width: 2 }, Site { ..site, upstream: 1 }, site])
  vein.grow()
  expect vein.fed_sites() == [true, false, false, true]
  vein.heal()
  expect vein.fills.map(fill => fill.room) == [0, 0, 8, 0]
}

test "any crack seals, with all of its mineral accounted for" (drawn: [(u8, u8, u8, u8)]) {
  var sites: List<Site> = [Site { upstream: 0, width: 300, left_rate: 2, right_rate: 1 }]
  for (upstream, width, left, right) in drawn {
    sites.push(Site {
      upstream: Int(upstream) % sites.size,
      width,
      left_rate: Int(left) + 1,
      right_rate: Int(right) + 1,
    })
  }

  var vein = Vein.new(sites)
  vein.heal()
  expect vein.ticks == 100
  expect not vein.fed_sites().has(true)
  expect vein.deposited() + vein.left_over == vein.supplied
}
