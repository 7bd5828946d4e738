import ./testing/stones { level }

const slab = Outline { seed: 1 }

fn strike_bare(force: F32, seed: Int) -> Fracture {
  blow = Blow { at: vec2(0, 0), angle: 0, force, seed }
  fracture(Target { outline: slab, cracks: [], strengths: [] }, blow)
}

// How many strides a crack spends inside an old vein, on average, each time that it runs into it.
// The vein is two strides wide, and the cracks meet it at about 45 degrees. It lies between an
// older vein and a younger, which are out of reach and have the opposite strength.
fn strides_inside(strength: Strength) -> F64 {
  old_veins = [level(-2000), level(100), level(2000)]
  strengths: List<Strength> = [6 - strength, strength, 6 - strength]
  var strides = 0, meetings = 0
  for seed in 0..20 {
    blow = Blow { at: vec2(-150, 0), angle: 0.8, force: 0.2, seed }
    made = fracture(Target { outline: slab, cracks: old_veins, strengths }, blow)
    inside = made.crack.stretches.filter(stretch => youngest_at(old_veins, stretch.to) is not none)
    strides += inside.size
    meetings += inside.count(stretch => youngest_at(old_veins, stretch.from) is none)
  }

  F64(strides) / F64(meetings)
}

test "a crack cuts through a strong vein, and runs along a weak one" {
  expect 2 <= strides_inside(5) <= 5
  expect strides_inside(1) >= 12
}

test "a middling vein turns a crack that meets it at under 40 degrees, from any side" {
  cracks = [level(0)]
  vein = youngest_at(cracks, vec2(5, 0)) else panic("the vein runs through the middle")
  degrees: F32 = each(5, 38, 42, 90)
  heading = direction(degrees * pi / 180) * vec2(each(-1, 1), each(-1, 1))
  expect is_turned_by(vein, heading, Target { outline: slab, cracks, strengths: [3] })
    == (degrees < 40)
}

test "a crack runs both ways along the line of the blow" (seed: u8) {
  stretches = strike_bare(0.5, seed).crack.stretches
  expect stretches.any(stretch => stretch.to.x > 200)
    and stretches.any(stretch => stretch.to.x < -200)
}

test "a harder blow makes more crack" {
  seed = each(0..10)
  expect strike_bare(1, seed).crack.stretches.size > strike_bare(0, seed).crack.stretches.size
}

test "each stretch starts at the blow, or where the one upstream of it ends" (seed: u8) {
  made = strike_bare(1, seed)
  for k, stretch in made.crack.stretches {
    expect stretch.from == vec2(0, 0) or stretch.from == made.crack.stretches[made.upstream[k]].to
    expect k == 0 or made.upstream[k] < k
  }
}

test "the cracks of one blow never cross each other" (seed: u16) { expect_no_crossing(seed) }

test "a crack that can't die out in time stops short of its neighbor" { expect_no_crossing(21) }

fn expect_no_crossing(seed: Int) {
  stretches = strike_bare(1, seed).crack.stretches
  for a in stretches {
    expect not stretches.any(b => straddles(a, b) and straddles(b, a))
  }
}

// Whether the ends of `b` are well to either side of the line through `a`.
fn straddles(a: Stretch, b: Stretch) -> Bool {
  a.heading().cross(b.from - a.from) * a.heading().cross(b.to - a.from) < -0.01
}

// The stretches of each unbranched crack, in the order that it ran. A branch sets out with a width
// of its own, where its parent goes on with the width that it had.
fn strands(made: Fracture) -> List<List<Stretch>> {
  var all = List<List<Stretch>>(), strand_of = List<Int>()
  for k, stretch in made.crack.stretches {
    feeder = made.upstream[k]
    goes_on = stretch.along > 0 and stretch.from_radius == made.crack.stretches[feeder].to_radius
    if not goes_on { all.push([]) }
    strand_of.push(if goes_on { strand_of[feeder] } else { all.size - 1 })
    all[strand_of[k]].push(stretch)
  }

  all
}

// A blow on or beside an old vein, which may draw several of its cracks along together.
fn strike_by_vein(y: i8, angle: u8, force: u8, strength: Strength, seed: u16) -> Fracture {
  blow = Blow { at: vec2(0, F32(y) / 4), angle: F32(angle), force: F32(force) / 255, seed }
  fracture(Target { outline: slab, cracks: [level(0)], strengths: [strength] }, blow)
}

test "a crack tapers away, leaves the slab, or runs into one that set out at least as broad" (
  y: i8,
  angle: u8,
  force: u8,
  strength: Strength,
  seed: u16,
) {
  all = strands(strike_by_vein(y, angle, force, strength, seed))
  for strand in all {
    end = strand[strand.size - 1]
    if end.to_radius < 1 or slab.depth(end.to) < 0 { continue }
    broad = all.filter(other => other[0].from_radius >= strand[0].from_radius).flat_map(it => it)
    expect broad.any(
      other => other != end and other.to != end.from and other.bearing(end.to).across.abs() < 10.1
    )
  }
}

test "whatever it lands on, a blow sends a broad crack as far as its force allows" (
  y: i8,
  angle: u8,
  force: u8,
  strength: Strength,
  seed: u16,
) {
  all = strands(strike_by_vein(y, angle, force, strength, seed))
  main = all.max_by(strand => strand[0].from_radius) else panic("every blow makes a crack")
  end = main[main.size - 1]
  expect end.along > 340 + F32(force) * 3.5 or slab.depth(end.to) < 0
}
