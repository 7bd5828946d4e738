import ./crack { level }

const slab = Outline { seed: 1 }

fn strike_bare(force: F32, seed: Int) -> Fracture {
  blow = Blow { at: vec2(0, 0), angle: 0, force, seed }
  fracture(Target { outline: slab, cracks: [], strengths: [] }, blow)
}

// How many strides a crack spends inside an old vein, on average, each time that it runs into it.
// The vein is two strides wide, and the cracks meet it at about 45 degrees. It lies between an
// older vein and a younger, which are out of reach and have the opposite strength.
fn strides_inside(strength: Strength) -> F64 {
  old_veins = [level(-2000), level(100), level(2000)]
  strengths: List<Strength> = [6 - strength, strength, 6 - strength]
  var strides = 0, meetings = 0
  for seed in 0..20 {
    blow = Blow { at: vec2(-150, 0), angle: 0.8, force: 0.2, seed }
    made = fracture(Target { outline: slab, cracks: old_veins, strengths }, blow)
    inside = made.crack.stretches.filter(stretch => vein_at(old_veins, stretch.to) is not none)
    strides += inside.size
    meetings += inside.count(stretch => vein_at(old_veins, stretch.from) is none)
  }

  F64(strides) / F64(meetings)
}

test "a crack cuts through a strong vein, and runs along a weak one" {
  expect 2 <= strides_inside(5) <= 5
  expect strides_inside(1) >= 12
}

test "a middling vein turns a crack that meets it at under 40 degrees, from any side" {
  cracks = [level(0)]
  vein = vein_at(cracks, vec2(5, 0)) else panic("the vein runs through the middle")
  degrees: F32 = each(5, 38, 42, 90)
  heading = direction(degrees * pi / 180) * vec2(each(-1, 1), each(-1, 1))
  expect is_turned_by(vein, heading, Target { outline: slab, cracks, strengths: [3] })
    == (degrees < 40)
}

test "a crack runs both ways along the line of the blow" (seed: u8) {
  stretches = strike_bare(0.5, seed).crack.stretches
  expect stretches.any(stretch => stretch.to.x > 200)
    and stretches.any(stretch => stretch.to.x < -200)
}

test "a harder blow makes more crack" {
  seed = each(0..10)
  expect strike_bare(1, seed).crack.stretches.size > strike_bare(0, seed).crack.stretches.size
}

test "each stretch starts at the blow, or where the one upstream of it ends" (seed: u8) {
  made = strike_bare(1, seed)
  for k, stretch in made.crack.stretches {
    expect stretch.from == vec2(0, 0) or stretch.from == made.crack.stretches[made.upstream[k]].to
    expect k == 0 or made.upstream[k] < k
  }
}

test "the cracks of one blow never cross each other" (seed: u16) { expect_no_crossing(seed) }

test "a crack that can't die out in time stops short of its neighbor" { expect_no_crossing(21) }

fn expect_no_crossing(seed: Int) {
  stretches = strike_bare(1, seed).crack.stretches
  for a in stretches {
    expect not stretches.any(b => straddles(a, b) and straddles(b, a))
  }
}

// Whether the ends of `b` are well to either side of the line through `a`.
fn straddles(a: Stretch, b: Stretch) -> Bool {
  a.heading().cross(b.from - a.from) * a.heading().cross(b.to - a.from) < -0.01
}
