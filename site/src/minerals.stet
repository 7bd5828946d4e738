// The minerals that a crack can be fed with, and how their veins stand up to later cracks.

pub const greatest_strength = 5

pub type Strength = Int where 1 <= it <= greatest_strength

pub table Mineral | label: Str    | strength: Strength {
  quartz          | "Quartz"      | 5
  carnelian       | "Carnelian"   | 4
  azurite         | "Azurite"     | 2
  pyrite          | "Pyrite"      | 3
  malachite       | "Malachite"   | 3
  calcite         | "Calcite"     | 1
  amethyst        | "Amethyst"    | 5
  chrysocolla     | "Chrysocolla" | 1
}

pub fn alphabetical(one: Mineral, other: Mineral) -> (Mineral, Mineral) {
  claim (result == (one, other) or result == (other, one)) and result.0.name <= result.1.name

  if one.name <= other.name { (one, other) } else { (other, one) }
}

// So it can't tell which of two veins is the older.
claim every older: Mineral {
  every younger: Mineral { alphabetical(older, younger) == alphabetical(younger, older) }
}

// The angle between a crack and a vein that it meets, where 90 is head on.
pub type Degrees = Int where 0 <= it <= 90

// Whether a crack turns to run along a vein. Otherwise it cuts straight through.
pub fn deflects(strength: Strength, angle: Degrees) -> Bool {
  angle < (greatest_strength - strength) * 20
}

// A crack that's turned by one vein would be turned by a weaker one, or at a shallower angle.
claim every strength in 2..=greatest_strength {
  every angle in 0..=90 {
    deflects(strength - 1, angle) or not deflects(strength, angle)
  }
}

claim every strength in 1..=greatest_strength {
  every angle in 1..=90 {
    deflects(strength, angle - 1) or not deflects(strength, angle)
  }
}

// The strongest veins turn no crack, and no vein turns one that meets it head on.
claim every angle in 0..=90 { not deflects(greatest_strength, angle) }
claim every strength in 1..=greatest_strength { not deflects(strength, 90) }

// Every other vein turns a crack that grazes it.
claim every strength in 1..greatest_strength { deflects(strength, 10) }

expect deflects(1, 79) and not deflects(1, 80)
expect deflects(4, 19) and not deflects(4, 20)
