// What the search in crossings.stet has to prove of each ring. The limits are written out again,
// so that a slip in the search's own can't change them here.
import shading { Vec2 }
import ./crossings { Crossing }
import ./stone { Face }

// The younger vein shows at the ring, clear of the rim. On both sides it ends against the older,
// which goes on into the open.
pub spec fn can_be_read(face: Face, ring: Crossing) -> Bool {
  face.outline.depth(ring.at) > 15
    and shows(face, ring, 0, 0, ring.cut.younger)
    and ends_against_older(face, ring, 1)
    and ends_against_older(face, ring, -1)
}

pub spec fn ends_against_older(face: Face, ring: Crossing, side: Int) -> Bool {
  any along in -32..=32 { touch(face, ring, along, side) }
}

pub spec fn touch(face: Face, ring: Crossing, along: Int, side: Int) -> Bool {
  any out in 1..=48 {
    shows(face, ring, along, side * (out - 1), ring.cut.younger)
      and shows(face, ring, along, side * out, ring.cut.older)
      and goes_on(face, ring, along, out, side)
  }
}

pub spec fn goes_on(face: Face, ring: Crossing, along: Int, wall: Int, side: Int) -> Bool {
  any beyond in 3..=15 {
    any slant in -12..=12 {
      is_in_open(face, ring, along + slant, side * (wall + beyond))
    }
  }
}

// The older vein is here, and neither a younger one nor the slab's edge is close enough to hide it.
pub spec fn is_in_open(face: Face, ring: Crossing, along: Int, out: Int) -> Bool {
  shows(face, ring, along, out, ring.cut.older)
    and face.outline.depth(place_by(ring, along, out)) > 5
    and not has_younger(face, ring, along - 2, out)
    and not has_younger(face, ring, along + 2, out)
    and not has_younger(face, ring, along, out - 2)
    and not has_younger(face, ring, along, out + 2)
}

spec fn has_younger(face: Face, ring: Crossing, along: Int, out: Int) -> Bool {
  face.vein_at(place_by(ring, along, out)) is some(seen) and seen.episode > ring.cut.older
}

pub spec fn shows(face: Face, ring: Crossing, along: Int, out: Int, episode: Int) -> Bool {
  face.vein_at(place_by(ring, along, out))?.episode == episode
}

spec fn place_by(ring: Crossing, along: Int, out: Int) -> Vec2 {
  if along.abs() > 100 or out.abs() > 100 { return ring.at }
  ring.at + ring.heading * F32(along) + ring.heading.perpendicular() * F32(out)
}
