// Finds the places on a finished stone where one vein can be seen to cut another.
import shading { Vec2 }
import ./crack { Crack, Sighting, Stretch, youngest_at }
import ./puzzle { Cut }
import ./stone { Face }

// The last of a crack's tip is too fine to make out.
const least_radius: F32 = 1

// The slab is in shadow this near its edge, where it curves away, and at the brink it shows
// nothing.
const rim: F32 = 15
const brink: F32 = 5

// The width of the dark line that's drawn along each wall of a vein.
const wall_line = 2

// A thin old vein could pass between the ends of a stretch, so each is tried at several points.
const tries_per_stretch = 4

// How far along the younger vein and out from it the older may be, and still be in the loupe.
const most_along = 32
const most_out = 48

// `heading` is the way that the younger vein runs.
pub data Crossing { at: Vec2, heading: Vec2, cut: Cut }

// A point where a stretch ran through an older vein, as it was at the time. It's bolder the wider
// both veins are, the nearer it is to the older one's middle, and the farther from the slab's edge.
data Meeting { at: Vec2, cut: Cut, stretch: Stretch, boldness: F32 }

// Two veins may cross many times, and always with the same one on top, so this gives only the
// boldest crossing of each pair. They're listed from left to right, which says nothing of their
// ages. Veins that lie along one another take half a million looks, so the page runs this as Wasm.
export fn search(face: Face) -> List<Crossing> {
  // A ring that can't be read would refuse an order for no reason that a player can see.
  claim every ring in result { can_be_read(face, ring) }
  claim every ring in result { result.count(other => other.cut == ring.cut) == 1 }

  var found = List<Crossing>()
  for meeting in meetings(face).sorted_by(it => -it.boldness) {
    if found.any(known => known.cut == meeting.cut) { continue }
    if meeting.locate(face) is some(crossing) and crossing.is_visible(face) { found.push(crossing) }
  }

  found.sorted_by(crossing => crossing.at.x)
}

// The younger vein shows at the ring, clear of the rim. On both sides it ends against the older,
// which goes on into the open. The limits are written out again, so that a slip in the search's own
// can't change them here.
pub spec fn can_be_read(face: Face, ring: Crossing) -> Bool {
  face.outline.depth(ring.at) > 15
    and shows(face, ring, 0, 0, ring.cut.younger)
    and ends_against_older(face, ring, 1)
    and ends_against_older(face, ring, -1)
}

spec fn ends_against_older(face: Face, ring: Crossing, side: Int) -> Bool {
  any along in -32..=32 { touch(face, ring, along, side) }
}

spec fn touch(face: Face, ring: Crossing, along: Int, side: Int) -> Bool {
  any out in 1..=48 {
    shows(face, ring, along, side * (out - 1), ring.cut.younger)
      and shows(face, ring, along, side * out, ring.cut.older)
      and goes_on(face, ring, along, out, side)
  }
}

spec fn goes_on(face: Face, ring: Crossing, along: Int, wall: Int, side: Int) -> Bool {
  any beyond in 3..=15 {
    any slant in -12..=12 {
      is_in_open(face, ring, along + slant, side * (wall + beyond))
    }
  }
}

// The older vein is here, and neither a younger one nor the slab's edge is close enough to hide it.
spec fn is_in_open(face: Face, ring: Crossing, along: Int, out: Int) -> Bool {
  shows(face, ring, along, out, ring.cut.older)
    and face.outline.depth(place_by(ring, along, out)) > 5
    and not has_younger(face, ring, along - 2, out)
    and not has_younger(face, ring, along + 2, out)
    and not has_younger(face, ring, along, out - 2)
    and not has_younger(face, ring, along, out + 2)
}

spec fn has_younger(face: Face, ring: Crossing, along: Int, out: Int) -> Bool {
  face.vein_at(place_by(ring, along, out)) is some(seen) and seen.episode > ring.cut.older
}

spec fn shows(face: Face, ring: Crossing, along: Int, out: Int, episode: Int) -> Bool {
  face.vein_at(place_by(ring, along, out))?.episode == episode
}

spec fn place_by(ring: Crossing, along: Int, out: Int) -> Vec2 {
  if along.abs() > 100 or out.abs() > 100 { return ring.at }
  ring.at + ring.heading * F32(along) + ring.heading.perpendicular() * F32(out)
}

fn meetings(face: Face) -> List<Meeting> {
  var found = List<Meeting>()
  for younger in 1..face.cracks.size {
    crack = face.cracks[younger]
    for stretch in crack.stretches {
      drift = drift_at(crack, stretch)
      for k in 0..tries_per_stretch {
        at = stretch.from.mix(stretch.to, F32(k) / F32(tries_per_stretch))
        older = youngest_at(face.cracks[..younger], at - drift) else continue
        depth = -older.stretch.bearing(older.at).clearance()
        boldness = depth * stretch.radius() * min(face.outline.depth(at), 80)
        found.push(Meeting { at, cut: Cut { older: older.episode, younger }, stretch, boldness })
      }
    }
  }

  found
}

// How far both walls of a stretch were moved together, as they are beside a broader branch.
fn drift_at(crack: Crack, stretch: Stretch) -> Vec2 {
  (middle, out) = (stretch.middle(), stretch.heading().perpendicular() * stretch.radius())
  middle - crack.before_opening(middle + out).mix(crack.before_opening(middle - out), 0.5)
}

// Where a meeting is on the finished stone, if the younger vein is still wide enough to see there.
// Where a later vein has split it down the middle, this is in one of the halves.
fn Meeting.locate(self, face: Face) -> Crossing? {
  claim if result is some(ring) { ring.cut == @cut and shows(face, ring, 0, 0, @cut.younger) }

  heading = @stretch.heading()
  for half in [0, 1, -1] {
    var at = @at + heading.perpendicular() * (F32(half) * @stretch.radius() / 2)
    for later in face.cracks[@cut.younger + 1..] { at = later.after_opening(at) }
    crossing = Crossing { at, heading, cut: @cut }
    if [0, -1, 1].all(out => crossing.look(face, 0, out)?.episode == @cut.younger) {
      return crossing
    }
  }

  none
}

// A crossing can be read if the younger vein has the older on both sides of it. That rules out one
// that's on the slab's rim or beyond it, or that a third vein has broken up.
fn Crossing.is_visible(self, face: Face) -> Bool {
  face.outline.depth(@at) > rim and @shows_older(face, 1) and @shows_older(face, -1)
}

// The walls have slipped, so the older vein may be some way along either of them.
fn Crossing.shows_older(self, face: Face, side: Int) -> Bool {
  proved require side == 1 or side == -1
  claim if result { ends_against_older(face, self, side) }

  for along in 0..=most_along by 2 {
    if @meets_older(face, along, side) or @meets_older(face, -along, side) { return true }
  }

  false
}

// Whether the younger vein ends against the older at this place on one of its walls.
fn Crossing.meets_older(self, face: Face, along: Int, side: Int) -> Bool {
  proved require along.abs() <= most_along and (side == 1 or side == -1)
  claim if result { touch(face, self, along, side) }

  wall = @find_wall(face, along, side) else return false
  if @look(face, along, side * (wall - 1))?.episode != @cut.younger { return false }
  if @look(face, along, side * wall)?.episode != @cut.older { return false }

  // It has to be more than a sliver or a hairline, though it may come in at a slant.
  for slant in -8..=8 {
    if @has_older(face, along + slant, side * (wall + 2)) {
      return @older_goes_on(face, along, wall, side)
    }
  }

  false
}

// The picture has a dark line along each wall, which hides whatever is older just beside it. So the
// older vein has to come out into the open, if only beyond another that cuts it close by.
fn Crossing.older_goes_on(self, face: Face, along: Int, wall: Int, side: Int) -> Bool {
  proved require along.abs() <= most_along and 1 <= wall <= most_out and (side == 1 or side == -1)
  claim if result { goes_on(face, self, along, wall, side) }

  for beyond in 3..=15 by 4 {
    for slant in -12..=12 {
      if @has_older_in_open(face, along + slant, side * (wall + beyond)) { return true }
    }
  }

  false
}

fn Crossing.has_older_in_open(self, face: Face, along: Int, out: Int) -> Bool {
  proved require along.abs() <= 90 and out.abs() <= 90
  claim if result { is_in_open(face, self, along, out) }

  @has_older(face, along, out)
    and face.outline.depth(@place(along, out)) > brink
    and not @has_later(face, along - wall_line, out)
    and not @has_later(face, along + wall_line, out)
    and not @has_later(face, along, out - wall_line)
    and not @has_later(face, along, out + wall_line)
}

fn Crossing.has_older(self, face: Face, along: Int, out: Int) -> Bool {
  seen = @look(face, along, out) else return false
  seen.episode == @cut.older and seen.stretch.radius() >= least_radius
}

// Whether any vein that came after the older shows here.
fn Crossing.has_later(self, face: Face, along: Int, out: Int) -> Bool {
  @look(face, along, out) is some(seen) and seen.episode > @cut.older
}

// How far out the younger vein ends, beyond any later ones that have split it.
fn Crossing.find_wall(self, face: Face, along: Int, side: Int) -> Int? {
  claim if result is some(wall) { 1 <= wall <= most_out }

  var out = 0
  while @look(face, along, side * out) is some(seen) and seen.episode >= @cut.younger {
    // It goes only halfway to this vein's wall, since later cracks may have squeezed the vein.
    out += (-seen.stretch.bearing(seen.at).clearance() / 2).to_int_clamped(1, most_out)
    if out > most_out { return none }
  }

  if out > 0 { out } else { none }
}

fn Crossing.look(self, face: Face, along: Int, out: Int) -> Sighting? {
  face.vein_at(@place(along, out))
}

fn Crossing.place(self, along: Int, out: Int) -> Vec2 {
  @at + @heading * F32(along) + @heading.perpendicular() * F32(out)
}
