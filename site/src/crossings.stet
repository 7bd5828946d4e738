// Finds the places on a finished stone where one vein can be seen to cut another.
import shading { Vec2 }
import ./crack { Crack, Sighting, Stretch, youngest_at }
import ./legibility
import ./puzzle { Cut }
import ./stone { Face }

// The last of a crack's tip is too fine to make out.
const least_radius: F32 = 1

// The slab is in shadow this near its edge, where it curves away, and at the brink it shows
// nothing.
const rim: F32 = 15
const brink: F32 = 5

// The width of the dark line that's drawn along each wall of a vein.
const wall_line = 2

// A thin old vein could pass between the ends of a stretch, so each is tried at several points.
const tries_per_stretch = 4

// How far along the younger vein and out from it the older may be, and still be in the loupe.
const most_along = 32
const most_out = 48

// How far apart the places are that are tried along a wall.
const along_step = 2

// To be more than a sliver, the older vein has to reach this far out from the wall. It may come in
// at a slant, and so be some way along by then.
const sliver = 2
const most_slant_at_sliver = 8

// Where the older vein may come into the open: in a few rows beyond the wall, again at a slant.
const first_open_row = 3
const last_open_row = 15
const open_row_step = 4
const most_slant_in_open = 12

// Beyond this depth, a meeting is no bolder for being farther from the slab's edge.
const ample_depth: F32 = 80

// `heading` is the way that the younger vein runs.
pub data Crossing { at: Vec2, heading: Vec2, cut: Cut }

// A point where a stretch ran through an older vein, as it was at the time. It's bolder the wider
// both veins are, the nearer it is to the older one's middle, and the farther from the slab's edge.
data Meeting { at: Vec2, cut: Cut, stretch: Stretch, boldness: F32 }

// Two veins may cross many times, and always with the same one on top, so this gives only the
// boldest crossing of each pair. They're listed from left to right, which says nothing of their
// ages. Veins that lie along one another take half a million looks, so the page runs this as Wasm.
export fn search(face: Face) -> List<Crossing> {
  // A ring that can't be read would refuse an order for no reason that a player can see.
  claim every ring in result { legibility.can_be_read(face, ring) }
  claim every ring in result { result.count(other => other.cut == ring.cut) == 1 }

  var found = List<Crossing>()
  for meeting in meetings(face).sorted_by(it => -it.boldness) {
    if found.any(known => known.cut == meeting.cut) { continue }
    if meeting.locate(face) is some(crossing) and crossing.is_visible(face) { found.push(crossing) }
  }

  found.sorted_by(crossing => crossing.at.x)
}

fn meetings(face: Face) -> List<Meeting> {
  var found = List<Meeting>()
  for younger in 1..face.cracks.size {
    crack = face.cracks[younger]
    for stretch in crack.stretches {
      drift = drift_at(crack, stretch)
      for k in 0..tries_per_stretch {
        at = stretch.from.mix(stretch.to, F32(k) / F32(tries_per_stretch))
        older = youngest_at(face.cracks[..younger], at - drift) else continue
        depth = -older.stretch.bearing(older.at).clearance()
        boldness = depth * stretch.radius() * min(face.outline.depth(at), ample_depth)
        found.push(Meeting { at, cut: Cut { older: older.episode, younger }, stretch, boldness })
      }
    }
  }

  found
}

// How far both walls of a stretch were moved together, as they are beside a broader branch.
fn drift_at(crack: Crack, stretch: Stretch) -> Vec2 {
  (middle, out) = (stretch.middle(), stretch.heading().perpendicular() * stretch.radius())
  middle - crack.before_opening(middle + out).mix(crack.before_opening(middle - out), 0.5)
}

// Where a meeting is on the finished stone, if the younger vein is still wide enough to see there.
// Where a later vein has split it down the middle, this is in one of the halves.
fn Meeting.locate(self, face: Face) -> Crossing? {
  claim if result is some(ring) {
    ring.cut == @cut and legibility.shows(face, ring, 0, 0, @cut.younger)
  }

  heading = @stretch.heading()
  for half in [0, 1, -1] {
    var at = @at + heading.perpendicular() * (F32(half) * @stretch.radius() / 2)
    for later in face.cracks[@cut.younger + 1..] { at = later.after_opening(at) }
    crossing = Crossing { at, heading, cut: @cut }
    if [0, -1, 1].all(out => crossing.look(face, 0, out)?.episode == @cut.younger) {
      return crossing
    }
  }

  none
}

// A crossing can be read if the younger vein has the older on both sides of it. That rules out one
// that's on the slab's rim or beyond it, or that a third vein has broken up.
fn Crossing.is_visible(self, face: Face) -> Bool {
  face.outline.depth(@at) > rim and @shows_older(face, 1) and @shows_older(face, -1)
}

// The walls have slipped, so the older vein may be some way along either of them.
fn Crossing.shows_older(self, face: Face, side: Int) -> Bool {
  proved require side == 1 or side == -1
  claim if result { legibility.ends_against_older(face, self, side) }

  for along in 0..=most_along by along_step {
    if @meets_older(face, along, side) or @meets_older(face, -along, side) { return true }
  }

  false
}

// Whether the younger vein ends against the older at this place on one of its walls.
fn Crossing.meets_older(self, face: Face, along: Int, side: Int) -> Bool {
  proved require along.abs() <= most_along and (side == 1 or side == -1)
  claim if result { legibility.touch(face, self, along, side) }

  wall = @find_wall(face, along, side) else return false
  if @look(face, along, side * (wall - 1))?.episode != @cut.younger { return false }
  if @look(face, along, side * wall)?.episode != @cut.older { return false }

  // It has to be more than a sliver or a hairline.
  for slant in -most_slant_at_sliver..=most_slant_at_sliver {
    if @has_older(face, along + slant, side * (wall + sliver)) {
      return @older_goes_on(face, along, wall, side)
    }
  }

  false
}

// The picture has a dark line along each wall, which hides whatever is older just beside it. So the
// older vein has to come out into the open, if only beyond another that cuts it close by.
fn Crossing.older_goes_on(self, face: Face, along: Int, wall: Int, side: Int) -> Bool {
  proved require along.abs() <= most_along and 1 <= wall <= most_out and (side == 1 or side == -1)
  claim if result { legibility.goes_on(face, self, along, wall, side) }

  for beyond in first_open_row..=last_open_row by open_row_step {
    for slant in -most_slant_in_open..=most_slant_in_open {
      if @has_older_in_open(face, along + slant, side * (wall + beyond)) { return true }
    }
  }

  false
}

fn Crossing.has_older_in_open(self, face: Face, along: Int, out: Int) -> Bool {
  proved require along.abs() <= most_along + most_slant_in_open
  proved require out.abs() <= most_out + last_open_row
  claim if result { legibility.is_in_open(face, self, along, out) }

  @has_older(face, along, out)
    and face.outline.depth(@place(along, out)) > brink
    and not @has_later(face, along - wall_line, out)
    and not @has_later(face, along + wall_line, out)
    and not @has_later(face, along, out - wall_line)
    and not @has_later(face, along, out + wall_line)
}

fn Crossing.has_older(self, face: Face, along: Int, out: Int) -> Bool {
  seen = @look(face, along, out) else return false
  seen.episode == @cut.older and seen.stretch.radius() >= least_radius
}

// Whether any vein that came after the older shows here.
fn Crossing.has_later(self, face: Face, along: Int, out: Int) -> Bool {
  @look(face, along, out) is some(seen) and seen.episode > @cut.older
}

// How far out the younger vein ends, beyond any later ones that have split it.
fn Crossing.find_wall(self, face: Face, along: Int, side: Int) -> Int? {
  claim if result is some(wall) { 1 <= wall <= most_out }

  var out = 0
  while @look(face, along, side * out) is some(seen) and seen.episode >= @cut.younger {
    // It goes only halfway to this vein's wall, since later cracks may have squeezed the vein.
    out += (-seen.stretch.bearing(seen.at).clearance() / 2).to_int_clamped(1, most_out)
    if out > most_out { return none }
  }

  if out > 0 { out } else { none }
}

fn Crossing.look(self, face: Face, along: Int, out: Int) -> Sighting? {
  face.vein_at(@place(along, out))
}

fn Crossing.place(self, along: Int, out: Int) -> Vec2 {
  @at + @heading * F32(along) + @heading.perpendicular() * F32(out)
}
