// Finds the places on a finished stone where one vein can be seen to cut another.
import shading { Vec2 }
import ./crack { Stretch, vein_at }
import ./puzzle { Cut }
import ./stone { Stone }

// The last of a crack's tip is too fine to make out.
const least_radius: F32 = 1

// The slab is in shadow this near its edge, where it curves away.
const rim: F32 = 15

// A thin old vein could pass between the ends of a stretch, so each is tried at several points.
const tries_per_stretch = 4

pub data Crossing { at: Vec2, cut: Cut }

// A point where a stretch ran through an older vein, as it was at the time. It's bolder the wider
// both veins are, the nearer it is to the older one's middle, and the farther from the slab's edge.
data Meeting { at: Vec2, cut: Cut, stretch: Stretch, boldness: F32 }

// Two veins may cross many times, and always with the same one on top, so this gives only the
// boldest crossing of each pair. They're listed from left to right, which says nothing of their
// ages.
pub fn survey(stone: Stone) -> List<Crossing> {
  var found = List<Crossing>()
  for meeting in meetings(stone).sorted_by(it => -it.boldness) {
    if found.any(known => known.cut == meeting.cut) { continue }
    var at = meeting.at
    for later in stone.cracks[meeting.cut.younger + 1..] { at = later.after_opening(at) }
    if meeting.is_visible(stone, at) { found.push(Crossing { at, cut: meeting.cut }) }
  }

  found.sorted_by(crossing => crossing.at.x)
}

fn meetings(stone: Stone) -> List<Meeting> {
  var found = List<Meeting>()
  for younger, crack in stone.cracks {
    for stretch in crack.stretches {
      for k in 0..tries_per_stretch {
        at = stretch.from.mix(stretch.to, F32(k) / F32(tries_per_stretch))
        older = vein_at(stone.cracks[..younger], at) else continue
        if min(stretch.radius(), older.stretch.radius()) < least_radius { continue }
        depth = -older.stretch.bearing(older.at).clearance()
        boldness = depth * stretch.radius() * min(stone.outline.depth(at), 80)
        found.push(Meeting { at, cut: Cut { older: older.episode, younger }, stretch, boldness })
      }
    }
  }

  found
}

// A crossing can be read if the younger vein still shows there, with the older on both sides of it.
// That rules out one that's on the slab's rim or beyond it, or that a third vein has broken up.
fn Meeting.is_visible(self, stone: Stone, at: Vec2) -> Bool {
  stone.outline.depth(at) > rim
    and stone.vein_at(at)?.episode == @cut.younger
    and @shows_older(stone, at, 1)
    and @shows_older(stone, at, -1)
}

// The walls have slipped, so the older vein may be some way along either of them. They swell and
// kink too, so this looks at a few distances out.
fn Meeting.shows_older(self, stone: Stone, at: Vec2, side: F32) -> Bool {
  heading = @stretch.heading()
  for out in 1..=3 {
    wall = at + heading.perpendicular() * (side * (@stretch.radius() + F32(out) * 3))
    for k in -16..=16 {
      if stone.vein_at(wall + heading * (F32(k) * 2))?.episode == @cut.older { return true }
    }
  }

  false
}
