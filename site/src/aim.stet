// A blow that's being lined up, by pressing on the stone and dragging.
import shading { Vec2, saturate }

// A drag that's shorter than this is only a tap.
const least_drag: F32 = 30
const full_drag: F32 = 380

// A mouse, a pen and each finger are all pointers, and each has its own number.
pub type Hand = pointer(Int) | keys

pub data Aim { hand: Hand, from: Vec2, to: Vec2 }

pub fn Aim.is_tap(self) -> Bool { (@to - @from).length() < least_drag }

pub fn Aim.angle(self) -> F32 { (@to.y - @from.y).atan2(@to.x - @from.x) }

// The longer the drag, the harder the blow.
pub fn Aim.force(self) -> F32 { saturate((@to - @from).length() / full_drag) }
