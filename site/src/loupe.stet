// The magnifying glass, which rests in a bottom corner and looks at one spot on the slab.
import shading { Vec2, exp, mix }

// The radius of the patch of stone that it shows.
pub const field: F32 = 62

// `sight` eases toward `goal`. `side` eases toward `corner`, which is -1 on the left and 1 on the
// right.
pub type Loupe {
  pub readonly sight: Vec2 = Vec2.zero(),
  pub readonly goal: Vec2 = Vec2.zero(),
  pub readonly side: F32 = 1,
  corner: F32 = 1,
}

pub fn Loupe.new() -> Loupe { Loupe {} }

// It moves to the other corner if it might hide what it's looking at. The glass reaches up the side
// of a wide canvas and along the foot of a tall one, so the line that it keeps behind is a slant.
pub fn Loupe.look_at(edit self, place: Vec2) {
  @goal = place
  outward = place.x * @corner
  if outward > 150 and outward + place.y > 620 { @corner = -@corner }
}

pub fn Loupe.step(edit self, seconds: F32) {
  @sight = @goal.mix(@sight, exp(-seconds * 14))
  @side = mix(@corner, @side, exp(-seconds * 7))
}

test "the loupe gets out of its own way" {
  var loupe = Loupe.new()
  loupe.look_at(Vec2 { x: 600, y: 300 })
  loupe.step(2)
  expect loupe.side < -0.99 and (loupe.sight - loupe.goal).length() < 0.01
}
