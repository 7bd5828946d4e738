import shading { vec2 }

// A straight crack with round ends.
pub fn straight(from: Vec2, to: Vec2, slip: F32 = 0, radius: F32 = 10) -> Crack {
  count = ((to - from).length() / 10).to_int_clamped()
  stretches = List.filled_by(count, k => Stretch {
    from: from.mix(to, F32(k) / F32(count)),
    to: from.mix(to, F32(k + 1) / F32(count)),
    from_radius: radius,
    to_radius: radius,
    along: F32(k) * 10,
    slip,
  })

  Crack { stretches }
}

pub fn level(y: F32, slip: F32 = 0, radius: F32 = 10) -> Crack {
  straight(vec2(-400, y), vec2(400, y), slip: slip, radius: radius)
}

pub fn upright(x: F32, radius: F32 = 10) -> Crack {
  straight(vec2(x, -400), vec2(x, 400), radius: radius)
}

fn episode_at(cracks: [Crack], x: F32, y: F32) -> Int? { vein_at(cracks, vec2(x, y))?.episode }

test "the younger of two veins shows where they cross" {
  cracks = [upright(0), level(0)]
  expect episode_at(cracks, 0, 0) == 1
  expect episode_at(cracks, 0, 9) == 1
  expect episode_at(cracks, 0, 11) == 0
  expect episode_at(cracks, 50, 50) is none
}

test "a crack pushes its walls apart by about its width, and leaves far stone alone" {
  crack = level(0)
  expect crack.before_opening(vec2(0, 10)).length() < 2
  expect crack.before_opening(vec2(0, -10)).length() < 2
  expect crack.before_opening(vec2(0, 200)) == vec2(0, 200)
}

test "a crack that slips leaves the two halves of an older vein out of line" {
  cracks = [upright(0), level(0, slip: 1)]
  expect episode_at(cracks, 15, 12) == 0 and episode_at(cracks, -15, 12) is none
  expect episode_at(cracks, -15, -12) == 0 and episode_at(cracks, 15, -12) is none
}

test "opening a crack and closing it again puts the stone back" {
  (crack, point) = (level(0, slip: -0.8), vec2(each(-395, 0, 120), each(-60, 4, 25)))
  expect (crack.before_opening(crack.after_opening(point)) - point).length() < 0.5
}
