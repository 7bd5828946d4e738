import ../outline { Outline }
import ./camera

// Where the glass comes to rest on a canvas of this shape, once it has looked at each place in
// turn.
fn lens_after(places: [Vec2], aspect: F32) -> Lens {
  var loupe = Loupe.new()
  for place in places { loupe.look_at(place) }
  loupe.step(5)
  Lens.new(loupe, camera.framing(aspect))
}

test "in a wide window, the loupe doesn't hide a crossing at the end of the slab" {
  crossing = vec2(740, 78)
  expect Outline { seed: 1 }.depth(crossing) > 15
  expect not lens_after([crossing], 2.0).covers(crossing)
}
