import ../outline { Outline }
import ./camera

// Where the glass comes to rest on a canvas of this shape, once it has looked at each place in
// turn.
fn lens_after(places: [Vec2], aspect: F32) -> Lens {
  var loupe = Loupe.new()
  for place in places { loupe.look_at(place) }
  loupe.step(5)
  Lens.new(loupe, camera.framing(aspect))
}

test "in a wide window, the loupe doesn't hide a crossing at the end of the slab" {
  crossing = vec2(740, 78)
  expect Outline { seed: 1 }.depth(crossing) > 15
  expect not lens_after([crossing], 2.0).covers(crossing)
}

test "in a window of any shape, neither the glass nor the rim hides the place that the loupe is looking at" {
  slab = Outline { seed: F32(each(0..4)) }
  aspect: F32 = each(0.4, 0.8, 1, 1.2, 1.4, 1.7, 2, 2.4, 4)
  came_from = vec2(each(-600, 600), 300)
  places = List.filled_by(85 * 61, k => vec2(F32(k % 85 - 42), F32(k / 85 - 30)) * 20)
  hidden = places.filter(
    place => slab.depth(place) > 0 and lens_after([came_from, place], aspect).hides(place)
  )

  expect hidden == []
}

// Otherwise there'd be a sliver of the stone that no tap could ever strike.
test "a press on the very edge of the rim moves the loupe off that place" {
  slab = Outline { seed: F32(each(0..4)) }
  var stuck = List<(F32, Vec2)>()
  for aspect in List.filled_by(200, k => 0.3 + F32(k) * 0.02) {
    glass = lens_after([], aspect)
    for k in 0..360 {
      place = glass.center + shading.direction(F32(k).to_radians()) * (glass.radius + 12.9)
      if slab.depth(place) > 0 and lens_after([place], aspect).hides(place) {
        stuck.push((aspect, place))
      }
    }
  }

  expect stuck == []
}
