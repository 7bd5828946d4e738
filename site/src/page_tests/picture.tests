// What's drawn: the beach, the loupe, and a crack as it runs and heals.
import shading { Vec2, direction, vec2 }
import test_tabs { BrowserTab, wait }
import ../testing/devices { open_bare_stone_on }
import ../testing/looking {
  color_at, column, is_fluid, is_orange, is_sand, is_sea, lens_center, mineral_of, redraw,
}
import ../testing/playing { drag, hand_over, middle, named_at, point_at }
import ../testing/reading { status }

with test_tabs

test "a blow opens a crack in a dark stone, which heals with the chosen mineral" {
  set_time_limit(8m)
  tab = open_bare_stone_on(:laptop_with_gpu)
  redraw(tab)
  expect color_at(tab, middle).b < 70

  tab.click("Azurite")
  drag(tab, middle, vec2(400, 0))
  wait(1600ms)
  redraw(tab)
  expect status(tab) == "Cracks run out from the blow, and the stone parts."
  expect color_at(tab, middle).b < 70

  wait(6s)
  redraw(tab)
  healed = color_at(tab, middle)
  expect healed.b > 130 and healed.b > healed.r + 60
  expect tab.is_disabled("Azurite") and not tab.is_disabled("Quartz")
}

test "the sea washes round the slab and drains away, over sand and pebbles" {
  set_time_limit(8m)
  tab = open_bare_stone_on(:laptop_with_gpu)
  (upper_left, shore) = (vec2(-780, -560), vec2(780, -520))
  wait(1600ms)
  redraw(tab)
  expect is_sea(color_at(tab, upper_left)) and is_sea(color_at(tab, vec2(0, -600)))
  expect color_at(tab, middle).g < 70

  wait(7s)
  redraw(tab)
  expect is_sand(color_at(tab, shore))

  // The pebbles are the only things so dark along the foot of the beach.
  foot =
    List.filled_by(160, k => color_at(tab, vec2(F32(k % 40) * 7 - 800, 500 + F32(k / 40) * 35)))
  expect foot.count(is_sand) > 100 and foot.any(color => color.r < 100)
}

test "the loupe magnifies the stone under the pointer" {
  set_time_limit(8m)
  tab = open_bare_stone_on(:laptop_with_gpu)
  tab.click("Carnelian")
  tab.click("Trickle")
  drag(tab, vec2(-200, -100), vec2(200, -100))
  wait(8s)
  redraw(tab)
  on_slab = List.filled_by(31, k => color_at(tab, vec2(-200, F32(k) * 5 - 175)))
  in_lens = List.filled_by(31, k => color_at(tab, lens_center(tab) + vec2(0, F32(k) * 5 - 75)))
  expect in_lens.count(is_orange) > 2 * on_slab.count(is_orange) > 0

  point_at(tab, vec2(-600, 250))
  wait(1s)
  redraw(tab)
  expect color_at(tab, lens_center(tab)).r < 80
}

// Places where the picture plainly has one mineral or the rock, since the pixels on every side
// agree.
fn plain_places(tab: BrowserTab) -> Map<Text, List<Vec2>> {
  var places = Map<Text, List<Vec2>>()
  for k in 0..40 * 30 {
    place = vec2(F32(k % 40) - 20, F32(k / 40) - 15) * 19
    name = mineral_of(color_at(tab, place)) else continue

    // Each look is slow, and most of the slab is rock.
    if name == "" and k % 23 != 0 { continue }
    around = [vec2(4, 0), vec2(-4, 0), vec2(0, 4), vec2(0, -4)]
    if around.all(step => mineral_of(color_at(tab, place + step)) == name) {
      places.get_or_insert(name, []).push(place)
    }
  }

  places
}

test "with eight veins, the picture has each mineral where the panel says that it's in the loupe" {
  set_time_limit(32m)
  tab = open_bare_stone_on(:laptop_with_gpu)
  tab.click("Trickle")
  names = [
    "Pyrite", "Calcite", "Quartz", "Chrysocolla", "Carnelian", "Amethyst", "Malachite", "Azurite",
  ]
  for k, name in names {
    tab.click(name)
    from = direction(F32(k) * 2.4) * 170
    drag(tab, from, from + direction(F32(k) * 2.4 + 1.2) * 400)
  }

  wait(8s)
  redraw(tab)
  places = plain_places(tab)
  expect places.size == 9

  hand_over(tab)
  var wrong = List<Text>()
  for name, all in places {
    for place in all {
      // A pixel is nearly four units wide, so it can hide the thin wedge of rock in a fork.
      within_pixel = [place, place + vec2(1.8, 0), place + vec2(0, 1.8)]
      if not within_pixel.any(point => named_at(tab, point) == name) {
        wrong.push("{name} at {place.x}, {place.y}")
      }
    }
  }

  expect wrong == []
}

test "fluid fills an open crack, and crystals close in on it from both walls" {
  set_time_limit(8m)
  tab = open_bare_stone_on(:laptop_with_gpu)
  tab.click("Carnelian")
  tab.click("Trickle")
  drag(tab, middle, vec2(400, 0))
  top = lens_center(tab) + vec2(40, -90)
  wait(2600ms)
  redraw(tab)
  expect column(tab, top, 54).count(is_fluid) > 12 and not column(tab, top, 54).any(is_orange)

  wait(2s)
  redraw(tab)
  growing = column(tab, top, 54)
  fluid_at = growing.find_where(is_fluid) else panic("the crack is still open")
  expect growing[..fluid_at].count(is_orange) >= 4 and growing[fluid_at..].count(is_orange) >= 4

  wait(3s)
  redraw(tab)
  expect column(tab, top, 54).count(is_orange) > 12 and not column(tab, top, 54).any(is_fluid)
}

// How many pixels lower the top of the carnelian is on the right than on the left, added up over
// three pairs of columns.
fn carnelian_step(tab: BrowserTab) -> Int {
  tops = [40, 56, 72, -40, -56, -72].map(
    x => column(tab, vec2(F32(x), -100), 60).find_where(is_orange)
      else panic("the vein crosses each column")
  )

  tops[..3].sum() - tops[3..].sum()
}

test "a new crack slides the halves of an old vein out of line" {
  set_time_limit(8m)
  tab = open_bare_stone_on(:laptop_with_gpu)
  tab.click("Carnelian")
  tab.click("Trickle")
  drag(tab, vec2(-300, 0), vec2(100, 0))
  wait(8s)
  redraw(tab)
  step_before = carnelian_step(tab)

  drag(tab, vec2(0, -90), vec2(0, 310))
  wait(8s)
  redraw(tab)
  expect (carnelian_step(tab) - step_before).abs() >= 4
}
