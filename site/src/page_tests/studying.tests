// Studying the crossings, and checking an order.
import shading { vec2 }
import test_tabs { BrowserTab, css, wait }
import ../testing/devices { open_bare_stone_on, open_on }
import ../testing/looking { color_at, column, is_blue, is_red, lens_center, redraw }
import ../testing/playing { arrange, drag, hand_over, make_triangle, named_at, point_at }
import ../testing/reading { in_loupe, named_crossing, status }

with test_tabs

test "a wrong order is shown a crossing, where the picture has the younger vein on top" {
  set_time_limit(8m)
  tab = open_bare_stone_on(:laptop_with_gpu)
  expect tab.is_disabled("Hand it to a friend")
  make_triangle(tab)
  hand_over(tab)
  expect status(tab).starts_with("A younger vein cuts through an older one.")

  arrange(tab, ["Carnelian", "Azurite", "Quartz"])
  tab.click("Check this order")
  expect status(tab) == "Not yet. At the red ring the azurite cuts the quartz, so it's the younger."
  expect in_loupe(tab) == ["Azurite"]
  wait(1s)
  redraw(tab)
  expect is_blue(color_at(tab, lens_center(tab)))
  expect List
    .filled_by(90, k => color_at(tab, vec2(F32(k % 9) * 25 - 100, F32(k / 9) * 22 - 340)))
    .any(is_red)
}

test "with Shift, the arrows bring the loupe to every vein that a pointer finds on their way" {
  set_time_limit(8m)
  tab = open_bare_stone_on(:laptop_with_gpu)
  make_triangle(tab)
  hand_over(tab)
  pointed = List.filled_by(40, k => named_at(tab, vec2(F32(k) * 10 - 200, 0)))
  expect pointed.has("Quartz") and pointed.has("Azurite")

  point_at(tab, vec2(-200, 0))
  tab.focus(css("canvas"))
  for name in pointed {
    expect in_loupe(tab).join("") == name
    for _ in 0..5 { tab.press("shift+right") }
  }
}

// How many pixels are as bright as a bold ring, in some columns across the middle of the slab.
fn count_chalked(tab: BrowserTab) -> Int {
  List
    .filled_by(16, k => vec2(F32(k) * 10 - 75, -75))
    .sum(top => column(tab, top, 42).count(color => color.r > 245 and color.b > 215))
}

test "a ring is named alike whichever of its veins came first, and only while the loupe is in it" {
  set_time_limit(8m)
  (older, younger) = each(("Calcite", "Quartz"), ("Quartz", "Calcite"))
  tab = open_bare_stone_on(:laptop_with_gpu)
  tab.click(older)
  drag(tab, vec2(-100, 0), vec2(100, 0))
  tab.click(younger)
  drag(tab, vec2(0, -100), vec2(0, 100))
  hand_over(tab)
  expect named_crossing(tab) == "Crossing 1 of 1: calcite and quartz"
  expect in_loupe(tab) == []
  wait(1s)
  redraw(tab)

  // Six of the columns pass through the ring, twice each.
  expect count_chalked(tab) >= 12

  expect named_at(tab, vec2(-400, -250)) == "" and named_crossing(tab) == ""
  wait(1s)
  redraw(tab)
  expect count_chalked(tab) < 4

  // The cracks wander, so the ring is only near the middle.
  near_middle = List.filled_by(9, k => vec2(F32(k % 3 - 1), F32(k / 3 - 1)) * 40)
  expect near_middle.any(place => {
    point_at(tab, place)
    named_crossing(tab) == "Crossing 1 of 1: calcite and quartz"
  })
}

test "Next crossing names each ring once and tells no ages, and a wrong order names its own ring" {
  set_time_limit(8m)
  tab = open_on(:laptop_with_gpu)
  tab.click("Find me a puzzle")
  expect status(tab).contains("Study the 12 ringed crossings")
  var pairs = List<Text>()
  for k in 1..=12 {
    tab.click("Next crossing")
    pair =
      named_crossing(tab).strip_prefix("Crossing {k % 12 + 1} of 12: ") else panic("it's the next")
    [first, "and", second] = pair.words().list() else panic("it has two minerals")
    expect first < second and not pairs.has(pair)
    expect in_loupe(tab) == []
    pairs.push(pair)
  }

  tab.click("Check this order")
  expect status(tab).starts_with("Not yet. At the red ring the pyrite cuts the chrysocolla,")
  expect named_crossing(tab) == "Crossing 2 of 12: chrysocolla and pyrite"
}

// Quartz and then carnelian, which never meet.
const side_by_side =
  "/#AEBEFOA7LIAQAAAAADBZL777AAAAAAB6EGXTGEULZRAQKAAAAAAEHFQAAAAAAAAAHYQ26MZ7PDYMVQQO4WTQ"

test "a stone with no crossings names no ring, and takes an order that isn't what happened" {
  set_time_limit(8m)
  tab = open_on(:laptop_with_gpu, address: side_by_side)
  expect status(tab) == "No crossing can be made out, so any order will do."
  expect named_crossing(tab) == "" and tab.is_disabled("Next crossing")
  arrange(tab, ["Carnelian", "Quartz"])
  tab.click("Check this order")
  expect status(tab)
    == "Right, at the first try! 2 orders fit the crossings. Yours is one of them, though another is what happened."
}
