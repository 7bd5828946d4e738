import shading { Vec2, direction, vec2 }
import test_tabs { BrowserTab, TestColor, becomes_true, css, wait }
import ./testing/devices { open_bare_stone_on, open_on }
import ./testing/looking {
  brightest_near, color_at, column, is_blue, is_fluid, is_hollow, is_orange, is_red, is_sand,
  is_sea, is_white, lens_center, mineral_of, redraw,
}
import ./testing/playing {
  arrange, copy_link, drag, give_up, hand_over, make_triangle, named_at, pixel_at, point_at,
  sea_switch, tap,
}
import ./testing/reading {
  fits_unscrolled, in_loupe, ledger, listed, named_crossing, status, vein_count,
}

with test_tabs

const middle: Vec2 = vec2(0, 0)

test "a blow opens a crack in a dark stone, which heals with the chosen mineral" {
  set_time_limit(8m)
  tab = open_bare_stone_on(:laptop_with_gpu)
  redraw(tab)
  expect color_at(tab, middle).b < 70

  tab.click("Azurite")
  drag(tab, middle, vec2(400, 0))
  wait(1600ms)
  redraw(tab)
  expect status(tab) == "Cracks run out from the blow, and the stone parts."
  expect color_at(tab, middle).b < 70

  wait(6s)
  redraw(tab)
  healed = color_at(tab, middle)
  expect healed.b > 130 and healed.b > healed.r + 60
  expect tab.is_disabled("Azurite") and not tab.is_disabled("Quartz")
}

test "the ledger adds up while a crack heals, and a flood leaves gaps" {
  set_time_limit(8m)
  tab = open_bare_stone_on(:laptop_with_gpu)
  expect ledger(tab) == [0, 0, 0]
  tab.click("Flood")
  drag(tab, middle, vec2(400, 0))
  wait(3s)
  var before = 0
  for _ in 0..4 {
    wait(1s)
    [supplied, in_veins, left_over] = ledger(tab) else panic("the ledger has three figures")
    expect supplied == in_veins + left_over and in_veins > before
    expect status(tab) == "Quartz grows from both walls."
    before = in_veins
  }

  wait(1s)
  expect status(tab).starts_with("The quartz has sealed the crack, and shut in gaps")
  tab.click("New stone")
  tab.click("Discard it")
  expect ledger(tab) == [0, 0, 0]
}

test "the sea washes round the slab and drains away, over sand and pebbles" {
  set_time_limit(8m)
  tab = open_bare_stone_on(:laptop_with_gpu)
  (upper_left, shore) = (vec2(-780, -560), vec2(780, -520))
  wait(1600ms)
  redraw(tab)
  expect is_sea(color_at(tab, upper_left)) and is_sea(color_at(tab, vec2(0, -600)))
  expect color_at(tab, middle).g < 70

  wait(7s)
  redraw(tab)
  expect is_sand(color_at(tab, shore))

  // The pebbles are the only things so dark along the foot of the beach.
  foot =
    List.filled_by(160, k => color_at(tab, vec2(F32(k % 40) * 7 - 800, 500 + F32(k / 40) * 35)))
  expect foot.count(is_sand) > 100 and foot.any(color => color.r < 100)
}

test "a drag shows its line, and then a shock spreads and a glowing crack runs along it" {
  set_time_limit(8m)
  tab = open_bare_stone_on(:laptop_with_gpu)
  point_at(tab, middle)
  tab.pointer_down()
  point_at(tab, vec2(0, 300))
  redraw(tab)
  expect brightest_near(tab, vec2(0, 116)) > 200 and brightest_near(tab, vec2(0, -116)) > 200
  expect brightest_near(tab, vec2(116, 0)) < 90

  tab.pointer_up()
  redraw(tab)
  shock = [vec2(214, 0), vec2(-151, 151), vec2(-151, -151)]
  expect shock.all(place => brightest_near(tab, place) > 100)

  wait(400ms)
  redraw(tab)
  crossed = List.filled_by(80, k => color_at(tab, vec2(F32(k) * 3.5 - 140, 330)).r)
  expect crossed.any(red => red > 150) and crossed.count(red => red < 90) > 60
}

test "the loupe magnifies the stone under the pointer" {
  set_time_limit(8m)
  tab = open_bare_stone_on(:laptop_with_gpu)
  tab.click("Carnelian")
  tab.click("Trickle")
  drag(tab, vec2(-200, -100), vec2(200, -100))
  wait(8s)
  redraw(tab)
  on_slab = List.filled_by(31, k => color_at(tab, vec2(-200, F32(k) * 5 - 175)))
  in_lens = List.filled_by(31, k => color_at(tab, lens_center(tab) + vec2(0, F32(k) * 5 - 75)))
  expect in_lens.count(is_orange) > 2 * on_slab.count(is_orange) > 0

  point_at(tab, vec2(-600, 250))
  wait(1s)
  redraw(tab)
  expect color_at(tab, lens_center(tab)).r < 80
}

test "a wrong order is shown a crossing, where the picture has the younger vein on top" {
  set_time_limit(8m)
  tab = open_bare_stone_on(:laptop_with_gpu)
  expect tab.is_disabled("Hand it to a friend")
  make_triangle(tab)
  hand_over(tab)
  expect status(tab).starts_with("A younger vein cuts through an older one.")

  arrange(tab, ["Carnelian", "Azurite", "Quartz"])
  tab.click("Check this order")
  expect status(tab) == "Not yet. At the red ring the azurite cuts the quartz, so it's the younger."
  expect in_loupe(tab) == ["Azurite"]
  wait(1s)
  redraw(tab)
  expect is_blue(color_at(tab, lens_center(tab)))
  expect List
    .filled_by(90, k => color_at(tab, vec2(F32(k % 9) * 25 - 100, F32(k / 9) * 22 - 340)))
    .any(is_red)
}

test "the right order polishes the slab, which then replays its veins one by one" {
  set_time_limit(8m)
  tab = open_bare_stone_on(:laptop_with_gpu)
  make_triangle(tab)
  hand_over(tab)
  redraw(tab)
  bare = vec2(450, -150)
  rough = color_at(tab, bare)

  // The ring is the only white thing near where the azurite cuts the carnelian.
  expect List
    .filled_by(6, k => F32(k) * 30 + 150)
    .any(x => column(tab, vec2(x, 90), 50).any(is_white))

  arrange(tab, ["Carnelian", "Quartz", "Azurite"])
  tab.click("Check this order")
  expect status(tab) == "Right, at the first try! No other order fits the crossings."
  expect tab.texts(css(".history li")) == ["1. Carnelian", "2. Quartz", "3. Azurite"]

  // By now it has wound back, and the first vein has healed again.
  wait(11800ms)
  redraw(tab)
  expect tab.texts(css("[aria-current=true]")) == ["1. Carnelian"]
  expect tab.texts(css(".caption")) == ["The carnelian has sealed the crack solid."]
  expect is_orange(color_at(tab, vec2(0, 170))) and color_at(tab, vec2(-130, 0)).g < 70
  expect color_at(tab, bare).g < rough.g - 8

  tab.type("Time", "200")
  redraw(tab)
  expect tab.is_visible("Play")
  expect is_white(color_at(tab, vec2(-130, 0))) and not is_blue(color_at(tab, vec2(130, 0)))
}

// Places where the picture plainly has one mineral or the rock, since the pixels on every side
// agree.
fn plain_places(tab: BrowserTab) -> Map<Text, List<Vec2>> {
  var places = Map<Text, List<Vec2>>()
  for k in 0..40 * 30 {
    place = vec2(F32(k % 40) - 20, F32(k / 40) - 15) * 19
    name = mineral_of(color_at(tab, place)) else continue

    // Each look is slow, and most of the slab is rock.
    if name == "" and k % 23 != 0 { continue }
    around = [vec2(4, 0), vec2(-4, 0), vec2(0, 4), vec2(0, -4)]
    if around.all(step => mineral_of(color_at(tab, place + step)) == name) {
      places.get_or_insert(name, []).push(place)
    }
  }

  places
}

test "with eight veins, the picture has each mineral where the panel says that it's in the loupe" {
  set_time_limit(8m)
  tab = open_bare_stone_on(:laptop_with_gpu)
  tab.click("Trickle")
  names = [
    "Pyrite", "Calcite", "Quartz", "Chrysocolla", "Carnelian", "Amethyst", "Malachite", "Azurite",
  ]
  for k, name in names {
    tab.click(name)
    from = direction(F32(k) * 2.4) * 170
    drag(tab, from, from + direction(F32(k) * 2.4 + 1.2) * 400)
  }

  wait(8s)
  redraw(tab)
  places = plain_places(tab)
  expect places.size == 9

  hand_over(tab)
  var wrong = List<Text>()
  for name, all in places {
    for place in all {
      // A pixel is nearly four units wide, so it can hide the thin wedge of rock in a fork.
      within_pixel = [place, place + vec2(1.8, 0), place + vec2(0, 1.8)]
      if not within_pixel.any(point => named_at(tab, point) == name) {
        wrong.push("{name} at {place.x}, {place.y}")
      }
    }
  }

  expect wrong == []
}

// How many of some points across the middle of the slab are too bright or colorful to be rock.
fn count_veined(tab: BrowserTab) -> Int {
  List
    .filled_by(400, k => color_at(tab, vec2(F32(k % 20) * 50 - 500, F32(k / 20) * 30 - 350)))
    .count(color => max(color.r, max(color.g, color.b)) > 110)
}

test "the first screen has a veined stone that the sea is working on, even after the GPU is lost" {
  set_time_limit(8m)
  tab = open_on(:laptop_with_gpu)
  redraw(tab)
  expect tab.is_checked(sea_switch) and status(tab).starts_with("The sea is breaking")
  expect 4 < count_veined(tab) < 60
  wait(2s)
  expect tab.attribute(css("canvas"), "aria-label") == "A dark stone on a beach, with 3 veins"

  tab.lose_gpu(missing_for: 3s)
  wait(3s)
  expect tab.is_visible("This page needs a browser that has WebGPU.")
  wait(2s)
  redraw(tab)
  expect 4 < count_veined(tab) < 60
    and not tab.is_visible("This page needs a browser that has WebGPU.")
}

test "a player who's alone can find a puzzle, and give up on it" {
  set_time_limit(8m)
  tab = open_on(:laptop_with_gpu)
  tab.click("Find me a puzzle")
  names = listed(tab)
  give_up(tab)
  history = tab.texts(css(".history li")).map(row => copy row[3..])
  expect history.size == 6 and history != names and history.sorted() == names.sorted()
}

test "the keys can move the loupe and strike" {
  set_time_limit(8m)
  tab = open_bare_stone_on(:laptop_with_gpu)
  tab.focus(css("canvas"))
  for _ in 0..5 { tab.press("left") }
  tab.press("up")
  tab.press("enter")
  wait(8s)
  redraw(tab)
  expect is_white(color_at(tab, vec2(-200, -40)))
}

test "fluid fills an open crack, and crystals close in on it from both walls" {
  set_time_limit(8m)
  tab = open_bare_stone_on(:laptop_with_gpu)
  tab.click("Carnelian")
  tab.click("Trickle")
  drag(tab, middle, vec2(400, 0))
  top = lens_center(tab) + vec2(40, -90)
  wait(2600ms)
  redraw(tab)
  expect column(tab, top, 54).count(is_fluid) > 12 and not column(tab, top, 54).any(is_orange)

  wait(2s)
  redraw(tab)
  growing = column(tab, top, 54)
  fluid_at = growing.find_where(is_fluid) else panic("the crack is still open")
  expect growing[..fluid_at].count(is_orange) >= 4 and growing[fluid_at..].count(is_orange) >= 4

  wait(3s)
  redraw(tab)
  expect column(tab, top, 54).count(is_orange) > 12 and not column(tab, top, 54).any(is_fluid)
}

// Columns of pixels that a crack across the middle of the slab has to pass through.
fn cross_sections(tab: BrowserTab) -> List<TestColor> {
  List.filled_by(33, k => vec2(F32(k) * 40 - 640, -130)).flat_map(top => column(tab, top, 70))
}

// How many pixels that were full of fluid are now dark.
fn count_dried(before: [TestColor], now: [TestColor]) -> Int {
  List.filled_by(before.size, k => is_fluid(before[k]) and is_hollow(now[k])).count(it => it)
}

test "a flood seals off gaps, which go dark while the rest is still fed, and stay empty" {
  set_time_limit(8m)
  tab = open_bare_stone_on(:laptop_with_gpu)
  tab.click("Flood")
  drag(tab, middle, vec2(400, 0))
  wait(2800ms)
  redraw(tab)
  flooded = cross_sections(tab)

  wait(3600ms)
  redraw(tab)
  expect status(tab) == "Quartz grows from both walls."
  expect count_dried(flooded, cross_sections(tab)) >= 3

  wait(2s)
  redraw(tab)
  expect count_dried(flooded, cross_sections(tab)) >= 3
}

test "a flood that's eased off in time leaves none of those gaps in the picture" {
  set_time_limit(8m)
  tab = open_bare_stone_on(:laptop_with_gpu)
  tab.click("Flood")
  drag(tab, middle, vec2(400, 0))
  wait(2800ms)
  redraw(tab)
  flooded = cross_sections(tab)
  tab.click("Ease off")

  wait(6s)
  redraw(tab)
  expect flooded.count(is_fluid) > 50 and count_dried(flooded, cross_sections(tab)) == 0
}

// How many pixels lower the top of the carnelian is on the right than on the left, added up over
// three pairs of columns.
fn carnelian_step(tab: BrowserTab) -> Int {
  tops = [40, 56, 72, -40, -56, -72].map(
    x => column(tab, vec2(F32(x), -100), 60).find_where(is_orange)
      else panic("the vein crosses each column")
  )

  tops[..3].sum() - tops[3..].sum()
}

test "a new crack slides the halves of an old vein out of line" {
  set_time_limit(8m)
  tab = open_bare_stone_on(:laptop_with_gpu)
  tab.click("Carnelian")
  tab.click("Trickle")
  drag(tab, vec2(-300, 0), vec2(100, 0))
  wait(8s)
  redraw(tab)
  step_before = carnelian_step(tab)

  drag(tab, vec2(0, -90), vec2(0, 310))
  wait(8s)
  redraw(tab)
  expect (carnelian_step(tab) - step_before).abs() >= 4
}

test "a second finger can't let go the blow that the first is aiming" {
  set_time_limit(8m)
  tab = open_bare_stone_on(:laptop_with_gpu)
  (x, y) = pixel_at(tab, middle)
  tab.finger_down(css("canvas"), x, y)
  tab.finger_down(css("canvas"), 5.0, 5.0, finger: 2)
  tab.finger_up(finger: 2)
  expect not tab.is_disabled("Quartz")
  tab.finger_up()
  expect tab.is_disabled("Quartz")
}

test "holding Enter aims a blow with the arrows, and it falls along that line" {
  set_time_limit(8m)
  tab = open_bare_stone_on(:laptop_with_gpu)
  tab.click("Trickle")
  tab.focus(css("canvas"))
  tab.key_down("enter")
  for _ in 0..8 { tab.press("down") }
  tab.key_repeat("enter")
  expect not tab.is_disabled("Quartz")

  tab.key_up("enter")
  wait(8s)
  redraw(tab)
  for y in [-250, 250] {
    expect List.filled_by(50, k => color_at(tab, vec2(F32(k) * 4 - 100, F32(y)))).any(is_white)
  }
}

// Whether the dashed line of an aim runs this way from the middle.
fn is_aimed(tab: BrowserTab, way: Vec2) -> Bool {
  brightest_near(tab, way * 116) > 200 and brightest_near(tab, way.perpendicular() * 116) < 90
}

test "the keys can aim any way that a drag can, and drop the blow again" {
  set_time_limit(8m)
  tab = open_bare_stone_on(:laptop_with_gpu)
  aims = [
    ("enter", ["right", "right"], vec2(1, 0)),
    ("space", ["up", "up"], vec2(0, -1)),
    ("enter", ["left", "down"], vec2(-0.707, 0.707)),
  ]
  for (held, arrows, way) in aims {
    tab.focus(css("canvas"))
    tab.key_down(held)
    for _ in 0..4 {
      for arrow in arrows { tab.press(arrow) }
    }

    redraw(tab)
    expect is_aimed(tab, way)

    // A key that's let go somewhere else is never heard, so leaving the stone drops the blow too.
    if held == "enter" { tab.press("escape") } else { tab.focus(css("aside [role=switch]")) }
    tab.focus(css("canvas"))
    tab.key_up(held)
    expect not tab.is_disabled("Quartz")
  }
}

test "with Shift, the arrows bring the loupe to every vein that a pointer finds on their way" {
  set_time_limit(8m)
  tab = open_bare_stone_on(:laptop_with_gpu)
  make_triangle(tab)
  hand_over(tab)
  pointed = List.filled_by(40, k => named_at(tab, vec2(F32(k) * 10 - 200, 0)))
  expect pointed.has("Quartz") and pointed.has("Azurite")

  point_at(tab, vec2(-200, 0))
  tab.focus(css("canvas"))
  for name in pointed {
    expect in_loupe(tab).join("") == name
    for _ in 0..5 { tab.press("shift+right") }
  }
}

test "the sea fills a player's stone to six veins, and then leaves it to the player" {
  set_time_limit(8m)
  tab = open_bare_stone_on(:laptop_with_gpu)
  for (name, at) in [("Pyrite", vec2(-200, 0)), ("Calcite", vec2(200, 0))] {
    tab.click(name)
    tap(tab, at)
  }

  tab.click(sea_switch)
  wait(5m)
  expect vein_count(tab) == 6 and status(tab).starts_with("The sea has finished.")
  expect not tab.is_checked(sea_switch) and tab.is_disabled(sea_switch)

  tap(tab, middle)
  expect vein_count(tab) == 7 and tab.is_disabled(sea_switch)
  expect status(tab) == "Cracks run out from the blow, and the stone parts."
  hand_over(tab)
  expect listed(tab).size == 7
  give_up(tab)
  expect tab.texts(css(".history li"))[..2] == ["1. Pyrite", "2. Calcite"]
}

test "the sea can be called off while the sixth vein heals, and not called back" {
  set_time_limit(8m)
  tab = open_bare_stone_on(:laptop_with_gpu)
  for k in 0..5 { tap(tab, vec2(F32(k) * 150 - 300, 0)) }
  tab.click(sea_switch)
  wait(11s)
  expect vein_count(tab) == 6 and tab.is_checked(sea_switch)
  tab.click(sea_switch)
  expect not tab.is_checked(sea_switch) and tab.is_disabled(sea_switch)
}

fn is_asking(tab: BrowserTab) -> Bool { tab.is_visible("Discard this stone?") }

test "a double click, or Enter pressed twice, doesn't discard a player's stone" {
  set_time_limit(8m)
  tab = open_bare_stone_on(:laptop_with_gpu)
  tap(tab, middle)
  for button in ["New stone", "Find me a puzzle"] {
    tab.double_click(button)
    expect vein_count(tab) == 1 and is_asking(tab)
    tab.press("escape")
    tab.press_in(button, "enter")
    tab.press("enter")
    expect vein_count(tab) == 1 and tab.is_focused(button)
  }
}

test "a stone that no player has struck is replaced with no question, and so is a polished one" {
  set_time_limit(8m)
  tab = open_on(:laptop_with_gpu)
  expect becomes_true(60s, () => tab.is_visible("The polished slab tells its own story."))
  expect vein_count(tab) == 6
  expect becomes_true(70s, () => vein_count(tab) == 1)
  tab.click(if tab.is_disabled("Pyrite") { "Calcite" } else { "Pyrite" })
  tab.click("New stone")
  expect vein_count(tab) == 0 and not is_asking(tab)

  make_triangle(tab)
  hand_over(tab)
  give_up(tab)
  wait(5s)
  tab.click("New stone")
  expect vein_count(tab) == 0 and not is_asking(tab)
}

test "a tap while the question is open strikes nothing, and the stone is kept or discarded" {
  set_time_limit(8m)
  tab = open_bare_stone_on(:laptop_with_gpu)
  make_triangle(tab)
  wait(9s)
  before = ledger(tab)
  tab.click("New stone")

  // The middle of the stone, though it's the dialog's backdrop that's there now.
  (x, y) = pixel_at(tab, middle)
  question = tab.bounding_box(css("dialog"))
  tab.point_at(css("dialog"), x - question.x, y - question.y)
  tab.pointer_down()
  tab.pointer_up()
  wait(3s)
  tab.click("Keep it")
  expect vein_count(tab) == 3 and ledger(tab) == before and not is_asking(tab)

  tab.click("Find me a puzzle")
  tab.click("Discard it")
  expect listed(tab).size == 6 and not is_asking(tab)
}

test "the sea waits while the question is open, and goes on after Escape" {
  set_time_limit(8m)
  tab = open_bare_stone_on(:laptop_with_gpu)
  tap(tab, middle)
  tab.click(sea_switch)
  tab.click("New stone")
  wait(1m)
  expect vein_count(tab) == 1 and is_asking(tab)
  tab.press("escape")
  expect vein_count(tab) == 1 and not is_asking(tab) and tab.is_checked(sea_switch)
  wait(2s)
  expect vein_count(tab) == 2
}

test "the question's answers are clear of the stone and of the buttons that ask it" {
  set_time_limit(8m)
  tab = open_bare_stone_on(:laptop_with_gpu)
  tap(tab, middle)
  for (width, height) in [(1280, 800), (568, 320), (700, 700), (390, 800), (320, 568)] {
    tab.resize(width, height)
    others = tab.bounding_boxes(css("canvas, aside footer button"))
    tab.click("New stone")
    for answer in tab.bounding_boxes(css("dialog button")) {
      expect not others.any(other => other.overlaps(answer))
    }

    tab.click("Keep it")
  }
}

test "in a window so short that Discard it comes up under the pointer, a double click is still safe" {
  set_time_limit(8m)
  tab = open_bare_stone_on(:laptop_with_gpu)
  tap(tab, middle)
  tab.resize(640, 170)
  asking = tab.bounding_box("Find me a puzzle")
  tab.click("Find me a puzzle")
  answer = tab.bounding_box("Discard it")
  tab.press("escape")
  tab.point_at(
    "Find me a puzzle",
    answer.x + answer.width / 2 - asking.x,
    answer.y + answer.height / 2 - asking.y,
  )
  tab.double_click("Find me a puzzle")
  expect vein_count(tab) == 1 and is_asking(tab)
}

test "a touch that the browser takes away drops its blow, and the stone still hears a mouse" {
  set_time_limit(8m)
  tab = open_bare_stone_on(:laptop_with_gpu)
  (x, y) = pixel_at(tab, middle)
  tab.finger_down(css("canvas"), x, y)
  tab.finger_move(css("canvas"), x, y + 90)
  redraw(tab)
  expect is_aimed(tab, vec2(0, 1))

  tab.cancel_touch()
  redraw(tab)
  expect vein_count(tab) == 0 and brightest_near(tab, vec2(0, 116)) < 90
  tap(tab, vec2(200, 0))
  expect vein_count(tab) == 1
}

// How many pixels are as bright as a bold ring, in some columns across the middle of the slab.
fn count_chalked(tab: BrowserTab) -> Int {
  List
    .filled_by(16, k => vec2(F32(k) * 10 - 75, -75))
    .sum(top => column(tab, top, 42).count(color => color.r > 245 and color.b > 215))
}

test "a ring is named alike whichever of its veins came first, and only while the loupe is in it" {
  set_time_limit(8m)
  (older, younger) = each(("Calcite", "Quartz"), ("Quartz", "Calcite"))
  tab = open_bare_stone_on(:laptop_with_gpu)
  tab.click(older)
  drag(tab, vec2(-100, 0), vec2(100, 0))
  tab.click(younger)
  drag(tab, vec2(0, -100), vec2(0, 100))
  hand_over(tab)
  expect named_crossing(tab) == "Crossing 1 of 1: calcite and quartz"
  expect in_loupe(tab) == []
  wait(1s)
  redraw(tab)

  // Six of the columns pass through the ring, twice each.
  expect count_chalked(tab) >= 12

  expect named_at(tab, vec2(-400, -250)) == "" and named_crossing(tab) == ""
  wait(1s)
  redraw(tab)
  expect count_chalked(tab) < 4

  // The cracks wander, so the ring is only near the middle.
  near_middle = List.filled_by(9, k => vec2(F32(k % 3 - 1), F32(k / 3 - 1)) * 40)
  expect near_middle.any(place => {
    point_at(tab, place)
    named_crossing(tab) == "Crossing 1 of 1: calcite and quartz"
  })
}

test "Next crossing names each ring once and tells no ages, and a wrong order names its own ring" {
  set_time_limit(8m)
  tab = open_on(:laptop_with_gpu)
  tab.click("Find me a puzzle")
  expect status(tab).contains("Study the 12 ringed crossings")
  var pairs = List<Text>()
  for k in 1..=12 {
    tab.click("Next crossing")
    pair =
      named_crossing(tab).strip_prefix("Crossing {k % 12 + 1} of 12: ") else panic("it's the next")
    [first, "and", second] = pair.words().list() else panic("it has two minerals")
    expect first < second and not pairs.has(pair)
    expect in_loupe(tab) == []
    pairs.push(pair)
  }

  tab.click("Check this order")
  expect status(tab).starts_with("Not yet. At the red ring the pyrite cuts the chrysocolla,")
  expect named_crossing(tab) == "Crossing 2 of 12: chrysocolla and pyrite"
}

test "the list of veins stays put as a ring's name comes and goes, and the name is in view" {
  set_time_limit(8m)
  (width, height) = each((1280, 800), (568, 320), (390, 800), (320, 568))
  tab = open_on(:laptop_with_gpu)
  tab.click("Find me a puzzle")
  tab.resize(width, height)
  unscrolled = tab.bounding_boxes(css(".order li"))
  for is_scrolled in [false, true] {
    tab.scroll_by(css("aside"), 0.0, if is_scrolled { 1000.0 } else { 0.0 })
    point_at(tab, vec2(-500, -200))
    expect named_crossing(tab) == ""
    rows = tab.bounding_boxes(css(".order li"))
    for button in List.filled(12, "Next crossing") + ["Check this order"] {
      tab.click(button)
      name = tab.bounding_box(css(".crossing"))
      expect named_crossing(tab) != "" and name.y + name.height < F64(height)

      // A check takes the panel back to the top, where its answer is.
      expect tab.bounding_boxes(css(".order li"))
        == if button == "Next crossing" { rows } else { unscrolled }
    }
  }
}

test "Give up asks first, and no slip of the hand answers it" {
  set_time_limit(8m)
  tab = open_on(:laptop_with_gpu)
  tab.click("Find me a puzzle")
  tab.click("Check this order")
  (names, refusal) = (listed(tab), status(tab))
  tab.double_click("Give up")
  expect tab.is_visible("Show the answer?") and tab.count(css(".history")) == 0
  tab.press("escape")
  tab.press_in("Give up", "enter")
  tab.press("enter")
  expect tab.is_focused("Give up") and not tab.is_visible("Show the answer?")

  for (width, height) in [(1280, 800), (568, 320), (390, 780), (320, 568)] {
    tab.resize(width, height)
    asking = tab.bounding_box("Give up")
    tab.click("Give up")
    expect not tab.bounding_box("Show me").overlaps(asking)
    tab.click("Keep trying")
  }

  expect listed(tab) == names and status(tab) == refusal
  give_up(tab)
  expect status(tab) == "The polished slab tells its own story."
}

test "on a phone of 390 by 780, the flow buttons and a study's six veins show without scrolling" {
  set_time_limit(8m)
  tab = open_on(each(:laptop_with_gpu, :tablet_with_gpu))
  tab.resize(390, 780)
  expect fits_unscrolled(tab, ".flows button", 780)

  // This has the longest status.
  tab.click("New stone")
  tab.click("Chrysocolla")
  tab.click("Flood")
  drag(tab, middle, vec2(400, 0))
  wait(9s)
  expect status(tab).ends_with("never fill. Now strike across it.")
  expect fits_unscrolled(tab, ".flows button", 780)

  tab.click("Find me a puzzle")
  tab.click("Discard it")
  expect listed(tab).size == 6 and fits_unscrolled(tab, ".order li", 780)
  tab.visit(copy_link(tab))
  expect tab.is_visible("Back to my stone") and fits_unscrolled(tab, ".order li", 780)
  tab.click("Check this order")
  expect status(tab).starts_with("Not yet.") and fits_unscrolled(tab, ".order li", 780)
}
