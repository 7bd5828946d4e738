// Aiming a blow, by a pointer or by the keys.
import shading { Vec2, vec2 }
import test_tabs { BrowserTab, TestColor, css, wait }
import ../testing/devices { open_bare_stone_on, open_on }
import ../testing/looking { brightest_near, color_at, column, is_white, redraw }
import ../testing/playing { middle, pixel_at, point_at, tap, touch }
import ../testing/reading { choices, status, vein_count }

with test_tabs

// Whether the dashed line of an aim runs this way from the middle.
fn is_aimed(tab: BrowserTab, way: Vec2) -> Bool {
  brightest_near(tab, way * 116) > 200 and brightest_near(tab, way.perpendicular() * 116) < 90
}

test "a drag shows its line, and then a shock spreads and a glowing crack runs along it" {
  set_time_limit(8m)
  tab = open_bare_stone_on(:laptop_with_gpu)
  point_at(tab, middle)
  tab.pointer_down()
  point_at(tab, vec2(0, 300))
  redraw(tab)
  expect brightest_near(tab, vec2(0, 116)) > 200 and brightest_near(tab, vec2(0, -116)) > 200
  expect brightest_near(tab, vec2(116, 0)) < 90

  tab.pointer_up()
  redraw(tab)
  shock = [vec2(214, 0), vec2(-151, 151), vec2(-151, -151)]
  expect shock.all(place => brightest_near(tab, place) > 100)

  wait(400ms)
  redraw(tab)
  crossed = List.filled_by(80, k => color_at(tab, vec2(F32(k) * 3.5 - 140, 330)).r)
  expect crossed.any(red => red > 150) and crossed.count(red => red < 90) > 60
}

test "a second finger can't let go the blow that the first is aiming" {
  set_time_limit(8m)
  tab = open_bare_stone_on(:laptop_with_gpu)
  (x, y) = pixel_at(tab, middle)
  tab.finger_down(css("canvas"), x, y)
  tab.finger_down(css("canvas"), 5.0, 5.0, finger: 2)
  tab.finger_up(finger: 2)
  expect not tab.is_disabled("Quartz")
  tab.finger_up()
  expect tab.is_disabled("Quartz")
}

test "a touch that the browser takes away drops its blow, and the stone still hears a mouse" {
  set_time_limit(8m)
  tab = open_bare_stone_on(:laptop_with_gpu)
  (x, y) = pixel_at(tab, middle)
  tab.finger_down(css("canvas"), x, y)
  tab.finger_move(css("canvas"), x, y + 90)
  redraw(tab)
  expect is_aimed(tab, vec2(0, 1))

  tab.cancel_touch()
  redraw(tab)
  expect vein_count(tab) == 0 and brightest_near(tab, vec2(0, 116)) < 90
  tap(tab, vec2(200, 0))
  expect vein_count(tab) == 1
}

test "a right click strikes nothing, and a left click in the same place strikes" {
  set_time_limit(8m)
  tab = open_bare_stone_on(:laptop_with_gpu)
  tab.right_click(css("canvas"))
  expect vein_count(tab) == 0
  tab.click(css("canvas"))
  expect vein_count(tab) == 1
}

// ## By the keys

test "holding Enter says how to aim, and after Escape the page asks for a blow again" {
  set_time_limit(8m)
  tab = open_bare_stone_on(:laptop_with_gpu)
  tab.focus(css("canvas"))
  tab.key_down("enter")
  expect status(tab)
    == "Keep holding, and aim with the arrow keys. Let go to strike, or press Escape not to."
  tab.press("escape")
  tab.key_up("enter")
  expect vein_count(tab) == 0
  expect status(tab)
    == "Tap the stone to strike it, or drag across it to aim. A longer drag hits harder."
}

test "the keys can move the loupe and strike" {
  set_time_limit(8m)
  tab = open_bare_stone_on(:laptop_with_gpu)
  tab.focus(css("canvas"))
  for _ in 0..5 { tab.press("left") }
  tab.press("up")
  tab.press("enter")
  wait(8s)
  redraw(tab)
  expect is_white(color_at(tab, vec2(-200, -40)))
}

test "holding Enter aims a blow with the arrows, and it falls along that line" {
  set_time_limit(8m)
  tab = open_bare_stone_on(:laptop_with_gpu)
  tab.click("Trickle")
  tab.focus(css("canvas"))
  tab.key_down("enter")
  for _ in 0..8 { tab.press("down") }
  tab.key_repeat("enter")
  expect not tab.is_disabled("Quartz")

  tab.key_up("enter")
  wait(8s)
  redraw(tab)
  for y in [-250, 250] {
    expect List.filled_by(50, k => color_at(tab, vec2(F32(k) * 4 - 100, F32(y)))).any(is_white)
  }
}

test "the keys can aim any way that a drag can, and drop the blow again" {
  set_time_limit(8m)
  tab = open_bare_stone_on(:laptop_with_gpu)
  aims = [
    ("enter", ["right", "right"], vec2(1, 0)),
    ("space", ["up", "up"], vec2(0, -1)),
    ("enter", ["left", "down"], vec2(-0.707, 0.707)),
  ]
  for (held, arrows, way) in aims {
    tab.focus(css("canvas"))
    tab.key_down(held)
    for _ in 0..4 {
      for arrow in arrows { tab.press(arrow) }
    }

    redraw(tab)
    expect is_aimed(tab, way)

    // A key that's let go somewhere else is never heard, so leaving the stone drops the blow too.
    if held == "enter" { tab.press("escape") } else { tab.focus(css("aside [role=switch]")) }
    tab.focus(css("canvas"))
    tab.key_up(held)
    expect not tab.is_disabled("Quartz")
  }
}

// ## On the loupe

test "a tap on the loupe strikes nothing until it has moved, but a drag may end on it" {
  set_time_limit(8m)
  tab = open_on(:phone_with_gpu)
  tab.tap("New stone")
  touch(tab, 315.0, 230.0)
  expect vein_count(tab) == 0 and choices(tab) == ["Quartz", "Stream"]
  wait(1s)
  touch(tab, 315.0, 230.0)
  expect vein_count(tab) == 1 and tab.is_disabled("Quartz")

  tab.tap("New stone")
  tab.click("Discard it")
  (x, y) = pixel_at(tab, vec2(0, 0))
  tab.finger_down(css("canvas"), x, y)
  tab.finger_move(css("canvas"), 315.0, 230.0)
  tab.finger_up()
  expect vein_count(tab) == 1
}

// The middle of the slab is dark, and the rim is lit from above.
fn is_brass(color: TestColor) -> Bool { color.r > 100 and color.r > color.g > color.b + 20 }

test "wherever the loupe is drawn, only a press that's beyond its brass aims a blow" {
  set_time_limit(8m)
  (width, height, moving_for, column_x) =
    each((390, 780, 0ms, 470), (390, 780, 100ms, 0), (390, 780, 2s, -470), (820, 380, 0ms, 560))
  tab = open_on(:phone_with_gpu)
  tab.resize(width, height)
  tab.click("New stone")
  if moving_for > 0s {
    point_at(tab, vec2(550, 300))
    wait(moving_for - 50ms)
  }

  tab.set_gpu_drawing(true)
  wait(50ms)
  tab.set_gpu_drawing(false)

  // No time passes from here on, so the loupe stays where it was drawn.
  top = vec2(F32(column_x), 0)
  (x, y) = pixel_at(tab, top)
  brass = column(tab, top, 80).find_where(is_brass) else panic("the rim crosses this column")
  for below in [1, 2, 3, 5, 20] {
    touch(tab, x, y + F64(brass + below))
    tab.point_at(css("canvas"), x, y + F64(brass + below))
    tab.pointer_down()
    point_at(tab, vec2(0, -200))
    tab.pointer_up()
    expect vein_count(tab) == 0
  }

  touch(tab, x, y + F64(brass - 4))
  expect vein_count(tab) == 1

  // The keys strike where the loupe looks, even if that's still under it.
  tab.point_at(css("canvas"), x, y + F64(brass + 20))
  tab.press_in(css("canvas"), "enter")
  expect vein_count(tab) == 2
}
