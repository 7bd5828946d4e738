// The page's tests of a press that falls on the loupe.
import shading { vec2 }
import test_tabs { TestColor, css, wait }
import ./testing/devices { open_on }
import ./testing/looking { column }
import ./testing/playing { pixel_at, point_at, touch }
import ./testing/reading { choices, vein_count }

with test_tabs

test "a tap on the loupe strikes nothing until it has moved, but a drag may end on it" {
  set_time_limit(8m)
  tab = open_on(:phone_with_gpu)
  tab.tap("New stone")
  touch(tab, 315.0, 230.0)
  expect vein_count(tab) == 0 and choices(tab) == ["Quartz", "Stream"]
  wait(1s)
  touch(tab, 315.0, 230.0)
  expect vein_count(tab) == 1 and tab.is_disabled("Quartz")

  tab.tap("New stone")
  tab.click("Discard it")
  (x, y) = pixel_at(tab, vec2(0, 0))
  tab.finger_down(css("canvas"), x, y)
  tab.finger_move(css("canvas"), 315.0, 230.0)
  tab.finger_up()
  expect vein_count(tab) == 1
}

// The middle of the slab is dark, and the rim is lit from above.
fn is_brass(color: TestColor) -> Bool { color.r > 100 and color.r > color.g > color.b + 20 }

test "wherever the loupe is drawn, only a press that's beyond its brass aims a blow" {
  set_time_limit(8m)
  (width, height, moving_for, column_x) =
    each((390, 780, 0ms, 470), (390, 780, 100ms, 0), (390, 780, 2s, -470), (820, 380, 0ms, 560))
  tab = open_on(:phone_with_gpu)
  tab.resize(width, height)
  tab.click("New stone")
  if moving_for > 0s {
    point_at(tab, vec2(550, 300))
    wait(moving_for - 50ms)
  }

  tab.set_gpu_drawing(true)
  wait(50ms)
  tab.set_gpu_drawing(false)

  // No time passes from here on, so the loupe stays where it was drawn.
  top = vec2(F32(column_x), 0)
  (x, y) = pixel_at(tab, top)
  brass = column(tab, top, 80).find_where(is_brass) else panic("the rim crosses this column")
  for below in [1, 2, 3, 5, 20] {
    touch(tab, x, y + F64(brass + below))
    tab.point_at(css("canvas"), x, y + F64(brass + below))
    tab.pointer_down()
    point_at(tab, vec2(0, -200))
    tab.pointer_up()
    expect vein_count(tab) == 0
  }

  touch(tab, x, y + F64(brass - 4))
  expect vein_count(tab) == 1

  // The keys strike where the loupe looks, even if that's still under it.
  tab.point_at(css("canvas"), x, y + F64(brass + 20))
  tab.press_in(css("canvas"), "enter")
  expect vein_count(tab) == 2
}
