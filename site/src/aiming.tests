// The page's tests of a press that falls on the loupe.
import shading { vec2 }
import test_tabs { css, wait }
import ./helpers { choices, open_phone, pixel_at, touch, vein_count }

with test_tabs

test "a tap on the loupe strikes nothing until it has moved, but a drag may end on it" {
  set_time_limit(8m)
  tab = open_phone(has_gpu: true)
  tab.tap("New stone")
  touch(tab, 315.0, 230.0)
  expect vein_count(tab) == 0 and choices(tab) == ["Quartz", "Stream"]
  wait(1s)
  touch(tab, 315.0, 230.0)
  expect vein_count(tab) == 1 and tab.is_disabled("Quartz")

  tab.tap("New stone")
  tab.click("Discard it")
  (x, y) = pixel_at(tab, vec2(0, 0))
  tab.finger_down(css("canvas"), x, y)
  tab.finger_move(css("canvas"), 315.0, 230.0)
  tab.finger_up()
  expect vein_count(tab) == 1
}
