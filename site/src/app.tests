import test_tabs { BrowserTab, TestColor, css, open_blank_tab, wait }

with test_tabs

// The software GPU is slow, so the tab draws only when a test looks.
fn open_page() -> BrowserTab {
  tab = open_blank_tab()
  tab.add_gpu()
  tab.resize(600, 400)
  tab.set_frame_rate(10)
  tab.set_gpu_drawing(false)
  tab.visit("/")
  wait(100ms)
  tab
}

fn look_at(tab: BrowserTab, x: F64, y: F64) -> TestColor {
  tab.set_gpu_drawing(true)
  wait(200ms)
  tab.set_gpu_drawing(false)
  tab.color_at(css("canvas"), x, y)
}

test "a blow opens a crack in a dark stone, which heals into a white vein" {
  set_time_limit(3m)
  tab = open_page()
  expect look_at(tab, 300.0, 201.0).g < 70
  tab.point_at(css("canvas"), 300.0, 200.0)
  tab.pointer_down()
  tab.pointer_up()
  wait(2s)
  expect look_at(tab, 300.0, 201.0).g < 170
  wait(6s)
  expect look_at(tab, 300.0, 201.0).g > 170
}
