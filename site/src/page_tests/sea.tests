// The sea's work on its own stones, and on a player's.
import shading { vec2 }
import test_tabs { BrowserTab, css, wait }
import ../testing/devices { open_bare_stone_on, open_on }
import ../testing/looking { color_at, redraw }
import ../testing/playing { give_up, hand_over, middle, sea_switch, tap }
import ../testing/reading { listed, status, vein_count }

with test_tabs

// How many of some points across the middle of the slab are too bright or colorful to be rock.
fn count_veined(tab: BrowserTab) -> Int {
  List
    .filled_by(400, k => color_at(tab, vec2(F32(k % 20) * 50 - 500, F32(k / 20) * 30 - 350)))
    .count(color => max(color.r, max(color.g, color.b)) > 110)
}

test "the first screen has a veined stone that the sea is working on, even after the GPU is lost" {
  set_time_limit(8m)
  tab = open_on(:laptop_with_gpu)
  redraw(tab)
  expect tab.is_checked(sea_switch) and status(tab).starts_with("The sea is breaking")
  expect 4 < count_veined(tab) < 60
  wait(2s)
  expect tab.attribute(css("canvas"), "aria-label") == "A dark stone on a beach, with 3 veins"

  tab.lose_gpu(missing_for: 3s)
  wait(3s)
  expect tab.is_visible("This page needs a browser that has WebGPU.")
  wait(2s)
  redraw(tab)
  expect 4 < count_veined(tab) < 60
    and not tab.is_visible("This page needs a browser that has WebGPU.")
}

test "the sea fills a player's stone to six veins, and then leaves it to the player" {
  set_time_limit(8m)
  tab = open_bare_stone_on(:laptop_with_gpu)
  for (name, at) in [("Pyrite", vec2(-200, 0)), ("Calcite", vec2(200, 0))] {
    tab.click(name)
    tap(tab, at)
  }

  tab.click(sea_switch)
  wait(5m)
  expect vein_count(tab) == 6 and status(tab).starts_with("The sea has finished.")
  expect not tab.is_checked(sea_switch) and tab.is_disabled(sea_switch)

  tap(tab, middle)
  expect vein_count(tab) == 7 and tab.is_disabled(sea_switch)
  expect status(tab) == "Cracks run out from the blow, and the stone parts."
  hand_over(tab)
  expect listed(tab).size == 7
  give_up(tab)
  expect tab.texts(css(".history li"))[..2] == ["1. Pyrite", "2. Calcite"]
}

test "the sea can be called off while the sixth vein heals, and not called back" {
  set_time_limit(8m)
  tab = open_bare_stone_on(:laptop_with_gpu)
  for k in 0..5 { tap(tab, vec2(F32(k) * 150 - 300, 0)) }
  tab.click(sea_switch)
  wait(11s)
  expect vein_count(tab) == 6 and tab.is_checked(sea_switch)
  tab.click(sea_switch)
  expect not tab.is_checked(sea_switch) and tab.is_disabled(sea_switch)
}
