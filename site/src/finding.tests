// The page's tests of the wait while a stone's crossings are found.
import test_tabs { becomes_true, open_blank_tab }
import ./helpers { arrange, named_crossing, status }
import ./lasting { along_one_line }

with test_tabs

const notice = "Finding the crossings…"

test "a link of eight hard blows along one line says that it's busy, and then opens as it always has" {
  set_time_limit(8m)
  tab = open_blank_tab()
  tab.set_frame_rate(5)
  tab.visit("/#{along_one_line}")
  expect tab.is_visible(notice)
  expect becomes_true(1s, () => not tab.is_visible(notice))
  expect named_crossing(tab) == "Crossing 1 of 27: chrysocolla and quartz"
  arrange(tab, [
    "Quartz", "Carnelian", "Azurite", "Pyrite", "Malachite", "Calcite", "Amethyst", "Chrysocolla",
  ])
  tab.click("Check this order")
  expect status(tab) == "Right, at the first try! No other order fits the crossings."
}
