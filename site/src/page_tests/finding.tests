// The wait while a stone's crossings are found. A hidden tab paints nothing, so hiding one keeps it
// at the notice.
import shading { vec2 }
import test_tabs { becomes_true, css, wait }
import ../testing/devices { open_on }
import ../testing/links { along_one_line, eight_veins }
import ../testing/playing { arrange, copy_link, tap }
import ../testing/reading { listed, named_crossing, status }

with test_tabs

const notice = "Finding the crossings…"

test "a link of eight hard blows along one line says that it's busy, and then opens as it always has" {
  set_time_limit(8m)
  tab = open_on(:phone_without_gpu)
  tab.hide()
  tab.visit("/#{along_one_line}")
  expect tab.is_visible(notice)
  tab.show()
  expect becomes_true(1s, () => not tab.is_visible(notice))
  expect named_crossing(tab) == "Crossing 1 of 27: chrysocolla and quartz"
  arrange(tab, [
    "Quartz", "Carnelian", "Azurite", "Pyrite", "Malachite", "Calcite", "Amethyst", "Chrysocolla",
  ])
  tab.click("Check this order")
  expect status(tab) == "Right, at the first try! No other order fits the crossings."
}

test "a stone of five veins gets the notice, and a smaller one doesn't" {
  set_time_limit(8m)
  (tab, veins) = (open_on(:phone_without_gpu), each(4, 5))
  tab.click("New stone")
  for k in 0..veins { tap(tab, vec2(F32(k) * 100 - 200, -100)) }
  address = copy_link(tab)
  tab.hide()
  tab.visit(address)
  expect tab.is_visible(notice) == (veins == 5) and tab.is_visible("Give up") == (veins == 4)
  tab.show()
  wait(100ms)
  expect listed(tab).size == veins and not tab.is_visible(notice)
}

test "the kept stone is safe while the notice shows, and of two addresses the later one opens" {
  set_time_limit(8m)
  tab = open_on(:phone_without_gpu)
  tab.click("Find me a puzzle")
  (names, kept) = (listed(tab), tab.stored(:local, "stone"))
  always(
    () => tab.stored(:local, "stone") == kept,
    () => {
      tab.hide()
      tab.reload()
      expect tab.is_visible(notice) and tab.count(css("canvas, button")) == 0
      tab.show()
      wait(100ms)
      tab.hide()
      tab.visit("/#{eight_veins}")
      expect tab.is_visible(notice)
      tab.back()
      tab.show()
      wait(1s)
    },
  )

  expect listed(tab) == names and tab.address() == "/" and not tab.is_visible(notice)
}
