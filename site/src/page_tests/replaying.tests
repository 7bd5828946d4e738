// The polished slab, and its history.
import shading { vec2 }
import test_tabs { css, wait }
import ../testing/devices { open_bare_stone_on, open_on }
import ../testing/links { eight_veins }
import ../testing/looking { color_at, column, is_blue, is_orange, is_white, redraw }
import ../testing/playing { arrange, give_up, hand_over, make_triangle }
import ../testing/reading { caption, ledger, listed, status }

with test_tabs

test "the right order polishes the slab, which then replays its veins one by one" {
  set_time_limit(8m)
  tab = open_bare_stone_on(:laptop_with_gpu)
  make_triangle(tab)
  hand_over(tab)
  redraw(tab)
  bare = vec2(450, -150)
  rough = color_at(tab, bare)

  // The ring is the only white thing near where the azurite cuts the carnelian.
  expect List
    .filled_by(6, k => F32(k) * 30 + 150)
    .any(x => column(tab, vec2(x, 90), 50).any(is_white))

  arrange(tab, ["Carnelian", "Quartz", "Azurite"])
  tab.click("Check this order")
  expect status(tab) == "Right, at the first try! No other order fits the crossings."
  expect tab.texts(css(".history li")) == ["1. Carnelian", "2. Quartz", "3. Azurite"]

  // By now it has wound back, and the first vein has healed again.
  wait(11800ms)
  redraw(tab)
  expect tab.texts(css("[aria-current=true]")) == ["1. Carnelian"]
  expect caption(tab) == "The carnelian has sealed the crack solid."
  expect is_orange(color_at(tab, vec2(0, 170))) and color_at(tab, vec2(-130, 0)).g < 70
  expect color_at(tab, bare).g < rough.g - 8

  tab.type("Time", "200")
  redraw(tab)
  expect tab.is_visible("Play")
  expect is_white(color_at(tab, vec2(-130, 0))) and not is_blue(color_at(tab, vec2(130, 0)))
}

test "a player who's alone can find a puzzle, and give up on it" {
  set_time_limit(8m)
  tab = open_on(:laptop_with_gpu)
  tab.click("Find me a puzzle")
  names = listed(tab)
  give_up(tab)
  history = tab.texts(css(".history li")).map(row => copy row[3..])
  expect history.size == 6 and history != names and history.sorted() == names.sorted()
}

test "a slab is polished and wound back, and then can be scrubbed, played from a vein and paused" {
  set_time_limit(8m)
  tab = open_on(:laptop_with_gpu, address: "/#{eight_veins}")
  give_up(tab)
  expect caption(tab) == "Polishing…" and tab.is_disabled("New stone")
  expect tab.is_disabled("Find me a puzzle")
  wait(5s)
  expect caption(tab) == "Winding back…" and tab.is_enabled("New stone")
  tab.type("Time", "0")
  expect caption(tab) == "The stone is whole." and ledger(tab) == [0, 0, 0]
  expect tab.is_visible("Play")

  tab.click("3. Quartz")
  expect tab.texts(css("[aria-current=true]")) == ["3. Quartz"] and tab.is_visible("Pause")
  expect caption(tab) == "Cracks run out from the blow, and the stone parts."
  expect ledger(tab) == [14_000, 11_054, 2_946]
  wait(3s)
  tab.click("Pause")
  paused = ledger(tab)
  expect caption(tab) == "Quartz grows from both walls." and paused[0] == 19_000
  wait(5s)
  expect ledger(tab) == paused
}
