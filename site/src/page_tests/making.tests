// Making a stone, and what the panel says of it.
import shading { vec2 }
import test_tabs { wait }
import ../testing/devices { open_bare_stone_on, reload }
import ../testing/playing { drag, middle, tap }
import ../testing/reading { choices, ledger, status, vein_count }

with test_tabs

test "the ledger adds up while a crack heals, and a flood leaves gaps" {
  set_time_limit(8m)
  tab = open_bare_stone_on(:laptop_with_gpu)
  expect ledger(tab) == [0, 0, 0]
  tab.click("Flood")
  drag(tab, middle, vec2(400, 0))
  wait(3s)
  var before = 0
  for _ in 0..4 {
    wait(1s)
    [supplied, in_veins, left_over] = ledger(tab) else panic("the ledger has three figures")
    expect supplied == in_veins + left_over and in_veins > before
    expect status(tab) == "Quartz grows from both walls."
    before = in_veins
  }

  wait(1s)
  expect status(tab).starts_with("The quartz has sealed the crack, and shut in gaps")
  tab.click("New stone")
  tab.click("Discard it")
  expect ledger(tab) == [0, 0, 0]
}

test "after the last mineral none is chosen and a tap strikes nothing, even after a reload" {
  set_time_limit(8m)
  tab = open_bare_stone_on(:laptop_with_gpu)
  for k in 0..8 { tap(tab, vec2(F32(k) * 100 - 350, -100)) }
  wait(9s)
  (words, figures) = (status(tab), ledger(tab))
  expect words.ends_with("That was the last mineral.") and choices(tab) == ["Stream"]

  tap(tab, middle)
  expect vein_count(tab) == 8 and ledger(tab) == figures
  reload(tab)
  expect status(tab) == words and ledger(tab) == figures and choices(tab) == ["Stream"]
}
