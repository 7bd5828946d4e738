// Keeping a stone through a reload.
import shading { vec2 }
import test_tabs { BrowserTab, becomes_true, css, wait }
import ../testing/devices { open_bare_stone_on, open_on, reload }
import ../testing/playing { copy_link, leave_half_made, sea_switch, solve_across_a_reload, tap }
import ../testing/reading { choices, ledger, status, vein_count }

with test_tabs

const cannot_save = "This browser won't save, so the stone can't be kept."

fn is_first_visit(tab: BrowserTab) -> Bool { tab.is_checked(sea_switch) and vein_count(tab) == 2 }

test "a study keeps its list and tries through a reload, and a polished slab its verdict" {
  set_time_limit(8m)
  tab = open_on(:laptop_with_gpu)
  tab.click("Find me a puzzle")
  solve_across_a_reload(tab)
  (verdict, history, figures) = (status(tab), tab.texts(css(".history li")), ledger(tab))
  reload(tab)
  expect status(tab) == verdict and tab.texts(css(".history li")) == history
  expect ledger(tab) == figures

  tab.click("New stone")
  reload(tab)
  expect is_first_visit(tab)
}

test "a reload heals the sea's blow and closes the question, and a discarded stone stays gone" {
  set_time_limit(8m)
  tab = open_bare_stone_on(:laptop_with_gpu)
  for x in [-200, 200] { tap(tab, vec2(F32(x), 0)) }
  tab.click(sea_switch)
  expect becomes_true(20s, () => vein_count(tab) == 3)
  tab.click("New stone")
  reload(tab)
  expect vein_count(tab) == 3 and status(tab).contains("has sealed the crack")
  expect not tab.is_checked(sea_switch) and not tab.is_visible("Discard this stone?")

  tab.click("New stone")
  tab.click("Discard it")
  reload(tab)
  expect is_first_visit(tab)
}

test "a tab that's left to the sea doesn't overwrite another's stone" {
  set_time_limit(8m)
  (first, second) = (open_bare_stone_on(:laptop_with_gpu), open_on(:laptop_with_gpu))
  leave_half_made(first)
  (figures, address) = (ledger(first), copy_link(first))
  first.close()
  wait(5m)
  reload(second)
  expect vein_count(second) == 3 and ledger(second) == figures and copy_link(second) == address
  expect choices(second) == ["Chrysocolla", "Flood"]
}

test "with nothing readable, the page opens as on a first visit, and leaves what's there alone" {
  set_time_limit(8m)
  tab = open_on(:laptop_with_gpu)
  for text in ["\{", `{"kept":{"code":"AEB","progress":{"making":["quartz","flood"]}}}`] {
    tab.store(:local, "stone", text)
    reload(tab)
    expect is_first_visit(tab) and tab.stored(:local, "stone") == text
  }

  tap(tab, vec2(0, 0))
  reload(tab)
  expect vein_count(tab) == 3 and not tab.is_checked(sea_switch)
}

test "a browser that won't save says so until it does, and still forgets a discarded stone" {
  set_time_limit(8m)
  tab = open_bare_stone_on(:laptop_with_gpu)
  tab.set_storage_full(true)
  tap(tab, vec2(0, 0))
  expect tab.is_visible(cannot_save)
  tab.set_storage_full(false)
  tap(tab, vec2(100, 0))
  expect not tab.is_visible(cannot_save)

  tab.set_storage_full(true)
  tap(tab, vec2(200, 0))
  expect vein_count(tab) == 3 and tab.is_visible(cannot_save)
  tab.click("New stone")
  tab.click("Discard it")
  expect not tab.is_visible(cannot_save)
  reload(tab)
  expect is_first_visit(tab)
}
