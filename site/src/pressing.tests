// The page's tests of presses that come too soon to be meant for the screen that gets them.
import shading { vec2 }
import test_tabs { BrowserTab, css, wait }
import ./helpers { arrange, middle_of, open_phone, reload, status, tap, touch, vein_count, visit }
import ./lasting { eight_veins }

with test_tabs

const back = "Back to my stone"
const check = "Check this order"
const hand_over = "Hand it to a friend"
const true_order: List<Str> = ["Quartz", "Carnelian", "Azurite"]

type Stage = making | studying | polished

fn give_up(tab: BrowserTab) {
  tab.click("Give up")
  tab.click("Show me")
}

// Takes a new stone of three veins this far.
fn keep_stone(tab: BrowserTab, stage: Stage) {
  tab.click("New stone")
  for k in 0..3 { tap(tab, vec2(F32(k) * 100 - 100, F32(k % 2) * -100)) }
  if stage == :making { return }
  tab.click(hand_over)
  wait(1500ms)
  if stage == :polished { give_up(tab) }
}

fn give_up_a_link(tab: BrowserTab) {
  visit(tab, "/#{eight_veins}")
  give_up(tab)
  wait(1s)
}

fn tap_twice(tab: BrowserTab, button: Str, gap: Duration) {
  (x, y) = middle_of(tab, button)
  touch(tab, x, y)
  wait(gap)
  touch(tab, x, y)
}

fn is_studied_afresh(tab: BrowserTab) -> Bool {
  status(tab).starts_with("A younger vein cuts") and vein_count(tab) == 3
}

test "a double tap on Back to my stone keeps a polished slab, and a later tap replaces it" {
  set_time_limit(8m)
  tab = open_phone(has_gpu: each(false, true))
  keep_stone(tab, :polished)
  for gap in [600ms, 200ms, 900ms] {
    give_up_a_link(tab)
    tap_twice(tab, back, gap)
    expect tab.count(css(".history li")) == 3
    reload(tab)
    expect tab.count(css(".history li")) == 3
  }

  give_up_a_link(tab)
  tap_twice(tab, back, 1500ms)
  expect vein_count(tab) == 0
}

test "a double tap on Back to my stone doesn't hand over a stone that's being made" {
  set_time_limit(8m)
  tab = open_phone()
  keep_stone(tab, :making)
  give_up_a_link(tab)
  tap_twice(tab, back, 600ms)
  wait(1s)
  tap(tab, vec2(0, 100))
  expect vein_count(tab) == 4
}

test "a double tap on Hand it to a friend or Back to my stone spends no try" {
  set_time_limit(8m)
  tab = open_phone()
  keep_stone(tab, :making)
  tap_twice(tab, hand_over, 600ms)
  expect is_studied_afresh(tab)
  give_up_a_link(tab)
  tap_twice(tab, back, 600ms)
  expect is_studied_afresh(tab)

  wait(1s)
  arrange(tab, true_order)
  tab.tap(check)
  expect status(tab).starts_with("Right, at the first try!")
}

test "a double tap on a wrong Check this order is one try" {
  set_time_limit(8m)
  tab = open_phone()
  keep_stone(tab, :studying)
  tap_twice(tab, check, each(200ms, 900ms))
  expect status(tab).starts_with("Not yet.")
  arrange(tab, true_order)
  tab.tap(check)
  expect status(tab).starts_with("Right, after 2 tries!")
}
