// What's asked before a stone is discarded, or an answer is shown.
import test_tabs { BrowserTab, becomes_true, css, wait }
import ../testing/devices { open_bare_stone_on, open_on }
import ../testing/playing { give_up, hand_over, make_triangle, middle, pixel_at, sea_switch, tap }
import ../testing/reading { choices, ledger, listed, status, vein_count }

with test_tabs

fn is_asking(tab: BrowserTab) -> Bool { tab.is_visible("Discard this stone?") }

test "the question counts the veins, and the next stone has the first mineral and the same flow" {
  set_time_limit(8m)
  tab = open_bare_stone_on(:laptop_with_gpu)
  tab.click("Flood")
  tab.click("Pyrite")
  tap(tab, middle)
  tab.click("New stone")
  expect is_asking(tab) and tab.is_visible("Its 1 vein will be lost.")
  tab.click("Discard it")
  expect choices(tab) == ["Quartz", "Flood"] and not tab.is_checked(sea_switch)
}

test "a double click, or Enter pressed twice, doesn't discard a player's stone" {
  set_time_limit(8m)
  tab = open_bare_stone_on(:laptop_with_gpu)
  tap(tab, middle)
  for button in ["New stone", "Find me a puzzle"] {
    tab.double_click(button)
    expect vein_count(tab) == 1 and is_asking(tab)
    tab.press("escape")
    tab.press_in(button, "enter")
    tab.press("enter")
    expect vein_count(tab) == 1 and tab.is_focused(button)
  }
}

test "a stone that no player has struck is replaced with no question, and so is a polished one" {
  set_time_limit(8m)
  tab = open_on(:laptop_with_gpu)
  expect becomes_true(60s, () => tab.is_visible("The polished slab tells its own story."))
  expect vein_count(tab) == 6
  expect becomes_true(70s, () => vein_count(tab) == 1)
  tab.click(if tab.is_disabled("Pyrite") { "Calcite" } else { "Pyrite" })
  tab.click("New stone")
  expect vein_count(tab) == 0 and not is_asking(tab)

  make_triangle(tab)
  hand_over(tab)
  give_up(tab)
  wait(5s)
  tab.click("New stone")
  expect vein_count(tab) == 0 and not is_asking(tab)
}

test "a tap while the question is open strikes nothing, and the stone is kept or discarded" {
  set_time_limit(8m)
  tab = open_bare_stone_on(:laptop_with_gpu)
  make_triangle(tab)
  wait(9s)
  before = ledger(tab)
  tab.click("New stone")

  // The middle of the stone, though it's the dialog's backdrop that's there now.
  (x, y) = pixel_at(tab, middle)
  question = tab.bounding_box(css("dialog"))
  tab.point_at(css("dialog"), x - question.x, y - question.y)
  tab.pointer_down()
  tab.pointer_up()
  wait(3s)
  tab.click("Keep it")
  expect vein_count(tab) == 3 and ledger(tab) == before and not is_asking(tab)

  tab.click("Find me a puzzle")
  tab.click("Discard it")
  expect listed(tab).size == 6 and not is_asking(tab)
}

test "the sea waits while the question is open, and goes on after Escape" {
  set_time_limit(8m)
  tab = open_bare_stone_on(:laptop_with_gpu)
  tap(tab, middle)
  tab.click(sea_switch)
  tab.click("New stone")
  wait(1m)
  expect vein_count(tab) == 1 and is_asking(tab)
  tab.press("escape")
  expect vein_count(tab) == 1 and not is_asking(tab) and tab.is_checked(sea_switch)
  wait(2s)
  expect vein_count(tab) == 2
}

test "the question's answers are clear of the stone and of the buttons that ask it" {
  set_time_limit(8m)
  tab = open_bare_stone_on(:laptop_with_gpu)
  tap(tab, middle)
  for (width, height) in [(1280, 800), (568, 320), (700, 700), (390, 800), (320, 568)] {
    tab.resize(width, height)
    others = tab.bounding_boxes(css("canvas, aside footer button"))
    tab.click("New stone")
    for answer in tab.bounding_boxes(css("dialog button")) {
      expect not others.any(other => other.overlaps(answer))
    }

    tab.click("Keep it")
  }
}

test "in a window so short that Discard it comes up under the pointer, a double click is still safe" {
  set_time_limit(8m)
  tab = open_bare_stone_on(:laptop_with_gpu)
  tap(tab, middle)
  tab.resize(640, 170)
  asking = tab.bounding_box("Find me a puzzle")
  tab.click("Find me a puzzle")
  answer = tab.bounding_box("Discard it")
  tab.press("escape")
  tab.point_at(
    "Find me a puzzle",
    answer.x + answer.width / 2 - asking.x,
    answer.y + answer.height / 2 - asking.y,
  )
  tab.double_click("Find me a puzzle")
  expect vein_count(tab) == 1 and is_asking(tab)
}

test "Give up asks first, and no slip of the hand answers it" {
  set_time_limit(8m)
  tab = open_on(:laptop_with_gpu)
  tab.click("Find me a puzzle")
  tab.click("Check this order")
  (names, refusal) = (listed(tab), status(tab))
  tab.double_click("Give up")
  expect tab.is_visible("Show the answer?") and tab.count(css(".history")) == 0
  tab.press("escape")
  tab.press_in("Give up", "enter")
  tab.press("enter")
  expect tab.is_focused("Give up") and not tab.is_visible("Show the answer?")

  for (width, height) in [(1280, 800), (568, 320), (390, 780), (320, 568)] {
    tab.resize(width, height)
    asking = tab.bounding_box("Give up")
    tab.click("Give up")
    expect not tab.bounding_box("Show me").overlaps(asking)
    tab.click("Keep trying")
  }

  expect listed(tab) == names and status(tab) == refusal
  give_up(tab)
  expect status(tab) == "The polished slab tells its own story."
}
