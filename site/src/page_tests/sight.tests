// What's in sight in the panel.
import shading { vec2 }
import test_tabs { BrowserTab, css, open_tab, wait }
import ../testing/devices { open_on, visit }
import ../testing/links { eased_veins, eight_veins, eight_veins_in_order }
import ../testing/playing { arrange, copy_link, drag, give_up, middle, point_at, tap }
import ../testing/reading {
  fits_unscrolled, is_footer_whole, is_in_sight, listed, named_crossing, opening_words, status,
}

with test_tabs

fn scroll_to_foot(tab: BrowserTab) { tab.scroll_by(css("aside"), 0.0, 1000.0) }

test "on a phone, each answer is in sight after scrolling to the eighth vein" {
  set_time_limit(8m)
  tab = open_on(:phone_with_gpu, address: "/#{eight_veins}")
  for _ in 0..2 {
    scroll_to_foot(tab)
    expect is_in_sight(tab, ".order li:last-child") and not is_in_sight(tab, opening_words)
    tab.tap("Check this order")
    expect status(tab)
      == "Not yet. At the red ring the pyrite cuts the calcite, so it's the younger."
    expect is_in_sight(tab, opening_words)
  }

  arrange(tab, eight_veins_in_order)
  scroll_to_foot(tab)
  tab.tap("Check this order")
  expect status(tab)
    == "Right, after 3 tries! 2 orders fit the crossings. Yours is the one that happened."
  expect is_in_sight(tab, opening_words)
}

test "a puzzle that's found from the foot of the first screen opens at its instructions" {
  set_time_limit(8m)
  tab = open_on(:phone_without_gpu)
  scroll_to_foot(tab)
  expect not is_in_sight(tab, opening_words)
  tab.tap("Find me a puzzle")
  expect listed(tab).size == 6 and is_in_sight(tab, "{opening_words}, .order li")
}

fn click_from_foot(tab: BrowserTab, button: Str) {
  wait(1500ms)
  scroll_to_foot(tab)
  tab.click(button)
  wait(100ms)
}

fn visit_from_foot(tab: BrowserTab, address: Str) {
  scroll_to_foot(tab)
  visit(tab, address)
}

test "every screen opens at its opening words, however far the last was scrolled" {
  set_time_limit(8m)
  (width, height) = each((390, 780), (320, 568), (667, 331), (1366, 625))
  tab = open_on(:phone_without_gpu)
  tab.resize(width, height)
  click_from_foot(tab, "New stone")
  expect is_in_sight(tab, opening_words)
  for k in 0..7 { tap(tab, vec2(F32(k) * 100 - 300, -100)) }
  click_from_foot(tab, "Hand it to a friend")
  expect is_in_sight(tab, opening_words)

  // One study follows another: a link of this very stone, and links that share an outline.
  wait(1500ms)
  for address in [copy_link(tab), "/#{eight_veins}", "/#{eased_veins}"] {
    visit_from_foot(tab, address)
    expect is_in_sight(tab, opening_words)
  }

  click_from_foot(tab, "Back to my stone")
  expect is_in_sight(tab, opening_words)
  click_from_foot(tab, "Give up")
  tab.click("Show me")
  expect is_in_sight(tab, opening_words)
  visit_from_foot(tab, "/#{eight_veins}")
  expect is_in_sight(tab, opening_words)
  click_from_foot(tab, "Back to my stone")
  expect is_in_sight(tab, opening_words) and tab.count(css(".history li")) == 7
}

test "every answer is in sight, and the toast of a copied link doesn't cover it" {
  set_time_limit(8m)
  (width, height) = each((390, 780), (320, 568), (667, 331), (1366, 625))
  tab = open_on(:phone_without_gpu, address: "/#{eight_veins}")
  tab.resize(width, height)
  for order in [
    eight_veins_in_order.reversed(),
    eight_veins_in_order.reversed(),
    eight_veins_in_order,
  ] {
    arrange(tab, order)
    tab.click("Copy a link")
    click_from_foot(tab, "Check this order")
    answer = tab.bounding_box(css(opening_words))
    expect is_in_sight(tab, opening_words)
    expect not tab.bounding_boxes(css(".toasts > *")).any(toast => toast.overlaps(answer))
    wait(5s)
  }

  expect status(tab).starts_with("Right, after 3 tries!")
}

test "the list of veins stays put as a ring's name comes and goes, and the name is in view" {
  set_time_limit(8m)
  (width, height) = each((1280, 800), (568, 320), (390, 800), (320, 568))
  tab = open_on(:laptop_with_gpu)
  tab.click("Find me a puzzle")
  tab.resize(width, height)
  unscrolled = tab.bounding_boxes(css(".order li"))
  for is_scrolled in [false, true] {
    tab.scroll_by(css("aside"), 0.0, if is_scrolled { 1000.0 } else { 0.0 })
    point_at(tab, vec2(-500, -200))
    expect named_crossing(tab) == ""
    rows = tab.bounding_boxes(css(".order li"))
    for button in List.filled(12, "Next crossing") + ["Check this order"] {
      tab.click(button)
      name = tab.bounding_box(css(".crossing"))
      expect named_crossing(tab) != "" and name.y + name.height < F64(height)

      // A check takes the panel back to the top, where its answer is.
      expect tab.bounding_boxes(css(".order li"))
        == if button == "Next crossing" { rows } else { unscrolled }
    }
  }
}

test "on a phone of 390 by 780, the flow buttons and a study's six veins show without scrolling" {
  set_time_limit(8m)
  tab = open_on(each(:laptop_with_gpu, :tablet_with_gpu))
  tab.resize(390, 780)
  expect fits_unscrolled(tab, ".flows button", 780)

  // This has the longest status.
  tab.click("New stone")
  tab.click("Chrysocolla")
  tab.click("Flood")
  drag(tab, middle, vec2(400, 0))
  wait(9s)
  expect status(tab).ends_with("never fill. Now strike across it.")
  expect fits_unscrolled(tab, ".flows button", 780)

  tab.click("Find me a puzzle")
  tab.click("Discard it")
  expect listed(tab).size == 6 and fits_unscrolled(tab, ".order li", 780)
  tab.visit(copy_link(tab))
  expect tab.is_visible("Back to my stone") and fits_unscrolled(tab, ".order li", 780)
  tab.click("Check this order")
  expect status(tab).starts_with("Not yet.") and fits_unscrolled(tab, ".order li", 780)
}

// ## Short windows

const three_rows = ".order li:nth-child(-n + 3)"

test "on a phone on its side, a study opens with its instructions, three rows and every button" {
  set_time_limit(8m)
  tab = open_on(:phone_with_gpu, address: "/#{eight_veins}")
  expect listed(tab)[..3] == ["Quartz", "Pyrite", "Malachite"]
  for has_kept_stone in [false, true] {
    if has_kept_stone {
      visit(tab, "/")
      tab.click("Find me a puzzle")
      visit(tab, "/#{eight_veins}")
    }

    for (width, height) in [(667, 331), (844, 390)] {
      tab.resize(width, height)
      expect tab.is_visible("Back to my stone") == has_kept_stone
      expect fits_unscrolled(tab, three_rows, height)
    }
  }
}

test "in a short window, a study's toast lies over the beach" {
  set_time_limit(8m)
  tab = open_on(:phone_without_gpu, address: "/#{eight_veins}")
  tab.resize(844, 390)
  tab.click("Copy a link")
  expect not tab.bounding_box(css(".toasts > *")).overlaps(tab.bounding_box(css("aside")))
}

test "at 1,366 by 625, Tab brings the eighth vein clear of the footer" {
  set_time_limit(8m)
  tab = open_tab("/#{eight_veins}")
  tab.resize(1366, 625)
  tab.focus(css("canvas"))
  for _ in 0..8 { tab.press("tab") }
  expect tab.is_focused("Move {listed(tab)[7]}") and is_in_sight(tab, ".order li:last-child")
}

// Goes through every control by Tab, and back. A control's row or label has to show with it.
fn expect_tab_to_show_each(tab: BrowserTab, window_height: Int) {
  reached = "aside > :not(footer):has(:focus)"
  stops = tab.count(css("aside :is(button, input):enabled"))
  tab.focus(css("canvas"))
  for key in List.filled(stops, "tab") + List.filled(stops - 1, "shift+tab") {
    tab.press(key)
    if tab.count(css(reached)) > 0 {
      expect is_in_sight(tab, "aside :focus, aside :is(li, label):has(:focus)")
    } else {
      expect tab.count(css("aside footer :focus")) == 1 and is_footer_whole(tab, window_height)
    }
  }
}

test "on every screen, whatever Tab reaches or the keys move comes into sight" {
  set_time_limit(8m)
  (width, height, has_touch) = each(
    (667, 331, true),
    (844, 390, true),
    (844, 390, false),
    (1366, 625, false),
    (1366, 625, true),
    (390, 780, true),
  )
  tab = if has_touch { open_on(:phone_without_gpu) } else { open_tab("/") }
  tab.resize(width, height)
  expect_tab_to_show_each(tab, height)

  tab.click("Find me a puzzle")
  visit(tab, "/#{eight_veins}")
  expect_tab_to_show_each(tab, height)
  moved = listed(tab)[0]
  tab.press_in("Move {moved}", "space")
  for key in List.filled(7, "down") + List.filled(7, "up") + ["end", "space"] {
    tab.press(key)
    wait(300ms)
    expect is_in_sight(tab, ".order li:has([aria-label='Move {moved}'])")
  }

  give_up(tab)
  expect_tab_to_show_each(tab, height)
}

test "the answer is in sight even if a row was still held by the keys" {
  set_time_limit(8m)
  tab = open_on(:phone_without_gpu, address: "/#{eight_veins}")
  tab.press_in("Move {listed(tab)[7]}", "space")
  tab.press("up")
  tab.click("Check this order")
  wait(1s)
  expect status(tab).starts_with("Not yet.") and is_in_sight(tab, opening_words)
}
