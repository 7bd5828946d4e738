// A flood's gaps, and easing it off.
import shading { vec2 }
import test_tabs { BrowserTab, TestColor, becomes_true, css, wait }
import ../testing/devices { open_bare_stone_on, open_on, reload }
import ../testing/looking { column, is_fluid, is_hollow, redraw }
import ../testing/playing { copy_link, drag, give_up, hand_over, middle, pixel_at, sea_switch, tap }
import ../testing/reading { caption, choices, fits_unscrolled, ledger, status, vein_count }

with test_tabs

const ease_off = "Ease off"
const eases = "The flow eases to a trickle."

fn strike_hard(tab: BrowserTab, flow: Str) {
  tab.click(flow)
  drag(tab, vec2(0, 0), vec2(400, 0))
}

fn wait_until_said(tab: BrowserTab, words: Str) {
  expect becomes_true(9s, () => status(tab).contains(words))
}

test "a flood that's eased off while the water flows in seals solid, and Flood is still chosen" {
  set_time_limit(8m)
  tab = open_bare_stone_on(:laptop_with_gpu)
  expect tab.is_disabled(ease_off)
  strike_hard(tab, "Flood")
  wait_until_said(tab, "Water flows in")
  tab.click(ease_off)
  while not status(tab).contains("sealed") {
    expect status(tab) == eases and tab.is_disabled(ease_off)
    wait(200ms)
  }

  expect status(tab) == "The quartz has sealed the crack solid. Now strike across it."
  expect choices(tab) == ["Carnelian", "Flood"] and tab.is_disabled(ease_off)
}

test "it can be pressed for a player's stream until that has sealed, and for no other blow" {
  set_time_limit(8m)
  tab = open_bare_stone_on(:laptop_with_gpu)
  strike_hard(tab, "Trickle")
  always(() => tab.is_disabled(ease_off), () => wait(9s))

  strike_hard(tab, "Stream")
  always(() => tab.is_disabled(ease_off) == status(tab).contains("has sealed"), () => wait(9s))
  expect status(tab).contains("has sealed")

  tab.click(sea_switch)
  always(() => tab.is_disabled(ease_off), () => wait(40s))
  expect vein_count(tab) == 6
}

test "choosing Trickle while a flood heals only feeds the next blow" {
  set_time_limit(8m)
  tab = open_bare_stone_on(:laptop_with_gpu)
  strike_hard(tab, "Flood")
  wait_until_said(tab, "Water flows in")
  tab.click("Trickle")
  expect tab.is_enabled(ease_off)
  wait_until_said(tab, "The quartz has sealed the crack, and shut in gaps")

  drag(tab, vec2(0, -100), vec2(0, 300))
  wait_until_said(tab, "The carnelian has sealed the crack solid.")
}

test "a second blow finishes an eased vein solid, and can be eased off in its turn" {
  set_time_limit(8m)
  tab = open_bare_stone_on(:laptop_with_gpu)
  strike_hard(tab, "Flood")
  tab.click(ease_off)
  wait(400ms)
  drag(tab, vec2(0, -100), vec2(0, 300))
  expect ledger(tab)[1] > 0 and tab.is_enabled(ease_off)
  expect status(tab) == "Cracks run out from the blow, and the stone parts."

  hand_over(tab)
  give_up(tab)
  tab.type("Time", "100")
  expect caption(tab) == "The quartz has sealed the crack solid."
}

test "on a phone, it's pressed without scrolling, and nothing shifts" {
  set_time_limit(8m)
  tab = open_on(:tablet_with_gpu)
  tab.resize(390, 780)
  tab.click("New stone")
  tab.click("Flood")
  buttons = css(".flows button, aside footer .primary")
  before = tab.bounding_boxes(buttons)
  expect before.size == 5 and fits_unscrolled(tab, ".flows button", 780)

  always(
    () => tab.bounding_boxes(buttons) == before,
    () => {
      (x, y) = pixel_at(tab, vec2(0, 0))
      tab.finger_down(css("canvas"), x, y)
      tab.finger_up()
      wait(2s)
      tab.finger_down(ease_off, 20.0, 15.0)
      tab.finger_up()
      expect status(tab) == eases
      wait(7s)
    },
  )
}

test "it leaves the sea on, and a reload and a link both give the vein as it was eased off" {
  set_time_limit(8m)
  tab = open_bare_stone_on(:laptop_with_gpu)
  tap(tab, vec2(100, 100))
  strike_hard(tab, "Flood")
  tab.click(sea_switch)
  wait(3600ms)
  unslowed = copy_link(tab)
  tab.click(ease_off)
  expect status(tab) == eases and tab.is_checked(sea_switch)
  address = copy_link(tab)
  wait_until_said(tab, "The sea is breaking")
  figures = ledger(tab)

  reload(tab)
  expect ledger(tab) == figures and copy_link(tab) == address and address != unslowed
  tab.close()

  friend = open_on(:laptop_with_gpu, address: address, browser: "friend")
  give_up(friend)
  expect ledger(friend) == figures
}

// ## In the picture

// Columns of pixels that a crack across the middle of the slab has to pass through.
fn cross_sections(tab: BrowserTab) -> List<TestColor> {
  List.filled_by(33, k => vec2(F32(k) * 40 - 640, -130)).flat_map(top => column(tab, top, 70))
}

// How many pixels that were full of fluid are now dark.
fn count_dried(before: [TestColor], now: [TestColor]) -> Int {
  List.filled_by(before.size, k => is_fluid(before[k]) and is_hollow(now[k])).count(it => it)
}

test "a flood seals off gaps, which go dark while the rest is still fed, and stay empty" {
  set_time_limit(8m)
  tab = open_bare_stone_on(:laptop_with_gpu)
  tab.click("Flood")
  drag(tab, middle, vec2(400, 0))
  wait(2800ms)
  redraw(tab)
  flooded = cross_sections(tab)

  wait(3600ms)
  redraw(tab)
  expect status(tab) == "Quartz grows from both walls."
  expect count_dried(flooded, cross_sections(tab)) >= 3

  wait(2s)
  redraw(tab)
  expect count_dried(flooded, cross_sections(tab)) >= 3
}

test "a flood that's eased off in time leaves none of those gaps in the picture" {
  set_time_limit(8m)
  tab = open_bare_stone_on(:laptop_with_gpu)
  tab.click("Flood")
  drag(tab, middle, vec2(400, 0))
  wait(2800ms)
  redraw(tab)
  flooded = cross_sections(tab)
  tab.click("Ease off")

  wait(6s)
  redraw(tab)
  expect flooded.count(is_fluid) > 50 and count_dried(flooded, cross_sections(tab)) == 0
}
