// The page's tests of presses that come too soon to be meant for the screen that gets them.
import shading { vec2 }
import test_tabs { BrowserTab, becomes_true, css, wait }
import ./testing/devices { open_on, reload, visit }
import ./testing/links { eight_veins }
import ./testing/playing { arrange, copy_link, middle_of, tap, touch }
import ./testing/reading { status, vein_count }

with test_tabs

const back = "Back to my stone"
const check = "Check this order"
const hand_over = "Hand it to a friend"
const true_order: List<Str> = ["Quartz", "Carnelian", "Azurite"]

type Stage = making | studying | polished

fn give_up(tab: BrowserTab) {
  tab.click("Give up")
  tab.click("Show me")
}

// Takes a new stone of three veins this far.
fn keep_stone(tab: BrowserTab, stage: Stage) {
  tab.click("New stone")
  for k in 0..3 { tap(tab, vec2(F32(k) * 100 - 100, F32(k % 2) * -100)) }
  if stage == :making { return }
  tab.click(hand_over)
  wait(1500ms)
  if stage == :polished { give_up(tab) }
}

fn give_up_a_link(tab: BrowserTab) {
  visit(tab, "/#{eight_veins}")
  give_up(tab)
  wait(1s)
}

fn tap_twice(tab: BrowserTab, button: Str, gap: Duration) {
  (x, y) = middle_of(tab, button)
  touch(tab, x, y)
  wait(gap)
  touch(tab, x, y)
}

fn is_studied_afresh(tab: BrowserTab) -> Bool {
  status(tab).starts_with("A younger vein cuts") and vein_count(tab) == 3
}

test "a double tap on Back to my stone keeps a polished slab, and a later tap replaces it" {
  set_time_limit(8m)
  tab = open_on(each(:phone_without_gpu, :phone_with_gpu))
  keep_stone(tab, :polished)
  for gap in [600ms, 200ms, 900ms] {
    give_up_a_link(tab)
    tap_twice(tab, back, gap)
    expect tab.count(css(".history li")) == 3
    reload(tab)
    expect tab.count(css(".history li")) == 3
  }

  give_up_a_link(tab)
  tap_twice(tab, back, 1500ms)
  expect vein_count(tab) == 0
}

test "a double tap on Back to my stone doesn't hand over a stone that's being made" {
  set_time_limit(8m)
  tab = open_on(:phone_without_gpu)
  keep_stone(tab, :making)
  give_up_a_link(tab)
  tap_twice(tab, back, 600ms)
  wait(1s)
  tap(tab, vec2(0, 100))
  expect vein_count(tab) == 4
}

test "a double tap on Hand it to a friend or Back to my stone spends no try" {
  set_time_limit(8m)
  tab = open_on(:phone_without_gpu)
  keep_stone(tab, :making)
  tap_twice(tab, hand_over, 600ms)
  expect is_studied_afresh(tab)
  give_up_a_link(tab)
  tap_twice(tab, back, 600ms)
  expect is_studied_afresh(tab)

  wait(1s)
  arrange(tab, true_order)
  tab.tap(check)
  expect status(tab).starts_with("Right, at the first try!")
}

test "a double tap or a double click on a wrong Check this order is one try" {
  set_time_limit(8m)
  tab = open_on(:phone_without_gpu)
  keep_stone(tab, :studying)
  tap_twice(tab, check, each(200ms, 900ms))
  expect status(tab).starts_with("Not yet.")
  wait(1s)
  tab.double_click(check)
  arrange(tab, true_order)
  tab.tap(check)
  expect status(tab).starts_with("Right, after 3 tries!")
}

// ## Every such screen, button and hand

type Arrival = handed_over | solved | link_solved | back_to(Stage)

// It returns as the screen comes up.
fn arrive(tab: BrowserTab, arrival: Arrival) {
  match arrival {
    :handed_over => {
      keep_stone(tab, :making)
      tab.click(hand_over)
    }
    :solved | :link_solved => {
      keep_stone(tab, :studying)
      if arrival == :link_solved { visit(tab, copy_link(tab)) }
      arrange(tab, true_order)
      tab.click(check)
    }
    :back_to(stage) => {
      keep_stone(tab, stage)
      visit(tab, "/#{eight_veins}")
      tab.click(back)
    }
  }

  is_being_made = arrival == :back_to(:making)
  expect becomes_true(1s, () => vein_count(tab) == 3 and tab.is_visible(hand_over) == is_being_made)
}

type Hand = finger | mouse | enter | space

fn press(tab: BrowserTab, hand: Hand, button: Str, held_for: Duration = 0s) {
  match hand {
    :finger => tab.finger_down(button, 10.0, 10.0)
    :mouse => {
      tab.point_at(button, 10.0, 10.0)
      tab.pointer_down()
    }
    :enter | :space => {
      tab.focus(button)
      tab.key_down(hand.name)
    }
  }

  wait(held_for)
  match hand {
    :finger => tab.finger_up()
    :mouse => tab.pointer_up()
    :enter | :space => {
      if held_for > 0s { tab.key_repeat(hand.name) }
      tab.key_up(hand.name)
    }
  }
}

// All that a button can change.
fn state(tab: BrowserTab) -> List<Text?> {
  [tab.screen(), tab.stored(:local, "stone"), tab.stored(:local, "link"), tab.copied()]
}

test "a footer ignores every press that begins in its first second, and takes the next" {
  set_time_limit(8m)
  tab = open_on(:phone_without_gpu)
  arrive(
    tab,
    each(
      :handed_over,
      :solved,
      :link_solved,
      :back_to(:making),
      :back_to(:studying),
      :back_to(:polished),
    ),
  )
  tab.set_clipboard("")
  before = state(tab)
  buttons = tab.texts(css("aside footer button:enabled"))
  for pause in [0ms, 600ms, 350ms] {
    wait(pause)
    for hand in Hand.all {
      for button in buttons { press(tab, hand, button) }
      expect state(tab) == before
    }
  }

  wait(200ms)
  tab.tap("Copy a link")
  expect tab.copied() != ""
}

test "a press that begins in that second is ignored however long it's held" {
  set_time_limit(8m)
  (tab, hand) = (open_on(:phone_without_gpu), each(Hand.all))
  arrive(tab, :handed_over)
  wait(950ms)
  press(tab, hand, check, held_for: 200ms)
  expect is_studied_afresh(tab)
  press(tab, hand, check)
  expect status(tab).starts_with("Not yet.")
}

test "in a window of any size, a button that's tapped twice costs no more than if it's tapped once" {
  set_time_limit(8m)
  (width, height) = each((390, 780), (844, 390), (667, 331), (1366, 625), (640, 260), (640, 220))
  tab = open_on(:phone_without_gpu)
  tab.resize(width, height)
  tap_twice(tab, "Find me a puzzle", 600ms)
  tab.press("escape")
  expect status(tab).starts_with("A younger vein cuts")

  // A question may lie over the footer, and then its answer uncovers a button.
  for answer in ["Keep trying", "Show me"] {
    wait(1500ms)
    tab.click("Give up")
    wait(1s)
    tap_twice(tab, answer, 600ms)
    tab.press("escape")
    expect not status(tab).starts_with("Not yet") and vein_count(tab) == 6
  }
}
