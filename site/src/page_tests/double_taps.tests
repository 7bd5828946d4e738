// Presses that come too soon to be meant for the screen that gets them.
import shading { vec2 }
import test_tabs { BrowserTab, becomes_true, css, wait }
import ../testing/devices { open_on, reload, visit }
import ../testing/links { eight_veins }
import ../testing/playing {
  arrange, copy_link, give_up, middle_of, strike_three_veins, tap, three_veins_in_order, touch,
}
import ../testing/reading { status, vein_count }

with test_tabs

type Stage = making | studying | polished

// Leaves a stone of three veins as the kept one.
fn play_as_far_as(tab: BrowserTab, stage: Stage) {
  tab.click("New stone")
  strike_three_veins(tab)
  if stage == :making { return }
  tab.click("Hand it to a friend")
  wait(1500ms)
  if stage == :polished { give_up(tab) }
}

fn give_up_a_link(tab: BrowserTab) {
  visit(tab, "/#{eight_veins}")
  give_up(tab)
  wait(1s)
}

fn tap_twice(tab: BrowserTab, button: Str, gap: Duration) {
  (x, y) = middle_of(tab, button)
  touch(tab, x, y)
  wait(gap)
  touch(tab, x, y)
}

fn is_studied_afresh(tab: BrowserTab) -> Bool {
  status(tab).starts_with("A younger vein cuts") and vein_count(tab) == 3
}

test "a double tap on Back to my stone keeps a polished slab, and a later tap replaces it" {
  set_time_limit(8m)
  tab = open_on(each(:phone_without_gpu, :phone_with_gpu))
  play_as_far_as(tab, :polished)
  for gap in [600ms, 200ms, 900ms] {
    give_up_a_link(tab)
    tap_twice(tab, "Back to my stone", gap)
    expect tab.count(css(".history li")) == 3
    reload(tab)
    expect tab.count(css(".history li")) == 3
  }

  give_up_a_link(tab)
  tap_twice(tab, "Back to my stone", 1500ms)
  expect vein_count(tab) == 0
}

test "a double tap on Back to my stone doesn't hand over a stone that's being made" {
  set_time_limit(8m)
  tab = open_on(:phone_without_gpu)
  play_as_far_as(tab, :making)
  give_up_a_link(tab)
  tap_twice(tab, "Back to my stone", 600ms)
  wait(1s)
  tap(tab, vec2(0, 100))
  expect vein_count(tab) == 4
}

test "a double tap on Hand it to a friend or Back to my stone spends no try" {
  set_time_limit(8m)
  tab = open_on(:phone_without_gpu)
  play_as_far_as(tab, :making)
  tap_twice(tab, "Hand it to a friend", 600ms)
  expect is_studied_afresh(tab)
  give_up_a_link(tab)
  tap_twice(tab, "Back to my stone", 600ms)
  expect is_studied_afresh(tab)

  wait(1s)
  arrange(tab, three_veins_in_order)
  tab.tap("Check this order")
  expect status(tab).starts_with("Right, at the first try!")
}

test "a double tap or a double click on a wrong Check this order is one try" {
  set_time_limit(8m)
  tab = open_on(:phone_without_gpu)
  play_as_far_as(tab, :studying)
  tap_twice(tab, "Check this order", each(200ms, 900ms))
  expect status(tab).starts_with("Not yet.")
  wait(1s)
  tab.double_click("Check this order")
  arrange(tab, three_veins_in_order)
  tab.tap("Check this order")
  expect status(tab).starts_with("Right, after 3 tries!")
}

// ## Every such screen, button and hand

type Arrival = handed_over | solved | link_solved | back_to(Stage)

// It returns as the screen comes up.
fn arrive(tab: BrowserTab, arrival: Arrival) {
  match arrival {
    :handed_over => {
      play_as_far_as(tab, :making)
      tab.click("Hand it to a friend")
    }
    :solved | :link_solved => {
      play_as_far_as(tab, :studying)
      if arrival == :link_solved { visit(tab, copy_link(tab)) }
      arrange(tab, three_veins_in_order)
      tab.click("Check this order")
    }
    :back_to(stage) => {
      play_as_far_as(tab, stage)
      visit(tab, "/#{eight_veins}")
      tab.click("Back to my stone")
    }
  }

  is_being_made = arrival == :back_to(:making)
  expect becomes_true(
    1s,
    () => vein_count(tab) == 3 and tab.is_visible("Hand it to a friend") == is_being_made,
  )
}

type Hand = finger | mouse | enter | space

fn press(tab: BrowserTab, hand: Hand, button: Str, held_for: Duration = 0s) {
  match hand {
    :finger => tab.finger_down(button, 10.0, 10.0)
    :mouse => {
      tab.point_at(button, 10.0, 10.0)
      tab.pointer_down()
    }
    :enter | :space => {
      tab.focus(button)
      tab.key_down(hand.name)
    }
  }

  wait(held_for)
  match hand {
    :finger => tab.finger_up()
    :mouse => tab.pointer_up()
    :enter | :space => {
      if held_for > 0s { tab.key_repeat(hand.name) }
      tab.key_up(hand.name)
    }
  }
}

// All that a button can change.
fn state(tab: BrowserTab) -> List<Text?> {
  [tab.screen(), tab.stored(:local, "stone"), tab.stored(:local, "link"), tab.copied()]
}

test "a footer ignores every press that begins in its first second, and takes the next" {
  set_time_limit(8m)
  tab = open_on(:phone_without_gpu)
  arrive(
    tab,
    each(
      :handed_over,
      :solved,
      :link_solved,
      :back_to(:making),
      :back_to(:studying),
      :back_to(:polished),
    ),
  )
  tab.set_clipboard("")
  before = state(tab)
  buttons = tab.texts(css("aside footer button:enabled"))
  for pause in [0ms, 600ms, 350ms] {
    wait(pause)
    for hand in Hand.all {
      for button in buttons { press(tab, hand, button) }
      expect state(tab) == before
    }
  }

  wait(200ms)
  tab.tap("Copy a link")
  expect tab.copied() != ""
}

test "a press that begins in that second is ignored however long it's held" {
  set_time_limit(8m)
  (tab, hand) = (open_on(:phone_without_gpu), each(Hand.all))
  arrive(tab, :handed_over)
  wait(950ms)
  press(tab, hand, "Check this order", held_for: 200ms)
  expect is_studied_afresh(tab)
  press(tab, hand, "Check this order")
  expect status(tab).starts_with("Not yet.")
}

test "in a window of any size, a button that's tapped twice costs no more than if it's tapped once" {
  set_time_limit(8m)
  (width, height) = each((390, 780), (844, 390), (667, 331), (1366, 625), (640, 260), (640, 220))
  tab = open_on(:phone_without_gpu)
  tab.resize(width, height)
  tap_twice(tab, "Find me a puzzle", 600ms)
  tab.press("escape")
  expect status(tab).starts_with("A younger vein cuts")

  // A question may lie over the footer, and then its answer uncovers a button.
  for answer in ["Keep trying", "Show me"] {
    wait(1500ms)
    tab.click("Give up")
    wait(1s)
    tap_twice(tab, answer, 600ms)
    tab.press("escape")
    expect not status(tab).starts_with("Not yet") and vein_count(tab) == 6
  }
}
