// Keeps the second half of a double tap from costing a stone or a try. Which defense it meets
// depends on what the first half did:
//
// 1. If that handed the stone over, solved it or went back to it (screens.stet), or if it closed a
//    dialog that lay over the footer, the footer is held for a second.
// 2. If it checked a wrong order, the same button is still there, and ignores a repeat.
// 3. If it began to polish the slab, the buttons that would replace it are also disabled until
//    that's over.
// 4. If it opened a question, the dialog itself makes a second press harmless (question.stet).
import browser
import page
import ../paint
import ../replay { Replay }
import ./scrolling

const double_tap_ms = 1000.0

// ## 1. Holding the footer
// This goes by when a press was made, since a busy page hears of it much later.

// These are on the clock of an event's `time_stamp`. `ready_at` is none until a screen that's held
// has been painted, and `pressed_at` is when the press that's under way began.
var ready_at: F64? = 0.0
var pressed_at: F64? = none

// The footer ignores any press that begins before the screen has shown, as it now is, for a second.
pub action hold_footer() {
  restart if running

  @ready_at = none
  await paint.done()
  @ready_at = window.performance.now() + double_tap_ms
}

// The screen that was held has gone, and no tap brought up this one.
pub fn release_footer() {
  hold_footer.stop()
  @ready_at = 0.0
}

pub fn note_press(time_stamp: F64) { @pressed_at = time_stamp }

// This hears each click before any button does.
pub fn guard(whole_page: HTMLElement) { whole_page.on_click(click => vet(click), capture: true) }

fn vet(click: browser.PointerEvent) {
  // A screen reader may click with no press before it.
  began = @pressed_at.take() else window.performance.now()
  is_ready = @ready_at is some(ready) and began >= ready
  if is_inside(click, "aside footer") and not is_ready { click.stop_immediate_propagation() }

  // In a short window, answering a question uncovers the footer.
  if is_inside(click, "dialog button") and is_over_footer(click) { hold_footer() }
}

fn is_inside(event: Event, selector: Str) -> Bool {
  event.target?.as<Element>()?.closest(selector) is not none
}

fn is_over_footer(click: browser.PointerEvent) -> Bool {
  point = page.Rect { x: click.client_x, y: click.client_y, width: 1.0, height: 1.0 }
  page.rect("aside footer")?.overlaps(point) == true
}

// ## 2. Checking the same order twice

pub helper order_checks() {
  // The list that was last checked, and when.
  var last: (List<Int>, F64)? = none

  // Whether to take this click as a check. Someone who has scrolled away from the answer is asking
  // for it again.
  pub fn admit(click: PointerEvent, guess: List<Int>) -> Bool {
    is_second_half = @last is some((checked, at))
      and checked == guess
      and click.time_stamp < at + double_tap_ms
      and (click.touch or click.click_count > 1)
      and scrolling.is_at_top()
    if not is_second_half { @last = (guess, click.time_stamp) }
    not is_second_half
  }
}

// ## 3. Replacing a slab as it's polished

pub fn is_too_soon_to_replace(replay: Replay) -> Bool { replay.polish < 1 }
