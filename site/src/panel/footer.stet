// Keeps the second half of a double tap from the buttons that the first half brought up. It goes by
// when a press was made, since a busy page hears of it much later.
import browser
import page
import ../paint

pub const double_tap_ms = 1000.0

// These are on the clock of an event's `time_stamp`. `ready_at` is none until a screen that's held
// has been painted, and `pressed_at` is when the press that's under way began.
var ready_at: F64? = 0.0
var pressed_at: F64? = none

// The footer ignores any press that begins before the screen has shown, as it now is, for a second.
pub action hold() {
  restart if running

  @ready_at = none
  await paint.done()
  @ready_at = window.performance.now() + double_tap_ms
}

// The screen that was held has gone, and no tap brought up this one.
pub fn release() {
  hold.stop()
  @ready_at = 0.0
}

pub fn note_press(time_stamp: F64) { @pressed_at = time_stamp }

// This hears each click before any button does.
pub fn guard(whole_page: HTMLElement) { whole_page.on_click(click => vet(click), capture: true) }

fn vet(click: browser.PointerEvent) {
  // A screen reader may click with no press before it.
  began = @pressed_at.take() else window.performance.now()
  is_ready = @ready_at is some(ready) and began >= ready
  if is_inside(click, "aside footer") and not is_ready { click.stop_immediate_propagation() }

  // In a short window, answering a question uncovers the footer.
  if is_inside(click, "dialog button") and is_over_footer(click) { hold() }
}

fn is_inside(event: Event, selector: Str) -> Bool {
  event.target?.as<Element>()?.closest(selector) is not none
}

fn is_over_footer(click: browser.PointerEvent) -> Bool {
  point = page.Rect { x: click.client_x, y: click.client_y, width: 1.0, height: 1.0 }
  page.rect("aside footer")?.overlaps(point) == true
}
