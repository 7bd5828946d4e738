// Playing the game on the page.
import shading { Vec2, vec2 }
import test_tabs { BrowserTab, css, wait }
import ../draw/camera
import ./reading { listed }

// Taps whatever is at this pixel of the window.
pub fn touch(tab: BrowserTab, x: F64, y: F64) {
  uppermost = css(if tab.count(css("dialog")) > 0 { "dialog" } else { "main" })
  box = tab.bounding_box(uppermost)
  tab.finger_down(uppermost, x - box.x, y - box.y)
  tab.finger_up()
}

pub fn middle_of(tab: BrowserTab, target: Str) -> (F64, F64) {
  box = tab.bounding_box(target)
  (box.x + box.width / 2, box.y + box.height / 2)
}

// The canvas's pixel for a place on the beach.
pub fn pixel_at(tab: BrowserTab, place: Vec2) -> (F64, F64) {
  box = tab.bounding_box(css("canvas"))
  framing = camera.framing(F32(box.width / box.height))
  share = (place - framing.top_left) / framing.size
  (F64(share.x) * box.width, F64(share.y) * box.height)
}

pub fn point_at(tab: BrowserTab, place: Vec2) {
  (x, y) = pixel_at(tab, place)
  tab.point_at(css("canvas"), x, y)
}

pub fn drag(tab: BrowserTab, from: Vec2, to: Vec2) {
  point_at(tab, from)
  tab.pointer_down()
  point_at(tab, to)
  tab.pointer_up()
}

pub fn tap(tab: BrowserTab, at: Vec2) { drag(tab, at, at) }

// Leaves three healed veins, with chrysocolla and Flood chosen for the next.
pub fn make_three_veins(tab: BrowserTab) {
  for k in 0..3 { tap(tab, vec2(F32(k) * 150 - 150, F32(k % 2) * 120)) }
  wait(9s)
  tab.click("Chrysocolla")
  tab.click("Flood")
}

// It waits until the study's buttons can be pressed.
pub fn hand_over(tab: BrowserTab) {
  tab.click("Hand it to a friend")
  wait(1600ms)
}

// Moves the rows by the keys, as a player can.
pub fn arrange(tab: BrowserTab, names: [Str]) {
  for place, name in names {
    from = listed(tab).find(name) else panic("every vein is listed")
    if from == place { continue }
    tab.press_in("Move {name}", "space")
    for _ in place..from { tab.press("up") }
    tab.press("space")
  }
}

// Presses the button, and gives the link as an address on this site.
pub fn copy_link(tab: BrowserTab) -> Text {
  tab.set_clipboard("")
  tab.click("Copy a link")
  (site, some(code)) =
    (tab.copied() else "").cut('#') else panic("a link is copied: {tab.screen()}")
  if not (site.starts_with("http") and site.ends_with("/")) { panic("it's a whole address") }
  "/#{code}"
}
