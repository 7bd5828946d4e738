// Playing the game on the page.
import shading { Vec2, vec2 }
import test_tabs { BrowserTab, css, wait }
import ../code
import ../draw/camera
import ./devices { reload }
import ./reading { in_loupe, listed, status }

pub const sea_switch = "Let the sea strike it"

// ## Pointing

pub const middle: Vec2 = vec2(0, 0)

// Taps whatever is at this pixel of the window.
pub fn touch(tab: BrowserTab, x: F64, y: F64) {
  uppermost = css(if tab.count(css("dialog")) > 0 { "dialog" } else { "main" })
  box = tab.bounding_box(uppermost)
  tab.finger_down(uppermost, x - box.x, y - box.y)
  tab.finger_up()
}

pub fn middle_of(tab: BrowserTab, target: Str) -> (F64, F64) {
  box = tab.bounding_box(target)
  (box.x + box.width / 2, box.y + box.height / 2)
}

// The canvas's pixel for a place on the beach.
pub fn pixel_at(tab: BrowserTab, place: Vec2) -> (F64, F64) {
  box = tab.bounding_box(css("canvas"))
  framing = camera.framing(F32(box.width / box.height))
  share = (place - framing.top_left) / framing.size
  (F64(share.x) * box.width, F64(share.y) * box.height)
}

pub fn point_at(tab: BrowserTab, place: Vec2) {
  (x, y) = pixel_at(tab, place)
  tab.point_at(css("canvas"), x, y)
}

pub fn drag(tab: BrowserTab, from: Vec2, to: Vec2) {
  point_at(tab, from)
  tab.pointer_down()
  point_at(tab, to)
  tab.pointer_up()
}

pub fn tap(tab: BrowserTab, at: Vec2) { drag(tab, at, at) }

// ## Making a stone

pub const three_veins_in_order: List<Str> = ["Quartz", "Carnelian", "Azurite"]

pub fn strike_three_veins(tab: BrowserTab) {
  for k in 0..3 { tap(tab, vec2(F32(k) * 100 - 100, F32(k % 2) * -100)) }
}

// Leaves three healed veins, with chrysocolla and Flood chosen for the next.
pub fn leave_half_made(tab: BrowserTab) {
  strike_three_veins(tab)
  wait(9s)
  tab.click("Chrysocolla")
  tab.click("Flood")
}

// Three veins in a triangle, so that each crosses the other two: carnelian, then quartz, then
// azurite.
pub fn make_triangle(tab: BrowserTab) {
  tab.click("Trickle")
  tab.click("Carnelian")
  drag(tab, vec2(0, 170), vec2(330, 170))
  tab.click("Quartz")
  drag(tab, vec2(-130, 0), vec2(35, -286))
  tab.click("Azurite")
  drag(tab, vec2(130, 0), vec2(-35, -286))
}

// ## Studying it

// It waits until the study's buttons can be pressed.
pub fn hand_over(tab: BrowserTab) {
  tab.click("Hand it to a friend")
  wait(1600ms)
}

// Moves the rows by the keys, as a player can.
pub fn arrange(tab: BrowserTab, names: [Str]) {
  for place, name in names {
    from = listed(tab).find(name) else panic("every vein is listed")
    if from == place { continue }
    tab.press_in("Move {name}", "space")
    for _ in place..from { tab.press("up") }
    tab.press("space")
  }
}

pub fn give_up(tab: BrowserTab) {
  tab.click("Give up")
  tab.click("Show me")
}

// The vein that the panel says is in the loupe once it's there, or "" if there's none.
pub fn named_at(tab: BrowserTab, place: Vec2) -> Text {
  point_at(tab, place)
  in_loupe(tab).join("")
}

// ## Sending and keeping it

// Presses the button, and gives the link as an address on this site.
pub fn copy_link(tab: BrowserTab) -> Text {
  tab.set_clipboard("")
  tab.click("Copy a link")
  (site, some(code)) =
    (tab.copied() else "").cut('#') else panic("a link is copied: {tab.screen()}")
  if not (site.starts_with("http") and site.ends_with("/")) { panic("it's a whole address") }
  "/#{code}"
}

// Checks a wrong order twice, moves a vein and reloads, and then gives the true order.
pub fn solve_across_a_reload(tab: BrowserTab) {
  address = copy_link(tab)
  recipe = code.read(address[2..]) else panic("the link is sound")
  tab.click("Check this order")
  tab.click("Check this order")
  before = listed(tab)
  arrange(tab, [before[1]])
  moved = listed(tab)
  reload(tab)
  expect moved != before and listed(tab) == moved and copy_link(tab) == address

  arrange(tab, recipe.strikes.map(strike => strike.mineral.label))
  tab.click("Check this order")
  expect status(tab).starts_with("Right, after 3 tries!")
}
