// What the page's tests need to play the game, and to look at its picture.
import shading { Vec2, vec2 }
import test_tabs { BrowserTab, TestColor, css, open_blank_tab, wait }
import ./draw/camera
import ./draw/lens { Lens }
import ./loupe { Loupe }

// ## Playing

// The software GPU is slow, so the window is small, and the tab draws only when a test looks.
pub fn open_beach(address: Str = "/", browser: Str = "tab", has_touch: Bool = false) -> BrowserTab {
  tab = open_blank_tab(browser: browser)
  if has_touch { tab.add_touch_screen() }
  tab.add_gpu()
  tab.resize(820, 380)
  tab.set_frame_rate(5)
  tab.set_gpu_drawing(false)
  tab.visit(address)
  wait(400ms)
  tab
}

// A touch screen. It's much quicker to test with no GPU, though the game's time then stands still.
pub fn open_phone(address: Str = "/", has_gpu: Bool = false) -> BrowserTab {
  tab = open_blank_tab()
  tab.add_touch_screen()
  if has_gpu {
    tab.add_gpu()
    tab.set_gpu_drawing(false)
  }

  tab.resize(390, 780)
  tab.set_frame_rate(20)
  visit(tab, address)
  tab
}

// Taps whatever is at this pixel of the window.
pub fn touch(tab: BrowserTab, x: F64, y: F64) {
  uppermost = css(if tab.count(css("dialog")) > 0 { "dialog" } else { "main" })
  box = tab.bounding_box(uppermost)
  tab.finger_down(uppermost, x - box.x, y - box.y)
  tab.finger_up()
}

pub fn middle_of(tab: BrowserTab, target: Str) -> (F64, F64) {
  box = tab.bounding_box(target)
  (box.x + box.width / 2, box.y + box.height / 2)
}

pub fn reload(tab: BrowserTab) {
  tab.reload()
  wait(400ms)
}

// Pastes an address into a tab that's open.
pub fn visit(tab: BrowserTab, address: Str) {
  tab.visit(address)
  wait(400ms)
}

pub fn open_page() -> BrowserTab {
  tab = open_beach()
  tab.click("New stone")
  tab
}

// Draws one frame, which takes a fifth of a second.
pub fn redraw(tab: BrowserTab) {
  tab.set_gpu_drawing(true)
  wait(200ms)
  tab.set_gpu_drawing(false)
}

// The canvas's pixel for a place on the beach.
pub fn pixel_at(tab: BrowserTab, place: Vec2) -> (F64, F64) {
  box = tab.bounding_box(css("canvas"))
  framing = camera.framing(F32(box.width / box.height))
  share = (place - framing.top_left) / framing.size
  (F64(share.x) * box.width, F64(share.y) * box.height)
}

pub fn point_at(tab: BrowserTab, place: Vec2) {
  (x, y) = pixel_at(tab, place)
  tab.point_at(css("canvas"), x, y)
}

pub fn drag(tab: BrowserTab, from: Vec2, to: Vec2) {
  point_at(tab, from)
  tab.pointer_down()
  point_at(tab, to)
  tab.pointer_up()
}

pub fn tap(tab: BrowserTab, at: Vec2) { drag(tab, at, at) }

// Leaves three healed veins, with chrysocolla and Flood chosen for the next.
pub fn make_three_veins(tab: BrowserTab) {
  for k in 0..3 { tap(tab, vec2(F32(k) * 150 - 150, F32(k % 2) * 120)) }
  wait(9s)
  tab.click("Chrysocolla")
  tab.click("Flood")
}

// It waits until the study's buttons can be pressed.
pub fn hand_over(tab: BrowserTab) {
  tab.click("Hand it to a friend")
  wait(1600ms)
}

// Moves the rows by the keys, as a player can.
pub fn arrange(tab: BrowserTab, names: [Str]) {
  for place, name in names {
    from = listed(tab).find(name) else panic("every vein is listed")
    if from == place { continue }
    tab.press_in("Move {name}", "space")
    for _ in place..from { tab.press("up") }
    tab.press("space")
  }
}

pub fn status(tab: BrowserTab) -> Text { tab.texts(css("aside > [role=status]")).join("") }

pub fn vein_count(tab: BrowserTab) -> Int {
  label = tab.attribute(css("canvas"), "aria-label") else panic("the canvas has a label")
  label.words().list().filter_map(word => word.to_int()).first() else panic("it counts the veins")
}

// The milligrams that are supplied, in veins and left over.
pub fn ledger(tab: BrowserTab) -> List<Int> {
  tab.texts(css(".ledger dd")).filter_map(text => text.replace(",", "").replace(" mg", "").to_int())
}

pub fn listed(tab: BrowserTab) -> List<Text> { tab.texts(css(".order .name")) }

// The chosen mineral and flow.
pub fn choices(tab: BrowserTab) -> List<Text> {
  tab.texts(css("[aria-pressed=true]")).map(text => text.replace("●", "").replace("○", "").trim())
}

pub fn named_crossing(tab: BrowserTab) -> Text { tab.texts(css(".crossing")).join("") }

// Presses the button, and gives the link as an address on this site.
pub fn copy_link(tab: BrowserTab) -> Text {
  tab.set_clipboard("")
  tab.click("Copy a link")
  (site, some(code)) =
    (tab.copied() else "").cut('#') else panic("a link is copied: {tab.screen()}")
  if not (site.starts_with("http") and site.ends_with("/")) { panic("it's a whole address") }
  "/#{code}"
}

// ## Looking

// Whether these all show without scrolling, above a footer whose buttons are all in the window.
pub fn is_clear_of_footer(tab: BrowserTab, selector: Str) -> Bool {
  (footer, panel) = (tab.bounding_box(css("aside footer")), tab.bounding_box(css("aside")))
  tab.bounding_boxes(css(selector)).all(it => panel.y <= it.y and it.y + it.height <= footer.y)
    and tab.bounding_boxes(css("aside footer button")).all(it => it.y + it.height <= 780)
    and tab.bounding_box(css("aside > [role=status]")).y >= panel.y
    and not tab.overflows_horizontally(css("aside"))
}

pub fn color_at(tab: BrowserTab, place: Vec2) -> TestColor {
  (x, y) = pixel_at(tab, place)
  tab.color_at(css("canvas"), x, y)
}

// The colors down a line, a pixel apart.
pub fn column(tab: BrowserTab, top: Vec2, count: Int) -> List<TestColor> {
  (x, y) = pixel_at(tab, top)
  List.filled_by(count, k => tab.color_at(css("canvas"), x, y + F64(k)))
}

// The brightest red within a few pixels of a place.
pub fn brightest_near(tab: BrowserTab, place: Vec2) -> Int {
  List.filled_by(25, k => color_at(tab, place + vec2(F32(k % 5 - 2), F32(k / 5 - 2)) * 3.5).r).max()
    else 0
}

// The middle of the loupe's glass, while it's in its first corner.
pub fn lens_center(tab: BrowserTab) -> Vec2 {
  box = tab.bounding_box(css("canvas"))
  Lens.new(Loupe.new(), camera.framing(F32(box.width / box.height))).center
}

pub fn is_sea(color: TestColor) -> Bool { color.g > color.r + 15 and color.b > color.r }

pub fn is_sand(color: TestColor) -> Bool { color.r > color.g > color.b and color.r > 120 }

pub fn is_fluid(color: TestColor) -> Bool { color.b > 75 and color.b > color.r + 20 }

pub fn is_hollow(color: TestColor) -> Bool { max(color.r, color.b) < 50 }

pub fn is_white(color: TestColor) -> Bool { min(color.r, color.g) > 150 and color.b > 150 }

pub fn is_orange(color: TestColor) -> Bool {
  color.r > 120 and color.r > color.g + 35 > color.b + 35
}

pub fn is_blue(color: TestColor) -> Bool { color.b > 110 and color.b > color.r + 50 }

pub fn is_red(color: TestColor) -> Bool { color.r > 230 and color.g < 90 and color.b < 90 }

// Which mineral a color is, by its hue. It's "" for the rock, and none if it's too dim to tell.
pub fn mineral_of(color: TestColor) -> Text? {
  TestColor { r, g, b, .. } = color
  (most, least) = (max(r, max(g, b)), min(r, min(g, b)))
  if most < 70 { return "" }
  if most < 105 { return none }
  if (most - least) * 7 < most { return "Quartz" }

  hue = (F64(g - b) * 1.732).atan2(F64(2 * r - g - b)).to_degrees().to_int_clamped()
  match hue {
    -110..=-65 => "Amethyst"
    -30..=2 => "Calcite"
    6..=30 => "Carnelian"
    36..=60 => "Pyrite"
    120..=160 => "Malachite"
    170..=180 | -180..=-165 => "Chrysocolla"
    -150..=-125 => "Azurite"
    else => none
  }
}
