// Looking at the picture.
import shading { Vec2, vec2 }
import test_tabs { BrowserTab, TestColor, css, wait }
import ../draw/camera
import ../draw/lens { Lens }
import ../loupe { Loupe }
import ./playing { pixel_at }

// Draws one frame, which takes a fifth of a second.
pub fn redraw(tab: BrowserTab) {
  tab.set_gpu_drawing(true)
  wait(200ms)
  tab.set_gpu_drawing(false)
}

pub fn color_at(tab: BrowserTab, place: Vec2) -> TestColor {
  (x, y) = pixel_at(tab, place)
  tab.color_at(css("canvas"), x, y)
}

// The colors down a line, a pixel apart.
pub fn column(tab: BrowserTab, top: Vec2, count: Int) -> List<TestColor> {
  (x, y) = pixel_at(tab, top)
  List.filled_by(count, k => tab.color_at(css("canvas"), x, y + F64(k)))
}

// The brightest red within a few pixels of a place.
pub fn brightest_near(tab: BrowserTab, place: Vec2) -> Int {
  List.filled_by(25, k => color_at(tab, place + vec2(F32(k % 5 - 2), F32(k / 5 - 2)) * 3.5).r).max()
    else 0
}

// The middle of the loupe's glass, while it's in its first corner.
pub fn lens_center(tab: BrowserTab) -> Vec2 {
  box = tab.bounding_box(css("canvas"))
  Lens.new(Loupe.new(), camera.framing(F32(box.width / box.height))).center
}

pub fn is_sea(color: TestColor) -> Bool { color.g > color.r + 15 and color.b > color.r }

pub fn is_sand(color: TestColor) -> Bool { color.r > color.g > color.b and color.r > 120 }

pub fn is_fluid(color: TestColor) -> Bool { color.b > 75 and color.b > color.r + 20 }

pub fn is_hollow(color: TestColor) -> Bool { max(color.r, color.b) < 50 }

pub fn is_white(color: TestColor) -> Bool { min(color.r, color.g) > 150 and color.b > 150 }

pub fn is_orange(color: TestColor) -> Bool {
  color.r > 120 and color.r > color.g + 35 > color.b + 35
}

pub fn is_blue(color: TestColor) -> Bool { color.b > 110 and color.b > color.r + 50 }

pub fn is_red(color: TestColor) -> Bool { color.r > 230 and color.g < 90 and color.b < 90 }

// Which mineral a color is, by its hue. It's "" for the rock, and none if it's too dim to tell.
pub fn mineral_of(color: TestColor) -> Text? {
  TestColor { r, g, b, .. } = color
  (most, least) = (max(r, max(g, b)), min(r, min(g, b)))
  if most < 70 { return "" }
  if most < 105 { return none }
  if (most - least) * 7 < most { return "Quartz" }

  hue = (F64(g - b) * 1.732).atan2(F64(2 * r - g - b)).to_degrees().to_int_clamped()
  match hue {
    -110..=-65 => "Amethyst"
    -30..=2 => "Calcite"
    6..=30 => "Carnelian"
    36..=60 => "Pyrite"
    120..=160 => "Malachite"
    170..=180 | -180..=-165 => "Chrysocolla"
    -150..=-125 => "Azurite"
    else => none
  }
}
