// Reading what the panel says, and what's in sight there.
import test_tabs { BrowserTab, css }

// Each screen has these at the top of the panel.
pub const opening_words = "aside > [role=status]"

pub fn status(tab: BrowserTab) -> Text { tab.texts(css(opening_words)).join("") }

pub fn vein_count(tab: BrowserTab) -> Int {
  label = tab.attribute(css("canvas"), "aria-label") else panic("the canvas has a label")
  label.words().list().filter_map(word => word.to_int()).first() else panic("it counts the veins")
}

// The milligrams that are supplied, in veins and left over.
pub fn ledger(tab: BrowserTab) -> List<Int> {
  tab.texts(css(".ledger dd")).filter_map(text => text.replace(",", "").replace(" mg", "").to_int())
}

pub fn listed(tab: BrowserTab) -> List<Text> { tab.texts(css(".order .name")) }

pub fn in_loupe(tab: BrowserTab) -> List<Text> { tab.texts(css(".order li:has(small) .name")) }

// The chosen mineral and flow.
pub fn choices(tab: BrowserTab) -> List<Text> {
  tab.texts(css("[aria-pressed=true]")).map(text => text.replace("●", "").replace("○", "").trim())
}

pub fn caption(tab: BrowserTab) -> Text { tab.texts(css(".caption")).join("") }

pub fn named_crossing(tab: BrowserTab) -> Text { tab.texts(css(".crossing")).join("") }

// Whether all of these show whole, between the panel's top and its footer.
pub fn is_in_sight(tab: BrowserTab, selector: Str) -> Bool {
  (top, bottom) = (tab.bounding_box(css("aside")).y, tab.bounding_box(css("aside footer")).y)
  tab.bounding_boxes(css(selector)).all(it => top <= it.y and it.y + it.height <= bottom)
}

// Whether the footer's buttons all show whole, in a panel that fits the window.
pub fn is_footer_whole(tab: BrowserTab, window_height: Int) -> Bool {
  panel = tab.bounding_box(css("aside"))
  bottom = min(panel.y + panel.height, F64(window_height))
  tab.bounding_boxes(css("aside footer button")).all(it => it.y + it.height <= bottom)
    and not tab.overflows_horizontally(css("aside, aside footer button"))
}

// Whether these show with no scrolling, along with the opening words and the whole footer.
pub fn fits_unscrolled(tab: BrowserTab, selector: Str, window_height: Int) -> Bool {
  is_in_sight(tab, "{opening_words}, {selector}") and is_footer_whole(tab, window_height)
}
