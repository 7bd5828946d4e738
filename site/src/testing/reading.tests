// Reading what the panel says, and what's in sight there.
import test_tabs { BrowserTab, css }

pub fn status(tab: BrowserTab) -> Text { tab.texts(css("aside > [role=status]")).join("") }

pub fn vein_count(tab: BrowserTab) -> Int {
  label = tab.attribute(css("canvas"), "aria-label") else panic("the canvas has a label")
  label.words().list().filter_map(word => word.to_int()).first() else panic("it counts the veins")
}

// The milligrams that are supplied, in veins and left over.
pub fn ledger(tab: BrowserTab) -> List<Int> {
  tab.texts(css(".ledger dd")).filter_map(text => text.replace(",", "").replace(" mg", "").to_int())
}

pub fn listed(tab: BrowserTab) -> List<Text> { tab.texts(css(".order .name")) }

// The chosen mineral and flow.
pub fn choices(tab: BrowserTab) -> List<Text> {
  tab.texts(css("[aria-pressed=true]")).map(text => text.replace("●", "").replace("○", "").trim())
}

pub fn named_crossing(tab: BrowserTab) -> Text { tab.texts(css(".crossing")).join("") }

// Whether these all show without scrolling, above a footer whose buttons are all in the window.
pub fn is_clear_of_footer(tab: BrowserTab, selector: Str) -> Bool {
  (footer, panel) = (tab.bounding_box(css("aside footer")), tab.bounding_box(css("aside")))
  tab.bounding_boxes(css(selector)).all(it => panel.y <= it.y and it.y + it.height <= footer.y)
    and tab.bounding_boxes(css("aside footer button")).all(it => it.y + it.height <= 780)
    and tab.bounding_box(css("aside > [role=status]")).y >= panel.y
    and not tab.overflows_horizontally(css("aside"))
}
