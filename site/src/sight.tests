// The page's tests of what's in sight in the panel.
import test_tabs { BrowserTab, css }
import ./helpers { arrange, listed, open_phone, status }
import ./lasting { eight_veins }

with test_tabs

const check = "Check this order"
const opening_words = "aside > [role=status]"

const true_order: List<Str> = [
  "Calcite", "Pyrite", "Quartz", "Chrysocolla", "Carnelian", "Malachite", "Azurite", "Amethyst",
]

// Whether all of these show whole, between the panel's top and its footer.
fn is_in_sight(tab: BrowserTab, selector: Str) -> Bool {
  (top, bottom) = (tab.bounding_box(css("aside")).y, tab.bounding_box(css("aside footer")).y)
  tab.bounding_boxes(css(selector)).all(it => top <= it.y and it.y + it.height <= bottom)
}

fn scroll_to_foot(tab: BrowserTab) { tab.scroll_by(css("aside"), 0.0, 1000.0) }

test "on a phone, each answer is in sight after scrolling to the eighth vein" {
  set_time_limit(8m)
  tab = open_phone("/#{eight_veins}", has_gpu: true)
  for _ in 0..2 {
    scroll_to_foot(tab)
    expect is_in_sight(tab, ".order li:last-child") and not is_in_sight(tab, opening_words)
    tab.tap(check)
    expect status(tab)
      == "Not yet. At the red ring the pyrite cuts the calcite, so it's the younger."
    expect is_in_sight(tab, opening_words)
  }

  arrange(tab, true_order)
  scroll_to_foot(tab)
  tab.tap(check)
  expect status(tab)
    == "Right, after 3 tries! 2 orders fit the crossings. Yours is the one that happened."
  expect is_in_sight(tab, opening_words)
}

test "a puzzle that's found from the foot of the first screen opens at its instructions" {
  set_time_limit(8m)
  tab = open_phone()
  scroll_to_foot(tab)
  expect not is_in_sight(tab, opening_words)
  tab.tap("Find me a puzzle")
  expect listed(tab).size == 6 and is_in_sight(tab, "{opening_words}, .order li")
}
