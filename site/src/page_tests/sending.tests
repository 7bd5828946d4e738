// Sending a stone by a link.
import shading { vec2 }
import test_tabs { wait }
import ../panel/sending { Copier }
import ../testing/devices { open_bare_stone_on, open_on }
import ../testing/playing { copy_link, drag, hand_over, sea_switch }
import ../testing/reading { listed, status, vein_count }

with test_tabs

test "a link is copied while a crack heals, which goes on healing, and is the same once it has" {
  set_time_limit(8m)
  tab = open_bare_stone_on(:laptop_with_gpu)
  expect tab.is_disabled("Copy a link")
  tab.click("Calcite")
  drag(tab, vec2(-100, 0), vec2(100, 0))
  expect tab.is_disabled("Copy a link")
  drag(tab, vec2(0, -100), vec2(0, 100))
  wait(4s)
  link = copy_link(tab)
  expect tab.is_visible("Link copied. 1 crossing, and 1 order fits.")
  expect status(tab) == "Quartz grows from both walls." and tab.address() == "/"
  wait(9s)
  expect copy_link(tab) == link
}

test "copying a link leaves the sea at work, and tells a study nothing" {
  set_time_limit(8m)
  tab = open_on(:laptop_with_gpu)
  _ = copy_link(tab)
  wait(9s)
  expect tab.is_checked(sea_switch) and vein_count(tab) == 3

  tab.click("Find me a puzzle")
  names = listed(tab)
  _ = copy_link(tab)
  expect tab.is_visible("Link copied.") and listed(tab) == names
}

type RefusingCopier {}

RefusingCopier is Copier {
  fn write(self, _text: Str) -> Copier.write { :refused }
}

test "a browser that will neither copy nor save shows the link, and plays on"
    with Copier = RefusingCopier {} {
  set_time_limit(8m)
  tab = open_bare_stone_on(:laptop_with_gpu)
  tab.set_storage_full(true)
  drag(tab, vec2(0, -300), vec2(60, -300))
  drag(tab, vec2(0, 300), vec2(60, 300))
  expect tab.is_visible("This browser won't save, so the stone can't be kept.")
  tab.double_click("Copy a link")
  expect tab.is_visible("No crossings, so any order fits.") and not tab.screen().contains("copied")
  expect tab.is_focused("Link") and tab.value("Link").contains("/#AEB")
  tab.click("Done")
  expect vein_count(tab) == 2 and not tab.is_visible("Link")

  hand_over(tab)
  tab.double_click("Give up")
  expect tab.is_visible("Show the answer?")
  tab.press("escape")
  expect listed(tab).size == 2 and not tab.is_visible("Show the answer?")

  // The link that's shown works, and pasting it in puts it away.
  tab.click("Copy a link")
  tab.visit("/#{tab.value("Link").cut('#').1 else ""}")
  expect tab.is_visible("Back to my stone") and not tab.is_visible("Link")
}
