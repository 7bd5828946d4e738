// Opening a link.
import shading { vec2 }
import test_tabs { BrowserTab, becomes_true, css, wait }
import ../testing/devices { open_bare_stone_on, open_on, reload, visit }
import ../testing/links { eight_veins }
import ../testing/playing {
  arrange, copy_link, drag, give_up, hand_over, leave_half_made, sea_switch, solve_across_a_reload,
  tap,
}
import ../testing/reading { choices, ledger, listed, named_crossing, status, vein_count }

with test_tabs

const damaged = "This link is damaged"

// Calcite, and then a flood of quartz across it.
const crossed =
  "/#AEBEFOA7LIK4FSAAAAAAAAAAAAAAAAB7A26J6EULZRAQEAAAAAAMFSAAAA74SD63H4DLZIR7PDYMUGQGKEXA"

test "a friend's phone opens the stone as it was when the link was copied" {
  set_time_limit(8m)
  tab = open_bare_stone_on(:laptop_with_gpu)
  tab.click("Calcite")
  drag(tab, vec2(-100, 0), vec2(100, 0))
  tab.click("Flood")
  drag(tab, vec2(0, -100), vec2(0, 100))
  wait(2s)
  address = copy_link(tab)
  wait(7s)
  noted = ledger(tab)
  tap(tab, vec2(200, 100))
  tab.close()
  expect address == crossed

  phone = open_on(:laptop_with_gpu, address: address, browser: "phone")
  phone.resize(390, 780)
  expect listed(phone) == ["Quartz", "Calcite"] and not phone.is_visible("Back to my stone")
  expect named_crossing(phone) == "Crossing 1 of 1: calcite and quartz"
  arrange(phone, ["Calcite", "Quartz"])
  phone.click("Check this order")
  expect status(phone).starts_with("Right, at the first try!")
  expect becomes_true(10s, () => ledger(phone) != noted)
  expect becomes_true(20s, () => phone.is_visible("Play")) and ledger(phone) == noted

  // No stone waits, so these stay, and they leave the link behind.
  expect phone.is_enabled("New stone") and phone.address() == address
  phone.click("Find me a puzzle")
  expect phone.address() == "/"
    and listed(phone).size == 6
    and not phone.is_visible("Back to my stone")
}

fn tour(tab: BrowserTab) -> List<Text> {
  List.filled_by(28, _ => {
    tab.click("Next crossing")
    named_crossing(tab)
  })
}

test "a stone of eight veins has one link while it's made, studied and polished" {
  set_time_limit(8m)
  tab = open_bare_stone_on(:laptop_with_gpu)
  tap(tab, vec2(0, 0))
  tab.click(sea_switch)
  expect becomes_true(2m, () => status(tab).starts_with("The sea has finished."))
  for x in [-200, 200] { tap(tab, vec2(F32(x), 100)) }
  address = copy_link(tab)
  expect address[2..].size <= 300

  hand_over(tab)
  rings = tour(tab)
  tab.click("Check this order")
  expect status(tab).starts_with("Not yet.") and copy_link(tab) == address
  give_up(tab)
  history = tab.texts(css(".history li")).map(row => copy row[3..])
  expect copy_link(tab) == address
  tab.close()

  other = open_on(:laptop_with_gpu, address: address, browser: "other")
  expect listed(other).size == 8 and tour(other) == rings
  arrange(other, history)
  other.click("Check this order")
  expect status(other).starts_with("Right, at the first try!")
}

fn has_three_veins(tab: BrowserTab, figures: [Int]) -> Bool {
  vein_count(tab) == 3
    and ledger(tab) == figures
    and choices(tab) == ["Chrysocolla", "Flood"]
    and tab.address() == "/"
}

test "the kept stone waits behind a link that's pasted in" {
  set_time_limit(8m)
  tab = open_bare_stone_on(:laptop_with_gpu)
  leave_half_made(tab)
  figures = ledger(tab)
  always(() => tab.count(css("dialog")) == 0, () => visit(tab, crossed))
  expect listed(tab) == ["Quartz", "Calcite"] and tab.is_visible("Back to my stone")
  tab.click("Check this order")
  give_up(tab)
  wait(5s)
  expect not tab.is_visible("New stone") and not tab.is_visible("Find me a puzzle")

  tab.click("Back to my stone")
  expect has_three_veins(tab, figures)
  reload(tab)
  expect has_three_veins(tab, figures)

  // A finished study begins afresh, even if its link is still in the address.
  for _ in 0..2 {
    visit(tab, crossed)
    arrange(tab, ["Calcite", "Quartz"])
    tab.click("Check this order")
    expect status(tab).starts_with("Right, at the first try!")
  }

  wait(1400ms)
  tab.double_click("Back to my stone")
  expect has_three_veins(tab, figures)
}

test "a damaged link says so, and shows the kept stone, whether it's pasted in or loaded" {
  set_time_limit(8m)
  tab = open_bare_stone_on(:laptop_with_gpu)
  leave_half_made(tab)
  figures = ledger(tab)
  changed = crossed[..40] + (if crossed[40] == 'A' { "B" } else { "A" }) + crossed[41..]
  for address in [copy crossed[..crossed.size - 1], changed] {
    visit(tab, address)
    expect tab.is_visible(damaged) and has_three_veins(tab, figures)
    visit(tab, crossed)
    expect not tab.is_visible(damaged)
    visit(tab, address)
    expect tab.is_visible(damaged) and has_three_veins(tab, figures)
  }

  tab.close()
  later = open_on(:laptop_with_gpu, address: changed)
  expect later.is_visible(damaged) and has_three_veins(later, figures)
  tap(later, vec2(0, -150))
  expect vein_count(later) == 4 and not later.is_visible(damaged)
  later.close()

  stranger = open_on(:laptop_with_gpu, address: "/#%E0%A4%A", browser: "other")
  expect stranger.is_visible(damaged) and stranger.is_checked(sea_switch)
}

test "a link's study resumes after a reload, until it's finished" {
  set_time_limit(8m)
  tab = open_on(:laptop_with_gpu, address: "/#{eight_veins}")
  solve_across_a_reload(tab)
  reload(tab)
  expect listed(tab).size == 8 and not tab.is_visible("Back to my stone")
  solve_across_a_reload(tab)
}

test "only the last link's study resumes, and the browser's Back leaves it for the kept stone" {
  set_time_limit(8m)
  tab = open_bare_stone_on(:laptop_with_gpu)
  leave_half_made(tab)
  figures = ledger(tab)
  tab.click("New stone")
  visit(tab, crossed)
  tab.click("Check this order")
  tab.back()
  expect has_three_veins(tab, figures) and not tab.is_visible("Discard this stone?")
  tab.forward()
  arrange(tab, ["Calcite", "Quartz"])
  tab.click("Back to my stone")
  visit(tab, crossed)
  tab.click("Check this order")
  expect status(tab).starts_with("Right, after 2 tries!")

  // The next link comes while a row that its stone hasn't got is being moved.
  visit(tab, crossed)
  tab.click("Check this order")
  visit(tab, "/#{eight_veins}")
  tab.press_in("Move Amethyst", "space")
  tab.press("up")
  visit(tab, crossed)
  arrange(tab, ["Calcite", "Quartz"])
  tab.click("Check this order")
  expect status(tab).starts_with("Right, at the first try!")
}

test "a stone that the browser won't save still waits behind a link" {
  set_time_limit(8m)
  tab = open_bare_stone_on(:laptop_with_gpu)
  tab.set_storage_full(true)
  leave_half_made(tab)
  figures = ledger(tab)
  visit(tab, crossed)
  tab.click("Back to my stone")
  expect has_three_veins(tab, figures)
}

test "going back gives the latest kept stone, even if this tab was asleep when it was struck" {
  set_time_limit(8m)
  tab = open_bare_stone_on(:laptop_with_gpu)
  tap(tab, vec2(0, 0))
  one_vein = tab.stored(:local, "stone")
  tap(tab, vec2(100, 0))
  two_veins = tab.stored(:local, "stone")
  visit(tab, crossed)
  tab.store(:local, "stone", one_vein)
  tab.store(:local, "stone", two_veins, is_heard: false)
  tab.click("Back to my stone")
  expect vein_count(tab) == 2 and tab.stored(:local, "stone") == two_veins
}
