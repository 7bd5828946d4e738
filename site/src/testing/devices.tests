// Opening the page in a test.
import test_tabs { BrowserTab, open_blank_tab, wait }

// The software GPU is slow, so the windows are small, and nothing is drawn until a test calls
// `redraw`. With no GPU a test is much quicker, but the game's time stands still.
pub table Device    | width: Int | height: Int | frame_rate: Int | has_touch: Bool | has_gpu: Bool {
  laptop_with_gpu   | 820        | 380         | 5               | false           | true
  tablet_with_gpu   | 820        | 380         | 5               | true            | true
  phone_with_gpu    | 390        | 780         | 20              | true            | true
  phone_without_gpu | 390        | 780         | 20              | true            | false
}

// With no link and no kept stone, the page has one that the sea is working on. Tabs of the same
// `browser` share their storage.
pub fn open_on(device: Device, address: Str = "/", browser: Str = "tab") -> BrowserTab {
  tab = open_blank_tab(browser: browser)
  if device.has_touch { tab.add_touch_screen() }
  if device.has_gpu {
    tab.add_gpu()
    tab.set_gpu_drawing(false)
  }

  tab.resize(device.width, device.height)
  tab.set_frame_rate(device.frame_rate)
  visit(tab, address)
  tab
}

pub fn open_bare_stone_on(device: Device) -> BrowserTab {
  tab = open_on(device)
  tab.click("New stone")
  tab
}

// Pastes an address into a tab that's open.
pub fn visit(tab: BrowserTab, address: Str) {
  tab.visit(address)
  wait(400ms)
}

pub fn reload(tab: BrowserTab) {
  tab.reload()
  wait(400ms)
}
