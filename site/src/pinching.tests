// Two fingers on the panels of a phone.
import test_tabs { BrowserTab, css, role, wait }
import ./helpers { open_with_trail, square, top_billing, trail_shown }

with test_tabs

fn open_phone(code: Str) -> BrowserTab {
  tab = open_with_trail(code)
  tab.resize(390, 844)
  tab
}

fn pinch(tab: BrowserTab, first: Int, second: Int) {
  tab.finger_down(square(first), 45.0, 40.0)
  tab.finger_down(square(second), 45.0, 40.0, finger: 2)
  away = if first > second { 35.0 } else { -35.0 }
  tab.finger_move(square(first), 45.0 + away, 40.0)
  tab.finger_move(square(second), 45.0 - away, 40.0, finger: 2)
  tab.finger_up()
  tab.finger_up(finger: 2)
}

test "a pinch leaves the trail and Undo as they were" {
  tab = open_phone("37bfedc8")
  for cell in [4, 0] { tab.tap(square(cell)) }
  pinch(tab, 0xb, 0xa)
  expect trail_shown(tab) == "37bfedc840"
  tab.click("Undo")
  expect trail_shown(tab) == "37bfedc84"
}

test "a pinch from the last panel doesn't finish the page, and a tap does" {
  tab = open_phone(top_billing[..15])
  pinch(tab, 5, 6)
  wait(2s)
  expect trail_shown(tab) == top_billing[..15] and tab.count(role(:dialog)) == 0
  expect tab.count(css(".shelf .label")) == 0
  tab.tap(square(5))
  expect trail_shown(tab) == top_billing and tab.texts(css(".shelf b")) == ["Top Billing"]
}
