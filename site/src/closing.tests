// The second half of a double click or tap, when the first half has closed something.
import test_tabs { BrowserTab, css, role, wait }
import ./helpers { click_along, open_scrapbook, open_with_trail, square, top_billing, trail_shown }

with test_tabs

test "a double click on the scrapbook's cross leaves the trail, and a later click counts" {
  tab = open_with_trail("37bfedc840")
  tab.resize(1920, 1080)
  open_scrapbook(tab)
  tab.double_click("Close the scrapbook")
  expect tab.count(role(:dialog)) == 0 and trail_shown(tab) == "37bfedc840"
  wait(1s)
  tab.click(square(3))
  expect trail_shown(tab) == "3"
}

test "a double click on a strip's cross leaves the trail" {
  tab = open_with_trail(top_billing[..15])
  tab.resize(1920, 1080)
  click_along(tab, "5")
  wait(2s)
  tab.double_click("Close")
  expect tab.count(role(:dialog)) == 0 and trail_shown(tab) == top_billing
}

// Clicks or taps a point of the window, whatever is there.
fn press_at(tab: BrowserTab, x: F64, y: F64, by_finger: Bool) {
  top = css([".reader", ".scrapbook"].first_where(dialog => tab.count(css(dialog)) > 0) else "html")
  box = tab.bounding_box(top)
  if by_finger {
    tab.finger_down(top, x - box.x, y - box.y)
    tab.finger_up()
  } else {
    tab.point_at(top, x - box.x, y - box.y)
    tab.pointer_down()
    tab.pointer_up()
  }
}

fn middle(tab: BrowserTab, target: Str) -> (F64, F64) {
  box = tab.bounding_box(target)
  (box.x + box.width / 2.0, box.y + box.height / 2.0)
}

test "a double click or tap on Draw a new path starts none" {
  set_time_limit(120s)
  (width, height, by_finger) = each((1920, 1080, false), (1366, 768, false), (390, 844, true))
  tab = open_with_trail(top_billing[..15])
  tab.resize(width, height)
  click_along(tab, "5")
  wait(2s)
  (x, y) = middle(tab, "Draw a new path")
  for _ in 0..2 { press_at(tab, x, y, by_finger) }
  expect tab.count(role(:dialog)) == 0 and trail_shown(tab) == ""
  wait(1s)
  tab.click("Undo")
  expect trail_shown(tab) == top_billing
}
