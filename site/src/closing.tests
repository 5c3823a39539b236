// The second half of a double click or tap, when the first half has closed something.
import test_tabs { BrowserTab, css, role, wait }
import ./helpers {
  click_along, hunt_scene, open_page, open_scrapbook, scrap, square, store_shelf, trail_shown,
}
import ./rules/samples { one_short, strip_a, top_billing }

with test_tabs

test "a double click on the scrapbook's cross leaves the trail, and a later click counts" {
  tab = open_page("37bfedc840")
  tab.resize(1920, 1080)
  open_scrapbook(tab)
  tab.double_click("Close the scrapbook")
  expect tab.count(role(:dialog)) == 0 and trail_shown(tab) == "37bfedc840"
  wait(1s)
  tab.click(square(3))
  expect trail_shown(tab) == "3"
}

test "a double click on a strip's cross leaves the trail" {
  tab = open_page(one_short(top_billing))
  tab.resize(1920, 1080)
  click_along(tab, "5")
  wait(2s)
  tab.double_click("Close")
  expect tab.count(role(:dialog)) == 0 and trail_shown(tab) == top_billing
}

test "a double click on a scene's button doesn't reach the panel that's behind it" {
  tab = open_page(one_short(top_billing))
  tab.resize(1366, 768)
  open_scrapbook(tab)
  button = "Hunt it: Rain, scene 3"
  expect tab.bounding_box(button).overlaps(tab.bounding_box(css(".board")))
  tab.double_click(button)
  expect tab.count(role(:dialog)) == 0 and trail_shown(tab) == one_short(top_billing)

  // A later press in the same place is meant.
  wait(1s)
  tab.pointer_down()
  expect trail_shown(tab) == "401237bfed"
}

// Clicks or taps a point of the window, whatever is there.
fn press_at(tab: BrowserTab, x: F64, y: F64, by_finger: Bool) {
  top = css([".reader", ".scrapbook"].first_where(dialog => tab.count(css(dialog)) > 0) else "html")
  box = tab.bounding_box(top)
  if by_finger {
    tab.finger_down(top, x - box.x, y - box.y)
    tab.finger_up()
  } else {
    tab.point_at(top, x - box.x, y - box.y)
    tab.pointer_down()
    tab.pointer_up()
  }
}

fn middle(tab: BrowserTab, target: Str) -> (F64, F64) {
  box = tab.bounding_box(target)
  (box.x + box.width / 2.0, box.y + box.height / 2.0)
}

test "a double click or tap on Draw a new path starts none" {
  set_time_limit(120s)
  (width, height, by_finger) = each((1920, 1080, false), (1366, 768, false), (390, 844, true))
  tab = open_page(one_short(top_billing))
  tab.resize(width, height)
  click_along(tab, "5")
  wait(2s)
  (x, y) = middle(tab, "Draw a new path")
  for _ in 0..2 { press_at(tab, x, y, by_finger) }
  expect tab.count(role(:dialog)) == 0 and trail_shown(tab) == ""
  wait(1s)
  tab.click("Undo")
  expect trail_shown(tab) == top_billing
}

test "a press counts at once on another panel, and in the same place after half a second" {
  tab = open_page("37bfedc840")
  tab.resize(1920, 1080)
  by_finger = each(false, true)
  open_scrapbook(tab)
  (x, y) = middle(tab, "Close the scrapbook")
  press_at(tab, x, y, by_finger)
  if by_finger { tab.tap(square(8)) } else { tab.click(square(8)) }
  expect trail_shown(tab) == "37bfedc8"
  open_scrapbook(tab)
  press_at(tab, x, y, by_finger)
  wait(600ms)
  press_at(tab, x, y, by_finger)
  expect trail_shown(tab) == "3"
}

test "a second press is dropped only if it's near the first, and a finger may be further off" {
  (by_finger, below, trail) = each(
    (false, 10.0, "37bfedc840"),
    (false, 20.0, "3"),
    (true, 30.0, "37bfedc840"),
    (true, 50.0, "3"),
  )
  tab = open_page("37bfedc840")
  tab.resize(1920, 1080)
  open_scrapbook(tab)
  (x, y) = middle(tab, "Close the scrapbook")
  press_at(tab, x, y, by_finger)
  wait(200ms)
  press_at(tab, x, y + below, by_finger)
  expect tab.count(role(:dialog)) == 0 and trail_shown(tab) == trail
}

type Cover = scrapbook | strip | strip_over_scrapbook | toast | scene_clue

fn put_up(tab: BrowserTab, cover: Cover) {
  match cover {
    :scrapbook => open_scrapbook(tab)
    :strip => tab.click("Read Top Billing")
    :strip_over_scrapbook => {
      open_scrapbook(tab)
      tab.click(css("#scraps-rain .clipping"))
    }
    :toast => tab.click("Remove Top Billing")
    :scene_clue => hunt_scene(tab, "rain", 3)
  }

  wait(1s)
  if cover is :toast | :scene_clue { tab.scroll_by(css("html"), 0.0, -4000.0) }
}

// The controls that take a cover away. None stands for a press outside it.
table ways_out(cover: Cover) -> List<Text?> {
  :scrapbook                      => ["Close the scrapbook", css("{scrap("rain", 3)} .hunt"), none]
  :strip or :strip_over_scrapbook => ["Close", "Draw a new path", none]
  :toast                          => ["Put it back", "Dismiss"]
  :scene_clue                     => ["Call off the scene"]
}

// A point just outside the top dialog: over the panels if they reach that far, or else beside it.
fn outside(tab: BrowserTab) -> (F64, F64) {
  dialog = tab.bounding_boxes(css("dialog")).last() else panic("a dialog is open")
  board = tab.bounding_box(css(".board"))
  if board.y < dialog.y - 4.0 { return (board.x + board.width / 3.0, dialog.y - 4.0) }
  (dialog.x - 4.0, dialog.y + dialog.height / 2.0)
}

fn state_shown(tab: BrowserTab) -> (Text, Int, List<Text>) {
  (tab.screen(), tab.count(role(:dialog)), tab.texts(css(":focus")))
}

test "however something is closed, the second half of a double press changes nothing" {
  set_time_limit(180s)
  (width, height, by_finger) =
    each((1920, 1080, false), (1024, 768, false), (820, 1180, true), (844, 390, true))
  tab = open_page(shelf: [strip_a])
  tab.resize(width, height)
  var faults = List<Text>()
  for cover in Cover.all {
    for way in ways_out(cover) {
      store_shelf(tab, [strip_a])
      tab.store(:tab, "draft", "1-37bfedc840")
      tab.reload()
      put_up(tab, cover)
      if way is some(control) { tab.hover(control) }
      (x, y) = if way is some(control) { middle(tab, control) } else { outside(tab) }
      covered = state_shown(tab)
      press_at(tab, x, y, by_finger)
      wait(200ms)
      uncovered = state_shown(tab)
      expect uncovered != covered

      // A finger never comes down in quite the same place.
      press_at(tab, x, if by_finger { y + 24.0 } else { y + 2.0 }, by_finger)
      if state_shown(tab) != uncovered { faults.push("{cover.name}: {way else "outside"}") }
    }
  }

  expect faults == []
}

test "a double click that dismisses the notice of a failed save leaves the trail" {
  tab = open_page(one_short(top_billing))
  tab.resize(1366, 500)
  tab.set_storage_full(true)
  click_along(tab, "5")
  wait(2s)
  tab.press("escape")
  tab.scroll_by(css("html"), 0.0, -4000.0)
  expect tab.bounding_box("Dismiss").overlaps(tab.bounding_box(css(".board")))
  tab.double_click("Dismiss")
  expect not tab.is_visible("Dismiss") and trail_shown(tab) == top_billing
}
