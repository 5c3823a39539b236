// Two fingers on the panels of a phone.
import random
import test_tabs { BrowserTab, css, role, wait }
import ./helpers { open_page, square, trail_shown }
import ./rules/samples { one_short, top_billing, two_short }

with test_tabs

fn open_phone(code: Str) -> BrowserTab {
  tab = open_page(code)
  tab.resize(390, 844)
  tab
}

fn pinch(tab: BrowserTab, first: Int, second: Int) {
  tab.finger_down(square(first), 45.0, 40.0)
  tab.finger_down(square(second), 45.0, 40.0, finger: 2)
  away = if first > second { 35.0 } else { -35.0 }
  tab.finger_move(square(first), 45.0 + away, 40.0)
  tab.finger_move(square(second), 45.0 - away, 40.0, finger: 2)
  tab.finger_up()
  tab.finger_up(finger: 2)
}

test "a pinch leaves the trail and Undo as they were" {
  tab = open_phone("37bfedc8")
  for cell in [4, 0] { tab.tap(square(cell)) }
  pinch(tab, 0xb, 0xa)
  expect trail_shown(tab) == "37bfedc840"
  tab.click("Undo")
  expect trail_shown(tab) == "37bfedc84"
}

test "a pinch from the last panel doesn't finish the page, and a tap does" {
  tab = open_phone(one_short(top_billing))
  pinch(tab, 5, 6)
  wait(2s)
  expect trail_shown(tab) == one_short(top_billing) and tab.count(role(:dialog)) == 0
  expect tab.count(css(".shelf .label")) == 0
  tab.tap(square(5))
  expect trail_shown(tab) == top_billing and tab.texts(css(".shelf b")) == ["Top Billing"]
}

fn state_shown(tab: BrowserTab) -> (Text, Text?, Text?) {
  (tab.screen(), tab.stored(:local, "draft"), tab.stored(:local, "strips"))
}

// With the trail below, a press on any panel would cut it or finish it, apart from its last.
fn landing_places() -> List<Text> {
  List.filled_by(16, cell => square(cell)) + [css(".close-up")]
}

test "wherever two fingers land, however long apart and however they leave, nothing changes" {
  set_time_limit(180s)
  var rng = random.new(1)
  tab = open_phone(one_short(top_billing))
  before = state_shown(tab)
  places = landing_places()
  for at, first in places {
    // Every other pinch has one finger off the panels.
    second = places[if at % 2 == 0 and at < 16 { 16 } else { (at + 1 + rng.below(15)) % 16 }]
    tab.finger_down(first, 45.0, 40.0)
    if rng.below(2) == 0 and at < 16 { tab.finger_move(first, 70.0, 55.0) }
    if first == square(5) or rng.below(4) == 0 { wait(2s) }
    tab.finger_down(second, 30.0, 30.0, finger: 2)
    if rng.below(3) > 0 {
      tab.finger_move(square(rng.below(16)), 45.0, 40.0)
      tab.finger_move(second, 30.0, 110.0, finger: 2)
    }

    if rng.below(4) == 0 {
      tab.cancel_touch()
    } else {
      (sooner, later) = if rng.below(2) == 0 { (1, 2) } else { (2, 1) }
      tab.finger_up(finger: sooner)
      tab.finger_move(square(6), 45.0, 40.0, finger: later)
      tab.finger_up(finger: later)
    }

    expect state_shown(tab) == before
  }
}

// Presses the first panel, drags over the rest, and gives the trail after each Undo.
fn trails_drawn(start: Str, cells: [Int], by_finger: Bool) -> List<Text> {
  tab = open_phone(start)
  for at, cell in cells {
    match (by_finger, at) {
      (true, 0) => tab.finger_down(square(cell), 45.0, 40.0)
      (true, _) => tab.finger_move(square(cell), 45.0, 40.0)
      (false, _) => tab.point_at(square(cell), 45.0, 40.0)
    }

    if at == 0 and not by_finger { tab.pointer_down() }
  }

  if by_finger { tab.finger_up() } else { tab.pointer_up() }
  var trails: List<Text> = [trail_shown(tab)]
  while tab.is_enabled("Undo") {
    tab.press("ctrl+z")
    trails.push(trail_shown(tab))
  }

  tab.close()
  trails
}

test "one finger draws just what a mouse does" {
  set_time_limit(180s)
  strokes: List<(Text, List<Int>)> = [
    ("", [0, 3, 0xf, 0xb]), ("0123", [1]), ("0123", [1, 5, 4]), ("0123", [5, 6, 7]),
    ("0123", [3, 2]), (one_short(top_billing), [5, 6]), (two_short(top_billing), [0xa, 6, 5, 6]),
  ]
  for (start, cells) in strokes {
    expect trails_drawn(start, cells, true) == trails_drawn(start, cells, false)
  }
}

test "a second finger that lands later draws nothing, even once the first can't" {
  (start, first, trail) = each(("0123", 3, "01237"), (two_short(top_billing), 6, top_billing))
  tab = open_phone(start)
  tab.finger_down(square(first), 45.0, 40.0)
  tab.finger_move(square(if first == 3 { 7 } else { 5 }), 45.0, 40.0)
  tab.finger_down(square(1), 45.0, 40.0, finger: 2)
  tab.finger_move(square(0), 45.0, 40.0, finger: 2)
  tab.finger_up()
  tab.finger_move(square(4), 45.0, 40.0, finger: 2)
  tab.finger_up(finger: 2)
  expect trail_shown(tab) == trail
}

test "what the first finger drew stays, wherever it goes once a second has landed" {
  tab = open_phone("")
  tab.finger_down(square(0), 45.0, 40.0)
  tab.finger_move(square(1), 45.0, 40.0)
  tab.finger_down(each(square(0xc), css(".close-up")), 45.0, 40.0, finger: 2)
  tab.finger_move(square(each(0, 3)), 45.0, 40.0)
  for finger in [2, 1] { tab.finger_up(finger: finger) }
  expect trail_shown(tab) == "01"
}

test "a finger that's still down when the strip comes up doesn't keep the next from drawing" {
  tab = open_phone(one_short(top_billing))
  tab.tap(square(5))
  tab.finger_down(square(0), 45.0, 40.0)
  wait(2s)
  tab.finger_up()
  tab.press("escape")
  wait(1s)
  tab.tap(square(4))
  expect trail_shown(tab) == "4"
}
