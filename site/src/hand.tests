// Drawing by mouse and by finger. pinching.tests has more on two fingers.
import test_tabs { open_tab, wait }
import ./helpers { drag_along, open_page, square, trail_shown }
import ./rules/samples { one_short, top_billing, two_short }

with test_tabs

test "a quick drag takes in the panels that it flies over, and can be retraced" {
  tab = open_tab("/")
  drag_along(tab, "03f")
  expect trail_shown(tab) == "01237bf"
  tab.hover(square(7))
  expect trail_shown(tab) == "01237"
  tab.pointer_up()
  tab.hover(square(6))
  expect trail_shown(tab) == "01237"
}

test "a drag that crosses its own trail leaves it whole" {
  tab = open_tab("/")
  drag_along(tab, "01540")
  expect trail_shown(tab) == "0154"
}

test "a drag stops at the last panel" {
  tab = open_page(two_short(top_billing))
  drag_along(tab, "a656")
  expect trail_shown(tab) == top_billing
}

test "a press on the last panel doesn't start a drag that could take the ending back" {
  tab = open_page(one_short(top_billing))
  drag_along(tab, "56")
  expect trail_shown(tab) == top_billing

  // A drag that starts on a page that's already finished is meant.
  tab.pointer_up()
  drag_along(tab, "56")
  expect trail_shown(tab) == one_short(top_billing)
}

test "the right button draws nothing" {
  tab = open_tab("/")
  tab.right_click(square(5))
  expect trail_shown(tab) == ""
}

test "a resting finger presses nothing, even when its touch is interrupted" {
  tab = open_page()
  tab.resize(390, 844)
  for cell in 0..=3 { tab.tap(square(cell)) }
  tab.finger_down(square(1), 45.0, 40.0)
  wait(2s)
  expect trail_shown(tab) == "0123"
  tab.cancel_touch()
  expect trail_shown(tab) == "0123"
  tab.tap(square(1))
  expect trail_shown(tab) == "01"
}

test "a second finger ends the drag, and a tap after the touch is interrupted draws again" {
  tab = open_tab("/")
  tab.finger_down(square(0), 40.0, 40.0)
  tab.finger_move(square(1), 40.0, 40.0)
  tab.finger_down(square(5), 40.0, 40.0, finger: 2)
  tab.finger_move(square(6), 40.0, 40.0, finger: 2)
  tab.finger_move(square(3), 40.0, 40.0)
  expect trail_shown(tab) == "01"
  tab.cancel_touch()
  tab.tap(square(2))
  expect trail_shown(tab) == "012"
}
