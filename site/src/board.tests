import test_tabs { BrowserTab, TestColor, css, open_tab, wait }
import ./helpers { click_along, colors_at, drag_along, open_page, rgb_at, square, trail_shown }

with test_tabs

test "the dog's panel depends on whether the butcher came first" {
  tab = open_tab("/")
  expect tab.name_of(square(0)) == "A dog"
  click_along(tab, "40")
  expect tab.name_of(square(0)) == "2. A dog: One sausage buys a friend for life."
  tab.press("backspace")
  tab.press("backspace")
  click_along(tab, "04")
  expect tab.name_of(square(0)) == "1. A dog: No sausage? The dog makes do with leg."
}

// Colors from all over a panel's canvas.
fn sample(tab: BrowserTab, cell: Int) -> List<TestColor> {
  wait(1s)
  points = List.filled_by(20, at => (F64(60 + at % 5 * 30), F64(75 + at / 5 * 25)))
  colors_at(tab, "#cell-{cell}", points)
}

test "a panel is redrawn for what came before it, and never for what comes after" {
  tab = open_tab("/")
  tab.set_frame_rate(10)
  unread = sample(tab, 0)
  click_along(tab, "40")
  befriended = sample(tab, 0)
  click_along(tab, "123")
  expect sample(tab, 0) == befriended and befriended != unread
  click_along(tab, "4")
  expect sample(tab, 0) == unread
  tab.press("backspace")
  click_along(tab, "0")
  expect sample(tab, 0) != befriended
}

test "a press on a panel that isn't next door is refused, and one on the trail goes back" {
  tab = open_tab("/")
  click_along(tab, "0123" + "4" + "6")
  expect trail_shown(tab) == "0123"
  expect tab.count(css(".square.open")) == 1
  click_along(tab, "1")
  expect trail_shown(tab) == "01"
}

test "the keyboard picks a start, draws and retraces" {
  tab = open_tab("/")
  tab.focus(square(0))
  for key in ["down", "right", "enter", "left", "left", "up", "right", "right", "left"] {
    tab.press(key)
  }

  expect trail_shown(tab) == "5401"
  expect tab.is_focused(square(1))
}

test "an arrow off the page, or a key with Ctrl, draws nothing and leaves nothing to undo" {
  tab = open_page()
  click_along(tab, "0123")
  for key in ["right", "up", "ctrl+down", "ctrl+backspace"] {
    tab.press(key)
    expect trail_shown(tab) == "0123"
  }

  tab.press("down")
  expect trail_shown(tab) == "01237"
  for _ in 0..2 { tab.click("Undo") }
  expect trail_shown(tab) == "012"
}

test "Space after a drag leaves the trail whole" {
  tab = open_tab("/")
  drag_along(tab, "0123765")
  tab.pointer_up()
  tab.press("space")
  expect trail_shown(tab) == "0123765"
}

test "Undo moves the focus to the end of the trail, unless the focus is somewhere else" {
  tab = open_tab("/")
  tab.focus(square(0))
  for key in ["enter", "right", "right", "backspace", "ctrl+z"] { tab.press(key) }
  expect trail_shown(tab) == "012" and tab.is_focused(square(2))
  tab.press_in("Undo", "enter")
  expect trail_shown(tab) == "01" and tab.is_focused("Undo")
}

fn signpost_color(tab: BrowserTab, x: Int, y: Int) -> Int? {
  rgb_at(tab, ".signposts", x, y, size: (1016, 856))
}

test "arrows cross just the edges that the trail does, and turn gray in a dead end" {
  (red, gray) = (0xe23b3b, 0x5b6180)
  tab = open_page("154")
  expect signpost_color(tab, 381, 204) == red
  expect signpost_color(tab, 254, 321) == gray
  expect signpost_color(tab, 254, 107) is none

  // An arrow's head is wider than its tail, and this one points left.
  expect signpost_color(tab, 250, 312) == gray and signpost_color(tab, 266, 305) is none
  click_along(tab, "5")
  expect signpost_color(tab, 254, 321) is none
}
