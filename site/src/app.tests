import test_tabs { css, open_tab }
import ./helpers { open_with_trail, top_billing }

with test_tabs

test "the page fits across a phone, a tablet and a laptop" {
  tab = open_with_trail(top_billing[..15])
  tab.click(css("#cell-5"))
  tab.click("Undo")
  for (width, height) in [(340, 700), (390, 800), (820, 1100), (1024, 700), (1440, 750)] {
    tab.resize(width, height)
    expect not tab.overflows_horizontally(css("html"))
  }
}

test "a laptop shows all sixteen panels and every ending without scrolling" {
  tab = open_tab("/")
  tab.resize(1366, 700)
  sheet = tab.bounding_box(css(".sheet"))
  expect sheet.y + sheet.height <= 700.0
}

test "a phone on its side shows all sixteen panels at once" {
  tab = open_tab("/")
  tab.resize(844, 390)
  expect tab.bounding_box(css(".board")).height <= 390.0
}

// A finger on the panels draws, so it needs somewhere else to scroll by.
test "in any window, the page fits across and the panels leave a thumb's width free" {
  set_time_limit(120s)
  tab = open_tab("/")
  var faults = List<Text>()
  for width in [320, 390, 568, 700, 844, 999, 1000, 1180, 1920] {
    for height in [320, 390, 600, 800, 1180] {
      tab.resize(width, height)
      board = tab.bounding_box(css(".board"))
      if max(F64(height) - board.height, board.x) < 44.0 {
        faults.push("{width}x{height} is covered")
      }

      if tab.overflows_horizontally(css("html")) { faults.push("{width}x{height} is too narrow") }
    }
  }

  expect faults == []
}

test "nothing that someone does at random breaks the page" {
  set_time_limit(180s)
  open_with_trail(top_billing[..each(0, 15)]).run_random_steps(40)
}
