import test_tabs { css, open_tab }
import ./helpers { open_with_trail, top_billing }

with test_tabs

test "the page fits across a phone, a tablet and a laptop" {
  tab = open_with_trail(top_billing[..15])
  tab.click(css("#cell-5"))
  tab.click("Undo")
  for (width, height) in [(340, 700), (390, 800), (820, 1100), (1024, 700), (1440, 750)] {
    tab.resize(width, height)
    expect not tab.overflows_horizontally(css("html"))
  }
}

test "a laptop shows all sixteen panels and every ending without scrolling" {
  tab = open_tab("/")
  tab.resize(1366, 700)
  sheet = tab.bounding_box(css(".sheet"))
  expect sheet.y + sheet.height <= 700.0
}

test "a phone on its side shows all sixteen panels at once" {
  tab = open_tab("/")
  tab.resize(844, 390)
  expect tab.bounding_box(css(".board")).height <= 390.0
}

test "nothing that someone does at random breaks the page" {
  set_time_limit(180s)
  open_with_trail(top_billing[..each(0, 15)]).run_random_steps(40)
}
