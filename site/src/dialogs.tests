// When the strip and the scrapbook come up and go. closing.tests has the double presses.
import test_tabs { css, role, wait }
import ./helpers { click_along, open_page, open_scrapbook, store_shelf, trail_shown }
import ./rules/samples { one_short, strip_c, top_billing }

with test_tabs

test "the strip doesn't come up if the last step is taken back at once" {
  tab = open_page(one_short(top_billing))
  click_along(tab, "5")
  tab.click("Undo")
  wait(2s)
  expect tab.count(role(:dialog)) == 0
}

test "the strip comes up if the last step is taken back and then restored at once" {
  tab = open_page(one_short(top_billing))
  click_along(tab, "56")
  tab.click("Undo")
  wait(2s)
  expect tab.texts(css("dialog h2")) == ["Top Billing"]
}

test "the pause before the strip begins again each time that the page is finished" {
  tab = open_page(one_short(top_billing))
  click_along(tab, "5")
  wait(1s)
  click_along(tab, "65")
  wait(1s)
  expect tab.count(role(:dialog)) == 0
  wait(300ms)
  expect tab.texts(css("dialog h2")) == ["Top Billing"]
}

test "a page that opens already finished brings up no strip" {
  tab = open_page(top_billing)
  wait(2s)
  expect trail_shown(tab) == top_billing and tab.count(role(:dialog)) == 0
}

test "a strip that's been read and closed at once doesn't come up again" {
  tab = open_page(one_short(top_billing))
  click_along(tab, "5")
  tab.click("Read the strip")
  tab.click("Close")
  wait(2s)
  expect tab.count(role(:dialog)) == 0
}

test "once someone has opened any strip, the reader stays as they leave it" {
  set_time_limit(120s)
  tab = open_page(one_short(top_billing))
  store_shelf(tab, [strip_c])
  click_along(tab, "5")
  tab.click(each("Read the strip", "Read Top Billing", "Read Sick in Bed"))
  if each(false, true) { tab.press("escape") }
  left = tab.texts(css("dialog .words"))
  wait(2s)
  expect tab.texts(css("dialog .words")) == left
}

test "a strip that has just been finished doesn't come up over the scrapbook" {
  tab = open_page(one_short(top_billing))
  click_along(tab, "5")
  open_scrapbook(tab)
  wait(2s)
  expect tab.count(css(".reader")) == 0 and tab.count(css(".clipping")) == 16
}

test "drawing a new path from a scene's strip closes the scrapbook too" {
  tab = open_page("40", shelf: [strip_c])
  open_scrapbook(tab)
  tab.click(css("#scraps-rain .clipping"))
  tab.click("Draw a new path")
  expect tab.count(role(:dialog)) == 0 and tab.is_visible("Issue 5") and trail_shown(tab) == ""
}
