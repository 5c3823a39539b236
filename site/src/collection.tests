import test_tabs { BrowserTab, css, role, wait }
import ./helpers { click_along, open_page, square, store_shelf, trail_shown }
import ./rules/samples { ball_and_chain, one_short, strip_a, strip_b, strip_c, top_billing }

with test_tabs

// The places along the trail of the panels that are marked as new.
fn marked_new(tab: BrowserTab) -> List<Int> {
  List
    .filled_by(16, cell => cell)
    .filter(cell => tab.count(css("#cell-{cell} .new")) == 1)
    .map(cell => tab.name_of(square(cell)).cut('.').0.to_int() else panic("{cell} isn't read"))
    .sorted()
}

// Draws the last panel, and returns what the strip says that it added.
fn finish(tab: BrowserTab, last: Str) -> List<Text> {
  click_along(tab, last)
  wait(2s)
  expect tab.count(css(".standing")) == 1
  tab.texts(css(".added"))
}

test "with an empty shelf every panel is new, until the strip is finished and adds them all" {
  tab = open_page(one_short(top_billing))
  expect marked_new(tab) == List.filled_by(15, at => at + 1)
  expect tab.attribute(square(4), "aria-description") == "A new scene"
  expect finish(tab, "5") == ["It added 16 scenes to your scrapbook."]
  tab.click("Close")
  expect marked_new(tab) == [] and tab.attribute(square(4), "aria-description") is none
  tab.click("Read the strip")
  expect tab.count(css(".added")) == 0
}

test "a scene that a kept strip has isn't marked, or added again" {
  tab = open_page(one_short(ball_and_chain), shelf: [strip_a])
  expect marked_new(tab) == [1, 2, 3, 4, 5, 7, 8, 9, 11, 13, 14, 15]
  expect finish(tab, "9") == ["It added 13 scenes to your scrapbook."]
}

test "a new strip that adds no scene says nothing of it" {
  tab = open_page("401237bfedc8956", shelf: [strip_a, strip_b, strip_c])
  expect marked_new(tab) == [] and finish(tab, "a") == []
  expect tab.count(css(".shelf .label")) == 4
}

test "the marks follow what another tab keeps" {
  tab = open_page("401")
  expect marked_new(tab) == [1, 2, 3]
  store_shelf(tab, [strip_a])
  expect marked_new(tab) == []
}

test "a strip's news isn't told of another, and waits until it's read" {
  tab = open_page(one_short(top_billing), shelf: [strip_c])
  click_along(tab, "5")
  tab.click("Read Sick in Bed")
  expect tab.count(css(".added")) == 0
  tab.click("Close")
  tab.click("Read the strip")
  expect tab.count(css(".added")) == 1
}

test "Undo back to a finished page keeps no strip, and finishing it again is news again" {
  tab = open_page(one_short(top_billing))
  _ = finish(tab, "5")
  for button in ["Close", "Remove Top Billing", "Start over", "Undo"] { tab.click(button) }
  wait(2s)
  expect trail_shown(tab) == top_billing and tab.count(role(:dialog)) == 0
  expect tab.count(css(".shelf .label")) == 0 and tab.texts(css(".opener b")) == ["0 of 87"]
  expect finish(tab, "65") == ["It added 16 scenes to your scrapbook."]
  expect tab.texts(css(".standing")) == ["A new ending! This strip is on your shelf."]
}

test "a mark covers no part of any picture" {
  tab = open_page("0154")
  for (width, height) in [(1366, 768), (390, 844)] {
    tab.resize(width, height)
    pictures = tab.bounding_boxes(css(".square canvas"))
    marks = tab.bounding_boxes(css(".square .new"))
    expect marks.size == 4 and marks.all(mark => pictures.all(it => not it.overlaps(mark)))
  }
}

test "a phone's close-up says whether its scene is new" {
  tab = open_page("01548", shelf: [strip_a])
  tab.resize(390, 844)
  expect tab.is_visible("New scene")
  click_along(tab, "c")
  expect not tab.is_visible("New scene")
}
