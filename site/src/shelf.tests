import test_tabs { css, open_tab, wait }
import ./helpers { click_along, open_page, shelved, ticked }
import ./rules/samples { one_short, strip_a, top_billing }

with test_tabs

test "a finished page is kept once, and ticks its ending in that issue alone" {
  tab = open_page(one_short(top_billing))
  expect shelved(tab) == [] and tab.texts(css(".margin h2")) == ["Endings 0 of 14"]
  for standing in ["A new ending! This strip is on your shelf.", "This strip is on your shelf."] {
    click_along(tab, "65")
    wait(2s)
    expect tab.texts(css(".standing")) == [standing]
    tab.click("Close")
  }

  tab.reload()
  expect shelved(tab) == ["Top Billing Issue 1"] and ticked(tab) == ["Top Billing"]
  expect tab.texts(css(".margin h2")) == ["Endings 1 of 14"]
  tab.click("Next issue")
  expect shelved(tab).size == 1 and ticked(tab) == []
}

// Backward, Pip is soaked at the piano, catches a cold in the rain, and has already seen the
// doctor.
test "reversing a finished page tells another story, and keeps that too" {
  tab = open_page(one_short(top_billing))
  click_along(tab, "5")
  tab.click("Reverse")
  expect shelved(tab) == ["Sick in Bed Issue 1", "Top Billing Issue 1"]
}

test "a strip can be read, removed and put back" {
  tab = open_page(shelf: [strip_a])
  tab.click("Read Top Billing")
  expect tab.texts(css("dialog h2")) == ["Top Billing"]
  tab.click("Close")
  tab.click("Remove Top Billing")
  expect shelved(tab) == [] and ticked(tab) == []
  tab.click("Put it back")
  expect shelved(tab) == ["Top Billing Issue 1"]
}

test "a friend's strip earns no tick" {
  tab = open_tab("/?strip=1-{top_billing}")
  expect tab.texts(css(".standing")) == ["A strip from issue 1. Can you find another ending?"]
  tab.click("Close")
  expect shelved(tab) == [] and ticked(tab) == []
}

test "a long shelf shows its newest strips first" {
  tab = open_page(shelf: List.filled_by(10, at => "{at + 1}-{top_billing}"))
  expect tab.texts(css(".shelf small")) == List.filled_by(8, at => "Issue {10 - at}")
  tab.click("Show older strips (2)")
  expect shelved(tab).size == 10
}
