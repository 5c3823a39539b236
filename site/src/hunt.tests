import test_tabs { BrowserTab, css, open_tab }
import ./helpers { click_along, open_with_trail, top_billing }

with test_tabs

fn open_endings(tab: BrowserTab) -> List<Text> {
  tab.texts(css(".advert:not(.out-of-reach) .title"))
}

fn odds_shown(tab: BrowserTab) -> Text { tab.texts(css(".clue em")).join("") }

test "endings fade as the path rules them out, until only its own is left" {
  tab = open_tab("/")
  expect open_endings(tab).size == 14
  click_along(tab, "401237bfedc89a6")
  expect open_endings(tab) == ["Top Billing"]
  expect tab.count(css(".advert")) == 14
}

test "a dead end fades them all" {
  tab = open_tab("/")
  click_along(tab, "1548")
  expect open_endings(tab) == []
}

test "the clue counts the ways that are left, and a second press calls the hunt off" {
  tab = open_tab("/")
  tab.click("Top Billing")
  expect tab.has_text(css(".clue"), "Bring the dog or the cat to the piano.")
  expect odds_shown(tab) == "This page has 22 ways to get there."

  // From the constable, the bees and the garden can only be read in that order.
  click_along(tab, "401237bfedc89a")
  expect odds_shown(tab) == "Still open: 1 of 22 ways."
  tab.click("Doing Time")
  expect odds_shown(tab) == "Your path has missed it. Ask for a hint."
  tab.click("Doing Time")
  expect odds_shown(tab) == "" and tab.has_text(css(".clue"), "Pick an ending to hunt.")
}

test "doing what the hints say reaches the ending, even from a dead end" {
  set_time_limit(120s)
  tab = open_tab("/")
  title = each("Ball and Chain", "Locked Out")
  tab.set_frame_rate(2)
  click_along(tab, "1548")
  tab.click(title)
  for _ in 0..17 {
    if tab.has_text(css(".prompt"), "The end") { break }
    tab.click("Hint")
    tab.click(
      if tab.has_text(css(".prompt"), "start over") { "Start over" } else { css(".hinted") }
    )
  }

  expect tab.texts(css(".prompt")) == ["The end: {title}"]
  expect odds_shown(tab) == "You got there!"
}

test "a hint names its panel, and goes once the trail changes" {
  tab = open_tab("/")
  click_along(tab, "0123")
  tab.click("Hint")
  expect tab.texts(css(".prompt")) == ["To finish, try a banana peel."]
  expect tab.name_of(css(".hinted")) == "A banana peel"
  tab.click("Undo")
  expect tab.count(css(".hinted")) == 0
}

test "a hint to go back names and marks the last panel that can stay" {
  tab = open_with_trail("1548")
  tab.click("Hint")
  expect tab.texts(css(".prompt")) == ["To finish, go back to panel 2."]
  expect tab.attribute(css(".hinted"), "id") == "cell-5"
}

test "on a finished page, a hint says whether the hunt is over" {
  tab = open_with_trail(top_billing)
  tab.click("Top Billing")
  tab.click("Hint")
  expect tab.texts(css(".prompt")) == ["You made it! Pick another ending in the margin to hunt."]
  expect tab.count(css(".hinted")) == 0
  tab.click("Doing Time")
  tab.click("Hint")
  expect tab.texts(css(".prompt"))[0].starts_with("For Doing Time, ")
}
