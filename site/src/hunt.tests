import test_tabs { BrowserTab, css, open_tab, role }
import ./helpers { click_along, hunt_scene, open_page, open_scrapbook, square, trail_shown }
import ./rules/samples { one_short, strip_a, top_billing }

with test_tabs

fn open_endings(tab: BrowserTab) -> List<Text> {
  tab.texts(css(".advert:not(.out-of-reach) .title"))
}

fn odds_shown(tab: BrowserTab) -> Text { tab.texts(css(".clue em")).join("") }

fn follow_hints(tab: BrowserTab) {
  for _ in 0..17 {
    if tab.has_text(css(".prompt"), "The end") { break }
    tab.click("Hint")
    tab.click(
      if tab.has_text(css(".prompt"), "start over") { "Start over" } else { css(".hinted") }
    )
  }
}

test "endings fade as the path rules them out, until only its own is left" {
  tab = open_tab("/")
  expect open_endings(tab).size == 14
  click_along(tab, one_short(top_billing))
  expect open_endings(tab) == ["Top Billing"]
  expect tab.count(css(".advert")) == 14
}

test "a dead end fades them all" {
  tab = open_tab("/")
  click_along(tab, "1548")
  expect open_endings(tab) == []
}

test "the clue counts the ways that are left, and a second press calls the hunt off" {
  tab = open_tab("/")
  tab.click("Top Billing")
  expect tab.has_text(css(".clue"), "Bring the dog or the cat to the piano.")
  expect odds_shown(tab) == "This page has 22 ways to get there."

  // From the constable, the bees and the garden can only be read in that order.
  click_along(tab, "401237bfedc89a")
  expect odds_shown(tab) == "Still open: 1 of 22 ways."
  tab.click("Doing Time")
  expect odds_shown(tab) == "Your path has missed it. Ask for a hint."
  tab.click("Doing Time")
  expect odds_shown(tab) == "" and tab.has_text(css(".clue"), "Pick an ending to hunt.")
}

test "doing what the hints say reaches the ending, even from a dead end" {
  set_time_limit(120s)
  tab = open_tab("/")
  title = each("Ball and Chain", "Locked Out")
  tab.set_frame_rate(2)
  click_along(tab, "1548")
  tab.click(title)
  follow_hints(tab)
  expect tab.texts(css(".prompt")) == ["The end: {title}"]
  expect odds_shown(tab) == "You got there!"
}

test "a hint names its panel, and goes once the trail changes" {
  tab = open_tab("/")
  click_along(tab, "0123")
  tab.click("Hint")
  expect tab.texts(css(".prompt")) == ["To finish, try a banana peel."]
  expect tab.name_of(css(".hinted")) == "A banana peel"
  tab.click("Undo")
  expect tab.count(css(".hinted")) == 0
}

test "a hint to go back names and marks the last panel that can stay" {
  tab = open_page("1548")
  tab.click("Hint")
  expect tab.texts(css(".prompt")) == ["To finish, go back to panel 2."]
  expect tab.attribute(css(".hinted"), "id") == "cell-5"
}

test "on a finished page, a hint says whether the hunt is over" {
  tab = open_page(top_billing)
  tab.click("Top Billing")
  tab.click("Hint")
  expect tab.texts(css(".prompt")) == ["You made it! Pick another ending in the margin to hunt."]
  expect tab.count(css(".hinted")) == 0
  tab.click("Doing Time")
  tab.click("Hint")
  expect tab.texts(css(".prompt"))[0].starts_with("For Doing Time, ")
}

fn hint_given(tab: BrowserTab) -> Text {
  tab.click("Hint")
  tab.texts(css(".prompt")).join("")
}

fn hunt_dogs_kiss(tab: BrowserTab) { hunt_scene(tab, "kiss", 7) }

test "a hunted scene has its panel marked, its ways counted, and hints that lead to it" {
  set_time_limit(120s)
  tab = open_page()
  hunt_dogs_kiss(tab)
  expect tab.count(role(:dialog)) == 0 and tab.name_of(css(".square.hunted")) == "A kiss"
  expect tab.attribute(square(9), "aria-description") == "The hunted scene's panel"
  expect tab.has_text(
    css(".clue"),
    "A kiss, scene 7: Pip must arrive with the dog, and with no ring",
  )
  expect not tab.screen().contains("For the dog.")
  expect odds_shown(tab) == "This page has 4 ways to get there."
  click_along(tab, "401237")
  expect odds_shown(tab) == "Still open: 3 of 4 ways."
  click_along(tab, "6")
  expect odds_shown(tab) == "Still open: 1 of 4 ways."
  expect hint_given(tab) == "For the scene, try the constable."
  click_along(tab, "5")
  expect odds_shown(tab) == "Still open: 0 of 4 ways. Ask for a hint."
  expect hint_given(tab) == "For the scene, go back to panel 7."
  follow_hints(tab)
  expect trail_shown(tab) == "4012376abfedc895" and odds_shown(tab) == "You got there!"
  expect hint_given(tab) == "You made it! Pick another scene in the scrapbook to hunt."
}

test "with an ending too, the counts and hints are for one strip that has both" {
  set_time_limit(120s)
  tab = open_page("4012376")
  hunt_dogs_kiss(tab)
  expect trail_shown(tab) == "4012376"
  tab.click("Top Billing")
  expect odds_shown(tab) == "Still open for both: 1 of 3 ways."
  tab.click("Full House")
  expect odds_shown(tab) == "Still open for both: 0 of 1 way. Ask for a hint."
  expect hint_given(tab) == "For the scene and Full House, start over from another panel."
  follow_hints(tab)
  expect trail_shown(tab) == "37bfedc840126a95" and odds_shown(tab) == "You got there!"
}

test "Keep hunting leaves a scene hunted, and a second press on the ending calls off only that" {
  tab = open_page()
  tab.click("Top Billing")
  hunt_dogs_kiss(tab)
  expect odds_shown(tab) == "This page has 3 ways to get both."
  clues = tab.texts(css(".clue p"))
  open_scrapbook(tab)
  tab.click("Keep hunting: A kiss, scene 7")
  expect tab.texts(css(".clue p")) == clues
  tab.click("Top Billing")
  expect odds_shown(tab) == "This page has 4 ways to get there."
}

test "if no path has both, the page and Hint say so, and the ending fades just as it did" {
  tab = open_page("4012376")
  unfaded = open_endings(tab)
  hunt_dogs_kiss(tab)
  tab.click("Wedding Bells")
  expect odds_shown(tab) == "No path of this issue has both."
  expect hint_given(tab) == "No path of this issue has both." and tab.count(css(".hinted")) == 0
  expect open_endings(tab) == unfaded and unfaded.has("Wedding Bells")
  tab.press_in("Call off the scene", "enter")
  expect odds_shown(tab) == "Still open: 3 of 59 ways." and tab.count(css(".square.hunted")) == 0
  expect tab.texts(css(".prompt")) == ["7 of 16 panels read. Where next?"]
  expect tab.is_focused(css(".clue"))
}

test "a scene that has played on a path that can't be finished has no way open" {
  tab = open_page()
  hunt_scene(tab, "dog", 1)
  expect odds_shown(tab) == "This page has 108 ways to get there."
  click_along(tab, "401265")
  expect tab.name_of(square(0)) == "2. A dog: One sausage buys a friend for life."
  expect odds_shown(tab) == "Still open: 0 of 108 ways. Ask for a hint."
  expect hint_given(tab) == "For the scene, go back to panel 4."
}

test "a collected scene can be hunted, and another takes its place and its hint's" {
  tab = open_page(shelf: [strip_a])
  hunt_dogs_kiss(tab)
  tab.click("Hint")
  open_scrapbook(tab)
  expect tab.name_of(css(".scrap.hunted .hunt")) == "Keep hunting: A kiss, scene 7"
  tab.press_in("Hunt it: A dog, scene 1", "enter")
  expect tab.name_of(css(".square.hunted")) == "A dog" and tab.count(css(".hinted")) == 0
  expect odds_shown(tab) == "This page has 108 ways to get there."
}

test "a finished page that has the ending but not the scene hasn't got there" {
  tab = open_page(top_billing)
  tab.click("Top Billing")
  hunt_scene(tab, "kiss", 8)
  expect odds_shown(tab).starts_with("Still open for both: 0 of ")
}
