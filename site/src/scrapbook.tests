import test_tabs { BrowserTab, TestColor, css, open_blank_tab, open_tab, role, wait }
import ./helpers {
  click_along, colors_at, open_page, open_scrapbook, pixel, scrap, store_shelf, trail_shown,
}
import ./rules/samples { one_short, strip_a, strip_b, strip_c, top_billing }

with test_tabs

fn count_shown(tab: BrowserTab) -> Text { tab.texts(css(".opener b")).join("") }

test "only a finished strip that's kept raises the count" {
  set_time_limit(120s)
  tab = open_page(one_short(top_billing))
  expect count_shown(tab) == "0 of 87"
  click_along(tab, "5")
  expect count_shown(tab) == "16 of 87"
  store_shelf(tab, [strip_a, strip_b])
  expect count_shown(tab) == "29 of 87"
  tab.store(:tab, "draft", one_short(strip_c))
  tab.visit("/?strip={strip_c}")
  expect tab.texts(css("dialog h2")) == ["Sick in Bed"]
  tab.click("Close")
  expect count_shown(tab) == "29 of 87"
  click_along(tab, "b")
  expect count_shown(tab) == "42 of 87"
  tab.reload()
  expect count_shown(tab) == "42 of 87"
}

test "it has every event with its own count, and every scene with its clue, in order" {
  tab = open_page(shelf: [strip_a, strip_b])
  open_scrapbook(tab)
  headings = tab.texts(css(".scrapbook h3"))
  expect headings.size == 16 and headings[..3] == ["Rain 1 of 5", "A kiss 2 of 8", "A dog 2 of 5"]
  expect tab.texts(css(".scrapbook nav button")) == headings
  expect tab.texts(css(".arrival")) == Scene.all.map(scene_clue)
  expect tab.count(css(".clipping")) == 29 and tab.count(css(".gap")) == 58
  expect tab.name_of(css("{scrap("dog", 5)} .clipping"))
    == "No sausage? The dog makes do with leg. Read the strip."
}

test "an empty scrapbook gives away no picture or caption" {
  tab = open_tab("/")
  open_scrapbook(tab)
  expect tab.count(css(".gap")) == 87 and tab.count(css(".scrapbook canvas")) == 0
  screen = tab.screen()
  expect screen.contains(scene_clue(:bitten))
  expect Scene.all.all(scene => not screen.contains(caption(scene)))
}

// The drawings differ only in how Pip looks, which is mostly in the middle of the picture.
fn pip_colors(tab: BrowserTab, holder: Str) -> List<TestColor> {
  colors_at(tab, holder, List.filled_by(30, at => pixel(150 + at % 5 * 40, 200 + at / 5 * 30)))
}

// Follows the smug scene to its strip, checks that it's pictured as in this panel, and comes back.
fn expect_smug_scene(tab: BrowserTab, title: Str, panel: Int) -> List<TestColor> {
  colors = pip_colors(tab, scrap("rain", 2))
  tab.click(css("{scrap("rain", 2)} .clipping"))
  expect tab.texts(css(".reader h2")) == [title]
  expect pip_colors(tab, ".frames li:nth-child({panel + 1})") == colors
  tab.press("escape")
  expect tab.count(css(".reader")) == 0 and tab.is_focused(css("{scrap("rain", 2)} .clipping"))
  colors
}

test "a scene is pictured as in the oldest strip that has it, and goes with the last" {
  set_time_limit(120s)
  tab = open_page(shelf: [strip_a, strip_b])
  dogs_kiss = css("{scrap("kiss", 7)} canvas")
  open_scrapbook(tab)
  from_a = expect_smug_scene(tab, "Top Billing", 7)
  expect tab.count(dogs_kiss) == 1 and tab.screen().contains(caption(:kiss_for_dog))
  tab.press("escape")

  tab.click("Remove Top Billing")
  expect count_shown(tab) == "16 of 87"
  open_scrapbook(tab)
  expect expect_smug_scene(tab, "Ball and Chain", 10) != from_a
  expect tab.count(dogs_kiss) == 0 and not tab.screen().contains(caption(:kiss_for_dog))
  tab.click("Close the scrapbook")
  tab.click("Put it back")
  expect count_shown(tab) == "29 of 87"
}

test "the keyboard opens it, turns to an event, reads a strip and closes it" {
  tab = open_page("40", shelf: [strip_a])
  tab.press_in(css(".opener"), "enter")
  expect tab.is_focused("Close the scrapbook")
  for key in ["tab", "tab", "tab", "enter", "tab"] { tab.press(key) }
  expect tab.is_focused(css("{scrap("dog", 1)} .clipping"))
  expect 60.0 < tab.bounding_box(css("#scraps-dog")).y < 100.0
  tab.press("enter")
  expect tab.texts(css(".reader h2")) == ["Top Billing"]
  for key in ["escape", "escape"] { tab.press(key) }
  expect tab.count(role(:dialog)) == 0 and tab.is_focused(css(".opener"))
  expect trail_shown(tab) == "40"
}

test "it fits across any window, and a laptop has an event's scenes in one row" {
  tab = open_page(shelf: [strip_a])
  open_scrapbook(tab)
  for (width, height) in [(320, 600), (390, 844), (844, 390), (1366, 768)] {
    tab.resize(width, height)
    book = tab.bounding_box(css(".scrapbook"))
    expect book.x >= 0.0 and book.x + book.width <= F64(width) and book.height <= F64(height)
    expect not tab.overflows_horizontally(css(".scrapbook"))
  }

  kisses = tab.bounding_boxes(css("#scraps-kiss li"))
  expect kisses.size == 8 and kisses.all(it => it.y == kisses[0].y)
}

test "the first issue lacks just four scenes, and offers the first issue that has each" {
  tab = open_tab("/")
  open_scrapbook(tab)
  expect tab.texts(css(".elsewhere")) == List.filled(4, "Not in this issue")
  expect tab.count(css(".hunt")) == 87
  for (event, place, issue) in [
    ("rain", 1, 2), ("drain", 4, 2), ("butcher", 1, 3), ("banana", 4, 7),
  ] {
    expect tab.texts(css("{scrap(event, place)} .elsewhere + .hunt")) == ["Hunt in issue {issue}"]
  }
}

test "accepting an offer opens that issue and hunts there, and the hunt is off after Undo" {
  tab = open_page("159d", issue: 4)
  expect tab.name_of(css("#cell-13")) == "4. A kiss: Rosa sees the bump, and kisses it better."
  open_scrapbook(tab)
  expect tab.texts(css("{scrap("kiss", 6)} .elsewhere")) == ["Not in this issue"]
  tab.click("Hunt in issue 1: A kiss, scene 6")
  expect tab.count(role(:dialog)) == 0 and tab.is_visible("Issue 1") and trail_shown(tab) == ""
  expect tab.texts(css(".clue em")) == ["This page has 36 ways to get there."]
  expect tab.name_of(css(".square.hunted")) == "A kiss"

  tab.click("Undo")
  expect tab.is_visible("Issue 4") and trail_shown(tab) == "159d"
  expect tab.count(css(".square.hunted")) == 0 and tab.has_text(css(".clue"), "Pick an ending")
  tab.click("Hint")
  expect tab.has_text(css(".prompt"), "To finish, ")

  // As with an ending, it's on again in an issue that has the scene.
  for _ in 0..3 { tab.click("Previous issue") }
  expect tab.name_of(css(".square.hunted")) == "A kiss"
}

test "on a phone, a finger opens it, turns to the last event and hunts a scene" {
  tab = open_blank_tab()
  tab.add_touch_screen()
  tab.resize(390, 844)
  tab.visit("/")
  tab.tap(css(".opener"))
  tab.tap(css(".scrapbook nav button:last-child"))
  expect 0.0 < tab.bounding_box(css("#scraps-pedlar h3")).y < 422.0
  expect 0.0 < tab.bounding_box("Close the scrapbook").y < 60.0

  // The button is now where the finger was, so a tap at once would be taken for a double press.
  wait(1s)
  tab.tap("Hunt it: The pedlar, scene 2")
  expect tab.count(role(:dialog)) == 0 and tab.name_of(css(".square.hunted")) == "The pedlar"
  expect trail_shown(tab) == "" and tab.bounding_box(css(".board")).y > 0.0
}
