import random
import test_tabs { BrowserTab, css, open_tab }
import ./helpers { click_along, open_page, square, trail_shown }
import ./rules/samples { strip_c }

with test_tabs

test "another issue has another arrangement, and Undo brings back the trail that was left" {
  tab = open_tab("/")
  expect tab.is_disabled("Previous issue")
  click_along(tab, "401")
  tab.click("Next issue")
  expect tab.is_visible("Issue 2") and tab.name_of(square(0)) == "Bees" and trail_shown(tab) == ""
  tab.click("Undo")
  expect tab.is_visible("Issue 1") and trail_shown(tab) == "401"
}

test "a reload comes back to the same issue and trail" {
  tab = open_tab("/")
  tab.click("Next issue")
  click_along(tab, "a95")
  tab.reload()
  expect tab.is_visible("Issue 2") and trail_shown(tab) == "a95"
}

test "playing on from a friend's link doesn't cost another tab its trail" {
  mine = open_tab("/")
  click_along(mine, "40123")
  open_tab("/?strip={strip_c}").click("Draw a new path")
  mine.reload()
  expect mine.is_visible("Issue 1") and trail_shown(mine) == "40123"
}

test "a reload after Back keeps the trail that Back showed" {
  tab = open_page()
  click_along(tab, "37bfedc840")
  tab.visit("/?strip={strip_c}")
  tab.click("Draw a new path")
  tab.back()
  expect tab.is_visible("Issue 1") and trail_shown(tab) == "37bfedc840"
  tab.reload()
  expect tab.is_visible("Issue 1") and trail_shown(tab) == "37bfedc840"
}

fn draft_shown(tab: BrowserTab) -> (List<Text>, Text) {
  (tab.texts(css(".issues span")), trail_shown(tab))
}

test "whatever is done in one tab, another reloads to its own trail, and a new one gets the latest" {
  set_time_limit(180s)
  tabs = [open_page("4012"), open_page("fedc8")]
  var rng = random.new(1)
  var moves =
    [square(9), "Reverse", "Start over", "Next issue"].flat_map(move => [(0, move), (1, move)])
  rng.shuffle(edit moves)
  for (at, move) in moves {
    (busy, idle) = (tabs[at], tabs[1 - at])
    left = draft_shown(idle)
    if busy.is_enabled(move) { busy.click(move) }
    idle.reload()
    expect draft_shown(idle) == left
  }

  tabs[0].click("Next issue")
  click_along(tabs[0], "62")
  latest = draft_shown(tabs[0])
  tabs[1].reload()
  for tab in tabs { tab.close() }
  expect draft_shown(open_tab("/")) == latest
}

// The browser keeps a tab's earlier pages alive, each with its own draft, and they share its
// storage.
test "wherever a tab has been, a reload shows what it did, and a new tab gets the last drawn" {
  set_time_limit(180s)
  var rng = random.new(each(0..3))
  tab = open_page("4012")
  for page in 1..=2 {
    tab.visit("/?strip={10 * page}-73210456a98cdefb")
    tab.click("Draw a new path")
    click_along(tab, "a95"[..page])
  }

  var latest = draft_shown(tab), page = 2
  for _ in 0..6 {
    is_back = page == 2 or (page == 1 and rng.below(2) == 0)
    if is_back { tab.back() } else { tab.forward() }
    page += if is_back { -1 } else { 1 }
    if rng.below(3) == 0 {
      tab.click("Next issue")
      latest = draft_shown(tab)
    }

    if rng.below(3) > 0 {
      shown = draft_shown(tab)
      tab.reload()
      expect draft_shown(tab) == shown
    }

    newcomer = open_tab("/")
    expect draft_shown(newcomer) == latest
    newcomer.close()
  }
}

// rules/published.tests pins every arrangement in native code. The page shuffles in JavaScript.
test "the last issue has the arrangement that it was published with" {
  tab = open_page(issue: 999)
  expect tab.is_visible("Issue 999") and tab.is_disabled("Next issue")
  expect List.filled_by(16, cell => tab.name_of(square(cell))) == [
    "A kiss", "The pedlar", "Bees", "A cat up a tree",
    "A wishing well", "A thief", "A gust of wind", "A rose garden",
    "Rain", "The butcher", "A dog", "The constable",
    "A dropped key", "A banana peel", "A piano", "The doctor",
  ]
}

test "a saved trail that breaks the rules is dropped" {
  tab = open_page("05", issue: 2)
  expect tab.is_visible("Issue 1") and trail_shown(tab) == ""
}

test "an ending that no path in an issue reaches isn't advertised or hunted there" {
  tab = open_page(issue: 8)
  tab.click("Locked Out")
  expect tab.has_text(css(".clue"), "Lose the key")
  tab.click("Next issue")
  expect tab.count(css(".advert")) == 13 and not tab.is_visible("Locked Out")
  expect not tab.has_text(css(".clue"), "Lose the key")
  tab.click("Hint")
  expect tab.has_text(css(".prompt"), "To finish, try ") and tab.count(css(".hinted")) == 1
}
