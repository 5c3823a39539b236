import test_tabs { BrowserTab, css, open_tab, wait }
import ./helpers { hunt_scene, open_page, square, trail_shown }
import ./rules/samples { one_short, top_billing }

with test_tabs

test "README.md's first page ends in Top Billing, and its link opens the same strip" {
  tab = open_tab("/")
  tab.set_frame_rate(2)
  for panel in ["The butcher", "A dog"] { tab.click(panel) }
  expect tab.name_of(square(0)) == "2. A dog: One sausage buys a friend for life."
  for panel in [
    "The pedlar", "A cat up a tree", "A gust of wind", "A banana peel", "Rain", "A dropped key",
    "A thief", "A piano", "The doctor", "A wishing well", "A kiss", "The constable", "Bees",
    "A rose garden",
  ] {
    tab.click(panel)
  }

  wait(2s)
  expect tab.texts(css(".reader h2")) == ["Top Billing"] and trail_shown(tab) == "401237bfedc89a65"
  expect open_tab("/?strip=1-401237bfedc89a65").texts(css(".frames li"))
    == tab.texts(css(".frames li"))
}

test "the page fits across a phone, a tablet and a laptop" {
  tab = open_page(one_short(top_billing))
  tab.click(css("#cell-5"))
  tab.click("Undo")
  for (width, height) in [(340, 700), (390, 800), (820, 1100), (1024, 700), (1440, 750)] {
    tab.resize(width, height)
    expect not tab.overflows_horizontally(css("html"))
  }
}

test "a laptop shows all sixteen panels and every ending without scrolling" {
  tab = open_tab("/")
  tab.resize(1366, 700)
  sheet = tab.bounding_box(css(".sheet"))
  expect sheet.y + sheet.height <= 700.0
}

test "a phone on its side shows all sixteen panels at once" {
  tab = open_tab("/")
  tab.resize(844, 390)
  expect tab.bounding_box(css(".board")).height <= 390.0
}

// A finger on the panels draws, so it needs somewhere else to scroll by.
test "in any window, the page fits across and the panels leave a thumb's width free" {
  set_time_limit(120s)
  tab = open_tab("/")
  var faults = List<Text>()
  for width in [320, 390, 568, 700, 844, 999, 1000, 1180, 1920] {
    for height in [320, 390, 600, 800, 1180] {
      tab.resize(width, height)
      board = tab.bounding_box(css(".board"))
      if max(F64(height) - board.height, board.x) < 44.0 {
        faults.push("{width}x{height} is covered")
      }

      if tab.overflows_horizontally(css("html")) { faults.push("{width}x{height} is too narrow") }
    }
  }

  expect faults == []
}

fn is_in_window(tab: BrowserTab, selector: Str, width: Int, height: Int) -> Bool {
  box = tab.bounding_box(css(selector))
  box.x >= 0.0
    and box.y >= 0.0
    and box.x + box.width <= F64(width)
    and box.y + box.height <= F64(height)
}

// The last three have the most to list and explain, of all the issues' stories.
test "a laptop shows the whole of Pip's card" {
  set_time_limit(120s)
  (issue, trail) = each(
    (1, top_billing),
    (320, "37bfea62159dc840"),
    (672, "6a951237bfedc840"),
    (300, "401598cdefba623"),
  )
  tab = open_page(trail, issue: issue)
  tab.resize(1366, 768)
  expect is_in_window(tab, ".pip", 1366, 768) and is_in_window(tab, ".reason", 1366, 768)
}

// These are the longest clues.
fn open_hunting(has_scene: Bool, has_ending: Bool) -> BrowserTab {
  tab = open_page("4012376")
  if has_scene { hunt_scene(tab, "rain", 4) }
  if has_ending { tab.click("Sick in Bed") }
  tab
}

test "a laptop and a phone show the panels, what's hunted and Hint without scrolling" {
  set_time_limit(120s)
  (has_scene, has_ending) = each((true, false), (false, true), (true, true))
  tab = open_hunting(has_scene, has_ending)
  for (width, height) in [(1366, 768), (1366, 650), (1024, 700), (390, 844), (820, 1180)] {
    tab.resize(width, height)
    tab.scroll_by(css("html"), 0.0, -2000.0)
    for part in [".board", ".clue", ".buttons"] { expect is_in_window(tab, part, width, height) }
  }
}

test "in any window that has room for both, the panels and the clue fit in it together" {
  set_time_limit(120s)
  tab = open_hunting(true, true)
  var faults = List<Text>()
  for (width, height) in [
    (320, 568), (568, 320), (700, 600), (844, 390), (999, 800), (1000, 600), (1180, 600),
    (1920, 1080),
  ] {
    tab.resize(width, height)
    tab.scroll_by(css("html"), 0.0, -2000.0)
    (board, clue) = (tab.bounding_box(css(".board")), tab.bounding_box(css(".clue")))
    if max(board.y + board.height, clue.y + clue.height) - board.y > F64(height)
        or board.overlaps(clue)
        or tab.overflows_horizontally(css("html")) {
      faults.push("{width}x{height}")
    }
  }

  expect faults == []
}

test "on a phone, the clue is in sight when its ending is picked, far below the panels" {
  tab = open_tab("/")
  (width, height) = each((390, 844), (844, 390))
  tab.resize(width, height)
  tab.click("Home for Tea")
  expect tab.bounding_box(css(".board")).y < 0.0 and is_in_window(tab, ".clue", width, height)
}

test "nothing that someone does at random breaks the page" {
  set_time_limit(180s)
  open_page(each("", one_short(top_billing))).run_random_steps(40)
}
