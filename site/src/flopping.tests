// Which way round each picture is, read back from the canvases.
import test_tabs { BrowserTab, TestColor, css, wait }
import ./art/art { Color }
import ./helpers {
  click_along, colors_at, drag_along, facing_shown, has_color, open_page, open_scrapbook, pixel,
  rgb_at, scrap, square, trail_shown,
}
import ./rules/issue { Issue }
import ./rules/samples { full_house, one_short, top_billing }

with test_tabs

// An arrow for each panel of the trail, once the ink has dried.
fn facings_shown(tab: BrowserTab) -> Text {
  wait(1s)
  var arrows = ""
  for digit in trail_shown(tab).chars {
    cell = digit.to_digit(16) else panic("that's a panel")
    facing = facing_shown(tab, "#cell-{cell}", Issue(1).event_at(cell))
    arrows.add(if facing == :left { "<" } else { ">" })
  }

  arrows
}

// Colors from along a row of a picture, between two points in the drawing's own units.
fn row_of(tab: BrowserTab, holder: Str, from: Int, to: Int, y: Int, step: Int) -> List<TestColor> {
  points = List.filled_by((to - from) / step, at => pixel(2 * (from + at * step), 2 * y))
  colors_at(tab, holder, points)
}

test "the panels that the path comes to from the right are flopped, and it ends as it did" {
  tab = open_page(one_short(top_billing))
  click_along(tab, "5")
  expect facings_shown(tab) == ">>>>>>>><<<<>>><"
  expect tab.texts(css(".prompt")) == ["The end: Top Billing"]
}

test "a path that has only gone down flops nothing" {
  tab = open_page()
  click_along(tab, "37bf")
  expect facings_shown(tab) == ">>>>"
}

test "panels stay flopped on the way down, and the unread ones are left alone" {
  tab = open_page()
  unread = [5, 6, 7, 9, 10, 11, 13, 14, 15]
  before = unread.map(cell => row_of(tab, "#cell-{cell}", 10, 230, 140, step: 20))
  click_along(tab, "321048c")
  expect facings_shown(tab) == "><<<<<<"
  expect unread.map(cell => row_of(tab, "#cell-{cell}", 10, 230, 140, step: 20)) == before
}

test "it makes no difference whether the path is clicked, dragged, tapped or keyed" {
  tab = open_page()
  match each("click", "drag", "tap", "keys") {
    "click" => click_along(tab, "1045")
    "drag" => drag_along(tab, "1045")
    "tap" => for cell in [1, 0, 4, 5] { tab.tap(square(cell)) }
    else => {
      tab.focus(square(1))
      for key in ["enter", "left", "down", "right"] { tab.press(key) }
    }
  }

  expect facings_shown(tab) == "><<>"
}

test "Reverse flops the panels, Undo puts them back, and a reload keeps them" {
  tab = open_page("0123")
  expect facings_shown(tab) == ">>>>"
  tab.click("Reverse")
  expect trail_shown(tab) == "3210" and facings_shown(tab) == "><<<"
  tab.click("Undo")
  expect facings_shown(tab) == ">>>>"
  tab.click("Reverse")
  tab.reload()
  expect trail_shown(tab) == "3210" and facings_shown(tab) == "><<<"
}

// Pip's coat is teal, and the thief's is white between its stripes.
fn has_pip_at(tab: BrowserTab, holder: Str, x: Int) -> Bool {
  has_color(tab, holder, x, 150, :teal)
}

test "Pip and the thief change sides, under the same caption" {
  tab = open_page(full_house)
  tab.click("Read the strip")
  (page, strip) = ("#cell-14", ".frames li:nth-child(6)")
  expect has_pip_at(tab, page, 170) and has_color(tab, page, 54, 151, :white)
  expect has_pip_at(tab, strip, 70) and has_color(tab, strip, 186, 151, :white)
  expect row_of(tab, page, 60, 180, 13, step: 3) == row_of(tab, strip, 60, 180, 13, step: 3)
}

// These spots are on the strokes of a word that reads forward. The mirror image of the strip's
// picture would miss some of them.
fn expect_word(tab: BrowserTab, holder: Str, spots: [(Int, Int)], color: Color, frame: Int) {
  expect spots.all(((x, y)) => has_color(tab, holder, x, y, color))
  tab.visit("/?strip=1-{full_house}")
  expect not spots.all(
    ((x, y)) => has_color(tab, ".frames li:nth-child({frame})", 239 - x, y, color)
  )
}

test "YOINK! moves over to the thief, and reads from left to right" {
  // The arms and the stem of the Y, and then the exclamation mark.
  spots = [(50, 50), (58, 51), (51, 59), (110, 60)]
  expect_word(open_page("37bfed"), "#cell-14", spots, :yellow, frame: 6)
}

test "BOO! reads from left to right in a phone's close-up" {
  tab = open_page("37bfed")
  tab.resize(390, 844)

  // The back and the waist of the B, and then the exclamation mark.
  expect_word(tab, ".close-up", [(17, 68), (21, 66), (61, 68)], :white, frame: 7)
}

test "a phone's close-up is the same way round as its panel" {
  tab = open_page("37bfe")
  tab.resize(390, 844)
  click_along(tab, "d")
  wait(1s)
  expect facing_shown(tab, ".close-up", :piano) == :left
  click_along(tab, "9")
  wait(1s)
  expect facing_shown(tab, ".close-up", :kiss) == :left
  click_along(tab, "a")
  wait(1s)
  expect facing_shown(tab, ".close-up", :constable) == :right
}

test "nothing is flopped in the strip, on the shelf or in the scrapbook" {
  set_time_limit(120s)
  tab = open_page(one_short(full_house))
  click_along(tab, "5")
  wait(2s)
  expect facings_shown(tab) == ">>>><<<<<<>>>><<"
  expect tab.texts(css(".reader h2")) == ["Full House"]
  expect tab.texts(css(".added")) == ["It added 16 scenes to your scrapbook."]
  expect has_pip_at(tab, ".frames li:nth-child(6)", 70)
  tab.press("escape")

  // The thief's picture starts 1260 units along the shelf's ribbon, and 10 down.
  expect rgb_at(tab, ".ribbon", 1260 + 70, 10 + 150, size: (4510, 220)) == Color.teal.rgb

  open_scrapbook(tab)
  expect has_pip_at(tab, scrap("thief", 5), 70)
}
