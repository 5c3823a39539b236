import test_tabs { BrowserTab, TestColor, css, role, wait }
import ./art/finales { thumbnail_height }
import ./helpers { click_along, colors_at, open_page, pixel, rgb_at, trail_shown }
import ./rules/samples { one_short, top_billing }

with test_tabs

test "the last panel brings up the strip, in the order that it was read" {
  tab = open_page(one_short(top_billing))
  click_along(tab, "5")
  wait(2s)
  expect tab.texts(css("dialog h2")) == ["Top Billing"]
  captions = tab.texts(css(".frames .sr-only"))
  expect captions.size == 17
  expect captions[0] == "Pip spends his coin on a fine sausage."
  expect captions[9] == "Pip plays. The dog sings. Two stars are born."
  expect captions[16] == "Sold out for a year. Pip still only knows one tune."
  tab.press("escape")
  expect tab.count(role(:dialog)) == 0 and trail_shown(tab) == top_billing
  tab.click("Read the strip")
  tab.click("Draw a new path")
  expect tab.count(role(:dialog)) == 0 and trail_shown(tab) == ""
}

// The color of the sky in a picture, at a point near its left edge.
fn sky(tab: BrowserTab, holder: Str) -> Int? { rgb_at(tab, holder, 6, 118) }

test "the strip's pictures are the page's, in reading order" {
  tab = open_page(top_billing)
  tab.click("Read the strip")

  // The third panel is the pedlar's, which is cream, and the fifth is the wind's, which is blue.
  expect sky(tab, ".frames li:nth-child(4)") == 0xfff0b8 and sky(tab, "#cell-1") == 0xfff0b8
  expect sky(tab, ".frames li:nth-child(6)") == 0x6cc6f2 and sky(tab, "#cell-3") == 0x6cc6f2

  // Top Billing is set at night.
  expect sky(tab, ".ending") == 0x2f3577 and sky(tab, ".frames li:last-child") == 0x2f3577
  expect rgb_at(tab, ".margin li:nth-child(9)", 6, 118, size: (240, thumbnail_height)) == 0x2f3577
}

test "each picture of the ending has Pip as the last panel left him, with his red balloon" {
  tab = open_page(top_billing)
  tab.click("Read the strip")
  for holder in [".ending", ".frames li:last-child", ".pip"] {
    expect rgb_at(tab, holder, 33, 73) == 0xe23b3b
  }
}

test "a phone's close-up is of the latest panel" {
  tab = open_page("4012")
  tab.resize(390, 800)
  click_along(tab, "3")
  wait(2s)
  expect sky(tab, ".close-up") == 0x6cc6f2
  click_along(tab, "1")
  wait(2s)
  expect sky(tab, ".close-up") == 0xfff0b8
}

// These include a row across the caption, since that's different in every scene. The rest keep off
// the edges of shapes, which the browser doesn't smooth quite the same way in a mirror image.
fn swatches(tab: BrowserTab, holder: Str, is_flopped: Bool = false) -> List<TestColor> {
  below = [(124, 300), (240, 230), (360, 280)].map(
    ((x, y)) => pixel(if is_flopped { 479 - x } else { x }, y)
  )
  colors_at(tab, holder, List.filled_by(12, at => pixel(190 + at * 9, 26)) + below)
}

test "once a page is reversed, each of its canvases shows that panel of the new strip" {
  set_time_limit(120s)
  tab = open_page(top_billing)
  before = swatches(tab, "#cell-0")
  tab.click("Reverse")
  wait(2s)
  var seen = List<List<TestColor>>()
  for at, digit in "56a98cdefb732104".bytes {
    cell = digit.to_digit(16) else panic("that's a panel")
    colors = swatches(tab, "#cell-{cell}", is_flopped: "98c2104".has(digit))
    expect colors == swatches(tab, ".frames li:nth-child({at + 2})") and not seen.has(colors)
    seen.push(colors)
  }

  expect not seen.has(before)
}
