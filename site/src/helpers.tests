// Steps and questions that the page tests share. In the first issue, the panels are these, and a
// trail is written as their hexadecimal digits.
//
//     0 dog       1 pedlar   2 cat         3 wind
//     4 butcher   5 garden   6 bees        7 banana
//     8 well      9 kiss     a constable   b rain
//     c doctor    d piano    e thief       f drain
import json
import test_tabs { BrowserTab, TestColor, css, open_blank_tab }
import ./art/art { Color }
import ./rules/facing { Facing }
import ./rules/script { Event }

// The page takes this for another tab's save.
pub fn store_shelf(tab: BrowserTab, codes: List<Text>) {
  tab.store(:local, "strips", "\{\"codes\": {json.encode(codes)}}")
}

// Opens the page with a trail already drawn, and these strips on the shelf, oldest first. It has
// few frames, since each one is slow.
pub fn open_page(trail: Str = "", issue: Int = 1, shelf: List<Text> = []) -> BrowserTab {
  tab = open_blank_tab()
  if not shelf.is_empty() { store_shelf(tab, shelf) }
  tab.store(:local, "draft", "{issue}-{trail}")
  tab.visit("/")
  tab.set_frame_rate(2)
  tab
}

pub fn square(cell: Int) -> Text { css("#cell-{cell}") }

fn cells_of(code: Str) -> List<Int> {
  var cells = List<Int>()
  for digit in code.chars {
    cells.push(digit.to_digit(16) else panic("{digit} isn't a panel"))
  }

  cells
}

pub fn click_along(tab: BrowserTab, code: Str) {
  for cell in cells_of(code) { tab.click(square(cell)) }
}

// Leaves the button held down.
pub fn drag_along(tab: BrowserTab, code: Str) {
  for at, cell in cells_of(code) {
    tab.hover(square(cell))
    if at == 0 { tab.pointer_down() }
  }
}

// The trail that the page shows, going by the number at the start of each panel's label.
pub fn trail_shown(tab: BrowserTab) -> Text {
  var numbered = List<(Int, Int)>()
  for cell in 0..16 {
    label = tab.attribute(square(cell), "aria-label") else ""
    if label.cut('.').0.to_int() is some(place) { numbered.push((place, cell)) }
  }

  numbered.sorted().map(((_, cell)) => cell.hex(1)).join("")
}

// Most pictures are this size, in the drawing's own units.
const panel_size = (240, 200)

// The colors at some points of the picture in `holder`, which are in the drawing's own units.
pub fn colors_at(
  tab: BrowserTab,
  holder: Str,
  points: [(F64, F64)],
  size: (Int, Int) = panel_size,
) -> List<TestColor> {
  canvas = css("{holder} canvas")
  box = tab.bounding_box(canvas)
  points.map(
    ((x, y)) => tab.color_at(canvas, box.width * x / F64(size.0), box.height * y / F64(size.1))
  )
}

// The middle of one of a canvas's pixels, where it has two to a unit, as a panel does.
pub fn pixel(x: Int, y: Int) -> (F64, F64) { ((F64(x) + 0.5) / 2.0, (F64(y) + 0.5) / 2.0) }

// The color at one point, as in 0xe23b3b, or none if nothing is drawn there.
pub fn rgb_at(tab: BrowserTab, holder: Str, x: Int, y: Int, size: (Int, Int) = panel_size) -> Int? {
  color = colors_at(tab, holder, [pixel(2 * x, 2 * y)], size: size)[0]
  if color.a == 0 { none } else { color.r << 16 | color.g << 8 | color.b }
}

pub fn has_color(tab: BrowserTab, holder: Str, x: Int, y: Int, color: Color) -> Bool {
  rgb_at(tab, holder, x, y) == color.rgb
}

// A spot of scenery that none of an event's scenes covers, and that's on only one side of it.
table landmark(event: Event) -> (Int, Int, Color) {
  :rain      => (206, 77, :yellow)
  :kiss      => (153, 46, :blush)
  :dog       => (228, 147, :red)
  :drain     => (189, 188, :slate)
  :butcher   => (204, 46, :red)
  :wind      => (222, 74, :orange)
  :banana    => (201, 131, :cream)
  :garden    => (212, 62, :yellow)
  :bees      => (218, 150, :gold)
  :doctor    => (27, 51, :red)
  :piano     => (203, 118, :brown)
  :well      => (149, 57, :red)
  :cat       => (222, 64, :green)
  :thief     => (218, 146, :slate)
  :constable => (226, 78, :yellow)
  :pedlar    => (223, 171, :brown)
}

// Which way round an inked picture of this event is, going by its pixels.
pub fn facing_shown(tab: BrowserTab, holder: Str, event: Event) -> Facing {
  (x, y, color) = landmark(event)
  match (has_color(tab, holder, x, y, color), has_color(tab, holder, 239 - x, y, color)) {
    (true, false) => :right
    (false, true) => :left
    else => panic("{holder} doesn't show {event.name} either way round")
  }
}

pub fn open_scrapbook(tab: BrowserTab) { tab.click(css(".opener")) }

// The selector of a scene's place in the scrapbook, counting from 1.
pub fn scrap(event: Str, place: Int) -> Text { "#scraps-{event} li:nth-child({place})" }

pub fn hunt_scene(tab: BrowserTab, event: Str, place: Int) {
  open_scrapbook(tab)
  tab.click(css("{scrap(event, place)} .hunt"))
}

pub fn shelved(tab: BrowserTab) -> List<Text> { tab.texts(css(".shelf .label")) }

pub fn ticked(tab: BrowserTab) -> List<Text> { tab.texts(css(".advert:has(.tick) .title")) }
