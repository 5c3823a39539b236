// A strip is a title card, the sixteen panels in the order that they were read, and the ending.
import ../rules/story { hero_after }
import ../rules/strip { Strip }
import ../rules/trail { all_cells, cell_count, column, row }
import ./art { Art, box, circle, group, line, panel_height, panel_width, patch, shape }
import ./finales { finale }
import ./frame { framed, wash }
import ./lettering { display, letters }
import ./panels { read_panel }

// It has a map of the trail, so that whoever is given a strip can draw it again.
pub fn title_card(strip: Strip) -> Art {
  squares = all_cells.map(cell => box(column(cell) * 27 - 12, row(cell) * 23 - 10, 24, 20))
  points = strip.draft.trail.cells.map(cell => (column(cell) * 27, row(cell) * 23))
  route = "M{points.map(((x, y)) => "{x} {y}").join("L")}"
  (start_x, start_y) = points[0]
  map = group([
    shape(squares.join(""), :white),
    line(route, :red, 5.0),
    shape(circle(start_x, start_y, 6), :yellow),
  ])
  framed(group([
    wash(:teal, :mint),
    shape(box(0, 0, panel_width, 23), :cream),
    letters("Read it any way round").scaled(0.94).at(120, 13),
    display(strip.ending.title, :yellow).scaled(1.7).turned(-3).at(120, 48),
    map.at(80, 86),
    letters("Issue {strip.draft.issue}", :white, 1.8).at(120, 182),
  ]))
}

pub const frame_count = cell_count + 2
const gap = 10

pub fn sheet_size(columns: Int) -> (Int, Int) {
  (columns * (panel_width + gap) + gap, frame_count.ceil_div(columns) * (panel_height + gap) + gap)
}

// The whole strip on one piece of paper, this many panels across.
pub fn sheet(strip: Strip, columns: Int) -> Art {
  panels = strip.panels()
  frames = [title_card(strip)]
    + panels.map(panel => read_panel(panel))
    + [finale(strip.ending, hero_after(panels))]
  (width, height) = sheet_size(columns)
  var parts: List<Art> = [patch(box(0, 0, width, height), :paper)]
  for at, frame in frames {
    parts.push(
      frame.at(gap + at % columns * (panel_width + gap), gap + at / columns * (panel_height + gap))
    )
  }

  group(parts)
}
