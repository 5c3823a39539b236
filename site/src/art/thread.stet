// The trail, as numbers and arrows that lie over the whole page.
import ../rules/trail { Cell, Trail, column, row, side }
import ./art { Art, Color, circle, group, line, panel_height, panel_width, shape }
import ./lettering { letters }

// board.css leaves the same gap between the panels.
const gutter = 14
const cell_width = panel_width + gutter
const cell_height = panel_height + gutter

pub const page_width = side * cell_width
pub const page_height = side * cell_height

fn middle(cell: Cell) -> (Int, Int) {
  (column(cell) * cell_width + cell_width / 2, row(cell) * cell_height + cell_height / 2)
}

// The steps after the first `sound_steps` lead to a dead end, and are gray.
pub fn signposts(drawn: Trail, sound_steps: Int) -> Art {
  var parts = List<Art>()
  for at, cell in drawn.cells {
    color: Color = if at < sound_steps { :red } else { :slate }
    if at > 0 { parts.push(arrow(drawn.cells[at - 1], cell, color)) }
    parts.push(number(cell, at + 1, color))
  }

  group(parts)
}

// The line itself would hide the pictures, so it only shows while it's being drawn.
pub fn pen_line(drawn: Trail) -> Art {
  points = drawn.cells.map(cell => "{middle(cell).0} {middle(cell).1}")
  line("M{points.join("L")}h.01", :red, 22.0)
}

fn arrow(from: Cell, to: Cell, color: Color) -> Art {
  (from_x, from_y) = middle(from)
  (to_x, to_y) = middle(to)
  degrees = if to_y > from_y {
    90
  } else if to_y < from_y {
    -90
  } else if to_x < from_x {
    180
  } else {
    0
  }

  outline = "M-17 -8H0V-17L19 0L0 17V8H-17Z"

  // An arrow between two rows sits a little high, to keep off the caption below it.
  nudge = if to_y == from_y { 0 } else { -10 }
  group([line(outline, :white, 7.0), shape(outline, color)])
    .turned(degrees)
    .at((from_x + to_x) / 2, (from_y + to_y) / 2 + nudge)
}

fn number(cell: Cell, place: Int, color: Color) -> Art {
  (x, y) = middle(cell)
  group([shape(circle(0, 0, 15), color), letters("{place}", :white, 2.0, 3.2).scaled(1.25)])
    .at(x - panel_width / 2 + 10, y + panel_height / 2 - 10)
}
