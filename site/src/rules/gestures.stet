// What pressing and dragging do to a trail.
import ./trail { Cell, Trail, cell_at, side }

// A press goes back to a panel that has been read, or on to a new one. It's none if it can't.
pub fn after_press(drawn: Trail, cell: Cell) -> Trail? {
  claim never panics
  claim (result is not none) == (drawn.cells.has(cell) or drawn.then(cell) is not none)
  claim if result is some(trail) { trail.cells.last() == cell }

  // The panels before the one that's pressed stay as they were.
  claim if result is some(trail) {
    if drawn.cells.has(cell) {
      trail.cells.is_prefix_of(drawn.cells)
    } else {
      trail.cells == drawn.cells + [cell]
    }
  }

  if drawn.cells.find(cell) is some(at) { drawn.first(at + 1) } else { drawn.then(cell) }
}

// A drag goes on to a new panel, or back by one.
pub fn after_drag(drawn: Trail, cell: Cell) -> Trail {
  claim never panics
  spec is_retracing = drawn.cells.size >= 2 and drawn.cells[drawn.cells.size - 2] == cell
  claim if is_retracing {
    result.cells + [drawn.cells[drawn.cells.size - 1]] == drawn.cells
  }

  claim if drawn.then(cell) is not none { result.cells == drawn.cells + [cell] }
  claim if not is_retracing and drawn.then(cell) is none { result == drawn }

  // A hand that strays over an early panel never wipes out the story since then.
  claim result.cells.size >= drawn.cells.size - 1

  count = drawn.cells.size
  if count >= 2 and drawn.cells[count - 2] == cell { return drawn.first(count - 1) }
  drawn.then(cell) else drawn
}

// A place on the page, where each panel is 1 wide and 1 high.
pub data Spot { x: F64, y: F64 }

pub fn Spot.cell(self) -> Cell? {
  cell_at(@x.floor().to_int_clamped(-1, side), @y.floor().to_int_clamped(-1, side))
}

// A pointer that trembles between two panels would otherwise keep stepping back and forth.
fn Spot.is_in_gutter(self) -> Bool { [@x, @y].any(along => (along - along.round()).abs() < 0.04) }

const samples_in_a_move = 48

// The panels that a pointer passes over as it moves in a line. A quick hand can cross several
// between one event and the next.
pub fn cells_crossed(from: Spot, to: Spot) -> List<Cell> {
  var crossed = List<Cell>()
  for sample in 1..=samples_in_a_move {
    part = F64(sample) / F64(samples_in_a_move)
    spot = Spot { x: from.x + (to.x - from.x) * part, y: from.y + (to.y - from.y) * part }
    cell = spot.cell() else continue
    if not spot.is_in_gutter() and crossed.last() != cell { crossed.push(cell) }
  }

  crossed
}
