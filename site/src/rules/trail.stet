// The reading order that someone draws over the page. The spec calls it a path, but Stet has that
// name for files.

pub const side = 4
pub const cell_count = side * side

// A panel's place on the page, counted along the rows from the top left.
pub type Cell = Int where 0 <= it < cell_count

pub const all_cells: List<Cell> = List.filled_by(cell_count, cell => cell)

pub type Direction = up | down | left | right

pub fn column(cell: Cell) -> Int { cell % side }

pub fn row(cell: Cell) -> Int { cell / side }

pub fn cell_at(across: Int, down: Int) -> Cell? {
  claim (result is not none) == (0 <= across < side and 0 <= down < side)
  claim if result is some(cell) { column(cell) == across and row(cell) == down }

  if not (0 <= across < side and 0 <= down < side) { return none }
  down * side + across
}

pub fn share_an_edge(a: Cell, b: Cell) -> Bool {
  // A trail never cuts a corner, or runs off the end of one row and on to the next.
  claim result == ((a - b).abs() == 4 or ((a - b).abs() == 1 and a / 4 == b / 4))

  (column(a) - column(b)).abs() + (row(a) - row(b)).abs() == 1
}

pub fn neighbor(cell: Cell, direction: Direction) -> Cell? {
  claim if result is some(other) { share_an_edge(cell, other) }

  // Each panel next door is reached by its own direction.
  claim every other: Cell {
    (result == other)
      == (share_an_edge(cell, other)
        and other - cell == match direction {
          :up => -4
          :down => 4
          :left => -1
          :right => 1
        })
  }

  match direction {
    :up => cell_at(column(cell), row(cell) - 1)
    :down => cell_at(column(cell), row(cell) + 1)
    :left => cell_at(column(cell) - 1, row(cell))
    :right => cell_at(column(cell) + 1, row(cell))
  }
}

pub type Trail { pub readonly cells: List<Cell> }
  // No panel is visited twice.
  claim @cells.all_distinct(cell => cell) and @cells.size <= cell_count
  // Each step crosses an edge that the two panels share.
  claim every at in 1..@cells.size { share_an_edge(@cells[at - 1], @cells[at]) }

pub fn Trail.new() -> Trail {
  claim result.cells.is_empty()

  Trail { cells: [] }
}

pub fn Trail.is_finished(self) -> Bool {
  // Since no panel is visited twice, a finished trail visits each one exactly once.
  claim result == (every cell in all_cells { @cells.has(cell) })
  claim result == (@cells.size == 16)

  proof pigeonhole(@cells, cell => cell, all_cells)
  prove if every cell in all_cells { @cells.has(cell) } { @cells.size >= cell_count } by {
    pigeonhole(all_cells, cell => cell, @cells)
  }

  @cells.size == cell_count
}

// The claims about every finished trail aren't empty, since there is one.
pub proof fn some_trail_is_finished() {
  claim any tour: Trail { tour.cells.size == cell_count }

  snake = Trail { cells: [0, 1, 2, 3, 7, 6, 5, 4, 8, 9, 10, 11, 15, 14, 13, 12] }
  prove snake.cells.size == cell_count
}

pub fn Trail.can_step_to(self, cell: Cell) -> Bool {
  last = @cells.last() else return true
  share_an_edge(last, cell) and not @cells.has(cell)
}

// Returns this trail with one more panel, or none if the rules forbid that step.
pub fn Trail.then(self, cell: Cell) -> Trail? {
  spec is_beside_the_end = @cells.is_empty() or share_an_edge(@cells[@cells.size - 1], cell)
  claim (result is not none) == (is_beside_the_end and not @cells.has(cell))
  claim if result is some(longer) { longer.cells == @cells + [cell] }

  if not @can_step_to(cell) { return none }
  proof pigeonhole(@cells + [cell], other => other, all_cells)
  Trail { cells: (copy @cells) + [cell] }
}

pub fn Trail.first(self, count: Size) -> Trail {
  claim result.cells == @cells[..min(count, @cells.size)]

  Trail { cells: @cells[..min(count, @cells.size)] }
}

pub fn Trail.begins_with(self, start: Trail) -> Bool {
  claim result == start.cells.is_prefix_of(@cells)

  start.cells.size <= @cells.size and @cells[..start.cells.size] == start.cells
}

// How many panels two trails visit together before they part.
pub fn Trail.shared_start(self, other: Trail) -> Size {
  claim result <= @cells.size and result <= other.cells.size
  claim @cells[..result] == other.cells[..result]
  claim result == @cells.size or result == other.cells.size or @cells[result] != other.cells[result]

  shorter = min(@cells.size, other.cells.size)
  for at in 0..shorter {
    if @cells[at] != other.cells[at] { return at }
  }

  shorter
}

pub fn Trail.reversed(self) -> Trail {
  claim result.cells == @cells.reversed()

  Trail { cells: @cells.reversed() }
}

// A trail is saved and shared as one hexadecimal digit for each panel.
pub fn Trail.code(self) -> Text { @cells.map(cell => cell.hex(1)).join("") }

pub fn Trail.from_code(code: Str) -> Trail? {
  var trail = Trail()
  for digit in code.chars { trail = try trail.then(try Cell.of(try digit.to_digit(16))) }

  trail
}
