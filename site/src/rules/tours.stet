// Finds every finished trail. There are only 552, so the program can try them all.
import ./trail { Trail, all_cells, cell_count }

pub fn all_tours() -> List<Trail> {
  claim every tour: Trail { result.has(tour) == (tour.cells.size == cell_count) }

  tours_from(Trail())
}

// The finished trails that begin with `start`.
fn tours_from(start: Trail) -> List<Trail> {
  decreases cell_count - start.cells.size
  claim terminates
  claim every tour in result { tour.cells.size == cell_count }

  // The search misses nothing, so an ending that no tour has really can't be reached.
  claim every tour: Trail {
    if tour.cells.size == cell_count and tour.begins_with(start) { result.has(tour) }
  }

  if start.is_finished() { return [start] }
  var tours = List<Trail>()
  for at, cell in all_cells {
    invariant every tour: Trail {
      if tour.cells.size == cell_count
          and tour.begins_with(start)
          and tour.cells[start.cells.size] < at {
        tours.has(tour)
      }
    }

    longer = start.then(cell) else continue
    tours.append(tours_from(longer))
  }

  tours
}
