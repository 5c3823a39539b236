// Which way round a panel is drawn on the page.
import ./trail { Trail, column }

pub type Facing = left | right

// Pip faces the way of the last sideways step that he took to get to the trail's panel `at`. The
// step out of that panel has no say, since a panel depends only on the ones before it.
pub fn facing_at(trail: Trail, at: Size) -> Facing {
  require at < trail.cells.size

  // He faces left just when he has stepped left, and hasn't stepped right since.
  claim (result == :left) == (any step in 1..=at {
    trail.cells[step] == trail.cells[step - 1] - 1
      and every later in step + 1..=at { trail.cells[later] != trail.cells[later - 1] + 1 }
  })

  // He never walks into a panel backward.
  claim if at > 0 {
    trail.cells[at] != trail.cells[at - 1] + if result == :left { 1 } else { -1 }
  }

  for step in reverse 1..=at {
    (from, to) = (column(trail.cells[step - 1]), column(trail.cells[step]))
    if to < from { return :left }
    if to > from { return :right }
  }

  :right
}

// A panel is the same way round on any two trails that are the same up to that panel.
pub proof fn later_steps_flop_nothing(one: Trail, other: Trail, at: Size) {
  require at < one.cells.size, at < other.cells.size, one.cells[..at + 1] == other.cells[..at + 1]
  claim facing_at(one, at) == facing_at(other, at)
}
