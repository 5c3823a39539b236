// The endings that an issue advertises, and the ways to reach them.
import ./endings { Ending }
import ./issue { Issue }
import ./tours { all_tours }
import ./trail { Cell, Trail, cell_count }

data Trial { tour: Trail, ending: Ending }

pub type Margin { pub readonly issue: Issue, trials: List<Trial> }
  // Each trial is a finished trail, with the ending that this issue gives it.
  claim every trial in @trials { @issue.ending(trial.tour) == trial.ending }
  // Every finished trail has been tried.
  claim every tour: Trail {
    if tour.cells.size == cell_count {
      any trial in @trials { trial.tour == tour }
    }
  }

pub fn Margin.new(issue: Issue) -> Margin {
  claim result.issue == issue

  candidates = all_tours()
  trials = candidates.map(tour => Trial {
    tour,
    ending: issue.ending(tour) else panic("a tour is finished"),
  })

  Margin { issue, trials }
}

// The finished trails that begin with `start` and reach this ending.
pub fn Margin.ways_to(self, ending: Ending, start: Trail) -> List<Trail> {
  claim every tour: Trail {
    result.has(tour) == (tour.begins_with(start) and @issue.ending(tour) == ending)
  }

  @trials
    .filter(trial => trial.ending == ending and trial.tour.begins_with(start))
    .map(trial => trial.tour)
}

// The endings that someone who has drawn `start` can still get.
pub fn Margin.within_reach(self, start: Trail) -> List<Ending> {
  claim every ending: Ending {
    result.has(ending)
      == any tour: Trail { tour.begins_with(start) and @issue.ending(tour) == ending }
  }

  Ending.all.filter(
    ending => @trials.any(trial => trial.ending == ending and trial.tour.begins_with(start))
  )
}

pub fn Margin.advertised(self) -> List<Ending> {
  // Each comes from a finished trail that has been tried.
  claim every ending in result {
    any trial in @trials { trial.ending == ending }
  }

  // Nobody hunts for an ending that can't be had, or gets one that wasn't pictured.
  claim every ending: Ending {
    result.has(ending) == any tour: Trail { @issue.ending(tour) == ending }
  }

  // The page says that the ending listed first wins, so the margin keeps the table's order.
  claim every at in 1..result.size { Int(result[at - 1]) < Int(result[at]) }

  @within_reach(Trail())
}

// The next move toward an ending. To back up is to keep only that many panels.
pub type Hint = step_to(Cell) | back_up(keep: Size) | arrived

// With no ending to hunt, any way of finishing will do.
spec fn is_goal(issue: Issue, tour: Trail, hunted: Ending?) -> Bool {
  tour.cells.size == cell_count and (hunted is none or issue.ending(tour) == hunted)
}

// Whether some way of going on from these panels gets what's hunted.
spec fn leads_to(issue: Issue, start: [Cell], hunted: Ending?) -> Bool {
  any tour: Trail {
    start.is_prefix_of(tour.cells) and is_goal(issue, tour, hunted)
  }
}

pub fn Margin.hint(self, drawn: Trail, hunted: Ending?) -> Hint? {
  claim never panics
  claim (result is not none) == leads_to(@issue, [], hunted)
  claim if result is some(:arrived) { is_goal(@issue, drawn, hunted) }
  claim if result is some(:step_to(cell)) { leads_to(@issue, drawn.cells + [cell], hunted) }

  // Backing up goes far enough, and takes back no more than it has to.
  claim if result is some(:back_up(keep)) {
    keep < drawn.cells.size
      and leads_to(@issue, drawn.cells[..keep], hunted)
      and not leads_to(@issue, drawn.cells[..keep + 1], hunted)
  }

  // Nobody is told to take a step that's refused, or to give up a trail that would have got there.
  claim if result is some(:step_to(cell)) { drawn.then(cell) is not none }
  claim if result is some(:back_up(_)) { not leads_to(@issue, drawn.cells, hunted) }

  candidates =
    @trials.filter(trial => hunted is none or hunted == trial.ending).map(trial => trial.tour)
  closest = try candidates.max_by(tour => tour.shared_start(drawn))
  prove is_goal(@issue, closest, hunted)
  shared = closest.shared_start(drawn)

  // No goal keeps to the drawn trail for longer than the closest does.
  prove every tour: Trail {
    if is_goal(@issue, tour, hunted) { candidates.has(tour) and tour.shared_start(drawn) <= shared }
  }

  if shared < drawn.cells.size { return :back_up(shared) }
  prove if drawn.is_finished() {
    identical(closest, drawn)
  } else {
    (drawn.cells + [closest.cells[shared]]).is_prefix_of(closest.cells)
  }

  if drawn.is_finished() { :arrived } else { :step_to(closest.cells[shared]) }
}

// How many of a trail's panels can stay if it's ever to be finished. Fewer than all is a dead end.
pub fn Margin.sound_steps(self, drawn: Trail) -> Size {
  claim never panics
  claim result <= drawn.cells.size
  claim every count in 0..=drawn.cells.size {
    leads_to(@issue, drawn.cells[..count], none) == (count <= result)
  }

  proof trail.some_trail_is_finished()
  if @hint(drawn, none) is some(:back_up(keep)) { keep } else { drawn.cells.size }
}
