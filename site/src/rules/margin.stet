// The endings that an issue advertises, the scenes that it plays, and the ways to reach them.
import ./endings { Ending, ending_for }
import ./issue { Issue }
import ./script { Scene }
import ./tours { all_tours }
import ./trail { Cell, Trail, cell_count }

// What's hunted, all of which one strip has to have. With neither, any way of finishing will do.
pub data Goal { ending: Ending? = none, scene: Scene? = none }

pub spec fn is_goal(issue: Issue, tour: Trail, goal: Goal) -> Bool {
  tour.cells.size == cell_count
    and (goal.ending is none or issue.ending(tour) == goal.ending)
    and (goal.scene is none or any panel in issue.read(tour) { panel.scene == goal.scene })
}

// Whether some way of going on from these panels gets what's hunted.
pub spec fn leads_to(issue: Issue, start: [Cell], goal: Goal) -> Bool {
  any tour: Trail {
    start.is_prefix_of(tour.cells) and is_goal(issue, tour, goal)
  }
}

data Trial { tour: Trail, ending: Ending, scenes: List<Scene> }

fn Trial.meets(self, goal: Goal) -> Bool {
  (goal.ending is none or goal.ending == @ending)
    and (goal.scene is none or @scenes.any(scene => scene == goal.scene))
}

pub type Margin { pub readonly issue: Issue, trials: List<Trial> }
  // Each trial is a finished trail, with the ending and the scenes that this issue gives it.
  claim every trial in @trials { @issue.ending(trial.tour) == trial.ending }
  claim every trial in @trials {
    trial.scenes == @issue.read(trial.tour).map(panel => panel.scene)
  }
  // Every finished trail has been tried.
  claim every tour: Trail {
    if tour.cells.size == cell_count {
      any trial in @trials { trial.tour == tour }
    }
  }

pub fn Margin.new(issue: Issue) -> Margin {
  claim result.issue == issue

  candidates = all_tours()
  trials = candidates.map(tour => {
    panels = issue.read(tour)
    Trial {
      tour,
      ending: ending_for(panels[cell_count - 1].leaving),
      scenes: panels.map(panel => panel.scene),
    }
  })

  Margin { issue, trials }
}

// The finished trails that begin with `start` and get what's hunted.
pub fn Margin.ways_to(self, goal: Goal, start: Trail) -> List<Trail> {
  claim every tour: Trail {
    result.has(tour) == (tour.begins_with(start) and is_goal(@issue, tour, goal))
  }

  // A way is a finished trail that has been tried, and not just a start that plays the scene.
  claim every tour in result {
    any trial in @trials { trial.tour == tour }
  }

  @trials
    .filter(trial => trial.meets(goal) and trial.tour.begins_with(start))
    .map(trial => trial.tour)
}

// Whether any finished trail of this issue plays the scene.
pub fn Margin.has_scene(self, scene: Scene) -> Bool {
  claim result == leads_to(@issue, [], Goal { scene })

  prove every trial in @trials {
    trial.meets(Goal { scene }) == is_goal(@issue, trial.tour, Goal { scene })
  }

  @trials.any(trial => trial.meets(Goal { scene }))
}

// The endings that someone who has drawn `start` can still get.
pub fn Margin.within_reach(self, start: Trail) -> List<Ending> {
  claim every ending: Ending {
    result.has(ending)
      == any tour: Trail { tour.begins_with(start) and @issue.ending(tour) == ending }
  }

  Ending.all.filter(
    ending => @trials.any(trial => trial.ending == ending and trial.tour.begins_with(start))
  )
}

pub fn Margin.advertised(self) -> List<Ending> {
  // Each comes from a finished trail that has been tried.
  claim every ending in result {
    any trial in @trials { trial.ending == ending }
  }

  // Nobody hunts for an ending that can't be had, or gets one that wasn't pictured.
  claim every ending: Ending {
    result.has(ending) == any tour: Trail { @issue.ending(tour) == ending }
  }

  // The page says that the ending listed first wins, so the margin keeps the table's order.
  claim every at in 1..result.size { Int(result[at - 1]) < Int(result[at]) }

  @within_reach(Trail())
}

// The next move toward what's hunted. To back up is to keep only that many panels.
pub type Hint = step_to(Cell) | back_up(keep: Size) | arrived

pub fn Margin.hint(self, drawn: Trail, hunted: Goal) -> Hint? {
  claim never panics
  claim (result is not none) == leads_to(@issue, [], hunted)
  claim if result is some(:arrived) { is_goal(@issue, drawn, hunted) }
  claim if result is some(:step_to(cell)) { leads_to(@issue, drawn.cells + [cell], hunted) }

  // Backing up goes far enough, and takes back no more than it has to.
  claim if result is some(:back_up(keep)) {
    keep < drawn.cells.size
      and leads_to(@issue, drawn.cells[..keep], hunted)
      and not leads_to(@issue, drawn.cells[..keep + 1], hunted)
  }

  // Nobody is told to take a step that's refused, or to give up a trail that would have got there.
  claim if result is some(:step_to(cell)) { drawn.then(cell) is not none }
  claim if result is some(:back_up(_)) { not leads_to(@issue, drawn.cells, hunted) }

  candidates = @trials.filter(trial => trial.meets(hunted)).map(trial => trial.tour)
  closest = try candidates.max_by(tour => tour.shared_start(drawn))
  prove is_goal(@issue, closest, hunted)
  shared = closest.shared_start(drawn)

  // No goal keeps to the drawn trail for longer than the closest does.
  prove every tour: Trail {
    if is_goal(@issue, tour, hunted) { candidates.has(tour) and tour.shared_start(drawn) <= shared }
  }

  if shared < drawn.cells.size { return :back_up(shared) }

  // The closest goal begins with all that's drawn, so its next panel is a step toward it.
  prove if drawn.is_finished() {
    identical(closest, drawn)
  } else {
    (drawn.cells + [closest.cells[shared]]).is_prefix_of(closest.cells)
  }

  if drawn.is_finished() { :arrived } else { :step_to(closest.cells[shared]) }
}

// How many of a trail's panels can stay if it's ever to be finished. Fewer than all is a dead end.
pub fn Margin.sound_steps(self, drawn: Trail) -> Size {
  claim never panics
  claim result <= drawn.cells.size
  claim every count in 0..=drawn.cells.size {
    leads_to(@issue, drawn.cells[..count], Goal {}) == (count <= result)
  }

  proof trail.some_trail_is_finished()
  if @hint(drawn, Goal {}) is some(:back_up(keep)) { keep } else { drawn.cells.size }
}
