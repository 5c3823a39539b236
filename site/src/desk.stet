// The page that's on the desk, and the trail that's being drawn over it.
import extra/undo
import ./rules/gestures { after_drag, after_press }
import ./rules/issue { Issue }
import ./rules/margin { Margin }
import ./rules/trail { Cell, Trail }

pub var drawn = Trail()
pub var history = undo.History<Trail>.new()

// True from a press that the rules forbid until the trail next changes.
pub var was_refused = false

pub live margin = Margin(Issue(1))
pub live panels = @margin.issue.read(@drawn)

// How many of the trail's panels can stay if it's ever to be finished.
pub live sound_steps = if @margin.hint(@drawn, none) is some(:back_up(keep)) {
  keep
} else {
  @drawn.cells.size
}

fn redraw(trail: Trail) {
  @was_refused = false
  if trail == @drawn { return }
  @history.record(@drawn)
  @drawn = trail
}

pub fn press(cell: Cell) {
  if after_press(@drawn, cell) is some(trail) { redraw(trail) } else { @was_refused = true }
}

pub fn drag_to(cell: Cell) { redraw(after_drag(@drawn, cell)) }

pub fn step_back() { redraw(@drawn.first(max(@drawn.cells.size - 1, 0))) }

pub fn reverse() { redraw(@drawn.reversed()) }

pub fn start_over() { redraw(Trail()) }

pub fn take_back() {
  @was_refused = false
  @history.undo(edit @drawn)
}
