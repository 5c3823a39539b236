// The page that's on the desk, and the trail that's being drawn over it.
import extra/undo
import ./rules/endings { Ending }
import ./rules/gestures { after_drag, after_press }
import ./rules/issue { Issue }
import ./rules/margin { Hint, Margin }
import ./rules/trail { Cell, Trail }

pub var drawn = Trail()
pub var history = undo.History<Trail>.new()

pub var hunted: Ending? = none

// The page's answer to the last thing that was done, which lasts until the next.
pub type Remark = refused | hint(Hint)
pub var remark: Remark? = none

pub live margin = Margin(Issue(1))
pub live panels = @margin.issue.read(@drawn)

// How many of the trail's panels can stay if it's ever to be finished.
pub live sound_steps = if @margin.hint(@drawn, none) is some(:back_up(keep)) {
  keep
} else {
  @drawn.cells.size
}

// The panel that a hint says to press, if there's one showing.
pub live hinted_cell: Cell? = match @remark {
  some(:hint(:step_to(cell))) => cell
  some(:hint(:back_up(keep))) => @drawn.first(keep).cells.last()
  else => none
}

fn redraw(trail: Trail) {
  @remark = none
  if trail == @drawn { return }
  @history.record(@drawn)
  @drawn = trail
}

pub fn press(cell: Cell) {
  if after_press(@drawn, cell) is some(trail) { redraw(trail) } else { @remark = :refused }
}

pub fn drag_to(cell: Cell) { redraw(after_drag(@drawn, cell)) }

pub fn step_back() { redraw(@drawn.first(max(@drawn.cells.size - 1, 0))) }

pub fn reverse() { redraw(@drawn.reversed()) }

pub fn start_over() { redraw(Trail()) }

pub fn take_back() {
  @remark = none
  @history.undo(edit @drawn)
}

// Choosing the ending that's already hunted calls the hunt off.
pub fn hunt(ending: Ending) {
  @remark = none
  @hunted = if @hunted == ending { none } else { ending }
}

pub fn ask_for_hint() {
  @remark = @margin.hint(@drawn, @hunted).map(hint => :hint(hint))
}
