// The issue that's on the desk, and the trail that's being drawn over it.
import page
import extra/undo
import ./album
import ./collection
import ./rules/draft { Draft }
import ./rules/endings { Ending }
import ./rules/gestures { after_drag, after_press }
import ./rules/issue { Issue, IssueNumber }
import ./rules/margin { Goal, Hint, Margin }
import ./rules/script { Scene }
import ./rules/strip { Strip }
import ./rules/trail { Cell, Trail }

// Each tab keeps a draft of its own, and a new tab starts from the one that was drawn on last.
const draft_key = "draft"

fn saved_draft(area: page.StorageArea) -> Draft? {
  Draft.from_code(try Storage.get(area, draft_key))
}

var draft = saved_draft(:tab) else saved_draft(:local) else Draft { issue: 1, trail: Trail() }

pub var history = undo.History<Draft>.new()
var chosen_ending: Ending? = none
var chosen_scene: Scene? = none

// A finished page that Undo or a reload brings back doesn't count.
pub var times_finished = 0

// The page's answer to the last thing that was done, which lasts until the next.
pub type Remark = refused | hint(Hint) | no_way
pub var remark: Remark? = none

pub live issue_number = @draft.issue
pub live drawn = @draft.trail
pub live margin = Margin(Issue(@issue_number))
pub live panels = @margin.issue.read(@drawn)
pub live strip = Strip.of(@draft)
pub live advertised = @margin.advertised()
pub live sound_steps = @margin.sound_steps(@drawn)

// A hunt is off in an issue that doesn't have its ending or its scene.
pub live hunted = Goal {
  ending: @advertised.first_where(ending => ending == @chosen_ending),
  scene: if @chosen_scene is some(scene) and @margin.has_scene(scene) { scene } else { none },
}

// The panel that a hint says to press, if there's one showing.
pub live hinted_cell: Cell? = match @remark {
  some(:hint(:step_to(cell))) => cell
  some(:hint(:back_up(keep))) => @drawn.first(keep).cells.last()
  else => none
}

task save_draft {
  restart on @draft

  // A tab that has only been reloaded has nothing newer to leave for the next one.
  if saved_draft(:tab) == @draft { return }

  // If there's no room, all that's lost is an unfinished trail.
  _ = Storage.set(:tab, draft_key, @draft.code())
  _ = Storage.set(:local, draft_key, @draft.code())
}

// Back and Forward wake a page as it was left, and the tab may have saved another's draft since.
task reclaim_tab {
  loop {
    await Window.wait_for(["pageshow"])
    _ = Storage.set(:tab, draft_key, @draft.code())
  }
}

fn change_to(next: Draft) {
  @remark = none
  if next == @draft { return }
  @history.record(@draft)
  @draft = next
  if @strip is some(strip) { on_finishing(strip) }
}

fn on_finishing(strip: Strip) {
  collection.note_news(strip)
  album.keep(strip)
  @times_finished += 1
}

fn redraw(trail: Trail) { change_to(Draft { issue: @issue_number, trail }) }

pub fn press(cell: Cell) {
  if after_press(@drawn, cell) is some(trail) { redraw(trail) } else { @remark = :refused }
}

pub fn drag_to(cell: Cell) { redraw(after_drag(@drawn, cell)) }

pub fn step_back() { redraw(@drawn.first(max(@drawn.cells.size - 1, 0))) }

pub fn reverse() { redraw(@drawn.reversed()) }

pub fn start_over() { redraw(Trail()) }

pub fn open_issue(issue: IssueNumber) { change_to(Draft { issue, trail: Trail() }) }

pub fn take_back() {
  @remark = none
  @history.undo(edit @draft)
}

// With either of these, none calls that hunt off and leaves the other.
pub fn hunt_ending(ending: Ending?) {
  @remark = none
  @chosen_ending = ending
}

pub fn hunt_scene(scene: Scene?) {
  @remark = none
  @chosen_scene = scene
}

pub fn ask_for_hint() {
  @remark = if @margin.hint(@drawn, @hunted) is some(hint) { :hint(hint) } else { :no_way }
}
