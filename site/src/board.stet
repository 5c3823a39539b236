// The sixteen panels, and drawing on them by pointer or by keyboard.
import browser
import icons { Icon }
import ./desk
import ./picture { Picture }
import ./rules/captions { caption }
import ./rules/facing { facing_at }
import ./rules/gestures { Spot, cells_crossed }
import ./rules/trail { Cell, Direction, all_cells, neighbor, side }

// The pointer that's drawing, and where it was last seen.
data Stroke { pointer: Int, spot: Spot }

var stroke: Stroke? = none

// A finger that's still on the panel where it landed may be half of a pinch. So it presses that
// panel only as it lifts or leaves.
var resting: Stroke? = none
var is_second_finger = false

// The keyboard is at the end of the trail, or here while there's no trail.
var last_focused: Cell = 0
live cursor = desk.drawn.cells.last() else @last_focused

var has_focus = false

// However the trail changes, the focus goes with its end, or Space would cut it back. That waits
// until a drag is over, since moving the focus can scroll the page.
task follow_cursor {
  run while @stroke is none
  restart on @cursor

  if @has_focus { Window.focus("cell-{@cursor}") }
}

fn spot_of(event: PointerEvent) -> Spot {
  Spot { x: F64(side) * event.x / event.width, y: F64(side) * event.y / event.height }
}

// Either finger of a pinch may land off the panels. This hears each one before they do.
fn watch_fingers() {
  window.on_pointerdown(press => {
    @resting = none
    @is_second_finger = not press.is_primary

    // The browser zooms however late the second finger is, which moves the panels under the first.
    if @is_second_finger { @stroke = none }
  }, capture: true)
}

fn put_down(event: PointerEvent) {
  if event.button != 0 { return }
  start = Stroke { pointer: event.id, spot: spot_of(event) }
  if not event.touch {
    begin(start)
  } else if not @is_second_finger and @stroke is none {
    @resting = start
  }
}

fn begin(start: Stroke) {
  @resting = none
  cell = start.spot.cell() else return
  was_finished = desk.drawn.is_finished()
  desk.press(cell)

  // As in `move`, a slip of the hand mustn't take back the ending that this press has just reached.
  has_just_finished = desk.drawn.is_finished() and not was_finished
  if desk.remark != :refused and not has_just_finished { @stroke = start }
}

fn move(event: PointerEvent) {
  spot = spot_of(event)
  if @resting is some(finger) and finger.pointer == event.id {
    if spot.cell() == finger.spot.cell() {
      @resting = Stroke { ..finger, spot }
    } else {
      begin(finger)
    }
  }

  held = @stroke else return
  if held.pointer != event.id { return }
  @stroke = Stroke { ..held, spot }
  for cell in cells_crossed(held.spot, spot) {
    was_finished = desk.drawn.is_finished()
    desk.drag_to(cell)

    // The last panel ends the stroke, so that a slip of the hand can't take the ending back.
    if desk.drawn.is_finished() and not was_finished {
      @stroke = none
      return
    }
  }
}

fn lift(event: PointerEvent) {
  if @resting is some(finger) and finger.pointer == event.id { begin(finger) }
  let_go(event)
}

fn let_go(event: PointerEvent) {
  if @resting?.pointer == event.id { @resting = none }
  if @stroke?.pointer == event.id { @stroke = none }
}

fn steer(direction: Direction) {
  cell = neighbor(@cursor, direction) else return
  if desk.drawn.cells.is_empty() { @last_focused = cell } else { desk.drag_to(cell) }
}

fn use_key(event: KeyEvent) {
  if event.alt or event.ctrl or event.meta { return }
  match event.key {
    "ArrowUp" => steer(:up)
    "ArrowDown" => steer(:down)
    "ArrowLeft" => steer(:left)
    "ArrowRight" => steer(:right)
    "Backspace" => desk.step_back()
    else => return
  }

  event.prevent_default()
}

pub view Board() {
  <div
    class="board"
    role="group"
    aria-label="The comic page"
    on.mount={watch_fingers()}
    on.pointerdown={put_down(event)}
    on.pointermove={move(event)}
    on.pointerup={lift(event)}
    on.pointercancel={let_go(event)}
    on.keydown={use_key(event)}
    on.focusin={@has_focus = true}
    on.focusout={@has_focus = false}
  >
    for cell in all_cells { <Square cell={cell}/> }
    <div class="overlay pen-line" class.showing={@stroke is not none}>
      <Picture subject={:pen_line(desk.drawn)} sharpness={1.0}/>
    </div>
    <div class="overlay signposts">
      <Picture subject={:signposts(desk.drawn, desk.sound_steps)}/>
    </div>
  </div>
}

table marks(is_new: Bool, is_hunted: Bool) -> Str? {
  true  | true  => "A new scene, in the hunted scene's panel"
  true  | false => "A new scene"
  false | true  => "The hunted scene's panel"
  false | false => none
}

view Square(cell: Cell) {
  live happening = desk.margin.issue.event_at(cell)
  live place = desk.drawn.cells.find(cell)
  live label = match @place {
    some(at) => "{at + 1}. {@happening.title}: {caption(desk.panels[at].scene)}"
    none => @happening.title
  }

  live is_new = @place is some(at) and desk.is_new(desk.panels[at])
  live is_hunted = desk.hunted.scene?.event == @happening

  <button
    id="cell-{cell}"
    class="plain square"
    class.latest={desk.drawn.cells.last() == cell}
    class.open={not desk.drawn.cells.is_empty() and desk.drawn.can_step_to(cell)}
    class.hinted={desk.hinted_cell == cell}
    class.hunted={@is_hunted}
    aria-label={@label}
    aria-description={marks(@is_new, @is_hunted)}
    tabindex={if cell == @cursor { 0 } else { -1 }}
    on.focus={@last_focused = cell}
    // A pointer's press has been dealt with by now, so this is only for the keyboard's.
    on.click={if event.click_count == 0 { desk.press(cell) }}
  >
    <Picture
      subject={
        if @place is some(at) {
          :read(desk.panels[at], facing_at(desk.drawn, at))
        } else {
          :unread(@happening)
        }
      }
    />
    if @is_new { <span class="new">"New"</span> }
    if @is_hunted { <span class="target"><Icon name={icons.search}/></span> }
  </button>
}
