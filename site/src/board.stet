// The sixteen panels, and drawing on them by keyboard. hand.stet draws by pointer.
import icons { Icon }
import ./collection
import ./desk
import ./hand
import ./picture { Picture }
import ./rules/captions { caption }
import ./rules/facing { facing_at }
import ./rules/trail { Cell, Direction, all_cells, neighbor }

// The keyboard is at the end of the trail, or here while there's no trail.
var last_focused: Cell = 0
live cursor = desk.drawn.cells.last() else @last_focused

var has_focus = false

// However the trail changes, the focus goes with its end, or Space would cut it back. That waits
// until a drag is over, since moving the focus can scroll the page.
task follow_cursor {
  run while not hand.is_drawing
  restart on @cursor

  if @has_focus { Window.focus("cell-{@cursor}") }
}

fn steer(direction: Direction) {
  cell = neighbor(@cursor, direction) else return
  if desk.drawn.cells.is_empty() { @last_focused = cell } else { desk.drag_to(cell) }
}

fn use_key(event: KeyEvent) {
  if event.alt or event.ctrl or event.meta { return }
  match event.key {
    "ArrowUp" => steer(:up)
    "ArrowDown" => steer(:down)
    "ArrowLeft" => steer(:left)
    "ArrowRight" => steer(:right)
    "Backspace" => desk.step_back()
    else => return
  }

  event.prevent_default()
}

pub view Board() {
  <div
    class="board"
    role="group"
    aria-label="The comic page"
    on.mount={hand.watch_for_pinches()}
    on.pointerdown={hand.put_down(event)}
    on.pointermove={hand.move(event)}
    on.pointerup={hand.lift(event)}
    on.pointercancel={hand.cancel(event)}
    on.keydown={use_key(event)}
    on.focusin={@has_focus = true}
    on.focusout={@has_focus = false}
  >
    for cell in all_cells { <Square cell={cell}/> }
    <div class="overlay pen-line" class.showing={hand.is_drawing}>
      <Picture subject={:pen_line(desk.drawn)} sharpness={1.0}/>
    </div>
    <div class="overlay signposts">
      <Picture subject={:signposts(desk.drawn, desk.sound_steps)}/>
    </div>
  </div>
}

table marks(is_new: Bool, is_hunted: Bool) -> Str? {
  true  | true  => "A new scene, in the hunted scene's panel"
  true  | false => "A new scene"
  false | true  => "The hunted scene's panel"
  false | false => none
}

view Square(cell: Cell) {
  live happening = desk.margin.issue.event_at(cell)
  live place = desk.drawn.cells.find(cell)
  live label = match @place {
    some(at) => "{at + 1}. {@happening.title}: {caption(desk.panels[at].scene)}"
    none => @happening.title
  }

  live is_new = @place is some(at) and collection.is_new(desk.panels[at])
  live is_hunted = desk.hunted.scene?.event == @happening

  <button
    id="cell-{cell}"
    class="plain square"
    class.latest={desk.drawn.cells.last() == cell}
    class.open={not desk.drawn.cells.is_empty() and desk.drawn.can_step_to(cell)}
    class.hinted={desk.hinted_cell == cell}
    class.hunted={@is_hunted}
    aria-label={@label}
    aria-description={marks(@is_new, @is_hunted)}
    tabindex={if cell == @cursor { 0 } else { -1 }}
    on.focus={@last_focused = cell}
    // A pointer's press has been dealt with by now, so this is only for the keyboard's.
    on.click={if event.click_count == 0 { desk.press(cell) }}
  >
    <Picture
      subject={
        if @place is some(at) {
          :read(desk.panels[at], facing_at(desk.drawn, at))
        } else {
          :unread(@happening)
        }
      }
    />
    if @is_new { <span class="new">"New"</span> }
    if @is_hunted { <span class="target"><Icon name={icons.search}/></span> }
  </button>
}
