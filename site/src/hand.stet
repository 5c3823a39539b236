// What a mouse, a pen or a finger is doing on the panels.
import browser
import ./desk
import ./rules/gestures { Spot, cells_crossed }
import ./rules/trail { side }

// A spot is where the pointer was last seen.
type Hand =
  | idle
  // A finger that's still on the panel where it landed may be half of a pinch. So it presses that
  // panel only as it lifts or leaves.
  | resting(finger: Int, spot: Spot)
  | drawing(pointer: Int, spot: Spot)
  // A second finger has landed, so no finger draws until the next touch begins.
  | pinching

fn Hand.is_held_by(self, pointer: Int) -> Bool {
  self is :resting(holder, _) | :drawing(holder, _) and holder == pointer
}

var hand = Hand.idle

pub live is_drawing = @hand is :drawing(_, _)

fn spot_of(event: PointerEvent) -> Spot {
  Spot { x: F64(side) * event.x / event.width, y: F64(side) * event.y / event.height }
}

// Either finger of a pinch may land off the panels. This hears each one before they do.
pub fn watch_for_pinches() {
  window.on_pointerdown(landing => {
    // The browser zooms however late the second finger is, which moves the panels under the first.
    if not landing.is_primary { @hand = :pinching } else if not @is_drawing { @hand = :idle }
  }, capture: true)
}

pub fn put_down(event: PointerEvent) {
  if event.button != 0 { return }
  if not event.touch {
    begin_stroke(event.id, spot_of(event))
  } else if @hand is :idle {
    @hand = :resting(event.id, spot_of(event))
  }
}

pub fn move(event: PointerEvent) {
  if not @hand.is_held_by(event.id) { return }
  spot = spot_of(event)
  if @hand is :resting(_, last) {
    if spot.cell() == last.cell() {
      @hand = :resting(event.id, spot)
    } else {
      @hand = :idle
      begin_stroke(event.id, last)
    }
  }

  if @hand is :drawing(_, last) { continue_stroke(event.id, last, spot) }
}

pub fn lift(event: PointerEvent) {
  if not @hand.is_held_by(event.id) { return }
  if @hand is :resting(_, spot) and spot.cell() is some(cell) { desk.press(cell) }
  @hand = :idle
}

// The browser has interrupted the touch, so a resting finger presses nothing.
pub fn cancel(event: PointerEvent) {
  if @hand.is_held_by(event.id) { @hand = :idle }
}

fn begin_stroke(pointer: Int, spot: Spot) {
  cell = spot.cell() else return
  if goes_on_after(() => desk.press(cell)) { @hand = :drawing(pointer, spot) }
}

fn continue_stroke(pointer: Int, from: Spot, to: Spot) {
  @hand = :drawing(pointer, to)
  for cell in cells_crossed(from, to) {
    if not goes_on_after(() => desk.drag_to(cell)) {
      @hand = :idle
      return
    }
  }
}

// Takes one step of a stroke. A step that's refused ends the stroke, and so does the last panel, so
// that a slip of the hand can't take the ending back.
fn goes_on_after(step: fn()) -> Bool {
  was_finished = desk.drawn.is_finished()
  step()
  has_just_finished = desk.drawn.is_finished() and not was_finished
  desk.remark != :refused and not has_just_finished
}
