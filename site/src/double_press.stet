// When a click or a tap closes something, the second half of a double one mustn't press what was
// behind it. Stet drops that half's click between two controls, but the panels act on the pointer
// before any click, and the outside of a dialog isn't a control.
import browser

// How far apart the two halves may be.
const longest_gap = 500ms
const mouse_pixels = 16.0
const finger_pixels = 40.0

// The latest click, for as long as it could be the first half.
var first_half: MouseEvent? = none

// What that click was on, if the latest press is its second half.
var first_target: Node? = none

action expect_second_half(click: MouseEvent) {
  restart if running

  @first_half = click
  await sleep(longest_gap)
  @first_half = none
}

fn target_repeated_by(press: browser.PointerEvent) -> Node? {
  click = try @first_half
  reach = if press.pointer_type == "mouse" { mouse_pixels } else { finger_pixels }
  distance = max((press.client_x - click.client_x).abs(), (press.client_y - click.client_y).abs())
  if distance < reach { click.target?.as<Node>() } else { none }
}

fn is_stray() -> Bool { @first_target?.is_connected == false }

fn drop(event: Event) {
  event.stop_propagation()
  event.prevent_default()
}

// These hear each event before anything on the page does.
pub fn drop_stray_halves() {
  window.on_pointerdown(press => {
    @first_target = target_repeated_by(press)
    if is_stray() { drop(press) }
  }, capture: true)

  // This is the one that would move the focus.
  window.on_mousedown(press => if is_stray() { drop(press) }, capture: true)

  window.on_click(click => {
    is_from_keyboard = click.detail == 0
    if is_from_keyboard { return }
    if is_stray() { drop(click) } else { expect_second_half(click) }
    @first_target = none
  }, capture: true)
}
