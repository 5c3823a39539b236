// A canvas that shows one subject, and redraws when that changes or the canvas is wiped.
import browser
import math
import ./art/art { Art, panel_height, panel_width }
import ./painter { Medium, paint }
import ./subject { Subject }

const inking_ms = 550.0

// `sharpness` is how many pixels the canvas has for each unit of the drawing.
pub view Picture(subject: Subject, sharpness: F64 = 2.0) {
  var pen: CanvasRenderingContext2D? = none
  var is_blank = true

  // When the browser's graphics restart, it hands the canvas back empty.
  var times_wiped = 0

  fn pixels(units: Int) -> Int { (F64(units) * sharpness).to_int_clamped(1, Int.max_value()) }

  fn take_up(canvas: HTMLCanvasElement) {
    @pen = canvas.get_context("2d")
    canvas.on_contextrestored(_ => {
      @is_blank = true
      @times_wiped += 1
    })
  }

  task redraw {
    restart on subject, @pen is none, @times_wiped

    if @pen is some(pen) {
      pen.set_transform(sharpness, 0, 0, sharpness, 0, 0)
      await show(pen, subject, is_instant: replace(edit @is_blank, false))
    }
  }

  <canvas
    class="picture"
    width={pixels(subject.size().0)}
    height={pixels(subject.size().1)}
    aria-hidden="true"
    on.mount={take_up(element)}
  ></canvas>
}

fn show(pen: CanvasRenderingContext2D, subject: Subject, is_instant: Bool = false) {
  art = subject.art()
  likes_motion = not Window.matches_media("(prefers-reduced-motion: reduce)")
  if subject.is_inked_slowly() and likes_motion and not is_instant {
    await ink_in(pen, art, subject.medium())
  }

  (width, height) = subject.size()
  pen.clear_rect(0, 0, width, height)
  paint(pen, art, subject.medium())
}

// Spreads a new picture over the old one, like a drop of ink.
fn ink_in(pen: CanvasRenderingContext2D, art: Art, medium: Medium) {
  start = await Window.next_frame()
  var progress = 0.0
  while progress < 1.0 {
    pen.save()
    pen.begin_path()
    pen.arc(panel_width / 2, panel_height / 2, 30.0 + 330.0 * progress, 0, math.tau)
    pen.clip()
    paint(pen, art, medium, progress)
    pen.restore()
    progress = ((await Window.next_frame()) - start) / inking_ms
  }
}
