// A canvas that shows one panel, and redraws when that changes.
import browser
import math
import ./art/art { Art, panel_height, panel_width }
import ./art/panels { read_panel, unread_panel }
import ./painter { Medium, paint }
import ./rules/script { Event }
import ./rules/story { Panel }

pub type Subject = unread(Event) | read(Panel)

fn Subject.art(self) -> Art {
  match self {
    :unread(event) => unread_panel(event)
    :read(panel) => read_panel(panel)
  }
}

fn Subject.medium(self) -> Medium {
  if self is :unread(_) { :pencil } else { :ink }
}

const inking_ms = 550.0

// `sharpness` is how many pixels the canvas has for each unit of the drawing.
pub view Picture(subject: Subject, sharpness: Int = 2) {
  var canvas: HTMLCanvasElement? = none
  var is_blank = true

  task redraw {
    restart on subject, @canvas

    pen = try_pen(@canvas) else return
    pen.set_transform(sharpness, 0, 0, sharpness, 0, 0)
    art = subject.art()
    if not @is_blank and not Window.matches_media("(prefers-reduced-motion: reduce)") {
      await ink_in(pen, art, subject.medium())
    }

    paint(pen, art, subject.medium())
    @is_blank = false
  }

  <canvas
    class="picture"
    width={panel_width * sharpness}
    height={panel_height * sharpness}
    aria-hidden="true"
    on.mount={@canvas = element}
  ></canvas>
}

fn try_pen(canvas: HTMLCanvasElement?) -> CanvasRenderingContext2D? {
  (try canvas).get_context("2d")
}

// Spreads a new picture over the old one, like a drop of ink.
fn ink_in(pen: CanvasRenderingContext2D, art: Art, medium: Medium) {
  start = await Window.next_frame()
  var progress = 0.0
  while progress < 1.0 {
    pen.save()
    pen.begin_path()
    pen.arc(panel_width / 2, panel_height / 2, 30.0 + 330.0 * progress, 0, math.tau)
    pen.clip()
    paint(pen, art, medium, progress)
    pen.restore()
    progress = ((await Window.next_frame()) - start) / inking_ms
  }
}
