// Puts drawings on a canvas.
import browser
import math { tau }
import ./art/art { Art, Color, Mark, Motion }

// A panel that hasn't been read is still in the artist's blue pencil.
pub type Medium = ink | pencil

const pencil_blue = 0x4d7fb3

// `progress` goes from 0 to 1 while a picture's parts move into place.
pub fn paint(pen: CanvasRenderingContext2D, art: Art, medium: Medium = :ink, progress: F64 = 1.0) {
  match art {
    :mark(mark) => paint_mark(pen, mark, medium)
    :layers(parts) => for part in parts { paint(pen, part, medium, progress) }
    :placed(matrix, part) => {
      pen.save()
      pen.transform(matrix.a, matrix.b, matrix.c, matrix.d, matrix.x, matrix.y)
      paint(pen, part, medium, progress)
      pen.restore()
    }
    :clipped(outline, part) => {
      pen.save()
      pen.clip(Path2D(outline))
      paint(pen, part, medium, progress)
      pen.restore()
    }
    :moving(motion, part) => {
      pen.save()
      move(pen, motion, progress)
      paint(pen, part, medium, progress)
      pen.restore()
    }
    :lettering(part) => paint(pen, part, medium, progress)
  }
}

fn move(pen: CanvasRenderingContext2D, motion: Motion, progress: F64) {
  match motion {
    :hop => pen.translate(0, -9.0 * (progress * tau / 2.0).sin())
    :pop => {
      // It grows a little too large, and then settles.
      left = progress - 1.0
      size = 1.0 + 4.0 * left * left * left + 3.0 * left * left
      pen.scale(size, size)
    }
  }
}

fn paint_mark(pen: CanvasRenderingContext2D, mark: Mark, medium: Medium) {
  outline = Path2D(mark.outline)
  if mark.fill is some(color) {
    pen.fill_style = css_color(color, medium)
    pen.fill(outline)
  }

  if mark.stroke is some(color) {
    pen.stroke_style = css_color(color, medium)
    pen.line_width = mark.width
    pen.line_cap = :round
    pen.line_join = :round
    pen.stroke(outline)
  }
}

fn css_color(color: Color, medium: Medium) -> Text {
  rgb = match medium {
    :ink => color.rgb
    :pencil if color == :ink => pencil_blue
    :pencil => washed_out(color.rgb)
  }

  "#{rgb.hex(6)}"
}

// One part of the color to three parts of white.
fn washed_out(rgb: Int) -> Int { ((rgb >> 2) & 0x3f3f3f) + 0xc0c0c0 }
