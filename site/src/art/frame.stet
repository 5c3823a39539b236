// The parts that every panel has: a sky, a floor, a caption and a border.
import ./art { Art, Color, box, group, line, panel_height, panel_width, patch, shape }
import ./lettering { letters, wrap }

// Feet stand at this height.
pub const floor = 182

const caption_size = 0.94
pub const caption_room = 226.0 / caption_size

// A flat color, with printer's dots that thin out toward the floor.
pub fn wash(color: Color, dots: Color) -> Art {
  rows = List.filled_by(13, row => {
    spots = List.filled_by(25, column => "M{column * 10 + row % 2 * 5} {22 + row * 7}h.01")
    line(spots.join(""), dots, 4.0 - 0.27 * F64(row))
  })

  group([patch(box(0, 0, panel_width, panel_height), color), group(rows)])
}

pub fn ground(color: Color, horizon: Int = 166) -> Art {
  shape(box(-5, horizon, panel_width + 10, panel_height), color)
}

pub fn captioned(take picture: Art, caption: Str, color: Color = :cream) -> Art {
  lines = wrap(caption, caption_room)
  var parts: List<Art> = [picture, shape(box(0, 0, panel_width, 9 + 14 * lines.size), color)]
  for at, words in lines {
    parts.push(letters(words).scaled(caption_size).at(panel_width / 2, 13 + 14 * at))
  }

  framed(group(parts))
}

pub fn framed(take picture: Art) -> Art {
  border = box(0, 0, panel_width, panel_height)
  :clipped(border, group([picture, line(border, :ink, 5.0)]))
}
