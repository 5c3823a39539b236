// Streets, walls and buildings that several pictures share.
import ./art { Art, Color, box, group, line, panel_height, panel_width, patch, shape }

pub fn rooftops(color: Color) -> Art {
  patch(
    "M0 170V122L18 106L36 122V134H50V112H58V104H66V112H84V140H104V124L124 108L144 124V136H164V116H196V128L218 110L240 128V170Z",
    color,
  )
}

pub fn lamp_post() -> Art {
  group([
    line("M0 0V-84M-6 0H6", :ink, 4.0),
    shape("M-5 -84L-9 -100L0 -107L9 -100L5 -84Z", :yellow),
  ])
}

pub fn fence() -> Art {
  pickets = List.filled_by(15, at => "M{at * 17 - 3} 170V132l6 -7l6 7V170Z")
  group([patch(box(0, 140, panel_width, 6), :white), patch(pickets.join(""), :white)])
}

pub fn kennel() -> Art {
  group([
    shape("M-26 0V-38L0 -60L26 -38V0Z", :red),
    shape("M-12 0V-20C-12 -36 12 -36 12 -20V0Z", :ink),
    line("M-32 -34L0 -62L32 -34", :ink, 5.0),
  ])
}

pub fn bricks(color: Color, mortar: Color) -> Art {
  joints = List.filled_by(70, at => "M{at % 7 * 40 - at / 7 % 2 * 20} {26 + at / 7 * 16}h40v16")
  group([patch(box(0, 0, panel_width, panel_height), color), line(joints.join(""), mortar, 0.9)])
}

pub fn hills(color: Color) -> Art {
  patch("M0 170V140Q40 112 96 142Q170 108 240 138V170Z", color)
}

// A striped awning across the top of a shop.
pub fn awning(color: Color) -> Art {
  group(
    List.filled_by(
      10,
      at => shape("M{at * 24} 20h24v30q-12 14 -24 0Z", if at % 2 == 0 { color } else { :white }),
    )
  )
}

pub fn bunting() -> Art {
  colors = [Color.red, Color.teal, Color.purple]
  group(List.filled_by(12, at => shape("M{at * 20} 22h20v16l-10 12l-10 -12Z", colors[at % 3])))
}
