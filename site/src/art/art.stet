// A drawing is a plain value, which ../painter puts on a canvas. Outlines are in SVG's path syntax.
import math { tau }

pub table Color | rgb: Int {
  ink           | 0x241c2e
  white         | 0xffffff
  paper         | 0xfdf6e3
  cream         | 0xfff0b8
  yellow        | 0xffd23f
  gold          | 0xf2a71b
  orange        | 0xf4772e
  red           | 0xe23b3b
  pink          | 0xf77fae
  blush         | 0xffd3dc
  lilac         | 0xd9c8f5
  purple        | 0x8455c4
  night         | 0x2f3577
  blue          | 0x2f7fd8
  water         | 0x6cc6f2
  sky           | 0xc4ebfa
  teal          | 0x17a598
  mint          | 0xc9f0d8
  grass         | 0x8fd16a
  green         | 0x3d9b4f
  peach         | 0xffd6a8
  tan           | 0xdfa466
  brown         | 0x94592f
  stone         | 0xddd6cb
  gray          | 0xa2a9bd
  slate         | 0x5b6180
}

pub data Mark { outline: Text, fill: Color?, stroke: Color?, width: F64 = 2.0 }

// The six numbers of a canvas's `transform`.
pub data Matrix {
  a: F64 = 1.0,
  b: F64 = 0.0,
  c: F64 = 0.0,
  d: F64 = 1.0,
  x: F64 = 0.0,
  y: F64 = 0.0,
}

// How a part moves while its panel is being inked.
pub type Motion = pop | hop

pub type Art =
  | mark(Mark)
  | layers(List<Art>)
  | placed(Matrix, Art)
  | clipped(outline: Text, Art)
  | moving(Motion, Art)
  // Something to be read, with its middle at the origin. Flopping a picture doesn't reverse it.
  | lettering(Art)

pub const panel_width = 240
pub const panel_height = 200

pub fn group(take parts: List<Art>) -> Art { :layers(parts) }

pub fn nothing() -> Art { :layers([]) }

// A flat color with an ink line round it.
pub fn shape(outline: Str, fill: Color) -> Art { :mark(Mark { outline, fill, stroke: :ink }) }

// A flat color alone.
pub fn patch(outline: Str, fill: Color) -> Art { :mark(Mark { outline, fill, stroke: none }) }

pub fn line(outline: Str, color: Color = :ink, width: F64 = 2.0) -> Art {
  :mark(Mark { outline, fill: none, stroke: color, width })
}

// A thick colored line with ink down both sides, such as an arm or a pole.
pub fn tube(outline: Str, color: Color, width: F64 = 4.0) -> Art {
  group([line(outline, :ink, width + 3.6), line(outline, color, width)])
}

pub fn oval(x: Int, y: Int, across: Int, down: Int) -> Text {
  "M{x - across} {y}a{across} {down} 0 1 0 {2 * across} 0a{across} {down} 0 1 0 {-2 * across} 0Z"
}

pub fn circle(x: Int, y: Int, radius: Int) -> Text { oval(x, y, radius, radius) }

pub fn box(x: Int, y: Int, width: Int, height: Int) -> Text {
  "M{x} {y}h{width}v{height}h{-width}Z"
}

// A star round the origin, with its first point upward.
pub fn spikes(points: Int, outer: F64, inner: F64) -> Text {
  corners = List.filled_by(2 * points, at => {
    radius = if at % 2 == 0 { outer } else { inner }
    angle = tau * F64(at) / F64(2 * points)
    "{(radius * angle.sin()).to_fixed(1)} {(-radius * angle.cos()).to_fixed(1)}"
  })

  "M{corners.join("L")}Z"
}

pub fn Art.at(take self, x: Int, y: Int) -> Art { :placed(Matrix { x: F64(x), y: F64(y) }, self) }

pub fn Art.scaled(take self, factor: F64) -> Art { :placed(Matrix { a: factor, d: factor }, self) }

pub fn Art.flipped(take self) -> Art { :placed(Matrix { a: -1.0 }, self) }

// The mirror image of a panel's picture. Its lettering moves across, and still reads forward.
pub fn Art.flopped(take self) -> Art {
  flip_lettering(edit self)
  @flipped().at(panel_width, 0)
}

fn flip_lettering(edit art: Art) {
  match edit art {
    :mark(_) => {}
    :layers(parts) => for edit part in parts { flip_lettering(edit part) }
    :placed(_, part) | :clipped(_, part) | :moving(_, part) => flip_lettering(edit part)
    :lettering(words) => words = words.flipped()
  }
}

// Turns clockwise round the origin.
pub fn Art.turned(take self, degrees: Int) -> Art {
  angle = tau * F64(degrees) / 360.0
  :placed(Matrix { a: angle.cos(), b: angle.sin(), c: -angle.sin(), d: angle.cos() }, self)
}

pub fn Art.popping(take self) -> Art { :moving(:pop, self) }

pub fn Art.hopping(take self) -> Art { :moving(:hop, self) }

pub fn Art.at_each(self, places: [(Int, Int)]) -> Art { group(places.map(((x, y)) => @at(x, y))) }
