// Comic capitals, drawn as pen strokes. They look the same on every device, and a test can measure
// them without a browser.
import ./art { Art, Color, Matrix, group, line }

// A letter is 10 high, from y = 0 down to its baseline.
data Glyph { width: F64, strokes: Text }

const letter_gap = 2.6

table glyph_row(letter: Char) -> (F64, Str)? {
  'A'  => (7.0, "M0 10L3.5 0L7 10M1.3 6.8H5.8")
  'B'  => (6.0, "M0 10V0Q5.5 0 5.3 2.4Q5 4.6 1.2 4.8Q6.3 4.8 6 7.4Q5.6 10 0 10")
  'C'  => (6.3, "M6.1 1.1C3 -1.6 0 1.5 0 5.3C0 10 3.6 11.2 6.3 8.6")
  'D'  => (6.4, "M0 10V0C8.6 0 8.6 9.6 0 10")
  'E'  => (5.2, "M5.2 0H0V10H5.2M0 4.9H4.4")
  'F'  => (5.0, "M5 0H0V10M0 5H4.2")
  'G'  => (7.0, "M6.3 1.1C3 -1.5 0 1.5 0 5.3C0 11.5 7 11.4 7 5.6H3.8")
  'H'  => (6.0, "M0 0V10M6 0V10M0 5H6")
  'I'  => (1.0, "M.5 0V10")
  'J'  => (4.6, "M4.6 0V7C4.6 10.8 .4 10.8 0 8")
  'K'  => (5.8, "M0 0V10M5.4 0L0 5.8M1.9 4.2L5.8 10")
  'L'  => (4.7, "M0 0V10H4.9")
  'M'  => (8.4, "M0 10L.6 0L4.2 7.6L7.8 0L8.4 10")
  'N'  => (6.3, "M0 10V0L6.3 10V0")
  'O'  => (7.2, "M3.6 0C-1.2 0 -1.2 10 3.6 10C8.4 10 8.4 0 3.6 0")
  'P'  => (5.6, "M0 10V0C7.6 -.2 7.8 6 0 6")
  'Q'  => (7.4, "M3.6 0C-1.2 0 -1.2 10 3.6 10C8.4 10 8.4 0 3.6 0M4.2 7L7.6 10.8")
  'R'  => (5.9, "M0 10V0C7.4 -.2 7.4 5.6 .4 5.5M2.4 5.6L5.9 10")
  'S'  => (5.8, "M5.4 1C3.4 -.9 .2 0 .3 2.5C.5 5.2 5.8 4.4 5.8 7.4C5.8 10.4 1.8 10.8 0 8.7")
  'T'  => (6.0, "M-.2 0H6.2M3 0V10")
  'U'  => (6.2, "M0 0V6C0 11.3 6.2 11.3 6.2 6V0")
  'V'  => (6.6, "M0 0L3.3 10L6.6 0")
  'W'  => (9.6, "M0 0L2.2 10L4.8 2L7.4 10L9.6 0")
  'X'  => (6.2, "M0 0L6.2 10M6.2 0L0 10")
  'Y'  => (6.2, "M0 0L3.1 5.4L6.2 0M3.1 5.4V10")
  'Z'  => (6.0, "M.2 0H6L0 10H6")
  '0'  => (6.0, "M3 0C-1 0 -1 10 3 10C7 10 7 0 3 0")
  '1'  => (3.0, "M0 2L2.6 0V10")
  '2'  => (6.0, "M.2 2C1.4 -1.2 6.4 -.4 5.4 3.4Q4.6 5.8 0 10H6")
  '3'  => (5.8, "M.3 1C3 -1.4 8.4 1.6 2.4 4.7C8.6 5.4 5.4 12.6 0 9")
  '4'  => (6.6, "M4.8 10V0L0 7H6.6")
  '5'  => (5.8, "M5.4 0H1L.5 4.4C8 2.4 7.4 12.6 0 9.2")
  '6'  => (6.0, "M4.8 0C-1.4 2 -1.2 10 3 10C7.4 10 7.2 2 .3 5.4")
  '7'  => (5.8, "M0 0H5.8L2 10")
  '8'  => (6.0, "M3 4.6C-.6 3.6 0 0 3 0C6 0 6.6 3.6 3 4.6C-1.2 5.6 -.8 10 3 10C6.8 10 7.2 5.6 3 4.6")
  '9'  => (6.0, "M1.2 10C7.4 8 7.2 0 3 0C-1.4 0 -1.2 8 5.7 4.6")
  '.'  => (0.8, "M.4 9.6V10")
  ','  => (1.0, "M.9 9.2L0 11.6")
  ':'  => (1.0, "M.5 3.4V3.8M.5 9.6V10")
  '!'  => (1.4, "M.7 0V6M.7 9.7V10")
  '?'  => (5.2, "M0 1.6C1.6 -1.6 8.4 .6 3.6 4.2Q2.4 5 2.4 6.4M2.4 9.7V10")
  '\'' => (0.8, "M.8 -.4L.2 2.4")
  '-'  => (3.6, "M0 5.6H3.6")
  ' '  => (2.6, "")
  else => none
}

fn glyph(letter: Char) -> Glyph {
  (width, strokes) = glyph_row(letter) else panic("the lettering has no {letter}")
  Glyph { width, strokes }
}

// How wide this text is, in letters that are 10 high.
pub fn width_of(text: Str, gap: F64 = letter_gap) -> F64 {
  var width = -gap
  for letter in text.upper_ascii().chars { width += glyph(letter).width + gap }
  width
}

// One line of text, with its middle at the origin.
pub fn letters(text: Str, color: Color = :ink, weight: F64 = 1.45, gap: F64 = letter_gap) -> Art {
  var drawn = List<Art>(), x = -width_of(text, gap) / 2.0
  for letter in text.upper_ascii().chars {
    Glyph { width, strokes } = glyph(letter)
    drawn.push(:placed(Matrix { x, y: -5.0 }, line(strokes, color, weight)))
    x += width + gap
  }

  :lettering(:placed(Matrix { c: -0.1 }, group(drawn)))
}

// Fat letters with an outline and a shadow, for a noise or a title.
pub fn display(text: Str, color: Color) -> Art {
  outline = letters(text, :ink, 4.8, 3.8)
  :lettering(group([outline.at(1, 1), outline, letters(text, color, 2.5, 3.8)]))
}

// Keeps text on one line if it fits, and otherwise breaks it into two that are as even as can be.
pub fn wrap(text: Str, room: F64) -> List<Text> {
  if width_of(text) <= room { return [text] }
  words = text.words().list()
  splits = List.filled_by(words.size, at => (words[..at].join(" "), words[at..].join(" ")))
  (top, bottom) =
    splits.min_by(((above, below)) => max(width_of(above), width_of(below))) else return [text]
  [top, bottom]
}
