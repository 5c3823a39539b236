import ../rules/hero { Hero, Thing, setting_out }
import ../rules/script { Scene }
import ./art { Mark, Matrix, group }
import ./lettering { letters }
import ./props { sound }

// A scene that's added to the script and never staged would look like its event's last one.
test "each scene has a picture of its own, even if Pip is the same in them all" {
  pictures =
    Scene.all.map(scene => picture_of(Panel { scene, arriving: setting_out, leaving: setting_out }))
  expect pictures.all(picture => pictures.count(other => other == picture) == 1)
}

test "each event has a sketch of its own" (one: Event, other: Event) {
  expect (unread_panel(one) == unread_panel(other)) == (one == other)
}

// A mark, and where on the panel it ends up.
data Placed { mark: Mark, matrix: Matrix }

fn marks_of(art: Art, outer: Matrix = Matrix {}) -> List<Placed> {
  match art {
    :mark(mark) => [Placed { mark, matrix: outer }]
    :layers(parts) => parts.flat_map(part => marks_of(part, outer))
    :clipped(_, part) | :moving(_, part) | :lettering(part) => marks_of(part, outer)
    :placed(inner, part) => marks_of(part, Matrix {
      a: outer.a * inner.a + outer.c * inner.b,
      b: outer.b * inner.a + outer.d * inner.b,
      c: outer.a * inner.c + outer.c * inner.d,
      d: outer.b * inner.c + outer.d * inner.d,
      x: outer.a * inner.x + outer.c * inner.y + outer.x,
      y: outer.b * inner.x + outer.d * inner.y + outer.y,
    })
  }
}

fn Placed.is_like(self, other: Placed) -> Bool {
  (one, two) = (@matrix, other.matrix)
  gaps = [one.a - two.a, one.b - two.b, one.c - two.c, one.d - two.d, one.x - two.x, one.y - two.y]
  @mark == other.mark and gaps.all(gap => gap.abs() < 0.000001)
}

fn Placed.mirrored(self) -> Placed {
  matrix = Matrix { ..@matrix, a: -@matrix.a, c: -@matrix.c, x: 240.0 - @matrix.x }
  Placed { ..self, matrix }
}

fn Placed.is_reversed(self) -> Bool { @matrix.a * @matrix.d < @matrix.b * @matrix.c }

// Characters are known by their outlines, so one that isn't marked as lettering is still found.
fn character_outlines() -> List<Text> {
  dollar_sign = "M4 -3C-6 -8 -7 1 0 2C7 3 5 11 -5 7M0 -8V12"
  marks_of(letters("ABCDEFGHIJKLMNOPQRSTUVWXYZ0123456789.,:!?'- "))
      .map(placed => placed.mark.outline)
    + [dollar_sign]
}

test "a flopped panel has the same caption, and mirrors all the rest but its lettering" {
  characters = character_outlines()
  pip = Hero { things: Thing.all, feeling: :calm }
  panel = Panel { scene: each(Scene.all), arriving: pip, leaving: pip }
  (plain, flopped) = (marks_of(read_panel(panel)), marks_of(read_panel(panel, :left)))

  // The caption and the border are drawn after the picture.
  caption_start = marks_of(picture_of(panel)).size
  expect flopped.size == plain.size and flopped[caption_start..] == plain[caption_start..]
  for at, placed in flopped[..caption_start] {
    if characters.has(placed.mark.outline) {
      expect placed.mark == plain[at].mark and not placed.is_reversed()
      expect not plain[at].is_reversed()
    } else {
      expect placed.is_like(plain[at].mirrored())
    }
  }
}

test "a flopped sound is the same word, across the panel and tilted the other way" {
  flopped = marks_of(sound("Whoosh", 178, 140, tilt: -8).flopped())
  expected = marks_of(sound("Whoosh", 62, 140, tilt: 8))
  expect flopped.size == expected.size
  for at, placed in flopped { expect placed.is_like(expected[at]) }
}
