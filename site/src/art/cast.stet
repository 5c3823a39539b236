// The townsfolk. They stand at the origin and face left, to meet Pip.
import ../rules/hero { Feeling }
import ./art { Art, Color, box, circle, group, line, oval, patch, shape, tube }
import ./figure { Pose, body, head, head_height, star }
import ./props { crown }

fn person(take below: List<Art>, take above: List<Art>) -> Art {
  group([group(below), group(above).at(0, head_height)]).flipped()
}

fn moustache(color: Color) -> Art {
  shape("M13 5Q4 3 -3 10Q7 13 13 8Q19 13 26 9Q20 3 13 5Z", color)
}

pub fn rosa(pose: Pose, feeling: Feeling, dress: Color = :yellow) -> Art {
  skirt = shape("M-13 -36L-24 -14Q0 -7 24 -14L13 -36Z", dress)
  person(
    [body(pose, dress, :tan), skirt, line("M-13 -36H13", :red, 3.0)],
    [
      shape(circle(-14, -21, 10), :night),
      shape(oval(-4, -1, 22, 22), :night),
      head(feeling, :tan),
      shape("M-21 2C-24 -26 16 -28 19 -10Q2 -10 -5 -15Q-9 -2 -21 2Z", :night),
      shape("M-9 -20L-20 -14L-18 -27ZM-9 -20L-4 -31L3 -21Z", :pink),
    ],
  )
}

pub fn prince() -> Art {
  person(
    [shape("M-8 -51Q-28 -40 -30 -10L12 -18Z", :red), body(:reach, :grass, :mint)],
    [head(:cheerful, :mint), crown().at(0, -17)],
  )
}

pub fn butcher(pose: Pose, feeling: Feeling) -> Art {
  apron =
    group([shape("M-9 -46H10L14 -19H-13Z", :white), line("M-5 -44V-21M1 -44V-21M7 -44V-21", :red)])
  person(
    [body(pose, :white, :blush), apron],
    [
      head(feeling, :blush),
      moustache(:brown),
      shape("M-14 -16V-28H14V-16Z", :cream),
      line("M-13 -20H13", :red, 3.0),
      tube("M-23 -15H23", :cream, 1.5),
    ],
  ).scaled(1.08)
}

pub fn doctor(pose: Pose, feeling: Feeling, skin: Color = :brown) -> Art {
  person(
    [body(pose, :white, skin), line("M-5 -38H5M0 -43V-33", :red, 3.5)],
    [
      shape(circle(-17, -11, 8) + circle(-8, -19, 8) + circle(5, -20, 8), :stone),
      head(feeling, skin),
      line("M-17 -10Q0 -16 15 -13", :white, 3.0),
      shape(circle(9, -17, 7), :sky),
      patch(circle(9, -17, 2), :ink),
    ],
  )
}

pub fn thief(pose: Pose, feeling: Feeling) -> Art {
  person(
    [body(pose, :white), line("M-11 -44H11M-14 -35H14M-15 -26H15", :ink, 4.0)],
    [
      head(feeling),
      patch("M-20 -8Q0 -12 18 -10L19 -1Q6 4 -20 0Z", :ink),
      patch(oval(0, -4, 4, 3) + oval(11, -4, 4, 3), :white),
      patch(circle(1, -4, 2) + circle(12, -4, 2), :ink),
      shape("M-19 -10C-20 -28 12 -28 16 -15L27 -11Z", :slate),
    ],
  )
}

pub fn constable(pose: Pose, feeling: Feeling) -> Art {
  buttons = patch(circle(3, -43, 2) + circle(3, -36, 2), :yellow)
  person(
    [body(pose, :blue), line("M-15 -28H15", :ink, 4.0), buttons],
    [
      head(feeling),
      moustache(:gray),
      shape("M-21 -9L-16 -15C-18 -46 16 -46 16 -15L23 -10Q0 -15 -21 -9Z", :night),
      star().scaled(0.7).at(4, -24),
    ],
  )
}

pub fn pedlar(pose: Pose, feeling: Feeling) -> Art {
  person(
    [body(pose, :orange, :tan), shape(box(-6, -34, 14, 10), :cream)],
    [
      head(feeling, :tan),
      shape("M-19 3C-28 -28 18 -30 18 -11Q-6 -18 -12 4ZM-18 2L-30 5L-24 13Z", :green),
      patch(circle(-12, -13, 2) + circle(-2, -18, 2) + circle(9, -17, 2), :white),
    ],
  )
}
