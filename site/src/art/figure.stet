// Bodies and faces, for Pip and the townsfolk alike. A figure stands at the origin, facing right.
import ../rules/hero { Feeling }
import ./art { Art, Color, circle, group, line, nothing, oval, patch, shape, spikes, tube }

pub type Point = (Int, Int)

pub table Pose | back_hand: Point | front_hand: Point | back_foot: Point | front_foot: Point {
  stand        | (-22, -27)       | (22, -27)         | (-7, 0)          | (8, 0)
  stride       | (-26, -32)       | (25, -35)         | (-17, 0)         | (15, 0)
  reach        | (-23, -28)       | (35, -46)         | (-9, 0)          | (10, 0)
  cheer        | (-32, -66)       | (34, -66)         | (-11, 0)         | (12, 0)
  slump        | (-19, -19)       | (19, -19)         | (-6, 0)          | (6, 0)
  flail        | (-35, -56)       | (36, -52)         | (-21, -5)        | (24, -12)
  dance        | (-34, -46)       | (33, -70)         | (-3, 0)          | (27, -15)
  hang         | (-26, -32)       | (31, -76)         | (-13, -2)        | (0, 2)
  kneel        | (-23, -30)       | (35, -48)         | (-23, -12)       | (17, -11)
  sit          | (-22, -27)       | (29, -38)         | (17, -9)         | (27, -12)
}

// Where the middle of the head is. Faces and hats are drawn round their own origin.
pub const head_height = -69

pub fn body(pose: Pose, coat: Color, skin: Color = :peach) -> Art {
  group([
    leg(-6, pose.back_foot),
    leg(6, pose.front_foot),
    arm(-8, pose.back_hand, coat, skin),
    arm(8, pose.front_hand, coat, skin),
    shape("M-10 -52Q-17 -38 -16 -20Q0 -16 16 -20Q17 -38 10 -52Z", coat),
  ])
}

fn leg(hip: Int, foot: Point) -> Art {
  (x, y) = foot
  group([
    line("M{hip} -22Q{(hip + x) / 2 + 2} {y / 2 - 10} {x} {y - 3}", :ink, 4.5),
    shape(oval(x + 3, y - 3, 7, 3), :brown),
  ])
}

fn arm(shoulder: Int, hand: Point, coat: Color, skin: Color) -> Art {
  (x, y) = hand
  group([
    tube("M{shoulder} -45Q{(shoulder + 2 * x) / 3} {(y - 45) / 2 + 5} {x} {y}", coat),
    shape(circle(x, y, 4), skin),
  ])
}

pub fn head(feeling: Feeling, skin: Color = :peach) -> Art {
  group([
    shape(circle(0, 0, 20), skin),
    shape("M-16 -2C-25 -6 -25 8 -16 6", skin),
    patch(oval(-7, 7, 4, 3), :pink),
    expression(feeling),
    shape("M15 -1C26 -3 26 8 16 7", skin),
  ])
}

fn expression(feeling: Feeling) -> Art {
  eyes = patch(oval(0, -3, 2, 3) + oval(11, -3, 2, 3), :ink)
  match feeling {
    :calm => group([eyes, line("M0 10Q5 14 10 11")])
    :cheerful => group([
      line("M-3 -2Q0 -8 3 -2M8 -2Q11 -8 14 -2"),
      shape("M-2 7Q5 9 12 8Q11 17 5 16Q-1 15 -2 7Z", :red),
    ])
    :glum => group([
      eyes,
      line("M-5 -7L2 -10M9 -10L15 -7M0 14Q5 8 10 13"),
      patch("M-2 1Q-7 9 -2 9Q3 9 -2 1", :blue),
    ])
    :cross => group([
      eyes,
      line("M-5 -10L4 -5M8 -5L15 -10", :ink, 2.8),
      shape("M-1 9H11V14H-1ZM3 9V14M7 9V14", :white),
    ])
    :scared => group([
      shape(oval(-1, -4, 5, 6) + oval(10, -4, 5, 6), :white),
      patch(circle(0, -4, 2) + circle(11, -4, 2), :ink),
      patch(oval(5, 12, 4, 5), :ink),
    ])
    :smitten =>
      group([heart().scaled(0.55).at_each([(-1, -4), (11, -4)]), line("M-1 8Q5 17 12 10")])
    :dizzy => line("M-3 -6L3 0M3 -6L-3 0M8 -6L14 0M14 -6L8 0M-2 12Q1 8 4 12T11 12")
  }
}

// What hangs in the air round a head, to show a feeling from across the page.
pub fn aura(feeling: Feeling) -> Art {
  match feeling {
    :calm => nothing()
    :cheerful => line("M25 -18L31 -24M29 -10L37 -12M-25 -18L-31 -24", :gold, 2.5)
    :glum => line("M-28 -22V-10M-33 -19V-4M-38 -15V-6", :slate, 1.6)
    :cross => line(
      "M25 -30Q27 -24 21 -23M30 -30Q30 -24 36 -26M22 -18Q28 -19 27 -13M32 -14Q31 -20 37 -21",
      :red,
      2.6,
    )
    :scared => group([drop().turned(130).at(-29, -15), drop().turned(-130).at(28, -20)])
    :smitten => group([heart().scaled(0.8).at(31, -20), heart().scaled(0.55).at(-29, -18)])
    :dizzy => star().scaled(0.7).at_each([(-29, -14), (29, -17), (-20, -32), (21, -34)])
  }
}

pub fn heart() -> Art { shape("M0 8C-16 -3 -5 -13 0 -4C5 -13 16 -3 0 8Z", :red) }

pub fn star(color: Color = :yellow) -> Art { shape(spikes(5, 9.0, 4.4), color) }

pub fn drop(color: Color = :water) -> Art { shape("M0 -7Q9 6 0 6Q-9 6 0 -7Z", color).scaled(0.7) }
