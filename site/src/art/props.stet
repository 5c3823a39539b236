// The things that Pip can hold or wear, each drawn round the origin.
import ./art { Art, Color, box, circle, group, line, oval, patch, shape, spikes, tube }
import ./figure { star }
import ./lettering { display }

pub fn hat() -> Art {
  group([
    shape("M-14 0C-16 -22 16 -22 14 0Z", :slate),
    shape("M-14 0V-5H14V0Z", :yellow),
    tube("M-20 -1Q0 3 20 -1", :slate, 1.5),
  ])
}

pub fn crown() -> Art {
  group([
    shape("M-14 1L-18 -18L-8 -10L0 -22L8 -10L18 -18L14 1Z", :yellow),
    patch(circle(0, -5, 3), :red),
    patch(circle(-9, -4, 2) + circle(9, -4, 2), :blue),
  ])
}

pub fn door_key() -> Art {
  group([
    tube("M0 -2V12M0 11H5M0 6H4", :yellow, 2.0),
    shape(circle(0, -6, 5), :yellow),
    patch(circle(0, -6, 2), :ink),
  ])
}

pub fn coin() -> Art {
  group([shape(circle(0, 0, 6), :yellow), line("M0 -2V2", :gold)])
}

pub fn sausage() -> Art {
  group([
    line("M-15 -3L-19 -7M15 -3L19 -7"),
    tube("M-11 0Q0 7 11 0", :red, 7.0),
    line("M-6 1Q0 3 5 1", :blush, 1.4),
  ])
}

// It's held at the origin, as the balloon and the roses are.
pub fn open_umbrella() -> Art {
  group([
    line("M0 -66V4Q0 10 -6 8", :ink, 2.5),
    shape("M-42 -34C-36 -70 36 -70 42 -34Q28 -43 14 -34Q0 -43 -14 -34Q-28 -43 -42 -34Z", :purple),
    shape("M0 -61Q-13 -54 -14 -34Q0 -43 14 -34Q13 -54 0 -61Z", :lilac),
  ])
}

pub fn furled_umbrella() -> Art {
  group([line("M0 -48V4Q0 10 -6 8", :ink, 2.5), shape("M0 -43L-6 -8L0 -11L6 -8Z", :purple)])
}

pub fn balloon(color: Color = :red, height: Int = 56) -> Art {
  group([
    line("M0 0Q-8 {-height / 2} -4 {-height}", :ink, 1.2),
    shape("M0 0L-3 4H3L0 0C20 -8 17 -31 0 -31C-17 -31 -20 -8 0 0Z", color).at(-4, -height),
    line("M-8 -18Q-7 -24 -2 -25", :white).at(-4, -height),
  ])
}

pub fn rose() -> Art {
  group([shape(circle(0, 0, 6), :red), line("M-2 1Q-2 -3 1 -2Q4 1 0 3", :ink, 1.2)])
}

pub fn roses() -> Art {
  group([
    line("M0 6L-7 -16M0 6V-22M0 6L7 -16", :green, 2.5),
    rose().at_each([(0, -25), (-7, -17), (7, -17)]),
  ])
}

pub fn honey() -> Art {
  group([
    shape("M-6 -7C-14 0 -10 9 -6 9H6C10 9 14 0 6 -7Z", :gold),
    shape(box(-7, -10, 14, 4), :cream),
    patch(oval(0, 2, 5, 3), :cream),
  ])
}

pub fn ring() -> Art {
  group([tube(circle(0, 2, 5), :yellow, 1.6), shape("M0 -3L-6 -8L-3 -12H3L6 -8Z", :sky)])
}

pub fn loot() -> Art {
  dollar_sign = line("M4 -3C-6 -8 -7 1 0 2C7 3 5 11 -5 7M0 -8V12", :ink, 1.8)
  group([
    shape("M-4 -14L-9 -23H9L4 -14C24 -4 22 16 0 16C-22 16 -24 -4 -4 -14Z", :tan),
    line("M-5 -14H5", :ink, 3.0),
    :lettering(dollar_sign),
  ])
}

pub fn medal() -> Art { group([shape("M-4 -11H4L0 -2Z", :red), star().scaled(0.75)]) }

pub fn light_bulb() -> Art {
  group([
    line("M-13 -3L-17 -3M13 -3H17M-10 -12L-13 -15M10 -12L13 -15M0 -16V-20", :gold),
    shape("M-4 6C-16 -4 -6 -12 0 -12C6 -12 16 -4 4 6Z", :yellow),
    shape(box(-4, 6, 8, 5), :gray),
  ])
}

pub fn iron_ball() -> Art {
  group([shape(circle(0, 0, 9), :slate), line("M-5 -2Q-4 -5 -1 -5", :white, 1.5)])
}

pub fn glint() -> Art { patch(spikes(4, 9.0, 2.2), :white) }

pub fn burst(color: Color = :yellow) -> Art { shape(spikes(11, 32.0, 19.0), color) }

pub fn cloud(color: Color = :white) -> Art {
  shape(
    "M-24 9C-38 9 -36 -8 -23 -6C-22 -20 -2 -21 3 -11C12 -19 26 -12 23 -4C36 -5 36 9 24 9Z",
    color,
  )
}

pub fn note(color: Color = :ink) -> Art {
  group([patch(oval(-3, 6, 5, 4), color), line("M1 6V-10Q4 -4 9 -4", color, 2.2)])
}

pub fn puddle() -> Art {
  shape("M-30 0C-44 -7 -10 -8 0 -6C30 -10 46 -1 26 3C16 9 -24 7 -30 0Z", :water)
}

// A noise or a cry, which pops into its panel.
pub fn sound(word: Str, x: Int, y: Int, color: Color = :yellow, tilt: Int = -8) -> Art {
  display(word, color).scaled(1.35).turned(tilt).popping().at(x, y)
}
