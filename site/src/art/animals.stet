// Each animal stands at the origin, facing right.
import ./art { Art, circle, group, line, nothing, oval, patch, shape, tube }

pub type Temper = friendly | fierce | singing

pub fn dog(temper: Temper = :friendly) -> Art {
  group([
    tube("M-18 -22Q-29 -26 -27 -38", :white, 3.0),
    tube("M-13 -14L-16 -3H-13M-6 -14V-3H-3M8 -14L7 -3H10M14 -16L17 -3H20", :white, 3.5),
    shape(oval(0, -20, 21, 11), :white),
    patch("M-12 -28Q-3 -32 4 -30Q2 -19 -6 -20Q-13 -21 -12 -28Z", :tan),
    tube("M10 -29Q14 -21 22 -23", :red, 2.5),
    dog_head(temper).turned(if temper == :singing { -40 } else { 0 }).at(19, -35),
  ])
}

fn dog_head(temper: Temper) -> Art {
  mouth = match temper {
    :friendly => shape("M9 7Q9 17 14 15Q17 13 15 6Z", :pink)
    :fierce => group([
      shape("M0 6L19 4L20 17Z", :red),
      shape("M0 8L21 16Q8 21 0 8Z", :white),
      patch("M8 6L11 12L13 6L16 11L18 5Z", :white),
    ])
    :singing => shape("M2 6L19 4Q21 15 12 15Z", :red)
  }

  group([
    mouth,
    shape("M-11 0C-12 -15 8 -15 10 -5C26 -7 25 7 10 8C0 12 -10 9 -11 0Z", :white),
    shape("M-5 -10C-17 -12 -20 6 -12 8C-6 8 -3 -2 -5 -10Z", :brown),
    patch(circle(21, -3, 3), :ink),
    if temper == :singing { line("M1 -4Q4 -1 7 -4") } else { patch(oval(4, -3, 2, 3), :ink) },
    if temper == :fierce { line("M-1 -10L9 -5", :ink, 2.6) } else { nothing() },
  ])
}

pub fn cat() -> Art {
  group([
    tube("M-9 -3Q-24 -4 -19 -19", :orange, 3.0),
    shape("M-11 0C-14 -22 12 -24 10 0Z", :orange),
    line("M0 0V-6M5 0V-6M-10 -9H-6M-8 -14H-5", :ink, 1.3),
    shape("M-6 -24L-7 -36L1 -31H7L15 -36L14 -24C14 -12 -6 -12 -6 -24Z", :orange),
    patch(oval(1, -24, 1, 2) + oval(9, -24, 1, 2), :ink),
    line("M3 -19L5 -20L7 -19M12 -20L19 -21M-3 -20L-10 -21", :ink, 1.2),
  ])
}

pub fn frog() -> Art {
  group([
    shape(oval(-9, -3, 5, 3) + oval(9, -3, 5, 3), :green),
    shape(oval(0, -8, 10, 8), :grass),
    shape(circle(-5, -16, 4) + circle(5, -16, 4), :white),
    patch(circle(-4, -16, 2) + circle(6, -16, 2), :ink),
    line("M-6 -8Q0 -3 6 -8", :ink, 1.5),
  ])
}

pub fn bee() -> Art {
  group([
    shape(oval(-3, -7, 3, 5) + oval(3, -7, 3, 5), :white),
    shape(oval(0, 0, 8, 5), :yellow),
    line("M-3 -4V4M1 -4V4M-8 0H-11"),
    patch(circle(5, -1, 1), :ink),
  ]).scaled(0.75)
}
