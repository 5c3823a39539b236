// The pictures beside the page: the comic's title, and Pip as he is now.
import ../rules/hero { Hero }
import ./art { Art, circle, group, oval, patch, shape, tube }
import ./lettering { display }
import ./pip { pip_and_followers }

pub const masthead_height = 122

pub fn masthead() -> Art {
  group([
    display("Read it", :white).scaled(2.0).at(-36, -33),
    display("any way", :yellow).scaled(2.9).at(0, -2),
    display("round", :red).scaled(2.9).at(-22, 35),
    tube("M62 38C124 40 124 -36 62 -34", :water, 5.0),
    shape("M66 -45L46 -34L66 -23Z", :water),
  ])
    .turned(-4)
    .at(114, 56)
}

pub fn portrait(pip: Hero) -> Art {
  group([
    patch(circle(120, 106, 88), :sky),
    patch(oval(120, 180, 70, 12), :grass),
    pip_and_followers(pip, :stand).scaled(1.25).at(128, 180),
  ])
}
