// Pip, with every belonging, injury and feeling that he has on show.
import ../rules/hero { Hero, Thing }
import ./animals { cat, dog, frog }
import ./art { Art, Color, circle, group, line, nothing, oval, patch, shape }
import ./figure { Pose, aura, body, drop, head, head_height, heart, star }
import ./props

fn only_if(pip: Hero, thing: Thing, take art: Art) -> Art {
  if pip.has(thing) { art } else { nothing() }
}

// Pip and all that moves with him if he jumps or falls.
pub fn pip_alone(pip: Hero, pose: Pose) -> Art {
  is_wrapped = pip.has(:bandages)
  group([
    on_his_back(pip, pose),
    body(pose, if is_wrapped { :white } else { :teal }, skin_of(pip)),
    only_if(pip, :bandages, line("M-13 -42L14 -38M-15 -31L14 -36M-15 -29L15 -23", :gray, 1.5)),
    on_his_coat(pip),
    on_his_legs(pip, pose),
    pips_head(pip).at(0, head_height),
    in_his_hands(pip, pose),
  ])
}

// Those who keep to the ground, wherever he is.
pub fn followers(pip: Hero) -> Art {
  group([
    only_if(pip, :wet, props.puddle().scaled(0.8).at(0, 1)),
    only_if(pip, :dog, dog().scaled(0.68).at(-46, 4)),
    only_if(pip, :frog, frog().scaled(0.8).at(-24, 13)),
  ])
}

pub fn pip_and_followers(pip: Hero, pose: Pose) -> Art {
  group([followers(pip), pip_alone(pip, pose)])
}

fn skin_of(pip: Hero) -> Color {
  if pip.has(:bandages) { :white } else if pip.has(:cold) { :mint } else { :peach }
}

fn on_his_back(pip: Hero, pose: Pose) -> Art {
  (x, y) = pose.back_hand
  group([
    only_if(pip, :balloon, props.balloon(height: y + 98).turned(-8).at(x, y)),
    only_if(pip, :fame, shape("M-8 -51Q-30 -40 -35 -12Q-10 -8 12 -18Z", :purple)),
    only_if(pip, :fame, star().scaled(0.6).at(-25, -18)),
    only_if(pip, :loot, props.loot().turned(35).at(-27, -44)),
  ])
}

fn on_his_coat(pip: Hero) -> Art {
  scarf = shape("M-8 -50L-24 -52L-20 -46L-25 -41L-8 -45Q2 -42 12 -46L11 -53Z", :red)
  group([
    scarf,
    only_if(pip, :coin, props.coin().scaled(0.75).at(-7, -28)),
    only_if(pip, :door_key, props.door_key().scaled(0.7).at(7, -26)),
    only_if(pip, :medal, props.medal().at(-6, -36)),
    only_if(
      pip,
      :promise,
      group([shape(circle(0, 0, 7), :white), heart().scaled(0.55)]).at(8, -40),
    ),
    only_if(pip, :wet, drop().at_each([(-22, -12), (23, -16), (-27, -58)])),
  ])
}

fn on_his_legs(pip: Hero, pose: Pose) -> Art {
  (back_x, back_y) = pose.back_foot
  (front_x, front_y) = pose.front_foot
  shackle = group([line("M0 -6Q-8 2 -18 -3", :slate, 3.0), props.iron_ball().at(-22, -6)])
  dressing = group([
    shape("M-4 -14H4L5 -7Q14 -7 13 1H-6Z", :white),
    patch(circle(0, -8, 2) + circle(3, -3, 1), :red),
  ])
  group([
    only_if(pip, :chain, shackle.at(back_x, back_y)),
    only_if(pip, :bite, dressing.at(front_x, front_y)),
  ])
}

fn in_his_hands(pip: Hero, pose: Pose) -> Art {
  (back_x, back_y) = pose.back_hand
  (front_x, front_y) = pose.front_hand
  group([
    only_if(
      pip,
      :umbrella,
      props.furled_umbrella().scaled(0.8).turned(160).at(front_x, front_y - 4),
    ),
    only_if(pip, :honey, props.honey().at(back_x, back_y + 12)),
    only_if(pip, :roses, props.roses().turned(-25).at(back_x, back_y)),
    only_if(pip, :sausage, props.sausage().turned(-20).at(front_x + 3, front_y + 2)),
    only_if(pip, :ring, props.ring().at(front_x + 3, front_y - 9)),
  ])
}

pub fn pips_head(pip: Hero) -> Art {
  hair = shape(
    "M-19 -6Q-24 -16 -15 -17Q-12 -26 -3 -21Q3 -30 8 -21Q19 -24 15 -13Q0 -17 -10 -12Q-12 -5 -19 -6Z",
    :orange,
  )
  wrapping = line("M-16 -11L15 -13M-11 -16L9 -18M-19 3L-6 -10M-17 10L-4 19M-19 4L-2 6", :gray, 1.5)
  group([
    head(pip.feeling, skin_of(pip)),
    if pip.has(:bandages) { wrapping } else { hair },
    only_if(pip, :lipstick, patch("M-14 7Q-10 1 -8 4Q-5 1 -1 7Q-8 15 -14 7Z", :red)),
    only_if(pip, :cold, group([shape(oval(20, 3, 5, 4), :pink), drop().at(21, 13)])),
    only_if(pip, :sting, group([
      shape(circle(23, 3, 9), :red), line("M23 -2Q27 -2 28 2", :white, 1.6),
    ])),
    only_if(pip, :bump, shape("M-9 -18C-10 -39 7 -39 6 -18Z", :pink)),
    on_his_head(pip).at(-1, if pip.has(:bump) { -32 } else { -17 }),
    aura(pip.feeling),
    only_if(pip, :idea, props.light_bulb().at(32, -40)),
  ])
}

fn on_his_head(pip: Hero) -> Art {
  is_covered = pip.has(:hat) or pip.has(:crown)
  group([
    only_if(pip, :cat, cat().scaled(0.7).at(0, if is_covered { -13 } else { -1 })),
    only_if(pip, :hat, props.hat().turned(-6)),
    only_if(pip, :crown, props.crown().turned(-6)),
  ])
}
