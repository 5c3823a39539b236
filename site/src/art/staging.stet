// Puts Pip into a scene.
import ../rules/hero { Feeling, Hero, Thing }
import ./art { Art, group }
import ./figure { Pose }
import ./frame { floor }
import ./pip { followers, pip_alone }

pub data Staging {
  pose: Pose = :stand,
  x: Int = 80,
  // How far he is above the floor, and how far he's turned about his middle, in degrees.
  lift: Int = 0,
  tilt: Int = 0,
  // Where the dog and the frog wait, if they can't stay at his heels.
  followers_x: Int? = none,

  // A face for the middle of the action, where that isn't the feeling that he leaves with.
  face: Feeling? = none,
  // Things of his that the scene draws somewhere else.
  handled: List<Thing> = [],
  behind: List<Art> = [],
  front: List<Art> = [],
}

const waist = 50

pub fn staged(take backdrop: Art, pip: Hero, staging: Staging) -> Art {
  shown = Hero { ..pip.without(staging.handled), feeling: staging.face else pip.feeling }
  figure = pip_alone(shown, staging.pose).at(0, waist).turned(staging.tilt)
  group([
    backdrop,
    group(staging.behind),
    followers(shown).at(staging.followers_x else staging.x, floor),
    figure.hopping().at(staging.x, floor - waist - staging.lift),
    group(staging.front),
  ])
}
