import ../../rules/story { Panel }
import ../animals { dog }
import ../art { Art, group, line, patch, shape }
import ../cast { prince, rosa }
import ../figure { heart }
import ../frame { floor, ground, wash }
import ../props { sound }
import ../staging { Staging, staged }

fn backdrop() -> Art {
  group([
    wash(:blush, :pink),
    patch("M0 8C-16 -3 -5 -13 0 -4C5 -13 16 -3 0 8Z", :white).scaled(9.0).at(130, 112),
    ground(:grass),
  ])
}

fn lips() -> Art {
  group([
    shape("M-11 0Q-5 -9 0 -5Q5 -9 11 0Q0 12 -11 0Z", :red),
    line("M-10 0Q0 2 10 0", :ink, 1.4),
  ])
}

pub fn unread() -> Art {
  group([
    backdrop(),
    rosa(:reach, :cheerful).at(165, floor),
    lips().scaled(1.8).turned(-15).at(88, 104),
  ])
}

pub fn picture(panel: Panel) -> Art {
  staged(backdrop(), panel.leaving, match panel.scene {
    :proposal => Staging {
      pose: :kneel,
      lift: -10,
      behind: [rosa(:cheer, :smitten).at(182, floor - 10)],
      front: [props.ring().scaled(1.5).popping().at(120, 130), sound("Yes!", 140, 62, :pink)],
    }
    :frog_prince => Staging {
      pose: :slump,
      x: 62,
      behind: [
        props.cloud().scaled(1.6).at(150, 168),
        prince().flipped().at(150, floor),
        rosa(:stand, :smitten).at(200, floor),
      ],
      front: [sound("Poof!", 168, 56, :grass)],
    }
    :sneezed_kiss => Staging {
      pose: :flail,
      tilt: 14,
      face: :dizzy,
      behind: [rosa(:flail, :scared).turned(24).at(176, floor)],
      front: [
        line("M122 112L156 96M124 122H160M122 132L154 144", :blue),
        sound("Achoo!", 160, 60, :mint),
      ],
    }
    :nose_first => Staging {
      pose: :flail,
      x: 90,
      tilt: 6,
      behind: [props.burst().scaled(0.6).at(130, 116), rosa(:stand, :scared).at(156, floor)],
      front: [sound("Yeow!", 176, 60, :red)],
    }
    :roses_for_rosa => Staging {
      pose: :dance,
      x: 96,
      lift: 6,
      behind: [rosa(:reach, :smitten).turned(-8).at(158, floor)],
      front: [props.roses().turned(20).at(182, 152), sound("Mwah!", 170, 60, :pink)],
    }
    :kissed_better => Staging {
      pose: :slump,
      x: 98,
      tilt: 10,
      behind: [rosa(:reach, :cheerful).turned(-14).at(162, floor - 8)],
      front: [lips().popping().at(124, 80), sound("Smek!", 186, 58, :pink)],
    }
    :kiss_for_dog => Staging {
      x: 60,
      handled: [:dog],
      behind: [
        rosa(:kneel, :smitten).turned(-14).at(206, floor + 8),
        dog().turned(-24).at(138, floor - 6),
      ],
      front: [heart().popping().at(150, 98), sound("Mwah!", 176, 64, :pink)],
    }
    else => Staging {
      pose: :flail,
      x: 70,
      lift: 10,
      tilt: -16,
      behind: [
        rosa(:reach, :cheerful).at(194, floor),
        line("M164 122Q150 128 140 116", :pink, 3.0),
      ],
      front: [lips().scaled(1.3).turned(-15).popping().at(126, 106)],
    }
  })
}
