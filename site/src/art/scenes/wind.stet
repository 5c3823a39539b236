import ../../rules/story { Panel }
import ../art { Art, circle, group, line, shape }
import ../figure { drop }
import ../frame { ground, wash }
import ../props { sound }
import ../scenery { hills }
import ../staging { Staging, staged }

fn backdrop() -> Art {
  gusts = "M6 70H92C120 70 116 46 100 52M120 118H196C226 118 222 90 204 98M20 136H70M150 150H204C222 150 220 136 210 138M150 62H210"
  leaf = shape("M-7 0Q0 -8 8 -2Q2 7 -7 0Z", :orange)
  group([
    wash(:water, :sky),
    hills(:mint),
    ground(:grass),
    line(gusts, :white, 3.5),
    leaf.at_each([(28, 100), (178, 138), (220, 76)]),
  ])
}

pub fn unread() -> Art {
  group([
    backdrop(),
    props.cloud().scaled(2.0).at(76, 104),
    line(
      "M76 94q5 -6 10 0M98 94q5 -6 10 0M132 104H180C204 104 200 80 186 86M134 114H170",
      :ink,
      2.5,
    ),
    shape(circle(112, 108, 5), :pink),
  ])
}

pub fn picture(panel: Panel) -> Art {
  staged(backdrop(), panel.leaving, match panel.scene {
    :lift_off => Staging {
      pose: :hang,
      x: 112,
      lift: 20,
      tilt: 32,
      face: :scared,
      handled: [:umbrella],
      behind: [props.open_umbrella().scaled(0.9).turned(52).at(152, 106)],
      front: [sound("Wheee!", 56, 72, :white)],
    }
    :blow_dried => Staging {
      pose: :cheer,
      tilt: -12,
      front: [
        drop().turned(-90).at_each([(140, 100), (166, 128), (192, 110), (150, 152), (210, 140)]),
        sound("Fwoosh", 172, 70, :white),
      ],
    }
    :balloon_lost => Staging {
      pose: :hang,
      tilt: 10,
      front: [props.balloon().turned(52).popping().at(150, 108)],
    }
    :hat_lost => Staging {
      pose: :flail,
      tilt: 16,
      front: [
        line("M116 84Q140 70 160 78M122 94Q142 84 158 88", :ink, 1.5),
        props.hat().scaled(1.3).turned(50).popping().at(184, 86),
        sound("Whoosh", 178, 140, :white),
      ],
    }
    else => Staging {
      pose: :cheer,
      x: 110,
      behind: [line("M236 60Q170 30 130 70", :yellow, 4.0)],
      front: [props.glint().popping().at_each([(84, 72), (138, 84)]), sound("Plop!", 188, 104)],
    }
  })
}
