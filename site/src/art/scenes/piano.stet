import ../../rules/story { Panel }
import ../animals { cat, dog }
import ../art { Art, Color, box, group, line, patch, shape, tube }
import ../figure { drop, star }
import ../frame { ground, wash }
import ../props { sound }
import ../staging { Staging, staged }

fn piano() -> Art {
  keys = List.filled_by(9, at => "M{at * 10 - 42} -48v7")
  group([
    shape(box(-46, -80, 94, 80), :brown),
    shape(box(-50, -85, 102, 7), :tan),
    shape(box(-14, -74, 30, 21), :white),
    line("M-9 -68H11M-9 -63H11M-9 -58H4", :slate, 1.2),
    shape(box(-50, -49, 102, 13), :white),
    line(keys.join(""), :ink, 3.5),
    shape(box(-36, -27, 74, 19), :tan),
  ])
}

fn backdrop() -> Art {
  group([
    wash(:purple, :night),
    patch("M90 20H150L232 170H24Z", :lilac),
    ground(:tan),
    piano().at(170, 182),
  ])
}

fn notes(color: Color) -> Art {
  props.note(color).scaled(1.2).popping().at_each([(140, 72), (176, 58), (210, 72)])
}

pub fn unread() -> Art {
  group([backdrop(), props.note().scaled(2.0).at_each([(48, 122), (82, 84)])])
}

pub fn picture(panel: Panel) -> Art {
  staged(backdrop(), panel.leaving, match panel.scene {
    :duet => Staging {
      pose: :reach,
      x: 86,
      handled: [:dog],
      front: [
        dog(:singing).scaled(0.9).flipped().hopping().at(200, 97),
        sound("Awoo!", 132, 58),
        star().at_each([(26, 64), (226, 56)]),
      ],
    }
    :jazz => Staging {
      pose: :dance,
      x: 70,
      handled: [:cat],
      front: [cat().scaled(1.2).turned(-12).hopping().at(168, 132), notes(:yellow)],
    }
    :blues => Staging {
      pose: :reach,
      x: 88,
      tilt: 10,
      face: :glum,
      front: [
        notes(:water),
        props.coin().scaled(1.4).popping().at(30, 84),
        line("M4 62Q18 62 23 73", :white),
      ],
    }
    :love_song => Staging {
      pose: :reach,
      x: 88,
      tilt: -10,
      front: [
        notes(:pink),
        props.rose().popping().at_each([(24, 70), (128, 190), (196, 190), (222, 186)]),
      ],
    }
    :lid_slammed => Staging {
      pose: :flail,
      x: 70,
      tilt: -22,
      front: [props.burst().scaled(0.8).popping().at(130, 132), sound("Blang!", 176, 66, :red)],
    }
    else => Staging {
      pose: :reach,
      x: 88,
      front: [
        tube("M132 56Q98 50 94 84", :water, 9.0),
        shape("M-13 -14H13L9 12H-9Z", :gray).turned(-100).at(144, 54),
        drop().at_each([(70, 78), (116, 84)]),
        sound("Boo!", 200, 70, :white),
      ],
    }
  })
}
