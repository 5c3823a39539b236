import ../../rules/story { Panel }
import ../art { Art, box, circle, group, line, patch, shape, tube }
import ../cast { doctor }
import ../figure { heart }
import ../frame { floor, ground, wash }
import ../props { sound }
import ../staging { Staging, staged }

fn backdrop() -> Art {
  cross = patch("M-4 -12H4V-4H12V4H4V12H-4V4H-12V-4H-4Z", :red)
  group([
    wash(:sky, :water), patch(box(0, 132, 240, 40), :white), ground(:mint),
    shape(circle(28, 62, 17), :white), cross.at(28, 62),
  ])
}

fn syringe() -> Art {
  group([
    line("M-44 0H-22M22 0H36M36 -7V7", :ink, 2.5),
    shape(box(-22, -7, 44, 14), :white),
    shape(box(-22, -7, 26, 14), :grass),
  ])
}

pub fn unread() -> Art {
  group([
    backdrop(),
    doctor(:reach, :calm).scaled(1.15).at(160, floor + 4),
    syringe().turned(60).at(108, 112),
  ])
}

pub fn picture(panel: Panel) -> Art {
  staged(backdrop(), panel.leaving, match panel.scene {
    :mummified => Staging {
      pose: :slump,
      x: 86,
      behind: [doctor(:dance, :cheerful).at(190, floor)],
      front: [
        tube("M100 150C150 170 110 70 152 104", :white, 4.0),
        shape(circle(154, 106, 9), :white),
        line(circle(154, 106, 3)),
        sound("Ta-da!", 164, 60),
      ],
    }
    :cold_passed_on => Staging {
      pose: :dance,
      x: 72,
      behind: [doctor(:flail, :dizzy, :mint).turned(-10).at(190, floor)],
      front: [sound("Achoo!", 164, 62, :mint)],
    }
    :patched_up => Staging {
      pose: :reach,
      handled: [:balloon],
      behind: [
        doctor(:stand, :cheerful).at(186, floor),
        props.balloon().turned(16).popping().at(116, 136),
      ],
    }
    :lovesick => Staging {
      behind: [doctor(:reach, :glum).at(186, floor)],
      front: [
        line("M172 134Q150 176 124 142", :slate, 2.5),
        heart().scaled(1.9).popping().at(114, 138),
        sound("Ba-dum", 156, 62, :pink),
      ],
    }
    else => Staging {
      pose: :flail,
      x: 62,
      lift: 12,
      tilt: -12,
      behind: [doctor(:reach, :cheerful).at(196, floor)],
      front: [syringe().popping().at(138, 138), sound("Eek!", 148, 68, :white)],
    }
  })
}
