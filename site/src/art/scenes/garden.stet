import ../../rules/story { Panel }
import ../animals { dog }
import ../art { Art, circle, group, line, oval, patch, shape }
import ../figure { drop }
import ../frame { ground, wash }
import ../props { sound }
import ../scenery { fence }
import ../staging { Staging, staged }

fn backdrop() -> Art {
  group([wash(:sky, :white), shape(circle(212, 62, 14), :yellow), fence(), ground(:grass)])
}

fn bare_bush() -> Art {
  shape(
    "M-36 0C-52 -14 -44 -36 -30 -36C-32 -62 -2 -68 6 -54C26 -66 44 -48 34 -34C52 -28 48 -6 36 0Z",
    :green,
  )
}

fn bush() -> Art {
  group([
    bare_bush(),
    props.rose().scaled(1.15).at_each([(-28, -20), (-14, -44), (0, -22), (18, -42), (27, -16)]),
  ])
}

pub fn unread() -> Art { group([backdrop(), bush().scaled(1.5).at(120, 184)]) }

pub fn picture(panel: Panel) -> Art {
  staged(backdrop(), panel.leaving, match panel.scene {
    :ring_dug_up => Staging {
      pose: :cheer,
      x: 58,
      handled: [:dog, :ring],
      behind: [bush().at(200, 172)],
      front: [
        dog().turned(42).at(158, 174),
        shape("M150 194Q184 160 220 194Z", :brown),
        patch(circle(128, 132, 3) + circle(116, 150, 4) + circle(136, 116, 2), :brown),
        props.ring().scaled(1.7).turned(-15).popping().at(126, 88),
      ],
    }
    :petals_sneezed => Staging {
      pose: :flail,
      tilt: 14,
      behind: [bare_bush().at(180, 178)],
      front: [
        shape(oval(0, 0, 5, 3), :red)
          .turned(-30)
          .at_each([(150, 104), (174, 94), (198, 104), (224, 96), (228, 124), (206, 84)]),
        sound("Achoo!", 142, 62, :mint),
      ],
    }
    :roses_watered => Staging {
      pose: :dance,
      x: 68,
      behind: [line("M168 176V96M204 176V116", :green, 5.0), bush().scaled(0.8).at(184, 182)],
      front: [
        props.rose().scaled(3.0).popping().at_each([(168, 90), (208, 110)]),
        drop().turned(-60).at_each([(118, 118), (130, 138), (116, 150)]),
      ],
    }
    :roses_told_off => Staging {
      pose: :reach,
      face: :cross,
      behind: [bush().turned(12).at(182, 182)],
      front: [sound("Blah", 140, 92, :white), sound("blah!", 162, 64, :white, tilt: 6)],
    }
    else => Staging {
      pose: :reach,
      x: 90,
      tilt: 6,
      behind: [bush().at(180, 180)],
      front: [sound("Snip", 158, 88, :pink)],
    }
  })
}
