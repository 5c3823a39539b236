import ../../rules/story { Panel }
import ../art { Art, box, group, line, shape }
import ../cast { constable }
import ../frame { floor, ground, wash }
import ../props { sound }
import ../scenery { lamp_post, rooftops }
import ../staging { Staging, staged }

fn backdrop() -> Art {
  group([wash(:peach, :orange), rooftops(:blush), ground(:stone), lamp_post().at(226, 172)])
}

fn ticket() -> Art {
  group([shape(box(-9, -12, 18, 24), :white), line("M-5 -6H5M-5 0H5M-5 6H1", :red, 1.5)])
}

pub fn unread() -> Art {
  group([
    backdrop(),
    constable(:hang, :calm).scaled(1.15).at(140, floor + 4),
    sound("Halt!", 54, 72, :white),
  ])
}

pub fn picture(panel: Panel) -> Art {
  staged(backdrop(), panel.leaving, match panel.scene {
    :arrested => Staging {
      pose: :cheer,
      x: 84,
      behind: [constable(:reach, :cross).at(186, floor)],
      front: [props.loot().at(146, 154), sound("Nicked!", 132, 56, :red)],
    }
    :bowed_to => Staging {
      pose: :stride,
      x: 72,
      tilt: -8,
      behind: [
        shape("M-4 176H150L140 194H-4Z", :red),
        constable(:kneel, :cheerful).turned(-28).at(200, floor + 6),
      ],
    }
    :key_handed_in => Staging {
      pose: :cheer,
      handled: [:door_key],
      behind: [
        constable(:reach, :cheerful).at(186, floor),
        props.burst(:white).scaled(0.7).at(144, 120),
      ],
      front: [props.door_key().scaled(1.5).popping().at(144, 118)],
    }
    :saluted => Staging {
      tilt: -6,
      behind: [constable(:hang, :cheerful).at(184, floor)],
      front: [props.glint().popping().at(82, 138), sound("Sir!", 134, 62, :white)],
    }
    else => Staging {
      behind: [constable(:reach, :cross).at(184, floor)],
      front: [ticket().turned(-16).popping().at(138, 128), sound("Tweet!", 132, 56, :white)],
    }
  })
}
