import ../../rules/story { Panel }
import ../art { Art, group, line }
import ../figure { drop }
import ../frame { ground, wash }
import ../props { sound }
import ../scenery { lamp_post, rooftops }
import ../staging { Staging, staged }

fn backdrop() -> Art {
  group([wash(:gray, :slate), rooftops(:slate), ground(:stone), lamp_post().at(208, 174)])
}

fn downpour() -> Art {
  streaks = List.filled_by(44, at => "M{at * 53 % 244} {58 + at * 37 % 128}l-4 12")
  group([
    line(streaks.join(""), :sky, 1.8),
    props.cloud(:lilac).scaled(1.3).at_each([(40, 48), (200, 46), (120, 44)]),
  ])
}

pub fn unread() -> Art {
  group([
    backdrop(),
    props.puddle().at(110, 184),
    props.cloud(:slate).scaled(2.0).at(110, 72),
    drop(:blue).scaled(1.5).at_each([(76, 112), (110, 122), (144, 110), (92, 148), (130, 152)]),
  ])
}

pub fn picture(panel: Panel) -> Art {
  staged(backdrop(), panel.leaving, match panel.scene {
    :singing_in_rain => Staging {
      pose: :dance,
      x: 115,
      lift: 8,
      tilt: -10,
      behind: [downpour(), props.puddle().at(125, 186)],
      front: [props.note(:yellow).at_each([(168, 92), (184, 112), (56, 96)])],
    }
    :staying_dry => Staging {
      pose: :reach,
      x: 100,
      handled: [:umbrella],
      behind: [downpour(), props.open_umbrella().scaled(1.4).turned(-16).at(135, 136)],
    }
    :catching_cold => Staging {
      pose: :flail,
      x: 85,
      tilt: 12,
      behind: [downpour()],
      front: [sound("Achoo!", 176, 112, :mint)],
    }
    :cooling_sting => Staging {
      pose: :cheer,
      x: 100,
      tilt: -18,
      behind: [downpour()],
      front: [sound("Tsss", 168, 96, :white)],
    }
    else => Staging {
      pose: :slump,
      x: 100,
      behind: [downpour()],
      front: [
        line("M84 60l-3 16M98 62l-3 14M112 60l-3 18M124 62l-4 22", :water, 3.0),
        sound("Splosh", 178, 140, :water),
      ],
    }
  })
}
