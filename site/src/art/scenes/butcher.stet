import ../../rules/hero { Feeling }
import ../../rules/story { Panel }
import ../animals { dog }
import ../art { Art, box, group, line, shape }
import ../cast { butcher }
import ../figure { Pose }
import ../frame { ground }
import ../props { sound }
import ../scenery { awning, bricks }
import ../staging { Staging, staged }

fn backdrop() -> Art { group([bricks(:mint, :white), ground(:stone), awning(:red)]) }

fn counter(pose: Pose, feeling: Feeling) -> Art {
  group([
    butcher(pose, feeling).at(190, 174),
    shape(box(140, 146, 104, 38), :red),
    shape(box(134, 140, 110, 8), :white),
    shape(box(150, 154, 82, 22), :white),
    props.sausage().scaled(0.8).at_each([(171, 164), (211, 164)]),
  ])
}

fn links() -> Art { props.sausage().turned(90).at_each([(0, 0), (0, 34)]) }

pub fn unread() -> Art {
  group([backdrop(), links().at_each([(44, 80), (76, 80), (108, 80)]), counter(:stand, :cheerful)])
}

pub fn picture(panel: Panel) -> Art {
  staged(backdrop(), panel.leaving, match panel.scene {
    :shop_raided => Staging {
      x: 56,
      handled: [:dog],
      behind: [counter(:cheer, :cross)],
      front: [
        dog().flipped().hopping().at(138, 192),
        props.sausage().turned(-25).at_each([(122, 158), (154, 143), (186, 128)]),
        sound("Oi!", 132, 84, :red),
      ],
    }
    :butchers_apology => Staging {
      pose: :dance,
      x: 72,
      behind: [counter(:reach, :glum)],
      front: [sound("Sorry", 140, 72, :white)],
    }
    :cold_cut => Staging {
      x: 88,
      handled: [:sausage],
      behind: [counter(:cheer, :calm)],
      front: [
        props.sausage().scaled(1.3).turned(200).popping().at(98, 98),
        sound("Ahh", 138, 72, :sky),
      ],
    }
    :sausage_bought => Staging {
      pose: :cheer,
      x: 72,
      behind: [counter(:reach, :cheerful)],
      front: [props.coin().scaled(1.3).popping().at(150, 114), sound("Ding!", 140, 72)],
    }
    :honey_swapped => Staging {
      pose: :reach,
      x: 72,
      behind: [counter(:reach, :smitten)],
      front: [props.honey().scaled(1.4).popping().at(150, 116)],
    }
    else => Staging {
      pose: :slump,
      tilt: 14,
      behind: [counter(:stand, :cross)],
      front: [
        line("M150 150Q140 130 132 136T118 124M156 138Q150 116 138 122T120 116", :tan, 2.5),
        sound("Snif", 138, 78, :white),
      ],
    }
  })
}
