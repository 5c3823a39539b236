import ../../rules/story { Panel }
import ../animals { dog }
import ../art { Art, group, line, shape, tube }
import ../frame { ground }
import ../props { sound }
import ../scenery { bricks }
import ../staging { Staging, staged }

fn backdrop() -> Art {
  grate = group([
    shape("M146 174H204L212 194H138Z", :slate),
    line("M155 178L151 190M168 178L167 190M182 178L183 190M195 178L199 190", :ink, 4.0),
  ])
  group([bricks(:lilac, :white), ground(:stone), grate])
}

fn falling_key() -> Art {
  group([
    line("M-12 -44Q-4 -36 -3 -22M2 -46Q7 -36 7 -24", :ink, 1.5),
    props.door_key().scaled(1.8).turned(20).popping(),
  ])
}

pub fn unread() -> Art { group([backdrop(), falling_key().scaled(1.5).at(150, 124)]) }

pub fn picture(panel: Panel) -> Art {
  staged(backdrop(), panel.leaving, match panel.scene {
    :key_caught => Staging {
      pose: :cheer,
      x: 66,
      handled: [:dog, :door_key],
      front: [
        dog().scaled(1.15).turned(-22).flipped().hopping().at(182, 162),
        props.door_key().scaled(1.5).turned(30).at(152, 124),
        sound("Snap!", 176, 66),
      ],
    }
    :key_stuck => Staging {
      pose: :reach,
      handled: [:door_key, :honey],
      front: [
        tube("M124 136Q160 112 172 146", :gold, 3.0),
        props.honey().scaled(1.5).turned(50).at(122, 138),
        props.door_key().scaled(1.5).at(173, 152),
        sound("Gloop", 176, 84, :gold),
      ],
    }
    :ring_hooked => Staging {
      pose: :reach,
      handled: [:umbrella, :ring],
      front: [
        props.furled_umbrella().scaled(1.25).turned(-102).at(172, 124),
        props.burst(:white).scaled(0.7).at(176, 146),
        props.ring().scaled(1.7).popping().at(176, 148),
        sound("Ooh!", 180, 80, :sky),
      ],
    }
    :key_unnoticed => Staging {
      pose: :stride,
      x: 84,
      lift: 14,
      tilt: -12,
      behind: [props.cloud().at_each([(56, 92), (116, 84)])],
      front: [falling_key().scaled(0.7).at(176, 166), sound("plink", 192, 112, :white)],
    }
    else => Staging {
      pose: :reach,
      x: 88,
      tilt: 20,
      face: :scared,
      front: [falling_key().at(176, 158), sound("Plink!", 184, 80)],
    }
  })
}
