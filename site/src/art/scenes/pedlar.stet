import ../../rules/hero { Feeling }
import ../../rules/story { Panel }
import ../art { Art, group, shape }
import ../cast { pedlar }
import ../figure { Pose }
import ../frame { floor, ground, wash }
import ../props { sound }
import ../scenery { bunting }
import ../staging { Staging, staged }

fn backdrop() -> Art { group([wash(:cream, :yellow), bunting(), ground(:tan)]) }

fn stall(pose: Pose, feeling: Feeling) -> Art {
  group([
    props.balloon(:blue, 62).turned(-8).at(216, 150),
    props.balloon(:pink, 44).turned(12).at(216, 150),
    pedlar(pose, feeling).at(182, floor),
    props.furled_umbrella().turned(168).at(214, 136),
    props.furled_umbrella().turned(186).at(228, 134),
    shape("M206 160H238L234 190H210Z", :brown),
  ])
}

pub fn unread() -> Art {
  group([
    backdrop(),
    stall(:reach, :cheerful),
    props.open_umbrella().scaled(1.3).turned(-36).at(146, 138),
    props.balloon().at(44, 164),
  ])
}

pub fn picture(panel: Panel) -> Art {
  staged(backdrop(), panel.leaving, match panel.scene {
    :spending_spree => Staging {
      pose: :cheer,
      behind: [stall(:cheer, :smitten)],
      front: [
        props.loot().at(148, 170),
        props.coin().popping().at_each([(134, 136), (150, 126), (128, 112)]),
        sound("Ka-ching!", 146, 62),
      ],
    }
    :umbrella_bought => Staging {
      pose: :reach,
      x: 70,
      handled: [:umbrella],
      behind: [stall(:cheer, :cheerful), props.open_umbrella().scaled(1.15).popping().at(106, 136)],
      front: [props.coin().scaled(1.3).at(148, 108)],
    }
    :free_balloon => Staging {
      pose: :reach,
      handled: [:balloon],
      behind: [stall(:reach, :calm), props.balloon().turned(14).popping().at(116, 136)],
    }
    :hat_swapped => Staging {
      pose: :reach,
      x: 70,
      handled: [:umbrella],
      behind: [stall(:reach, :cheerful)],
      front: [
        props.furled_umbrella().turned(14).at(106, 136),
        props.hat().turned(8).popping().at(183, 94),
        sound("Deal!", 130, 66, :white),
      ],
    }
    else => Staging {
      pose: :slump,
      tilt: 8,
      behind: [stall(:stand, :cross)],
      front: [sound("Hmph", 146, 72, :white)],
    }
  })
}
