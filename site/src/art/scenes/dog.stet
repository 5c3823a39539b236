import ../../rules/story { Panel }
import ../animals { cat, dog }
import ../art { Art, group, line }
import ../figure { heart }
import ../frame { floor, ground, wash }
import ../props { sound }
import ../scenery { fence, kennel }
import ../staging { Staging, staged }

fn backdrop() -> Art {
  group([wash(:peach, :tan), fence(), ground(:grass), kennel().at(208, 170)])
}

pub fn unread() -> Art {
  group([backdrop(), dog().scaled(1.6).flipped().at(120, floor + 4)])
}

pub fn picture(panel: Panel) -> Art {
  staged(backdrop(), panel.leaving, match panel.scene {
    :friend_for_life => Staging {
      pose: :reach,
      x: 68,
      handled: [:dog],
      front: [
        dog().scaled(1.25).turned(-28).flipped().hopping().at(166, floor - 8),
        props.sausage().turned(-20).at(112, 132),
        heart().popping().at_each([(150, 86), (174, 74)]),
      ],
    }
    :cat_chase => Staging {
      pose: :reach,
      x: 56,
      front: [
        line("M96 160H116M90 170H112M100 180H118", :white, 3.0),
        dog(:fierce).at(146, floor),
        cat().turned(40).at(204, 132),
        sound("Rowr!", 160, 78, :orange),
      ],
    }
    :en_garde => Staging {
      pose: :reach,
      x: 70,
      tilt: 8,
      handled: [:umbrella],
      front: [
        props.furled_umbrella().scaled(1.2).turned(98).at(106, 140),
        dog(:singing).turned(-20).flipped().at(196, floor),
        sound("Yipe!", 176, 84),
      ],
    }
    :kindred_spirit => Staging {
      pose: :sit,
      lift: -12,
      handled: [:dog],
      front: [dog().scaled(1.2).flipped().at(152, floor + 4), heart().popping().at(134, 104)],
    }
    else => Staging {
      pose: :dance,
      lift: 12,
      tilt: -14,
      face: :scared,
      behind: [props.burst(:red).scaled(0.8).at(116, 146)],
      front: [
        dog(:fierce).scaled(1.3).flipped().at(166, floor + 4),
        sound("Chomp!", 172, 76, :red),
      ],
    }
  })
}
