import ../../rules/story { Panel }
import ../animals { bee }
import ../art { Art, group, line, shape, tube }
import ../frame { ground, wash }
import ../props { sound }
import ../scenery { hills }
import ../staging { Staging, staged }

fn hive() -> Art {
  group([
    shape("M-24 0C-30 -56 30 -56 24 0Z", :gold),
    line("M-24 -11H24M-22 -22H22M-16 -33H16"),
    shape("M-6 0C-6 -12 6 -12 6 0Z", :ink),
    tube("M-20 4V22M20 4V22M-28 3H28", :brown, 3.0),
  ])
}

fn backdrop() -> Art {
  group([wash(:mint, :grass), hills(:cream), ground(:grass), hive().at(200, 156)])
}

fn swarm(places: [(Int, Int)]) -> Art { bee().flipped().popping().at_each(places) }

pub fn unread() -> Art {
  group([backdrop(), bee().scaled(2.4).flipped().at_each([(54, 84), (124, 66), (104, 130)])])
}

pub fn picture(panel: Panel) -> Art {
  staged(backdrop(), panel.leaving, match panel.scene {
    :royal_honey => Staging {
      pose: :reach,
      handled: [:honey],
      front: [
        props.honey().scaled(1.6).popping().at(136, 128),
        swarm([(126, 102), (148, 102)]),
        bee().turned(35).flipped().at_each([(126, 180), (146, 180), (166, 180)]),
      ],
    }
    :stung_for_roses => Staging {
      pose: :flail,
      lift: 8,
      tilt: -12,
      face: :scared,
      front: [
        swarm([(122, 100), (144, 110), (150, 90), (168, 102), (138, 128)]),
        sound("Bzzt!", 176, 62, :red),
      ],
    }
    :fist_shaken => Staging {
      pose: :flail,
      x: 66,
      tilt: -18,
      front: [
        swarm([
          (108, 112), (126, 100), (126, 124), (144, 88), (144, 112), (144, 136), (164, 112),
          (184, 104),
        ]),
        sound("Charge!", 164, 60, :red),
      ],
    }
    :humming_along => Staging {
      pose: :dance,
      front: [
        swarm([(146, 112), (172, 92), (206, 84)]),
        props.note().at_each([(134, 80), (160, 64), (190, 60)]),
      ],
    }
    :hat_swarmed => Staging {
      pose: :cheer,
      front: [
        props.hat().scaled(1.4).turned(14).popping().at(162, 78),
        swarm([(140, 88), (160, 94), (182, 96), (192, 68), (132, 62)]),
      ],
    }
    else => Staging {
      pose: :stride,
      lift: 4,
      tilt: -8,
      front: [swarm([(190, 96), (214, 92)]), sound("Shh", 146, 76, :white)],
    }
  })
}
