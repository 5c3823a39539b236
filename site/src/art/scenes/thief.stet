import ../../rules/story { Panel }
import ../animals { dog }
import ../art { Art, group, oval, patch }
import ../cast { thief }
import ../frame { floor, ground }
import ../props { sound }
import ../scenery { bricks }
import ../staging { Staging, staged }

fn backdrop() -> Art {
  group([bricks(:night, :slate), patch(oval(130, 128, 96, 78), :slate), ground(:gray)])
}

fn robbery(take prize: Art, cry: Str) -> Staging {
  Staging {
    pose: :cheer,
    x: 70,
    front: [
      thief(:dance, :cheerful).at(186, floor),
      prize.popping().at(150, 98),
      sound(cry, 160, 60),
    ],
  }
}

pub fn unread() -> Art {
  group([
    backdrop(),
    props.loot().scaled(1.7).turned(-30).at(168, 126),
    thief(:stride, :calm).scaled(1.15).turned(-8).at(126, floor + 4),
  ])
}

pub fn picture(panel: Panel) -> Art {
  staged(backdrop(), panel.leaving, match panel.scene {
    :thief_caught => Staging {
      pose: :cheer,
      x: 50,
      handled: [:dog],
      front: [
        thief(:flail, :scared).flipped().turned(16).at(182, floor - 6),
        dog(:fierce).turned(-14).at(132, floor - 2),
        sound("Grrr!", 140, 62, :red),
      ],
    }
    :thief_haunted => Staging {
      pose: :reach,
      x: 70,
      handled: [:loot],
      front: [
        props.loot().popping().at(140, 168),
        thief(:flail, :scared).flipped().turned(12).at(190, floor - 16),
        sound("Aieee!", 134, 58, :white),
      ],
    }
    :wrong_day_to_rob => Staging {
      pose: :flail,
      tilt: 12,
      face: :cross,
      handled: [:loot],
      front: [
        thief(:kneel, :scared).at(192, floor + 8),
        props.loot().popping().at(146, 148),
        sound("Well?!", 166, 64, :red),
      ],
    }
    :ring_stolen => robbery(props.ring().scaled(1.5), "I do!")
    :coin_stolen => robbery(props.coin().scaled(1.5), "Yoink!")
    else => Staging {
      pose: :slump,
      x: 72,
      handled: [:loot],
      front: [
        thief(:reach, :glum).at(186, floor),
        props.loot().popping().at(142, 152),
        sound("Sob", 158, 66, :water),
      ],
    }
  })
}
