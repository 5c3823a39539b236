import ../../rules/story { Panel }
import ../animals { frog }
import ../art { Art, box, group, line, oval, patch, shape, tube }
import ../figure { drop }
import ../frame { ground, wash }
import ../props { sound }
import ../scenery { hills }
import ../staging { Staging, staged }

fn backdrop() -> Art {
  group([
    wash(:lilac, :white),
    hills(:mint),
    ground(:grass),
    tube("M138 150V70M214 150V70", :brown, 3.0),
    shape("M124 74L146 48H206L228 74Z", :red),
    shape(oval(176, 148, 44, 8), :night),
  ])
}

// This goes in front of whatever is in the well.
fn wall() -> Art {
  group([
    patch(box(120, 180, 120, 20), :grass),
    shape("M132 148Q176 164 220 148V182Q176 198 132 182Z", :stone),
    line("M132 165Q176 181 220 165M154 154V171M198 154V171M176 173V189", :ink, 1.4),
  ])
}

fn granted(take gift: Art) -> List<Art> {
  [wall(), props.burst(:white).scaled(0.9).at(176, 112), gift.popping().at(176, 114)]
}

pub fn unread() -> Art {
  group([
    backdrop(),
    line("M176 74V104"),
    shape("M164 104H188L184 126H168Z", :tan),
    wall(),
    props.coin().scaled(2.4).at(66, 100),
    line("M84 92Q112 84 128 112", :ink, 1.5),
  ])
}

pub fn picture(panel: Panel) -> Art {
  staged(backdrop(), panel.leaving, match panel.scene {
    :ring_wished => Staging {
      pose: :cheer,
      x: 72,
      handled: [:ring],
      front: granted(props.ring().scaled(1.8)),
    }
    :key_wished => Staging {
      pose: :cheer,
      x: 72,
      handled: [:door_key],
      front: granted(props.door_key().scaled(1.7).turned(25)) + [sound("Ptoo!", 84, 56, :white)],
    }
    :frog_wished => Staging {
      pose: :reach,
      x: 72,
      handled: [:frog],
      front: granted(frog().scaled(1.6).at(0, 14)) + [sound("Ribbit", 76, 56, :grass)],
    }
    :hauled_out => Staging {
      pose: :cheer,
      x: 172,
      lift: 2,
      followers_x: 100,
      front: [
        wall(),
        props.coin().scaled(1.4).popping().at(208, 104),
        sound("Going up!", 68, 124, :white),
      ],
    }
    else => Staging {
      pose: :flail,
      x: 176,
      lift: -24,
      tilt: 180,
      followers_x: 100,
      front: [
        wall(),
        drop().at_each([(124, 128), (146, 108), (226, 122)]),
        sound("Sploosh!", 68, 96, :water),
      ],
    }
  })
}
