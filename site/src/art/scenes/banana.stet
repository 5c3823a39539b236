import ../../rules/story { Panel }
import ../art { Art, group, line, shape }
import ../frame { ground, wash }
import ../props { sound }
import ../scenery { rooftops }
import ../staging { Staging, staged }

fn backdrop() -> Art {
  group([wash(:yellow, :gold), rooftops(:cream), ground(:gray)])
}

fn peel() -> Art {
  group([
    shape("M-3 -20Q-8 -6 -24 -5Q-14 3 -4 -4Q-4 4 4 5Q7 0 6 -5Q16 3 25 -4Q10 -6 4 -20Z", :yellow),
    line("M0 -20L1 -24", :ink, 4.5),
  ])
}

pub fn unread() -> Art { group([backdrop(), peel().scaled(2.4).at(120, 172)]) }

pub fn picture(panel: Panel) -> Art {
  staged(backdrop(), panel.leaving, match panel.scene {
    :floating_over => Staging {
      pose: :stride,
      x: 126,
      lift: 24,
      handled: [:balloon],
      behind: [props.balloon(height: 50).at(100, 126), peel().at(140, 190)],
      front: [sound("Ha!", 196, 96, :white)],
    }
    :second_knock => Staging {
      pose: :sit,
      x: 88,
      lift: -12,
      behind: [props.burst(:white).scaled(0.9).at(120, 84)],
      front: [peel().at(168, 188), sound("Aha!", 190, 108, :white)],
    }
    :limping_past => Staging {
      pose: :reach,
      tilt: 14,
      front: [
        peel().at(190, 188),
        props.coin().scaled(1.5).popping().at(142, 176),
        props.glint().at(154, 162),
        sound("Ooh!", 178, 92, :white),
      ],
    }
    :head_over_heels => Staging {
      pose: :dance,
      x: 116,
      lift: 16,
      tilt: 172,
      behind: [line("M58 150C30 110 50 66 84 58M176 80C196 104 192 134 170 152", :pink, 3.5)],
      front: [peel().at(186, 190)],
    }
    else => Staging {
      pose: :flail,
      x: 112,
      lift: -8,
      tilt: -76,
      behind: [props.burst(:white).at(88, 166), line("M150 178Q196 160 192 112", :ink, 1.5)],
      front: [peel().turned(40).popping().at(184, 104), sound("Wham!", 120, 70, :red)],
    }
  })
}
