import ../../rules/story { Panel }
import ../animals { cat }
import ../art { Art, group, line, shape, tube }
import ../figure { heart }
import ../frame { floor, ground, wash }
import ../props { sound }
import ../scenery { hills }
import ../staging { Staging, staged }

fn backdrop() -> Art {
  group([
    wash(:sky, :water),
    hills(:mint),
    ground(:grass),
    tube("M210 112Q180 104 146 108", :brown, 6.0),
    shape("M196 178Q206 130 200 70H222Q218 130 230 178Z", :brown),
    props.cloud(:green).scaled(1.6).at(226, 66),
    shape("M148 108Q134 96 128 108Q136 118 148 108Z", :green),
  ])
}

fn on_the_branch() -> Art { cat().scaled(1.15).flipped().at(168, 103) }

pub fn unread() -> Art {
  group([backdrop(), cat().scaled(1.7).flipped().at(166, 103), sound("Mew", 84, 78, :white)])
}

pub fn picture(panel: Panel) -> Art {
  staged(backdrop(), panel.leaving, match panel.scene {
    :cat_airlifted => Staging {
      pose: :reach,
      x: 104,
      lift: 26,
      handled: [:cat, :balloon],
      behind: [props.balloon(height: 52).turned(-14).at(80, 128)],
      front: [on_the_branch(), heart().popping().at(142, 62)],
    }
    :cat_lured => Staging {
      pose: :reach,
      x: 66,
      handled: [:cat],
      front: [
        props.sausage().turned(-20).at(108, 134),
        line("M168 100Q166 116 158 124", :ink, 1.5),
        cat().scaled(1.15).turned(50).flipped().hopping().at(158, 152),
        sound("Prrp!", 140, 66, :orange),
      ],
    }
    :cat_climbs_higher => Staging {
      x: 70,
      handled: [:dog],
      front: [
        cat().scaled(0.8).flipped().hopping().at(186, 68),
        animals.dog(:singing).turned(-30).at(166, floor - 6),
        sound("Woof!", 132, 72, :white),
      ],
    }
    :rescued_by_cat => Staging {
      pose: :hang,
      x: 132,
      lift: -6,
      tilt: 6,
      followers_x: 80,
      face: :scared,
      handled: [:cat],
      front: [
        cat().scaled(1.15).flipped().at(184, 103),
        sound("There, there", 84, 56, :white, tilt: -4),
      ],
    }
    else => Staging {
      pose: :flail,
      x: 112,
      lift: -6,
      tilt: -112,
      behind: [props.burst(:white).at(96, 168), line("M104 84V112M118 76V104", :ink, 1.5)],
      front: [on_the_branch(), sound("Thud!", 54, 78, :red)],
    }
  })
}
