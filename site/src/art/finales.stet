// The picture of each ending.
import ../rules/captions { last_words }
import ../rules/endings { Ending }
import ../rules/hero { Hero, Thing }
import ./animals { cat, dog }
import ./art { Art, Color, box, circle, group, line, oval, patch, shape, spikes, tube }
import ./cast { rosa }
import ./figure { heart, star }
import ./frame { captioned, floor, ground, wash }
import ./lettering
import ./pip { pips_head }
import ./props { sound }
import ./scenery { bricks, hills, rooftops }
import ./staging { Staging, staged }

// The last panel of a strip, with Pip as that story left him.
pub fn finale(ending: Ending, pip: Hero) -> Art {
  captioned(picture(ending, pip), last_words(ending), :yellow)
}

// A thumbnail has no caption, so the room for one is cut off its top.
const caption_height = 34
pub const thumbnail_height = art.panel_height - caption_height

// An ending for the margin, where Pip has only what it calls for.
pub fn thumbnail(ending: Ending) -> Art {
  var things: List<Thing> = if ending == :king { [] } else { [:hat] }
  for cue in ending.cues {
    if cue is :has(thing) { things.push(thing) }
  }

  picture(ending, Hero { things, feeling: :calm }).at(0, -caption_height)
}

fn picture(ending: Ending, pip: Hero) -> Art {
  match ending {
    :jail_wedding => jail_wedding(pip)
    :menagerie => menagerie(pip)
    :mummy => mummy(pip)
    :king => king(pip)
    :wedding => wedding(pip)
    :jail => jail(pip)
    :sickbed => sickbed(pip)
    :moon => moon(pip)
    :stardom => stardom(pip)
    :statue => statue(pip)
    :island => island(pip)
    :flight => flight(pip)
    :locked_out => locked_out(pip)
    :home => home(pip)
  }
}

fn rays(color: Color, beams: Color) -> Art {
  group([patch(box(0, 0, 240, 200), color), patch(spikes(14, 260.0, 50.0), beams).at(120, 116)])
}

fn night_sky() -> Art {
  stars = props.glint()
    .scaled(0.6)
    .at_each([(20, 56), (62, 84), (30, 124), (150, 50), (222, 104), (104, 52)])
  group([wash(:night, :night), stars])
}

fn bars() -> Art {
  tube("M12 30V204M50 30V204M190 30V204M228 30V204M0 52H240", :gray, 4.0)
}

fn bride() -> Art {
  group([
    shape("M4 -92Q44 -80 40 -24L8 -40Z", :white),
    rosa(:reach, :smitten, :white),
    props.roses().at(22, -27),
  ])
}

fn jail_wedding(pip: Hero) -> Art {
  staged(group([bricks(:blush, :pink), ground(:gray)]), pip, Staging {
    pose: :reach,
    x: 88,
    face: :smitten,
    front: [bride().at(158, floor), bars(), heart().scaled(1.7).at(122, 62)],
  })
}

fn menagerie(pip: Hero) -> Art {
  sofa = group([
    shape("M24 170V122Q120 86 216 122V170Z", :red),
    shape(box(20, 158, 200, 26), :red),
    shape(oval(20, 156, 14, 28) + oval(220, 156, 14, 28), :red),
  ])
  staged(group([wash(:cream, :gold), ground(:tan), sofa]), pip, Staging {
    pose: :sit,
    x: 116,
    lift: 4,
    face: :cheerful,
    handled: [:dog, :cat],
    front: [
      dog().at(54, 162),
      cat().scaled(1.4).flipped().at(180, 162),
      heart().at_each([(64, 84), (182, 84)]),
    ],
  })
}

fn mummy(pip: Hero) -> Art {
  casket = group([
    shape("M94 186L72 92L94 44H146L168 92L146 186Z", :gold),
    shape("M100 180L82 93L100 52H140L158 93L140 180Z", :night),
  ])
  rope =
    group([tube("M26 196V150M214 196V150", :yellow), tube("M26 154Q120 206 214 154", :red, 3.0)])
  pyramids = shape("M-10 166L30 100L74 166ZM170 166L210 112L250 166Z", :tan)
  staged(group([wash(:peach, :tan), pyramids, ground(:stone), casket]), pip, Staging {
    pose: :slump,
    x: 120,
    lift: 4,
    followers_x: 96,
    face: :scared,
    front: [rope],
  })
}

fn king(pip: Hero) -> Art {
  throne = group([
    shape("M82 186V76Q120 20 158 76V186Z", :gold),
    shape("M92 176V80Q120 38 148 80V176Z", :red),
    shape(box(74, 160, 92, 14), :gold),
  ])
  sceptre = group([tube("M0 10V-40", :yellow, 3.0), star().at(0, -46)])
  staged(group([rays(:purple, :lilac), ground(:red, 176), throne]), pip, Staging {
    pose: :sit,
    x: 118,
    lift: 4,
    followers_x: 96,
    face: :cheerful,
    front: [sceptre.turned(18).at(148, 140)],
  })
}

fn wedding(pip: Hero) -> Art {
  arch = group([
    tube("M30 176V110C30 30 210 30 210 110V176", :green, 6.0),
    props.rose().at_each([(30, 140), (32, 96), (66, 60), (174, 60), (208, 96), (210, 140)]),
  ])
  bell = shape("M-13 10Q-8 4 -8 -3C-8 -14 8 -14 8 -3Q8 4 13 10Z", :yellow)
  staged(group([rays(:pink, :blush), ground(:grass), arch]), pip, Staging {
    pose: :reach,
    x: 86,
    face: :smitten,
    front: [bride().at(156, floor), bell.turned(20).at(108, 56), bell.turned(-20).at(132, 56)],
  })
}

fn jail(pip: Hero) -> Art {
  tally = line("M160 76V96M166 76V96M172 76V96M178 76V96M156 92L182 80", :white)
  staged(group([bricks(:slate, :gray), tally, ground(:gray)]), pip, Staging {
    pose: :cheer,
    x: 120,
    face: :glum,
    front: [bars(), tube("M84 30V204M158 30V204", :gray, 4.0)],
  })
}

fn sickbed(pip: Hero) -> Art {
  group([
    wash(:lilac, :purple),
    ground(:tan),
    tube("M22 188V100M218 188V136", :brown, 8.0),
    shape(oval(60, 132, 32, 20), :white),
    pips_head(Hero { ..pip, feeling: :glum }).scaled(1.3).turned(-18).at(72, 112),
    tube("M84 124L120 110", :white, 3.0),
    patch(circle(120, 110, 4), :red),
    shape("M28 150Q70 134 120 136Q160 112 186 134H212V176H28Z", :blue),
    patch(
      circle(70, 160, 6) + circle(116, 154, 6) + circle(158, 144, 6) + circle(190, 162, 6),
      :white,
    ),
    sound("Achoo!", 172, 76, :mint),
  ])
}

fn moon(pip: Hero) -> Art {
  rocket = group([
    shape("M-9 -4L0 18L9 -4Z", :yellow),
    shape("M-14 -34L-28 4L-10 -8H10L28 4L14 -34Z", :red),
    shape("M-12 -6C-26 -50 -10 -80 0 -92C10 -80 26 -50 12 -6Z", :white),
    shape(circle(0, -54, 8), :water),
  ])
  surface = group([
    shape(oval(120, 232, 170, 72), :cream),
    shape(oval(40, 186, 14, 4) + oval(150, 190, 18, 5), :tan),
  ])
  earth = group([
    shape(circle(34, 66, 17), :water),
    patch("M24 58Q36 52 40 62Q30 66 34 78Q20 72 24 58Z", :grass),
  ])
  staged(group([night_sky(), earth, surface, rocket.turned(10).at(186, 166)]), pip, Staging {
    pose: :cheer,
    x: 96,
    lift: 18,
    tilt: -10,
    face: :cheerful,
  })
}

fn stardom(pip: Hero) -> Art {
  bulbs = List.filled_by(6, at => (145 + at * 16, 0))
  sign = group([
    shape(box(134, 56, 102, 62), :red),
    patch(circle(0, 0, 3), :yellow).at_each(bulbs).at_each([(0, 63), (0, 111)]),
    lettering.display("Pip!", :white).scaled(2.4).at(185, 87),
  ])
  backdrop = group([night_sky(), patch("M40 20H70L140 180H16Z", :cream), ground(:purple), sign])
  staged(backdrop, pip, Staging {
    pose: :dance,
    x: 78,
    face: :cheerful,
    front: [
      star().at_each([(160, 146), (204, 140)]),
      props.rose().at_each([(140, 186), (186, 180)]),
    ],
  })
}

fn statue(pip: Hero) -> Art {
  plinth = group([
    shape(box(84, 164, 72, 40), :stone),
    shape(box(76, 158, 88, 9), :stone),
    lettering.letters("Hero").scaled(1.3).at(120, 183),
  ])
  pigeon = group([
    shape("M-14 -10L-4 -8C0 -22 12 -18 9 -10Q8 2 -4 0Z", :gray),
    patch("M9 -15L15 -12L9 -10Z", :orange),
    patch(circle(5, -13, 1), :ink),
  ])
  staged(group([rays(:water, :sky), hills(:mint), ground(:grass), plinth]), pip, Staging {
    pose: :cheer,
    x: 120,
    lift: 24,
    followers_x: 64,
    face: :cheerful,
    front: [
      pigeon.flipped().at(156, 88),
      pigeon.flipped().at(196, 186),
      props.medal().scaled(2.6).at(40, 96),
    ],
  })
}

fn island(pip: Hero) -> Art {
  frond = shape("M0 0Q22 -22 46 4Q22 -4 0 0Z", :green)
  palm = group([
    tube("M0 0Q12 -50 0 -100", :brown, 7.0),
    group([frond, frond.flipped(), frond.turned(-45), frond.turned(-45).flipped()]).at(0, -100),
  ])
  beach = group([
    wash(:yellow, :orange), shape(circle(40, 140, 28), :orange), ground(:water, 142),
    shape(oval(126, 196, 116, 34), :cream), palm.at(190, 176),
  ])
  staged(beach, pip, Staging {
    pose: :sit,
    x: 96,
    lift: -10,
    tilt: -12,
    face: :cheerful,
    handled: [:loot],
    front: [
      props.loot().scaled(1.5).at(160, 166),
      props.coin().at_each([(190, 188), (202, 184), (136, 192)]),
    ],
  })
}

fn flight(pip: Hero) -> Art {
  sky = group([
    wash(:water, :sky),
    props.cloud().at_each([(36, 150), (206, 160), (30, 70)]),
    rooftops(:sky).at(0, 68),
  ])
  staged(sky, pip, Staging {
    pose: :hang,
    x: 116,
    lift: 4,
    tilt: 14,
    followers_x: 300,
    face: :cheerful,
    handled: [:umbrella],
    behind: [props.open_umbrella().turned(28).at(152, 110)],
  })
}

fn locked_out(pip: Hero) -> Art {
  house = group([
    shape(box(132, 20, 112, 152), :lilac), shape(box(152, 76, 60, 96), :red),
    shape(circle(166, 124, 7), :yellow), line("M166 121V128", :ink, 3.0),
    shape(box(140, 168, 84, 10), :stone),
  ])
  crescent = shape("M34 48A17 17 0 1 0 50 72A15 15 0 0 1 34 48Z", :yellow)
  staged(group([night_sky(), crescent, ground(:slate), house]), pip, Staging {
    pose: :reach,
    x: 100,
    tilt: 10,
    face: :glum,
    front: [sound("Rattle", 180, 58, :white)],
  })
}

fn home(pip: Hero) -> Art {
  armchair =
    group([shape("M44 178V104Q84 76 124 104V178Z", :cream), shape(box(38, 160, 96, 24), :cream)])
  tea = group([
    tube("M190 186V148M164 146H216", :brown, 5.0),
    tube("M204 120Q220 126 204 134M178 132L166 118", :white, 2.5),
    shape(oval(190, 127, 17, 14), :white),
    line("M175 127H205", :blue, 4.0),
    line("M164 108Q156 98 164 90T164 72", :white, 3.0),
  ])
  staged(group([wash(:orange, :gold), ground(:brown), armchair, tea]), pip, Staging {
    pose: :sit,
    x: 84,
    lift: 2,
    face: :cheerful,
  })
}
