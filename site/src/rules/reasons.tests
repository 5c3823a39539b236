import ./hero { Hero }
import ./issue { Issue }
import ./script { Scene, scene_for }
import ./story { tell }
import ./tours { all_tours }

expect reason(tell([])) is none

expect reason(tell([:dog]))
  == "It's what happens if nothing prevents it. The sausage would have changed it."

expect reason(tell([:butcher])) == "Because of the coin that he set out with."
expect reason(tell([:rain, :butcher, :wind, :dog])) == "Because of the sausage from panel 2."
expect reason(tell([:drain, :rain, :constable])) == "Because he has had no key since panel 1."
expect reason(tell([:kiss, :rain])) == "Because he arrived feeling smitten."
expect reason(tell([:banana, :dog, :doctor])) == "Because of the bump and the dog bite."

test "a thing that was spent and found again is traced to where it was found" {
  expect reason(tell([:thief, :rain, :piano, :butcher])) == "Because of the coin from panel 3."
}

test "the crown, which is rare, isn't said to be usual" {
  panels = tell([:bees, :wind])
  expect panels[1].scene == :crowned and not (reason(panels) else "").contains("usually")
}

test "what a reason says of other readings is true of them" {
  set_time_limit(180s)
  tours = all_tours()
  stories =
    List.filled_by(5, at => Issue(at + 1)).flat_map(page => tours.map(tour => page.read(tour)))
  var plays = Map<Scene, Int>(), called_usual = Set<Scene>()
  for panels in stories {
    for at, panel in panels {
      why = reason(panels[..at + 1]) else panic("every panel has a reason")
      plays.get_or_insert(panel.scene, 0) += 1
      if why.contains("usually") { called_usual.add(panel.scene) }
      for thing in Thing.all {
        if why.contains("The {thing.label} would have") {
          equipped = Hero { ..panel.arriving, things: panel.arriving.things + [thing] }
          expect scene_for(panel.scene.event, equipped) != panel.scene
        }
      }
    }
  }

  expect called_usual.keys().filter(scene => 2 * (plays.get(scene) else 0) <= stories.size) == []
}
