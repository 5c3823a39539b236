// Tells the story of some events in the order that they're read.
import ./hero { Hero, setting_out }
import ./script { Event, Scene, scene_for }

// All that a panel shows. Its picture and its words are made from this alone.
pub data Panel { scene: Scene, arriving: Hero, leaving: Hero }

fn play(event: Event, arriving: Hero) -> Panel {
  scene = scene_for(event, arriving)
  Panel { scene, arriving, leaving: scene.played_by(arriving) }
}

// How Pip is after these panels.
pub fn hero_after(panels: [Panel]) -> Hero { panels.last()?.leaving else setting_out }

pub fn tell(events: [Event]) -> List<Panel> {
  claim never panics
  claim result.size == events.size
  claim every at in 0..events.size { result[at] == play(events[at], hero_after(result[..at])) }

  // Pip carries at most one of each thing.
  claim every panel in result { panel.leaving.has_no_doubles() }

  var panels = List<Panel>()
  for event in events { panels.push(play(event, hero_after(panels))) }
  panels
}

// Two readings that begin alike have the same panels that far, however each of them goes on.
pub proof fn later_events_change_nothing(one: [Event], other: [Event], count: Size) {
  require count <= one.size, count <= other.size, one[..count] == other[..count]
  claim tell(one)[..count] == tell(other)[..count]

  if count > 0 { later_events_change_nothing(one, other, count - 1) }
}
