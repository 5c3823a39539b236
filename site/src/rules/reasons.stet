// Tells the reader why a panel came out as it did.
import ./hero { Thing }
import ./script { Event }
import ./story { Panel }

// The reason for the last of these panels.
pub fn reason(panels: [Panel]) -> Text? {
  latest = try panels.last()
  earlier = panels[..panels.size - 1]
  match latest.scene.cue {
    :has(thing) => "Because of the {thing.label} {since(earlier, thing)}."
    :lacks(thing) => "Because he has had no {thing.label} {since(earlier, thing)}."
    :feels(feeling) => "Because he arrived feeling {feeling.name}."
    :injuries(_) =>
      "Because of the {latest.arriving.injuries().map(it => it.label).join(" and the ")}."
    :otherwise => "It's what happens if nothing prevents it.{what_if(latest.scene.event)}"
  }
}

// One thing that would have brought on another scene, as a nudge for the next reading.
fn what_if(event: Event) -> Text {
  for scene in event.scenes() {
    if scene.cue is :has(thing) { return " The {thing.label} would have changed it." }
  }

  ""
}

// When Pip last gained or lost a thing.
fn since(earlier: [Panel], thing: Thing) -> Text {
  at = earlier.find_last_where(panel => panel.arriving.has(thing) != panel.leaving.has(thing))
    else return "that he set out with"
  if earlier[at].leaving.has(thing) { "from panel {at + 1}" } else { "since panel {at + 1}" }
}
