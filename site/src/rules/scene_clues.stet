// How Pip must arrive for a scene to play. The clues are made from the script, so they follow it.
import ./hero { Hero, Thing }
import ./script { Cue, Scene, scene_for }

// The cues that would bring on another scene instead, since they're listed before this one's.
fn rivals(scene: Scene) -> List<Cue> {
  claim every pip: Hero {
    (scene_for(scene.event, pip) == scene)
      == (scene.cue.fits(pip) and every cue in result { not cue.fits(pip) })
  }

  scene.event.scenes().filter(other => Int(other) < Int(scene)).map(other => other.cue)
}

const injuries: List<Thing> = Thing.all.filter(thing => thing.kind == :injury)

// As in "ring, frog or cold".
fn listed(words: [Text], joint: Str) -> Text {
  last = words.last() else return ""
  if words.size == 1 { last } else { "{words[..words.size - 1].join(", ")} {joint} {last}" }
}

fn labels(things: [Thing]) -> List<Text> { things.map(thing => "{thing.label}") }

pub fn scene_clue(scene: Scene) -> Text {
  var needed = List<Thing>(), barred = List<Thing>(), unfelt = List<Text>()
  if scene.cue is :has(thing) { needed.push(thing) }
  if scene.cue is :lacks(thing) { barred.push(thing) }
  against = rivals(scene)
  for cue in against {
    match cue {
      :has(thing) => barred.push(thing)
      :lacks(thing) => needed.push(thing)
      // He has one feeling at a time, so naming that one rules out the rest.
      :feels(feeling) => if scene.cue is not :feels(_) { unfelt.push(feeling.name) }
      :injuries(_) | :otherwise => {}
    }
  }

  // Where one more injury would be too many, each of the others is barred by name.
  if against.has(:injuries(needed.count(thing => injuries.has(thing)) + 1)) {
    barred = barred + injuries.filter(thing => not needed.has(thing) and not barred.has(thing))
  }

  var terms = List<Text>()
  if scene.cue is :feels(feeling) { terms.push("feeling {feeling.name}") }
  if scene.cue is :injuries(count) {
    bound = if against.has(:injuries(count + 1)) { "exactly" } else { "at least" }
    choices = injuries.filter(thing => not barred.has(thing))
    terms.push("with {bound} {count} of the {listed(labels(choices), "and")}")
  }

  if not needed.is_empty() { terms.push("with the {listed(labels(needed), "and")}") }
  if not barred.is_empty() { terms.push("with no {listed(labels(barred), "or")}") }
  if not unfelt.is_empty() { terms.push("not feel {listed(unfelt, "or")}") }
  "Pip must arrive {terms.join(", and ")}."
}
