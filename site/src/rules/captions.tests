import ./hero { Hero }
import ./script { Event, scene_for }

test "the narrator never says that Pip is without something that he has" (event: Event, pip: Hero) {
  words = caption(scene_for(event, pip)).lower_ascii()
  for thing in pip.things {
    expect not words.contains("no {thing.label}") and not words.contains("not even a {thing.label}")
  }
}
