// Tries each clue as a player would read it. A clue that's reworded has to be read afresh here.
import ./hero { Thing }
import ./issue { Issue }
import ./script { Cue, Event, Scene }
import ./story { Panel, hero_after }
import ./tours { all_tours }

type Deed = meets(Event, Cue) | plays(Scene) | in_order(Event, Event) | ends(Cue)

fn Deed.is_done(self, panels: [Panel]) -> Bool {
  events = panels.map(panel => panel.scene.event)
  match self {
    :meets(event, cue) => panels.any(it => it.scene.event == event and cue.fits(it.arriving))
    :plays(scene) => panels.any(it => it.scene == scene)
    :in_order(first, second) => events.first_where(it => it == first or it == second) == first
    :ends(cue) => cue.fits(hero_after(panels))
  }
}

type Way = List<Deed>

fn meets_without(event: Event, things: [Thing]) -> Way {
  things.map(thing => Deed.meets(event, :lacks(thing)))
}

fn brings_any(event: Event, things: [Thing]) -> List<Way> {
  things.map(thing => [Deed.meets(event, :has(thing))])
}

// Each way of doing what the words say.
fn ways_to_follow(words: Str) -> List<Way> {
  match words {
    "Get engaged and get arrested, in either order." => [[:plays(:proposal), :plays(:arrested)]]
    "Come home with both the dog and the cat." => [[:ends(:has(:dog)), :ends(:has(:cat))]]
    "See the doctor with two injuries at once." => [[:meets(:doctor, :injuries(2))]]
    "Meet the wind dry, with nothing for it to blow away." => [
      meets_without(:wind, [:hat, :balloon, :umbrella, :wet]),
    ]
    "Find a ring, and then find Rosa." => brings_any(:kiss, [:ring])
    "Meet the constable while holding the loot." => brings_any(:constable, [:loot])
    "See the doctor early, and then meet the rain already wet, with no umbrella." => [
      [:in_order(:doctor, :rain), :meets(:rain, :has(:wet)), :meets(:rain, :lacks(:umbrella))],
    ]
    "One bump on the head hurts. A second, from the banana peel, helps." =>
      brings_any(:banana, [:bump])
    "Bring the dog or the cat to the piano." => brings_any(:piano, [:dog, :cat])
    "Earn a medal, by catching a thief or flying to a cat's rescue." => [
      [:plays(:thief_caught)],
      [:plays(:cat_airlifted)],
    ]
    "Get the thief's loot, and hold on to it." => [[:ends(:has(:loot))]]
    "End the day with a balloon and an umbrella." => [
      [:ends(:has(:balloon)), :ends(:has(:umbrella))],
    ]
    "Lose the key, and never get it back." => [[:ends(:lacks(:door_key))]]
    "Keep the key, and stay out of the papers." => [[:ends(:has(:door_key))]]
    else => panic("say here what it takes to follow this clue: {words}")
  }
}

// A clue may leave out what can get in the way, and an ending that's listed earlier may still win.
test "an ending is only had by following its clue, and each way of following it usually works" {
  set_time_limit(180s)
  tours = all_tours()
  stories =
    List.filled_by(20, at => Issue(at + 1)).flat_map(page => tours.map(tour => page.read(tour)))
  var misleading = List<Text>()
  for ending in Ending.all {
    ways = ways_to_follow(ending_clue(ending))
    var tried = List.filled(ways.size, 0), worked = List.filled(ways.size, 0)
    for panels in stories {
      followed = ways.map(way => way.all(deed => deed.is_done(panels)))
      pip = hero_after(panels)
      if endings.ending_for(pip) == ending { expect followed.has(true) }

      // A way is judged by the stories that follow no other.
      if followed.count(it => it) == 1 and followed.find(true) is some(at) {
        tried[at] += 1
        if ending.cues.all(cue => cue.fits(pip)) { worked[at] += 1 }
      }
    }

    for at in 0..ways.size {
      if 2 * worked[at] <= tried[at] {
        misleading.push("{ending.title}: {worked[at]} of {tried[at]}")
      }
    }
  }

  expect misleading == []
}
