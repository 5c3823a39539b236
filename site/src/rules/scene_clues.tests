import ./hero { Feeling }
import ./script { Event }

test scene_clue {
  :kiss_for_dog    => "Pip must arrive with the dog, and with no ring, frog, cold, bee sting, roses or bump."
  :bitten          => "Pip must arrive with no sausage, cat or umbrella, and not feel glum."
  :friend_for_life => "Pip must arrive with the sausage."
  :love_song       => "Pip must arrive feeling smitten, and with no dog or cat."
  :frog_wished     => "Pip must arrive with the coin and key, and not feel smitten."
  :key_handed_in   => "Pip must arrive with no key, loot or crown."
  :mummified       => "Pip must arrive with at least 2 of the dog bite, bump, bee sting and cold."
  :cold_passed_on  => "Pip must arrive with the cold, and with no dog bite, bump or bee sting."
  :patched_up      => "Pip must arrive with exactly 1 of the dog bite, bump and bee sting, and with no cold."
}

fn names_in(list: Str) -> List<Text> {
  list.replace(" or ", ", ").replace(" and ", ", ").split_text(", ").list().map(name => "{name}")
}

fn things_in(list: Str) -> List<Thing> {
  names_in(list)
    .map(name => Thing.all.first_where(thing => thing.label == name) else panic("what's {name}?"))
}

fn feelings_in(list: Str) -> List<Feeling> {
  names_in(list).map(name => Feeling.from_name(name) else panic("what's {name}?"))
}

// What a player would take from one part of a clue, knowing nothing of the script.
type Term = feels_one_of(List<Feeling>) | has_between(least: Int, most: Int, List<Thing>)

fn read_term(words: Str) -> Term {
  if words.strip_prefix("feeling ") is some(list) { return :feels_one_of(feelings_in(list)) }
  if words.strip_prefix("not feel ") is some(list) {
    return :feels_one_of(Feeling.all.filter(feeling => not feelings_in(list).has(feeling)))
  }

  if words.strip_prefix("with no ") is some(list) { return :has_between(0, 0, things_in(list)) }
  (amount, some(list)) = words.cut_text(" the ") else panic("what does this mean: {words}")
  things = things_in(list)
  match amount {
    "with" => :has_between(things.size, things.size, things)
    "with exactly 1 of" => :has_between(1, 1, things)
    "with at least 2 of" => :has_between(2, things.size, things)
    else => panic("what does this mean: {words}")
  }
}

fn read_clue(scene: Scene) -> List<Term> {
  clue = scene_clue(scene)
  words = clue.strip_prefix("Pip must arrive ")?.strip_suffix(".") else panic("{clue} isn't a clue")
  words.split_text(", and ").list().map(term => read_term(term))
}

fn Term.holds(self, pip: Hero) -> Bool {
  match self {
    :feels_one_of(feelings) => feelings.has(pip.feeling)
    :has_between(least, most, things) => least <= things.count(thing => pip.has(thing)) <= most
  }
}

fn subsets(things: [Thing]) -> List<List<Thing>> {
  first = things.first() else return [[]]
  subsets(things[1..]).flat_map(rest => [rest, rest + [first]])
}

test "a scene plays just when Pip arrives as its clue says, in every state that could matter" {
  event = each(Event.all)
  scenes = Scene.all.filter(scene => scene.event == event)
  var mattering = Set.of([Thing.bite, :bump, :sting, :cold])
  for scene in scenes {
    if scene.cue is :has(thing) | :lacks(thing) { mattering.add(thing) }
  }

  for scene in scenes {
    terms = read_clue(scene)
    for term in terms {
      if term is :has_between(_, _, things) { expect things.all(thing => mattering.has(thing)) }
    }

    for things in subsets(mattering.keys()) {
      for feeling in Feeling.all {
        pip = Hero { things, feeling }
        expect terms.all(term => term.holds(pip)) == (scene_for(event, pip) == scene)
      }
    }
  }
}
