// Pip, and all that he carries from one panel to the next.

pub type Kind = belonging | companion | injury | condition

pub table Thing | kind: Kind | label: Str {
  hat           | :belonging | "hat"
  door_key      | :belonging | "key"
  coin          | :belonging | "coin"
  sausage       | :belonging | "sausage"
  umbrella      | :belonging | "umbrella"
  balloon       | :belonging | "balloon"
  roses         | :belonging | "roses"
  honey         | :belonging | "honey"
  ring          | :belonging | "ring"
  loot          | :belonging | "loot"
  medal         | :belonging | "medal"
  crown         | :belonging | "crown"
  dog           | :companion | "dog"
  cat           | :companion | "cat"
  frog          | :companion | "frog"
  bite          | :injury    | "dog bite"
  bump          | :injury    | "bump"
  sting         | :injury    | "bee sting"
  cold          | :injury    | "cold"
  wet           | :condition | "wet clothes"
  bandages      | :condition | "bandages"
  chain         | :condition | "ball and chain"
  lipstick      | :condition | "lipstick mark"
  promise       | :condition | "engagement"
  fame          | :condition | "fame"
  idea          | :condition | "bright idea"
}

pub type Feeling = calm | cheerful | glum | cross | scared | smitten | dizzy

pub data Hero { things: List<Thing>, feeling: Feeling }

pub const setting_out = Hero { things: [:hat, :door_key, :coin], feeling: :calm }

pub fn Hero.has(self, thing: Thing) -> Bool { @things.has(thing) }

pub spec fn Hero.has_no_doubles(self) -> Bool { @things.all_distinct(thing => thing) }

pub fn Hero.injuries(self) -> List<Thing> {
  claim every thing: Thing {
    result.has(thing) == (@things.has(thing) and thing is :bite | :bump | :sting | :cold)
  }

  @things.filter(thing => thing.kind == :injury)
}

pub fn Hero.without(self, things: [Thing]) -> Hero {
  Hero { ..self, things: @things.filter(thing => not things.has(thing)) }
}
