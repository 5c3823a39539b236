// All that can happen to Pip. Each of the sixteen events has several scenes, and which one plays
// depends on how he arrives.
import ./hero { Feeling, Hero, Thing }

pub table Event | title: Str {
  rain          | "Rain"
  kiss          | "A kiss"
  dog           | "A dog"
  drain         | "A dropped key"
  butcher       | "The butcher"
  wind          | "A gust of wind"
  banana        | "A banana peel"
  garden        | "A rose garden"
  bees          | "Bees"
  doctor        | "The doctor"
  piano         | "A piano"
  well          | "A wishing well"
  cat           | "A cat up a tree"
  thief         | "A thief"
  constable     | "The constable"
  pedlar        | "The pedlar"
}

// What has to be true of Pip for a scene to play.
pub type Cue = has(Thing) | lacks(Thing) | feels(Feeling) | injuries(at_least: Int) | otherwise

pub fn Cue.fits(self, pip: Hero) -> Bool {
  match self {
    :has(thing) => pip.has(thing)
    :lacks(thing) => not pip.has(thing)
    :feels(feeling) => pip.feeling == feeling
    :injuries(at_least) => pip.injuries().size >= at_least
    :otherwise => true
  }
}

// Of an event's scenes, the first whose cue fits is the one that plays. A scene with no feeling
// leaves Pip feeling as he did. Kept strips are retold from this, so published.tests pins each row.
pub table Scene | event: Event | cue: Cue | gains: List<Thing> | loses: List<Thing>
    | feeling: Feeling? {
  singing_in_rain   | :rain      | :feels(:smitten)  | []                    | []                            | none
  staying_dry       | :rain      | :has(:umbrella)   | []                    | []                            | :cheerful
  catching_cold     | :rain      | :has(:wet)        | [:cold]               | []                            | :glum
  cooling_sting     | :rain      | :has(:sting)      | [:wet]                | [:sting]                      | :cheerful
  soaked            | :rain      | :otherwise        | [:wet]                | []                            | :glum

  proposal          | :kiss      | :has(:ring)       | [:promise]            | [:ring]                       | :smitten
  frog_prince       | :kiss      | :has(:frog)       | []                    | [:frog]                       | :glum
  sneezed_kiss      | :kiss      | :has(:cold)       | []                    | []                            | :glum
  nose_first        | :kiss      | :has(:sting)      | []                    | []                            | :cross
  roses_for_rosa    | :kiss      | :has(:roses)      | [:lipstick]           | [:roses]                      | :smitten
  kissed_better     | :kiss      | :has(:bump)       | [:lipstick]           | [:bump]                       | :smitten
  kiss_for_dog      | :kiss      | :has(:dog)        | []                    | []                            | :cross
  blown_kiss        | :kiss      | :otherwise        | []                    | []                            | :smitten

  friend_for_life   | :dog       | :has(:sausage)    | [:dog]                | [:sausage]                    | :cheerful
  cat_chase         | :dog       | :has(:cat)        | []                    | [:cat]                        | :glum
  en_garde          | :dog       | :has(:umbrella)   | []                    | []                            | :cheerful
  kindred_spirit    | :dog       | :feels(:glum)     | [:dog]                | []                            | :calm
  bitten            | :dog       | :otherwise        | [:bite]               | []                            | :cross

  key_caught        | :drain     | :has(:dog)        | []                    | []                            | :cheerful
  key_stuck         | :drain     | :has(:honey)      | []                    | []                            | :cheerful
  ring_hooked       | :drain     | :has(:umbrella)   | [:ring]               | [:door_key]                   | :cheerful
  key_unnoticed     | :drain     | :feels(:smitten)  | []                    | [:door_key]                   | none
  key_lost          | :drain     | :otherwise        | []                    | [:door_key]                   | :glum

  shop_raided       | :butcher   | :has(:dog)        | [:sausage]            | []                            | :scared
  butchers_apology  | :butcher   | :has(:bite)       | [:sausage]            | []                            | :calm
  cold_cut          | :butcher   | :has(:bump)       | [:sausage]            | [:bump]                       | :calm
  sausage_bought    | :butcher   | :has(:coin)       | [:sausage]            | [:coin]                       | :cheerful
  honey_swapped     | :butcher   | :has(:honey)      | [:sausage]            | [:honey]                      | :cheerful
  just_sniffing     | :butcher   | :otherwise        | []                    | []                            | :glum

  lift_off          | :wind      | :has(:umbrella)   | []                    | []                            | :dizzy
  blow_dried        | :wind      | :has(:wet)        | []                    | [:wet]                        | :cheerful
  balloon_lost      | :wind      | :has(:balloon)    | []                    | [:balloon]                    | :glum
  hat_lost          | :wind      | :has(:hat)        | []                    | [:hat]                        | :cross
  crowned           | :wind      | :otherwise        | [:crown]              | []                            | :cheerful

  floating_over     | :banana    | :has(:balloon)    | []                    | []                            | :cheerful
  second_knock      | :banana    | :has(:bump)       | [:idea]               | []                            | :cheerful
  limping_past      | :banana    | :has(:bite)       | [:coin]               | []                            | :cheerful
  head_over_heels   | :banana    | :feels(:smitten)  | []                    | []                            | none
  slipped           | :banana    | :otherwise        | [:bump]               | []                            | :dizzy

  ring_dug_up       | :garden    | :has(:dog)        | [:ring]               | []                            | :cheerful
  petals_sneezed    | :garden    | :has(:cold)       | []                    | []                            | :glum
  roses_watered     | :garden    | :has(:wet)        | [:roses]              | [:wet]                        | :cheerful
  roses_told_off    | :garden    | :feels(:cross)    | []                    | []                            | :calm
  roses_picked      | :garden    | :otherwise        | [:roses]              | []                            | none

  royal_honey       | :bees      | :has(:crown)      | [:honey]              | []                            | :cheerful
  stung_for_roses   | :bees      | :has(:roses)      | [:sting]              | []                            | :cross
  fist_shaken       | :bees      | :feels(:cross)    | [:sting]              | []                            | :scared
  humming_along     | :bees      | :feels(:cheerful) | [:honey]              | []                            | none
  hat_swarmed       | :bees      | :has(:hat)        | []                    | [:hat]                        | :scared
  tiptoeing         | :bees      | :otherwise        | []                    | []                            | :scared

  mummified         | :doctor    | :injuries(2)      | [:bandages]           | [:bite, :bump, :sting, :cold] | :dizzy
  cold_passed_on    | :doctor    | :has(:cold)       | []                    | [:cold]                       | :cheerful
  patched_up        | :doctor    | :injuries(1)      | [:balloon]            | [:bite, :bump, :sting]        | :cheerful
  lovesick          | :doctor    | :feels(:smitten)  | []                    | []                            | none
  jabbed            | :doctor    | :otherwise        | []                    | []                            | :scared

  duet              | :piano     | :has(:dog)        | [:fame]               | []                            | :cheerful
  jazz              | :piano     | :has(:cat)        | [:fame]               | []                            | :cheerful
  blues             | :piano     | :feels(:glum)     | [:coin]               | []                            | :calm
  love_song         | :piano     | :feels(:smitten)  | [:roses]              | []                            | none
  lid_slammed       | :piano     | :feels(:cross)    | [:bump]               | []                            | :dizzy
  bad_review        | :piano     | :otherwise        | [:wet]                | []                            | :glum

  ring_wished       | :well      | :feels(:smitten)  | [:ring]               | []                            | none
  key_wished        | :well      | :lacks(:door_key) | [:door_key]           | []                            | :cheerful
  frog_wished       | :well      | :has(:coin)       | [:frog]               | [:coin]                       | :cross
  hauled_out        | :well      | :has(:balloon)    | [:coin]               | []                            | :cheerful
  fallen_in         | :well      | :otherwise        | [:wet]                | [:hat]                        | :scared

  cat_airlifted     | :cat       | :has(:balloon)    | [:cat, :medal]        | []                            | :cheerful
  cat_lured         | :cat       | :has(:sausage)    | [:cat]                | [:sausage]                    | :cheerful
  cat_climbs_higher | :cat       | :has(:dog)        | []                    | []                            | none
  rescued_by_cat    | :cat       | :feels(:scared)   | [:cat]                | []                            | :calm
  fallen_from_tree  | :cat       | :otherwise        | [:bump]               | []                            | :dizzy

  thief_caught      | :thief     | :has(:dog)        | [:medal]              | []                            | :cheerful
  thief_haunted     | :thief     | :has(:bandages)   | [:loot]               | []                            | :cheerful
  wrong_day_to_rob  | :thief     | :feels(:cross)    | [:loot]               | []                            | :cheerful
  ring_stolen       | :thief     | :has(:ring)       | []                    | [:ring]                       | :glum
  coin_stolen       | :thief     | :has(:coin)       | []                    | [:coin]                       | :scared
  thief_takes_pity  | :thief     | :otherwise        | [:loot]               | []                            | :calm

  arrested          | :constable | :has(:loot)       | [:chain]              | [:loot]                       | :glum
  bowed_to          | :constable | :has(:crown)      | []                    | []                            | :cheerful
  key_handed_in     | :constable | :lacks(:door_key) | [:door_key]           | []                            | :cheerful
  saluted           | :constable | :has(:medal)      | []                    | []                            | :cheerful
  ticketed          | :constable | :otherwise        | []                    | []                            | :cross

  spending_spree    | :pedlar    | :has(:loot)       | [:umbrella, :balloon] | [:loot]                       | :cheerful
  umbrella_bought   | :pedlar    | :has(:coin)       | [:umbrella]           | [:coin]                       | :calm
  free_balloon      | :pedlar    | :feels(:glum)     | [:balloon]            | []                            | :cheerful
  hat_swapped       | :pedlar    | :has(:hat)        | [:umbrella]           | [:hat]                        | :calm
  just_looking      | :pedlar    | :otherwise        | []                    | []                            | none
}

// An event's scenes, in the order in which they win.
pub fn Event.scenes(self) -> List<Scene> { Scene.all.filter(scene => scene.event == self) }

// A name that gives nothing away, as in "A kiss, scene 7".
pub fn Scene.title(self) -> Text {
  "{@event.title}, scene {@event.scenes().count(other => Int(other) <= Int(self))}"
}

pub fn scene_for(event: Event, pip: Hero) -> Scene {
  claim never panics
  claim result.event == event and result.cue.fits(pip)

  // If two of the event's scenes fit, the one that's listed first plays.
  claim every other: Scene {
    if other.event == event and other.cue.fits(pip) { Int(result) <= Int(other) }
  }

  prove any scene: Scene { scene.event == event and scene.cue == :otherwise }
  prove every scene: Scene { Scene.all[Int(scene)] == scene }
  Scene.all.first_where(scene => scene.event == event and scene.cue.fits(pip))
    else panic("every event ends with a scene that always fits")
}

// How Pip is once the scene is over.
pub fn Scene.played_by(self, pip: Hero) -> Hero {
  // Nothing comes or goes unless the scene says so.
  claim every thing: Thing {
    result.has(thing) == (@gains.has(thing) or (pip.has(thing) and not @loses.has(thing)))
  }

  claim result.feeling == if @feeling is some(feeling) { feeling } else { pip.feeling }

  // Finding a thing that he already has doesn't give him a second.
  claim if pip.has_no_doubles() { result.has_no_doubles() }

  kept = pip.without(@loses)
  prove @gains.all_distinct(thing => thing)
  prove if pip.has_no_doubles() { kept.has_no_doubles() }
  Hero {
    things: kept.things + @gains.filter(thing => not kept.has(thing)),
    feeling: @feeling else pip.feeling,
  }
}
