import ./hero { Thing }
import ./strip { Strip }
import ./story

fn ending_with(things: List<Thing>) -> Ending { ending_for(Hero { things, feeling: :calm }) }

test ending_with {
  [:door_key]                    => :home
  []                             => :locked_out
  [:door_key, :balloon]          => :home
  [:balloon, :umbrella]          => :flight
  [:door_key, :dog]              => :home
  [:cat, :dog, :crown]           => :menagerie
  [:idea, :cold]                 => :sickbed
  [:medal, :fame, :idea]         => :moon
  [:chain, :promise]             => :jail_wedding
  [:chain, :promise, :dog, :cat] => :jail_wedding
}

test "a day that ends with both a bright idea and a cold ends in bed" {
  kept = Strip.from_code("5-73210456a98cdefb") else panic("that's a finished trail")
  pip = story.hero_after(kept.panels())
  expect pip.has(:idea) and pip.has(:cold) and kept.ending == :sickbed
}

test "the frog is an animal, and wins no fame at the piano" {
  kept = Strip.from_code("4-a6598401237bfedc") else panic("that's a finished trail")
  expect kept.panels().any(panel => panel.scene.event == :piano and panel.arriving.has(:frog))
  expect kept.ending == :home and not clue(:stardom).contains("an animal")
}
