import ./ending_clues { ending_clue }
import ./hero { Thing }
import ./samples { strip_c, strip_of }
import ./story

fn ending_with(things: List<Thing>) -> Ending { ending_for(Hero { things, feeling: :calm }) }

test ending_with {
  [:door_key]                    => :home
  []                             => :locked_out
  [:door_key, :balloon]          => :home
  [:balloon, :umbrella]          => :flight
  [:door_key, :dog]              => :home
  [:cat, :dog, :crown]           => :menagerie
  [:idea, :cold]                 => :sickbed
  [:medal, :fame, :idea]         => :moon
  [:chain, :promise]             => :jail_wedding
  [:chain, :promise, :dog, :cat] => :jail_wedding
}

test "a day that ends with both a bright idea and a cold ends in bed" {
  kept = strip_of(strip_c)
  pip = story.hero_after(kept.panels())
  expect pip.has(:idea) and pip.has(:cold) and kept.ending == :sickbed
}

test "the frog is an animal, and wins no fame at the piano" {
  kept = strip_of("4-a6598401237bfedc")
  expect kept.panels().any(panel => panel.scene.event == :piano and panel.arriving.has(:frog))
  expect kept.ending == :home and not ending_clue(:stardom).contains("an animal")
}
