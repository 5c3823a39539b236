// How the day can end. It depends on what Pip has with him after the last panel.
import ./hero { Hero }
import ./script { Cue }

// The first ending whose cues all fit is the one that he gets.
pub table Ending | title: Str       | cues: List<Cue> {
  jail_wedding   | "Ball and Chain" | [:has(:promise), :has(:chain)]
  menagerie      | "Full House"     | [:has(:dog), :has(:cat)]
  mummy          | "Exhibit A"      | [:has(:bandages)]
  king           | "King Pip"       | [:has(:crown)]
  wedding        | "Wedding Bells"  | [:has(:promise)]
  jail           | "Doing Time"     | [:has(:chain)]
  sickbed        | "Sick in Bed"    | [:has(:cold)]
  moon           | "Eureka!"        | [:has(:idea)]
  stardom        | "Top Billing"    | [:has(:fame)]
  statue         | "Town Hero"      | [:has(:medal)]
  island         | "Filthy Rich"    | [:has(:loot)]
  flight         | "Up and Away"    | [:has(:balloon), :has(:umbrella)]
  locked_out     | "Locked Out"     | [:lacks(:door_key)]
  home           | "Home for Tea"   | []
}

pub table clue(ending: Ending) -> Str {
  :jail_wedding => "Get engaged and get arrested, in either order."
  :menagerie    => "Come home with both the dog and the cat."
  :mummy        => "See the doctor with two injuries at once."
  :king         => "Meet the wind dry, with nothing for it to blow away."
  :wedding      => "Find a ring, and then find Rosa."
  :jail         => "Meet the constable while holding the loot."
  :sickbed      => "See the doctor early, and then meet the rain already wet, with no umbrella."
  :moon         => "One bump on the head hurts. A second, from the banana peel, helps."
  :stardom      => "Bring the dog or the cat to the piano."
  :statue       => "Earn a medal, by catching a thief or flying to a cat's rescue."
  :island       => "Get the thief's loot, and hold on to it."
  :flight       => "End the day with a balloon and an umbrella."
  :locked_out   => "Lose the key, and never get it back."
  :home         => "Keep the key, and stay out of the papers."
}

pub fn ending_for(pip: Hero) -> Ending {
  claim result.cues.all(cue => cue.fits(pip))

  // If a story fits two endings, it gets the one that's listed first.
  claim every other: Ending {
    if other.cues.all(cue => cue.fits(pip)) { Int(result) <= Int(other) }
  }

  // Pip is never let in without his key, or shut out while he has it.
  claim if result == :home { pip.has(:door_key) }
  claim if result == :locked_out { not pip.has(:door_key) }

  Ending.all.first_where(ending => ending.cues.all(cue => cue.fits(pip))) else :home
}
