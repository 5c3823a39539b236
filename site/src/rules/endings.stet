// How the day can end. It depends on what Pip has with him after the last panel.
import ./hero { Hero }
import ./script { Cue }

// The first ending whose cues all fit is the one that he gets.
pub table Ending | title: Str       | cues: List<Cue> {
  jail_wedding   | "Ball and Chain" | [:has(:promise), :has(:chain)]
  menagerie      | "Full House"     | [:has(:dog), :has(:cat)]
  mummy          | "Exhibit A"      | [:has(:bandages)]
  king           | "King Pip"       | [:has(:crown)]
  wedding        | "Wedding Bells"  | [:has(:promise)]
  jail           | "Doing Time"     | [:has(:chain)]
  sickbed        | "Sick in Bed"    | [:has(:cold)]
  moon           | "Eureka!"        | [:has(:idea)]
  stardom        | "Top Billing"    | [:has(:fame)]
  statue         | "Town Hero"      | [:has(:medal)]
  island         | "Filthy Rich"    | [:has(:loot)]
  flight         | "Up and Away"    | [:has(:balloon), :has(:umbrella)]
  locked_out     | "Locked Out"     | [:lacks(:door_key)]
  home           | "Home for Tea"   | []
}

pub fn ending_for(pip: Hero) -> Ending {
  claim result.cues.all(cue => cue.fits(pip))

  // If a story fits two endings, it gets the one that's listed first.
  claim every other: Ending {
    if other.cues.all(cue => cue.fits(pip)) { Int(result) <= Int(other) }
  }

  // Pip is never let in without his key, or shut out while he has it.
  claim if result == :home { pip.has(:door_key) }
  claim if result == :locked_out { not pip.has(:door_key) }

  Ending.all.first_where(ending => ending.cues.all(cue => cue.fits(pip))) else :home
}
