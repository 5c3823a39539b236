// What to do to get each ending. These are written by hand, unlike the scenes' clues.
import ./endings { Ending }

pub table ending_clue(ending: Ending) -> Str {
  :jail_wedding => "Get engaged and get arrested, in either order."
  :menagerie    => "Come home with both the dog and the cat."
  :mummy        => "See the doctor with two injuries at once."
  :king         => "Meet the wind dry, with nothing for it to blow away."
  :wedding      => "Find a ring, and then find Rosa."
  :jail         => "Meet the constable while holding the loot."
  :sickbed      => "See the doctor early, and then meet the rain already wet, with no umbrella."
  :moon         => "One bump on the head hurts. A second, from the banana peel, helps."
  :stardom      => "Bring the dog or the cat to the piano."
  :statue       => "Earn a medal, by catching a thief or flying to a cat's rescue."
  :island       => "Get the thief's loot, and hold on to it."
  :flight       => "End the day with a balloon and an umbrella."
  :locked_out   => "Lose the key, and never get it back."
  :home         => "Keep the key, and stay out of the papers."
}
