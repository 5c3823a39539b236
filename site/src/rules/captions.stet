// The narrator's words for each scene and each ending.
import ./endings { Ending }
import ./script { Scene }

pub table caption(scene: Scene) -> Str {
  :singing_in_rain   => "Rain? Pip is far too much in love to notice."
  :staying_dry       => "It pours. Pip has never felt so smug."
  :catching_cold     => "Wet twice in one day. That's a cold."
  :cooling_sting     => "Cool rain on a stung nose. Bliss."
  :soaked            => "It rains, mostly on Pip."

  :proposal          => "He kneels. Rosa says yes before he can ask."
  :frog_prince       => "Rosa kisses the frog instead. It's a prince. Oh."
  :sneezed_kiss      => "Their lips are an inch apart when..."
  :nose_first        => "He leans in for a kiss. His nose gets there first."
  :roses_for_rosa    => "Roses for Rosa. A kiss for Pip."
  :kissed_better     => "Rosa sees the bump, and kisses it better."
  :kiss_for_dog      => "Rosa has a big kiss ready. For the dog."
  :blown_kiss        => "Rosa blows a kiss. Pip is done for."

  :friend_for_life   => "One sausage buys a friend for life."
  :cat_chase         => "The cat meets the dog. Both leave town."
  :en_garde          => "En garde! The dog knows when he's beaten."
  :kindred_spirit    => "The dog has had days like that. He tags along."
  :bitten            => "No sausage? The dog makes do with leg."

  :key_caught        => "Pip drops his key. It never hits the ground."
  :key_stuck         => "The key slips, and sticks to the honey."
  :ring_hooked       => "He fishes for his lost key, and hooks a ring."
  :key_unnoticed     => "Head in the clouds, he never hears the key drop."
  :key_lost          => "That was his only door key."

  :shop_raided       => "The dog helps himself. Pip is left with the evidence."
  :butchers_apology  => "Met that dog, then? Have one on the house."
  :cold_cut          => "A cold sausage does wonders for a bump."
  :sausage_bought    => "Pip spends his coin on a fine sausage."
  :honey_swapped     => "No coin, but the butcher has a sweet tooth."
  :just_sniffing     => "No coin. Pip has a good long sniff instead."

  :lift_off          => "Up goes the umbrella. Up goes Pip."
  :blow_dried        => "One good gust, and he's dry again."
  :balloon_lost      => "The balloon has plans of its own."
  :hat_lost          => "The wind takes a fancy to his hat."
  :crowned           => "No hat to take, so the wind brings him one."

  :floating_over     => "With a balloon, a peel is beneath him."
  :second_knock      => "A second knock on the head. Now he's a genius."
  :limping_past      => "Limping slowly, he spots the peel. And a coin!"
  :head_over_heels   => "No harm done. He was head over heels already."
  :slipped           => "The oldest joke in the book gets Pip."

  :ring_dug_up       => "The dog digs for a bone, and settles for a ring."
  :petals_sneezed    => "Roses, and a cold. Then just a cold."
  :roses_watered     => "He drips himself dry. The roses are grateful."
  :roses_told_off    => "He tells the roses all about it, and feels better."
  :roses_picked      => "Nobody will miss three little roses."

  :royal_honey       => "The bees know royalty when they see it."
  :stung_for_roses   => "The bees aim for the roses. They get the nose."
  :fist_shaken       => "He picks a fight with a hive. The hive wins."
  :humming_along     => "Pip hums. The bees hum back, and share their honey."
  :hat_swarmed       => "The bees need a bigger home. His hat will do."
  :tiptoeing         => "Pip tiptoes. The bees allow it, this once."

  :mummified         => "So many injuries! The doctor gets carried away."
  :cold_passed_on    => "The doctor takes his cold away. And keeps it."
  :patched_up        => "Good as new, and a balloon for being brave."
  :lovesick          => "It's love, I'm afraid. There is no cure."
  :jabbed            => "Nothing wrong with him. The doctor can fix that."

  :duet              => "Pip plays. The dog sings. Two stars are born."
  :jazz              => "The cat walks on the keys. The critics call it jazz."
  :blues             => "He plays the blues, and means it. Someone pays."
  :love_song         => "A love song. The street throws roses."
  :lid_slammed       => "He takes it out on the piano. It hits back."
  :bad_review        => "Pip plays Chopsticks. The reviews come in."

  :ring_wished       => "A wish from the heart is free of charge."
  :key_wished        => "He asks for his key. So that's where the drain goes."
  :frog_wished       => "He pays a coin, and wishes for riches. He gets a frog."
  :hauled_out        => "He falls in, and floats out with someone's coin."
  :fallen_in         => "No coin to throw in, so in goes Pip."

  :cat_airlifted     => "An air rescue! Pip gets a medal, and a cat."
  :cat_lured         => "For a sausage, the cat is suddenly not stuck."
  :cat_climbs_higher => "The cat sees the dog, and is fine where it is."
  :rescued_by_cat    => "Still jumpy, he bolts up a tree. A cat talks him down."
  :fallen_from_tree  => "Pip climbs up to help. The way down is quicker."

  :thief_caught      => "The dog gets his man. Pip gets the medal."
  :thief_haunted     => "A mummy! The thief drops his loot and runs."
  :wrong_day_to_rob  => "It's the wrong day to rob Pip. The thief pays up."
  :ring_stolen       => "The thief says yes to the ring."
  :coin_stolen       => "Your money or your life! Pip picks quickly."
  :thief_takes_pity  => "Not even a coin? The thief can't bear it. Here."

  :arrested          => "Pip is left holding the bag, and then a ball and chain."
  :bowed_to          => "Mind how you go, Your Majesty."
  :key_handed_in     => "Lost a key, sir? One has been handed in."
  :saluted           => "The constable knows a hero when he sees one."
  :ticketed          => "A ticket, for loitering in a comic."

  :spending_spree    => "Pip blows the loot on one of everything."
  :umbrella_bought   => "One coin, one umbrella. It might come in handy."
  :free_balloon      => "A face that long gets a balloon for free."
  :hat_swapped       => "No coin? An umbrella for the hat, then."
  :just_looking      => "No coin and no hat. Just looking, thanks."
}

pub table last_words(ending: Ending) -> Str {
  :jail_wedding => "They get life. Neither of them appeals."
  :menagerie    => "There's no room left on the sofa. Pip doesn't mind."
  :mummy        => "Pip is on show daily, from nine to five."
  :king         => "If the hat fits, you get the country."
  :wedding      => "And they read happily ever after."
  :jail         => "Thirty days, for carrying a bag."
  :sickbed      => "A week in bed, with nothing to read but comics."
  :moon         => "By supper, his bright idea has reached the moon."
  :stardom      => "Sold out for a year. Pip still only knows one tune."
  :statue       => "The town puts up a statue. The pigeons are thrilled."
  :island       => "Crime doesn't pay, but it does give presents."
  :flight       => "Pip was last seen heading south."
  :locked_out   => "Home at last. Now, where did he put that key?"
  :home         => "How was your day? Oh, nothing special."
}
