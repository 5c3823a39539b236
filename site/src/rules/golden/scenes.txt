rain, feels smitten: singing_in_rain +[] -[] as before. Rain? Pip is far too much in love to notice.
rain, has umbrella: staying_dry +[] -[] cheerful. It pours. Pip has never felt so smug.
rain, has wet: catching_cold +[cold] -[] glum. Wet twice in one day. That's a cold.
rain, has sting: cooling_sting +[wet] -[sting] cheerful. Cool rain on a stung nose. Bliss.
rain, otherwise: soaked +[wet] -[] glum. It rains, mostly on Pip.
kiss, has ring: proposal +[promise] -[ring] smitten. He kneels. Rosa says yes before he can ask.
kiss, has frog: frog_prince +[] -[frog] glum. Rosa kisses the frog instead. It's a prince. Oh.
kiss, has cold: sneezed_kiss +[] -[] glum. Their lips are an inch apart when...
kiss, has sting: nose_first +[] -[] cross. He leans in for a kiss. His nose gets there first.
kiss, has roses: roses_for_rosa +[lipstick] -[roses] smitten. Roses for Rosa. A kiss for Pip.
kiss, has bump: kissed_better +[lipstick] -[bump] smitten. Rosa sees the bump, and kisses it better.
kiss, has dog: kiss_for_dog +[] -[] cross. Rosa has a big kiss ready. For the dog.
kiss, otherwise: blown_kiss +[] -[] smitten. Rosa blows a kiss. Pip is done for.
dog, has sausage: friend_for_life +[dog] -[sausage] cheerful. One sausage buys a friend for life.
dog, has cat: cat_chase +[] -[cat] glum. The cat meets the dog. Both leave town.
dog, has umbrella: en_garde +[] -[] cheerful. En garde! The dog knows when he's beaten.
dog, feels glum: kindred_spirit +[dog] -[] calm. The dog has had days like that. He tags along.
dog, otherwise: bitten +[bite] -[] cross. No sausage? The dog makes do with leg.
drain, has dog: key_caught +[] -[] cheerful. Pip drops his key. It never hits the ground.
drain, has honey: key_stuck +[] -[] cheerful. The key slips, and sticks to the honey.
drain, has umbrella: ring_hooked +[ring] -[door_key] cheerful. He fishes for his lost key, and hooks a ring.
drain, feels smitten: key_unnoticed +[] -[door_key] as before. Head in the clouds, he never hears the key drop.
drain, otherwise: key_lost +[] -[door_key] glum. That was his only door key.
butcher, has dog: shop_raided +[sausage] -[] scared. The dog helps himself. Pip is left with the evidence.
butcher, has bite: butchers_apology +[sausage] -[] calm. Met that dog, then? Have one on the house.
butcher, has bump: cold_cut +[sausage] -[bump] calm. A cold sausage does wonders for a bump.
butcher, has coin: sausage_bought +[sausage] -[coin] cheerful. Pip spends his coin on a fine sausage.
butcher, has honey: honey_swapped +[sausage] -[honey] cheerful. No coin, but the butcher has a sweet tooth.
butcher, otherwise: just_sniffing +[] -[] glum. No coin. Pip has a good long sniff instead.
wind, has umbrella: lift_off +[] -[] dizzy. Up goes the umbrella. Up goes Pip.
wind, has wet: blow_dried +[] -[wet] cheerful. One good gust, and he's dry again.
wind, has balloon: balloon_lost +[] -[balloon] glum. The balloon has plans of its own.
wind, has hat: hat_lost +[] -[hat] cross. The wind takes a fancy to his hat.
wind, otherwise: crowned +[crown] -[] cheerful. No hat to take, so the wind brings him one.
banana, has balloon: floating_over +[] -[] cheerful. With a balloon, a peel is beneath him.
banana, has bump: second_knock +[idea] -[] cheerful. A second knock on the head. Now he's a genius.
banana, has bite: limping_past +[coin] -[] cheerful. Limping slowly, he spots the peel. And a coin!
banana, feels smitten: head_over_heels +[] -[] as before. No harm done. He was head over heels already.
banana, otherwise: slipped +[bump] -[] dizzy. The oldest joke in the book gets Pip.
garden, has dog: ring_dug_up +[ring] -[] cheerful. The dog digs for a bone, and settles for a ring.
garden, has cold: petals_sneezed +[] -[] glum. Roses, and a cold. Then just a cold.
garden, has wet: roses_watered +[roses] -[wet] cheerful. He drips himself dry. The roses are grateful.
garden, feels cross: roses_told_off +[] -[] calm. He tells the roses all about it, and feels better.
garden, otherwise: roses_picked +[roses] -[] as before. Nobody will miss three little roses.
bees, has crown: royal_honey +[honey] -[] cheerful. The bees know royalty when they see it.
bees, has roses: stung_for_roses +[sting] -[] cross. The bees aim for the roses. They get the nose.
bees, feels cross: fist_shaken +[sting] -[] scared. He picks a fight with a hive. The hive wins.
bees, feels cheerful: humming_along +[honey] -[] as before. Pip hums. The bees hum back, and share their honey.
bees, has hat: hat_swarmed +[] -[hat] scared. The bees need a bigger home. His hat will do.
bees, otherwise: tiptoeing +[] -[] scared. Pip tiptoes. The bees allow it, this once.
doctor, injuries 2: mummified +[bandages] -[bite bump sting cold] dizzy. So many injuries! The doctor gets carried away.
doctor, has cold: cold_passed_on +[] -[cold] cheerful. The doctor takes his cold away. And keeps it.
doctor, injuries 1: patched_up +[balloon] -[bite bump sting] cheerful. Good as new, and a balloon for being brave.
doctor, feels smitten: lovesick +[] -[] as before. It's love, I'm afraid. There is no cure.
doctor, otherwise: jabbed +[] -[] scared. Nothing wrong with him. The doctor can fix that.
piano, has dog: duet +[fame] -[] cheerful. Pip plays. The dog sings. Two stars are born.
piano, has cat: jazz +[fame] -[] cheerful. The cat walks on the keys. The critics call it jazz.
piano, feels glum: blues +[coin] -[] calm. He plays the blues, and means it. Someone pays.
piano, feels smitten: love_song +[roses] -[] as before. A love song. The street throws roses.
piano, feels cross: lid_slammed +[bump] -[] dizzy. He takes it out on the piano. It hits back.
piano, otherwise: bad_review +[wet] -[] glum. Pip plays Chopsticks. The reviews come in.
well, feels smitten: ring_wished +[ring] -[] as before. A wish from the heart is free of charge.
well, lacks door_key: key_wished +[door_key] -[] cheerful. He asks for his key. So that's where the drain goes.
well, has coin: frog_wished +[frog] -[coin] cross. He pays a coin, and wishes for riches. He gets a frog.
well, has balloon: hauled_out +[coin] -[] cheerful. He falls in, and floats out with someone's coin.
well, otherwise: fallen_in +[wet] -[hat] scared. No coin to throw in, so in goes Pip.
cat, has balloon: cat_airlifted +[cat medal] -[] cheerful. An air rescue! Pip gets a medal, and a cat.
cat, has sausage: cat_lured +[cat] -[sausage] cheerful. For a sausage, the cat is suddenly not stuck.
cat, has dog: cat_climbs_higher +[] -[] as before. The cat sees the dog, and is fine where it is.
cat, feels scared: rescued_by_cat +[cat] -[] calm. Still jumpy, he bolts up a tree. A cat talks him down.
cat, otherwise: fallen_from_tree +[bump] -[] dizzy. Pip climbs up to help. The way down is quicker.
thief, has dog: thief_caught +[medal] -[] cheerful. The dog gets his man. Pip gets the medal.
thief, has bandages: thief_haunted +[loot] -[] cheerful. A mummy! The thief drops his loot and runs.
thief, feels cross: wrong_day_to_rob +[loot] -[] cheerful. It's the wrong day to rob Pip. The thief pays up.
thief, has ring: ring_stolen +[] -[ring] glum. The thief says yes to the ring.
thief, has coin: coin_stolen +[] -[coin] scared. Your money or your life! Pip picks quickly.
thief, otherwise: thief_takes_pity +[loot] -[] calm. Not even a coin? The thief can't bear it. Here.
constable, has loot: arrested +[chain] -[loot] glum. Pip is left holding the bag, and then a ball and chain.
constable, has crown: bowed_to +[] -[] cheerful. Mind how you go, Your Majesty.
constable, lacks door_key: key_handed_in +[door_key] -[] cheerful. Lost a key, sir? One has been handed in.
constable, has medal: saluted +[] -[] cheerful. The constable knows a hero when he sees one.
constable, otherwise: ticketed +[] -[] cross. A ticket, for loitering in a comic.
pedlar, has loot: spending_spree +[umbrella balloon] -[loot] cheerful. Pip blows the loot on one of everything.
pedlar, has coin: umbrella_bought +[umbrella] -[coin] calm. One coin, one umbrella. It might come in handy.
pedlar, feels glum: free_balloon +[balloon] -[] cheerful. A face that long gets a balloon for free.
pedlar, has hat: hat_swapped +[umbrella] -[hat] calm. No coin? An umbrella for the hat, then.
pedlar, otherwise: just_looking +[] -[] as before. No coin and no hat. Just looking, thanks.
