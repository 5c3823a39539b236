fn scenes(events: [Event]) -> List<Scene> { tell(events).map(panel => panel.scene) }

test "the dog is a friend after the butcher, and bites before him" {
  expect scenes([:butcher, :dog]) == [:sausage_bought, :friend_for_life]
  expect scenes([:dog, :butcher]) == [:bitten, :butchers_apology]
}

test "Pip carries belongings, injuries and feelings along" {
  expect hero_after(tell([])) == Hero { things: [:hat, :door_key, :coin], feeling: :calm }
  expect hero_after(tell([:banana, :drain, :pedlar]))
    == Hero { things: [:hat, :bump, :umbrella], feeling: :calm }
}

test "a feeling lasts through a scene that doesn't change it" {
  expect scenes([:kiss, :rain, :garden, :well])
    == [:blown_kiss, :singing_in_rain, :roses_picked, :ring_wished]
}

test "the doctor counts injuries" {
  expect scenes([:doctor]) == [:jabbed]
  expect scenes([:dog, :doctor]) == [:bitten, :patched_up]
  expect scenes([:banana, :dog, :doctor]) == [:slipped, :bitten, :mummified]
}

test "Pip never has two of anything" (events: List<Event>) {
  things = hero_after(tell(events)).things
  expect Set.of(things).size == things.size
}

test "reading on leaves the earlier panels as they were" (start: List<Event>, rest: List<Event>) {
  expect tell(start + rest)[..start.size] == tell(start)
}
