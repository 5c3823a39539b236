import ./samples { top_billing, trail_of }
import ./script { Scene }
import ./tours { all_tours }
import ./trail { all_cells }

// If this fails, every strip that someone has kept or shared now tells a different story.
test "an issue's arrangement never changes" {
  expect all_cells.map(cell => Issue(1).event_at(cell).name).join(" ")
    == "dog pedlar cat wind butcher garden bees banana well kiss constable rain doctor piano thief drain"
  expect Issue(2).events != Issue(1).events
}

test "a story, worked out by hand from the script" {
  tour = trail_of(top_billing)
  expect Issue(1).read(tour).map(panel => panel.scene) == [
    :sausage_bought, :friend_for_life, :hat_swapped, :cat_climbs_higher,
    :lift_off, :slipped, :staying_dry, :key_caught,
    :thief_caught, :duet, :patched_up, :hauled_out,
    :kiss_for_dog, :saluted, :humming_along, :ring_dug_up,
  ]
  expect Issue(1).ending(tour) == :stardom
  expect Issue(1).ending(tour.first(15)) is none
}

test "every scene in the script can be seen in the first twenty issues" {
  var seen = Set<Scene>()
  for number in 1..=20 {
    issue = Issue(number)
    for tour in all_tours() {
      for panel in issue.read(tour) { seen.add(panel.scene) }
    }
  }

  expect Scene.all.filter(scene => not seen.has(scene)) == []
}
