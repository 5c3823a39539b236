import ./tours { all_tours }

test "just four scenes aren't in the first issue" {
  expect find_debuts().map((scene, debut) => (scene, debut)).filter(((_, debut)) => debut > 1)
    == [(:singing_in_rain, 2), (:key_unnoticed, 2), (:shop_raided, 3), (:head_over_heels, 7)]
}

test "each scene's debut is the first issue in which reading every tour finds it" {
  debuts = find_debuts()
  var seen = Set<Scene>()
  for number in 1..=7 {
    page = Issue(number)
    for panel in all_tours().flat_map(tour => page.read(tour)) {
      if not seen.has(panel.scene) { expect debuts.get(panel.scene) == number }
      seen.add(panel.scene)
    }
  }

  expect seen.size == 87
}
