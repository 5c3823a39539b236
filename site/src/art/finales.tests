test "each ending has a picture of its own" {
  pictures = Ending.all.map(ending => picture(ending, hero.setting_out))
  expect pictures.all(one => pictures.count(other => other == one) == 1)
}
