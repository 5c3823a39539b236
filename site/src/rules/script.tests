// The claims on `scene_for` and `ending_for` ask `fits` too, so a slip in it would pass them.
fn fits_a_sorry_pip(cue: Cue) -> Bool {
  cue.fits(Hero { things: [:hat, :bite, :wet, :dog, :cold], feeling: :glum })
}

test fits_a_sorry_pip {
  :has(:hat)     => true
  :has(:cold)    => true
  :has(:coin)    => false
  :lacks(:hat)   => false
  :lacks(:coin)  => true
  :feels(:glum)  => true
  :feels(:cross) => false
  :injuries(1)   => true
  :injuries(2)   => true
  :injuries(3)   => false
  :otherwise     => true
}

test "of two scenes that fit, the one that's listed first plays" {
  expect scene_for(:dog, Hero { things: [:umbrella, :cat, :sausage], feeling: :glum })
    == :friend_for_life
  expect scene_for(:dog, Hero { things: [:umbrella, :cat], feeling: :glum }) == :cat_chase
  expect scene_for(:doctor, Hero { things: [:cold], feeling: :smitten }) == :cold_passed_on
}
