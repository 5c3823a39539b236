import ../rules/hero { Feeling }

test "whatever Pip gains changes how he looks" (pip: Hero, thing: Thing, pose: Pose) {
  before = pip.without([thing])
  after = Hero { ..before, things: before.things + [thing] }
  expect pip_and_followers(before, pose) != pip_and_followers(after, pose)
}

test "each feeling has a face of its own" (one: Feeling, other: Feeling) {
  expect (head(one) == head(other)) == (one == other)
}
