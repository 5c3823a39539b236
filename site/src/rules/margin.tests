import ./issue { IssueNumber }

fn trail_of(code: Str) -> Trail { Trail.from_code(code) else panic("{code} isn't a trail") }

test "the first issue advertises every ending" {
  expect Margin(Issue(1)).advertised() == Ending.all
}

test "every issue has endings enough to hunt" {
  set_time_limit(480s)
  for number in 1..=issue.last_issue { expect Margin(Issue(number)).advertised().size >= 8 }
}

// The claim on `ways_to` says which tours are there, and not that each is there just once.
test "the ways to each ending are counted once" {
  margin = Margin(Issue(each(1, 9, 999)))
  for (code, tours) in [("", 552), ("0", 52), ("1", 25), ("5", 36), ("401237bfedc89a65", 1)] {
    expect Ending.all.sum(ending => margin.ways_to(ending, trail_of(code)).size) == tours
  }
}

test "a trail that has cut off a corner can reach no ending" {
  margin = Margin(Issue(1))
  expect margin.within_reach(trail_of("1548")).is_empty()
  expect margin.hint(trail_of("1548"), none) == :back_up(2)
}

test "a dead end begins at the first panel from which the page can't be finished" {
  margin = Margin(Issue(1))
  for (code, sound) in [("", 0), ("5", 1), ("15", 2), ("154", 2), ("1548", 2), ("0154", 4)] {
    expect margin.sound_steps(trail_of(code)) == sound
  }

  expect margin.sound_steps(trail_of("0123765489abfedc")) == 16
}

test "following the hints from anywhere reaches the hunted ending" (
  number: IssueNumber,
  hunted: Ending,
  wandering: List<Cell>,
) {
  margin = Margin(Issue(number))
  var drawn = Trail()
  for cell in wandering { drawn = drawn.then(cell) else continue }
  if not margin.advertised().has(hunted) {
    expect margin.hint(drawn, hunted) is none
    return
  }

  if margin.hint(drawn, hunted) is some(:back_up(keep)) {
    // A hint takes back no more than it has to.
    expect not margin.within_reach(drawn.first(keep + 1)).has(hunted)
    drawn = drawn.first(keep)
  }

  while margin.hint(drawn, hunted) is some(:step_to(cell)) {
    drawn = drawn.then(cell) else panic("the hint broke a rule")
  }

  expect margin.hint(drawn, hunted) == :arrived and margin.issue.ending(drawn) == hunted
}
