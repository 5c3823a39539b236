import ./issue { IssueNumber }
import ./samples { trail_of }

test "the first issue advertises every ending" {
  expect Margin(Issue(1)).advertised() == Ending.all
}

test "every issue has endings enough to hunt" {
  set_time_limit(480s)
  for number in 1..=issue.last_issue { expect Margin(Issue(number)).advertised().size >= 8 }
}

// The claim on `ways_to` says which tours are there, and not that each is there just once.
test "the ways to each ending are counted once" {
  margin = Margin(Issue(each(1, 9, 999)))
  for (code, tours) in [("", 552), ("0", 52), ("1", 25), ("5", 36), ("401237bfedc89a65", 1)] {
    expect Ending.all.sum(ending => margin.ways_to(Goal { ending }, trail_of(code)).size) == tours
  }
}

test "a trail that has cut off a corner can reach no ending" {
  margin = Margin(Issue(1))
  expect margin.within_reach(trail_of("1548")).is_empty()
  expect margin.hint(trail_of("1548"), Goal {}) == :back_up(2)
}

test "a dead end begins at the first panel from which the page can't be finished" {
  margin = Margin(Issue(1))
  for (code, sound) in [("", 0), ("5", 1), ("15", 2), ("154", 2), ("1548", 2), ("0154", 4)] {
    expect margin.sound_steps(trail_of(code)) == sound
  }

  expect margin.sound_steps(trail_of("0123765489abfedc")) == 16
}

test "following the hints from anywhere reaches the hunted ending" (
  number: IssueNumber,
  hunted: Ending,
  wandering: List<Cell>,
) {
  margin = Margin(Issue(number))
  var drawn = Trail()
  for cell in wandering { drawn = drawn.then(cell) else continue }
  if not margin.advertised().has(hunted) {
    expect margin.hint(drawn, Goal { ending: hunted }) is none
    return
  }

  if margin.hint(drawn, Goal { ending: hunted }) is some(:back_up(keep)) {
    // A hint takes back no more than it has to.
    expect not margin.within_reach(drawn.first(keep + 1)).has(hunted)
    drawn = drawn.first(keep)
  }

  while margin.hint(drawn, Goal { ending: hunted }) is some(:step_to(cell)) {
    drawn = drawn.then(cell) else panic("the hint broke a rule")
  }

  expect margin.hint(drawn, Goal { ending: hunted }) == :arrived
    and margin.issue.ending(drawn) == hunted
}

fn ways_open(goal: Goal, code: Str) -> Int { Margin(Issue(1)).ways_to(goal, trail_of(code)).size }

test ways_open {
  Goal { scene: :kiss_for_dog }, ""                            => 4
  Goal { scene: :kiss_for_dog }, "401237"                      => 3
  Goal { scene: :kiss_for_dog }, "4012376"                     => 1
  Goal { scene: :kiss_for_dog }, "40123765"                    => 0
  Goal { scene: :kiss_for_dog, ending: :stardom }, ""          => 3
  Goal { scene: :kiss_for_dog, ending: :stardom }, "4012376"   => 1
  Goal { scene: :kiss_for_dog, ending: :menagerie }, ""        => 1
  Goal { scene: :kiss_for_dog, ending: :menagerie }, "4012376" => 0
  Goal { scene: :kiss_for_dog, ending: :wedding }, ""          => 0
  Goal { scene: :friend_for_life }, ""                         => 108
  Goal { scene: :friend_for_life }, "401265"                   => 0
  Goal { scene: :kissed_better }, ""                           => 36
}

test "an issue lacks a scene that only an unfinished trail plays" {
  expect Issue(4).read(trail_of("159d")).any(panel => panel.scene == :kissed_better)
  expect not Margin(Issue(4)).has_scene(:kissed_better)
  expect Margin(Issue(1)).has_scene(:kissed_better)
}

// Does as the hints say, going back at most once, and returns where they end.
fn follow_hints(margin: Margin, start: Trail, goal: Goal) -> Trail {
  var drawn = start
  if margin.hint(drawn, goal) is some(:back_up(keep)) { drawn = drawn.first(keep) }
  while margin.hint(drawn, goal) is some(:step_to(cell)) {
    drawn = drawn.then(cell) else panic("the hint broke a rule")
  }

  expect margin.hint(drawn, goal) == :arrived
  drawn
}

test "the hints lead to the dog's kiss, alone and with Full House" {
  margin = Margin(Issue(1))
  expect follow_hints(margin, trail_of("40123765"), Goal { scene: :kiss_for_dog }).code()
    == "4012376abfedc895"
  expect follow_hints(margin, trail_of("4012376"), Goal {
    scene: :kiss_for_dog,
    ending: :menagerie,
  }).code() == "37bfedc840126a95"
}

test "the ways to a scene and the hints agree with reading every tour" (
  number: IssueNumber,
  scene: Scene,
  ending: Ending?,
  wandering: List<Cell>,
) {
  (page, goal) = (Issue(number), Goal { scene, ending })
  margin = Margin(page)
  var drawn = Trail()
  for cell in wandering { drawn = drawn.then(cell) else continue }
  playing = all_tours().filter(tour => page.read(tour).any(panel => panel.scene == scene))
  ways = playing.filter(tour => ending is none or page.ending(tour) == ending)
  expect margin.has_scene(scene) == not playing.is_empty()
  expect margin.ways_to(goal, drawn) == ways.filter(tour => tour.code().starts_with(drawn.code()))
  expect (margin.hint(drawn, goal) is none) == ways.is_empty()
  if not ways.is_empty() {
    reached = follow_hints(margin, drawn, goal)
    expect ways.has(reached)
    expect ways.all(tour => tour.shared_start(drawn) <= reached.shared_start(drawn))
  }
}
