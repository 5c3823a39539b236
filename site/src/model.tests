// The claims stop at the rules, and the views could still show the wrong value. So this plays the
// page beside a plain model, and reads it all back after each step. The model takes from the rules
// just the story of a path, and works out everything else in its own way.
import random { Rng }
import test_tabs { BrowserTab, css, open_blank_tab }
import ./helpers { drag_along, facing_shown, hunt_scene, square }
import ./rules/captions { caption }
import ./rules/endings { Ending }
import ./rules/issue { Issue }
import ./rules/script { Scene }
import ./rules/story { Panel, hero_after }
import ./rules/trail { Trail }

with test_tabs

data Sheet { number: Int, path: List<Int> }

data Model {
  now: Sheet,
  earlier: List<Sheet> = [],
  shelf: List<Sheet> = [],
  scene: Scene? = none,
  ending: Ending? = none,
}

fn open_steps(path: [Int]) -> List<Int> {
  cells = List.filled_by(16, cell => cell)
  end = path.last() else return cells
  cells.filter(
    cell => (cell % 4 - end % 4).abs() + (cell / 4 - end / 4).abs() == 1 and not path.has(cell)
  )
}

fn completions(path: List<Int>) -> List<List<Int>> {
  if path.size == 16 { return [path] }
  open_steps(path).flat_map(cell => completions(path + [cell]))
}

fn digits(path: [Int]) -> Text { path.map(cell => cell.hex(1)).join("") }

fn panels_of(number: Int, path: [Int]) -> List<Panel> {
  Issue(number).read(Trail.from_code(digits(path)) else panic("the model broke a rule"))
}

fn ending_of(number: Int, path: [Int]) -> Ending {
  endings.ending_for(hero_after(panels_of(number, path)))
}

fn titles_reached(number: Int, start: List<Int>) -> List<Text> {
  reached = completions(start).map(path => ending_of(number, path))
  Ending.all.filter(ending => reached.has(ending)).map(ending => "{ending.title}")
}

fn scenes_of(number: Int, path: [Int]) -> List<Scene> {
  panels_of(number, path).map(panel => panel.scene)
}

fn ways(number: Int, start: List<Int>, scene: Scene?, ending: Ending?) -> Int {
  completions(start).count(
    path => (ending is none or ending_of(number, path) == ending)
      and (scene is none or scenes_of(number, path).any(played => played == scene))
  )
}

// A hunt is off while the open issue lacks what's hunted.
fn Model.hunted(self) -> (Scene?, Ending?) {
  scene = if @scene is not none and ways(@now.number, [], @scene, none) > 0 { @scene } else { none }
  ending = if @ending is not none and ways(@now.number, [], none, @ending) > 0 {
    @ending
  } else {
    none
  }

  (scene, ending)
}

fn Model.go_to(edit self, next: Sheet) {
  if next == @now { return }
  @earlier.push(@now)
  @now = next
  if next.path.size == 16 and not @shelf.has(next) { @shelf.insert(0, next) }
}

fn Model.draw(edit self, path: List<Int>) { @go_to(Sheet { number: @now.number, path }) }

fn Sheet.label(self, cell: Int) -> Text {
  title = Issue(@number).event_at(cell).title
  at = @path.find(cell) else return title

  // The model is told nothing of the panels after this one.
  "{at + 1}. {title}: {caption(panels_of(@number, @path[..at + 1])[at].scene)}"
}

fn Sheet.prompt(self) -> Text {
  if @path.size == 16 { return "The end: {ending_of(@number, @path).title}" }
  if @path.is_empty() { return "Start on any panel." }
  var sound = @path.size
  while completions(@path[..sound]).is_empty() { sound -= 1 }
  if sound < @path.size { "Go back to panel {sound}." } else { "{sound} of 16 panels read." }
}

fn expect_scenes_shown(tab: BrowserTab, model: Model) {
  Sheet { number, path } = model.now
  collected = Set.of(model.shelf.flat_map(kept => scenes_of(kept.number, kept.path)))
  expect tab.texts(css(".opener b")) == ["{collected.size} of 87"]
  played = scenes_of(number, path)
  expect tab.count(css(".square .new")) == played.count(scene => not collected.has(scene))
  for at, cell in path {
    if not collected.has(played[at]) { expect tab.count(css("#cell-{cell} .new")) == 1 }
  }
}

fn expect_flops_shown(tab: BrowserTab, sheet: Sheet) {
  var is_flopped = false
  for at, cell in sheet.path {
    if at > 0 and cell == sheet.path[at - 1] - 1 { is_flopped = true }
    if at > 0 and cell == sheet.path[at - 1] + 1 { is_flopped = false }
    facing = facing_shown(tab, "#cell-{cell}", Issue(sheet.number).event_at(cell))
    expect (facing == :left) == is_flopped
  }
}

fn expect_hunt_shown(tab: BrowserTab, model: Model) {
  Sheet { number, path } = model.now
  (scene, ending) = model.hunted()
  expect tab.count(css(".square.hunted")) == if scene is none { 0 } else { 1 }
  if scene is some(hunted) {
    expect tab.name_of(css(".square.hunted")).contains(hunted.event.title)
  }

  odds = tab.texts(css(".clue em")).join("")
  if scene is none and ending is none {
    expect odds == ""
    return
  }

  (total, open) = (ways(number, [], scene, ending), ways(number, path, scene, ending))
  expect odds.contains(
    if total == 0 {
      "No path of this issue has both."
    } else if path.is_empty() {
      "This page has {total} way"
    } else if path.size == 16 and open == 1 {
      "You got there!"
    } else if open == 0 and scene is none {
      "Your path has missed it."
    } else {
      ": {open} of {total} way"
    }
  )
}

fn expect_shown(tab: BrowserTab, model: Model) {
  Sheet { number, path } = model.now
  for cell in 0..16 { expect tab.name_of(square(cell)) == model.now.label(cell) }
  expect tab.texts(css(".issues span")) == ["Issue {number}"]
  expect tab.has_text(css(".prompt"), model.now.prompt())
  expect tab.texts(css(".advert .title")) == titles_reached(number, [])
  expect tab.texts(css(".advert:not(.out-of-reach) .title")) == titles_reached(number, path)

  // The arrow keys go on from the end of the path, and Enter goes back to the focused panel.
  if path.last() is some(end) and tab.count(css(".square:focus")) > 0 {
    expect tab.is_focused(square(end))
  }

  pip = hero_after(panels_of(number, path))
  expect tab.texts(css(".pip h2")) == ["Pip feels {pip.feeling.name}"]
  expect tab.texts(css(".things li")) == pip.things.map(thing => "{thing.label}")
  expect tab.texts(css(".shelf .label"))
    == model.shelf.map(kept => "{ending_of(kept.number, kept.path).title} Issue {kept.number}")
  expect_scenes_shown(tab, model)
  expect_flops_shown(tab, model.now)
  expect_hunt_shown(tab, model)
}

type Move =
  | step_on
  | step_well
  | press_earlier
  | drag_back
  | backspace
  | reverse
  | undo
  | reload
  | next_issue
  | hunt_scene
  | hunt_ending

fn make(move: Move, tab: BrowserTab, edit model: Model, edit rng: Rng) {
  Sheet { number, path } = copy model.now
  match move {
    :step_on | :step_well => {
      steps = open_steps(path)
        .filter(cell => move == :step_on or not completions(path + [cell]).is_empty())
      cell = rng.choice(steps) else return
      tab.click(square(cell))
      model.draw(path + [cell])
    }
    :press_earlier => if path.size > 0 {
      at = max(path.size - 2 - rng.below(4), 0)
      tab.click(square(path[at]))
      model.draw(path[..at + 1])
    }
    :drag_back => if path.size > 1 {
      drag_along(tab, digits(path[path.size - 2..].reversed()))
      tab.pointer_up()
      model.draw(path[..path.size - 1])
    }
    :backspace => if path.last() is some(end) {
      tab.press_in(square(end), "backspace")
      model.draw(path[..path.size - 1])
    }
    :reverse => if path.size > 1 {
      tab.click("Reverse")
      model.draw(path.reversed())
    }
    :undo => {
      tab.press("ctrl+z")
      if model.earlier.pop() is some(before) { model.now = before }
    }
    :reload => {
      tab.reload()
      model = Model { now: model.now, shelf: model.shelf }
    }
    :next_issue => {
      tab.click("Next issue")
      model.go_to(Sheet { number: number + 1, path: [] })
    }
    :hunt_scene => {
      // Some way of going on plays it, if there is one, so that the counts aren't all 0.
      tour = rng.choice(completions(path)) else rng.choice(completions([])) else return
      scene = rng.choice(scenes_of(number, tour)) else return
      hunt_scene(
        tab,
        scene.event.name,
        Scene.all[..Int(scene) + 1].count(it => it.event == scene.event),
      )
      model.scene = scene
    }
    :hunt_ending => {
      ending = ending_of(number, rng.choice(completions(path)) else return)
      tab.click(css(".advert .title", text: ending.title))
      model.ending = if model.hunted().1 == ending { none } else { ending }
    }
  }
}

test "the page shows what a plain model does, after every move" {
  set_time_limit(180s)

  // The ninth issue, which this goes on to from the eighth, lacks an ending.
  number = each(8, 500)
  var rng = random.new(number)
  tour = rng.choice(completions([])) else panic("a page can be finished")
  var model = Model { now: Sheet { number, path: tour[..14] } }
  tab = open_blank_tab()
  tab.set_reduced_motion(true)
  tab.store(:local, "draft", "{number}-{digits(model.now.path)}")
  tab.visit("/")

  // After finishing the page, it makes each kind of move three times, in any order.
  var moves: List<Move> =
    Move.all.filter(move => move != :next_issue).flat_map(move => [move, move, move])
  rng.shuffle(edit moves)
  for move in [Move.step_well, :step_well, :reverse]
      + moves
      + [:hunt_scene, :hunt_ending, :next_issue, :step_on, :undo, :undo] {
    make(move, tab, edit model, edit rng)
    expect_shown(tab, model)
  }

  expect model.shelf.size >= 2
}
