import ./issue { last_issue }
import ./trail { Cell, all_cells }

test "a draft reads back from its code" (issue: IssueNumber, cells: List<Cell>) {
  var trail = Trail()
  for cell in cells { trail = trail.then(cell) else continue }
  draft = Draft { issue, trail }
  expect Draft.from_code(draft.code()) == draft
}

// Generated trails are mostly short, so this tries them all.
test "every trail that can be drawn reads back, and so does every issue" {
  var waiting: List<Trail> = [Trail()], tried = 0
  while waiting.pop() is some(trail) {
    draft = Draft { issue: tried % last_issue + 1, trail }
    expect Draft.from_code(draft.code()) == draft
    waiting.append(all_cells.filter_map(cell => trail.then(cell)))
    tried += 1
  }

  // That's the empty trail, 16 of one panel, and 28,496 longer ones.
  expect tried == 28_513
}

test "a damaged code is refused" {
  expect Draft.from_code(each("", "1", "-01", "0-01", "1000-01", "x-01", "1-05", "1-0-1")) is none
}

expect Draft.from_code("12-4012")?.issue == 12
