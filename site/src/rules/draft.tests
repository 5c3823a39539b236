import ./trail { Cell }

test "a draft reads back from its code" (issue: IssueNumber, cells: List<Cell>) {
  var trail = Trail()
  for cell in cells { trail = trail.then(cell) else continue }
  draft = Draft { issue, trail }
  expect Draft.from_code(draft.code()) == draft
}

test "a damaged code is refused" {
  expect Draft.from_code(each("", "1", "-01", "0-01", "1000-01", "x-01", "1-05", "1-0-1")) is none
}

expect Draft.from_code("12-4012")?.issue == 12
