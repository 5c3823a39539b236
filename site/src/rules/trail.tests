import ./samples { trail_of }

test "a trail may start anywhere" { expect Trail().then(each(0..cell_count)) is not none }

test "a step has to cross a shared edge to a new panel" {
  expect all_cells.filter(cell => trail_of("45").can_step_to(cell)) == [1, 6, 9]
  expect all_cells.filter(cell => trail_of("3").can_step_to(cell)) == [2, 7]
}

test "a trail is finished only once it has all sixteen panels" {
  expect trail_of("0123765489abfedc").is_finished()
  expect not trail_of("0123765489abfed").is_finished()
}

test "a code that breaks a rule is refused" {
  expect Trail.from_code(each("05", "34", "010", "00", "0g", "0 1", "é")) is none
}

test "a trail reads back from its code" (cells: List<Cell>) {
  var trail = Trail()
  for cell in cells { trail = trail.then(cell) else continue }
  expect Trail.from_code(trail.code()) == trail
}

expect trail_of("0154").reversed().code() == "4510"
expect trail_of("0154").first(2).code() == "01"
expect neighbor(5, :up) == 1 and neighbor(5, :down) == 9
expect neighbor(5, :left) == 4 and neighbor(5, :right) == 6
expect neighbor(3, :right) is none and neighbor(12, :down) is none
