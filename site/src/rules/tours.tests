// The count is from the On-Line Encyclopedia of Integer Sequences, A096969.
test "a four by four grid has 552 tours" {
  expect all_tours().size == 552
  expect Set.of(all_tours().map(tour => tour.code())).size == 552
}

test "a tour can start from any panel" {
  cell = each(0..cell_count)
  expect all_tours().any(tour => tour.cells[0] == cell)
}
