import ./samples { trail_of }

test "a press steps on, goes back, or is refused" {
  expect after_press(trail_of("012"), 6) == trail_of("0126")
  expect after_press(trail_of("012"), 0) == trail_of("0")
  expect after_press(trail_of("012"), 2) == trail_of("012")
  expect after_press(trail_of("012"), 5) is none
}

test "a drag only goes back the way that it came" {
  expect after_drag(trail_of("0154"), 5) == trail_of("015")
  expect after_drag(trail_of("0154"), 0) == trail_of("0154")
  expect after_drag(trail_of("0154"), 8) == trail_of("01548")
}

test "a quick move crosses every panel on its way" {
  expect cells_crossed(Spot { x: 0.5, y: 1.5 }, Spot { x: 3.5, y: 1.5 }) == [4, 5, 6, 7]
}

test "the gutters and the world outside the page are no panel" {
  expect cells_crossed(Spot { x: 0.9, y: 0.5 }, Spot { x: 1.02, y: 0.5 }) == [0]
  expect cells_crossed(Spot { x: -0.5, y: 0.5 }, Spot { x: -0.5, y: 3.5 }) == []
  expect cells_crossed(Spot { x: 3.5, y: 0.5 }, Spot { x: 4.5, y: 0.5 }) == [3]
}
