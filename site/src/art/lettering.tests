expect width_of("I") == 1.0
expect width_of("hi", gap: 3.0) == 10.0

test "text that fits stays on one line" { expect wrap("A dog", 100.0) == ["A dog"] }

test "text that's too wide is broken evenly" {
  expect wrap("One sausage buys a friend", 150.0) == ["One sausage", "buys a friend"]
}
