import ./helpers { spell }

test "the table for 3 wins in 5 games" {
  // The cells stand for the gaps 0 0, 1 0, 2 0, then 0 1, 1 1, and then 0 2.
  layout = Layout(spell(3, 5))
  expect layout.line_bounds == [0, 3, 5, 6]
  expect layout.sources == [2, 4, 5, 1, 3, 0]
}

test "a window with room for one miss has a single line" {
  layout = Layout(spell(3, 4))
  expect layout.line_bounds == [0, 3]
  expect layout.sources == [2, 1, 0]
}
