import ./helpers { out_of }

test "chances of independent events are combined, and not added" {
  expect of_any([out_of(1, 2), out_of(1, 2)]) == out_of(3, 4)
  expect of_any([out_of(1, 6), out_of(0, 5), out_of(2, 3)]) == out_of(65, 90)
  expect of_any([out_of(1, 6), out_of(4, 4)]) == out_of(24, 24)
  expect of_any([]) == out_of(0, 1)
}

test "a chance isn't below an equal one" {
  expect out_of(1, 21).is_below(out_of(5, 100))
  expect not out_of(1, 20).is_below(out_of(5, 100))
}

test "a fraction is put in lowest terms" {
  expect out_of(65, 90).in_lowest_terms().fraction() == "13/18"
  expect out_of(0, 90).in_lowest_terms().fraction() == "0/1"
  expect out_of(90, 90).in_lowest_terms().fraction() == "1/1"
}
