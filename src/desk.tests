import ./helpers { default_thresholds, out_of }

test "a threshold is a percentage or a fraction" {
  expect Threshold.read("5%")?.chance == out_of(5, 100)
  expect Threshold.read("0.25%")?.chance == out_of(25, 10_000)
  expect Threshold.read("100%")?.chance == out_of(100, 100)
  expect Threshold.read("12.050%")?.chance == out_of(12_050, 100_000)
  expect Threshold.read(".5%")?.chance == out_of(5, 1000)
  expect Threshold.read("1/200")?.chance == out_of(1, 200)
}

test "anything else is refused" {
  expect Threshold.read(each("", "%", ".%", "0.05", "-1%", "100.1%", "1.2.3%", "3/2", "0/0", "1/"))
    is none
}

test "a chance that is exactly on a threshold gets the milder wording" {
  thresholds = default_thresholds()
  expect thresholds.wording_for(out_of(1, 101)) == :remarkable
  expect thresholds.wording_for(out_of(1, 100)) == :unusual
  expect thresholds.wording_for(out_of(99, 1000)) == :unusual
  expect thresholds.wording_for(out_of(1, 10)) == :ordinary
}
