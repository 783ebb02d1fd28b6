import ./helpers { out_of }

fn said(favorable: Int, possible: Int) -> Text { round(out_of(favorable, possible)).text() }

test "a small chance is said as odds, rounded down to two digits" {
  expect said(1, 10) == "about 1 in 10"
  expect said(10, 149) == "about 1 in 14"
  expect said(1, 100) == "about 1 in 100"
  expect said(1, 1299) == "about 1 in 1,200"
  expect said(1, 999_999_999) == "about 1 in 990,000,000"
}

test "a large chance is said as a percentage, rounded up" {
  expect said(101, 1000) == "about 11%"
  expect said(1, 3) == "about 34%"
  expect said(1, 2) == "about 50%"
  expect said(99, 100) == "about 99%"
}

test "only what is certain or impossible is said to be" {
  expect said(999_999, 1_000_000) == "over 99%"
  expect said(7, 7) == "100%"
  expect said(0, 7) == "zero"
}
