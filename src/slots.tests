// With slots of 8 bits, each count is two hex digits.
test "counts are moved up and added, as far as the last slot" {
  base = Nat.from_u64(0x01_02_03)
  moved = Nat.from_u64(0x30_20_10)
  expect add_moved(base, moved, 1, 8, 2) == Nat.from_u64(0x21_12_03)
  expect add_moved(base, moved, 3, 8, 2) == base
  expect read(moved, 1, 8) == Nat.from_u64(0x20)
}

test "a count that outgrows its slot leaves those below it alone" {
  sum = add_moved(Nat.from_u64(0xff_07), Nat.from_u64(0xff), 1, 8, 1)
  expect read(sum, 0, 8) == Nat.from_u64(7)
}
