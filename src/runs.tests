import big { Integer }

fn choose(from: Int, picked: Int) -> Integer {
  var ways = Integer.from_int(1)
  for step in 1..=picked {
    product = ways.mul_int(from - picked + step)
    ways = (product.div_rem_floor(Integer.from_int(step)) else panic("step is not 0")).quotient
  }

  ways
}

// The textbook formula: inclusion and exclusion over the gaps between misses that are too long.
fn runless_by_formula(length: Int, hits: Int, misses: Int) -> Integer {
  var total = Integer.from_int(0)
  for long_gaps in 0..=min(hits / length, misses + 1) {
    term = choose(misses + 1, long_gaps).mul(choose(hits - long_gaps * length + misses, misses))
    total = if long_gaps % 2 == 0 { total.add(term) } else { total.sub(term) }
  }

  total
}

test "three hits and two misses" {
  expect "{count_patterns(3, 2)}" == "10"
  expect "{count_runless(3, 3, 2)}" == "7"
  expect "{count_runless(2, 3, 2)}" == "1"
  expect "{count_runless(1, 3, 2)}" == "0"
}

test "seasons of real sizes agree with the textbook formula" {
  (hits, misses) = each((0, 38), (38, 0), (22, 16), (73, 9), (81, 81), (116, 46))
  length = each(1, 2, 8, 22, 200)
  expect count_patterns(hits, misses).to_integer() == choose(hits + misses, hits)
  expect count_runless(length, hits, misses).to_integer()
    == runless_by_formula(length, hits, misses)
}
