import ./helpers { spell }

// Slides a window over each pattern of this many games, and tallies by their hits those that never
// have enough.
fn tally_by_sliding(needed: Int, window: Int, games: Int) -> List<Int> {
  var tally = List.filled(games + 1, 0)
  for pattern in 0..(1 << games) {
    windows = List.filled_by(games, start => (pattern >> start) & ((1 << window) - 1))
    if windows.all(bits => u64(bits).count_ones() < needed) {
      tally[u64(pattern).count_ones()] += 1
    }
  }

  tally
}

test "every spell agrees with sliding a window, in a league with seasons of every short length" {
  window = each(2..=13)
  for needed in 1..window {
    var shapes = List<Shape>(), expected = List<Nat>()
    for games in 0..=12 {
      for hits, count in tally_by_sliding(needed, window, games) {
        shapes.push(Shape { hits, misses: games - hits })
        expected.push(Nat.from_u64(u64(count)))
      }
    }

    expect count_spell_free(spell(needed, window), shapes) == expected

    // Alone, a shape has the narrowest slots that it can get.
    for at, shape in shapes {
      expect count_spell_free(spell(needed, window), [shape]) == [expected[at]]
    }
  }
}

// Plays a game at a time, and keeps a count for each total of hits and each set of recent results.
fn count_by_recent_games(needed: Int, window: Int, shape: Shape) -> Nat {
  var counts = Map.of_pairs([((0, 0), Nat.from_u64(1))])
  for played in 1..=shape.hits + shape.misses {
    var next = Map<(Int, Int), Nat>()
    for (hits, recent), count in counts {
      for hit in 0..=1 {
        shown = (recent * 2 + hit) % (1 << window)
        if u64(shown).count_ones() >= needed { continue }
        if hits + hit > shape.hits or played - hits - hit > shape.misses { continue }

        edit total = next.get_or_insert((hits + hit, shown), Nat.zero())
        total = total.add(count)
      }
    }

    counts = next
  }

  var total = Nat.zero()
  for _, count in counts { total = total.add(count) }
  total
}

test "long seasons, whose counts outgrow 128 bits, agree with playing a game at a time" {
  (needed, window) = each((2, 5), (4, 5), (5, 7))
  shapes = [(81, 81), (100, 62), (30, 132), (50, 20), (5, 1)].map(((hits, misses)) => Shape {
    hits,
    misses,
  })

  expect count_spell_free(spell(needed, window), shapes)
    == shapes.map(shape => count_by_recent_games(needed, window, shape))
}

test "a window far longer than the season needs no table" {
  shapes = [Shape { hits: 20, misses: 18 }, Shape { hits: 19, misses: 1 }]
  expect count_spell_free(spell(20, Int.max_value()), shapes) == [Nat.zero(), Nat.from_u64(20)]
  expect bytes_needed(spell(20, Int.max_value()), shapes).is_zero()
}

test "the estimate of memory knows how many cells the table has" {
  (needed, window) = each((2, 3), (3, 9), (7, 10))
  shape = Shape { hits: 7, misses: 41 }
  cell_bytes = 216  // Its counts take 8 slots of 48 bits.
  cells = Table(spell(needed, window), 48, 7).layout.sources.size
  expect bytes_needed(spell(needed, window), [shape]) == Nat.from_u64(u64(cells * cell_bytes))
}

// Each peak is the built program's resident memory, measured by hand for a league of that one team.
// The seasons were picked from about 70 for the best and the worst fit. Measure them again if the
// way that counts are stored changes.
test "the estimate of memory is above what was measured, and less than twice that" {
  (hits, games, needed, window, peak_megabytes) = each(
    (20, 33, 13, 23, 128),
    (28, 38, 24, 32, 2437),
    (20, 48, 13, 23, 212),
    (49, 82, 28, 33, 205),
    (7, 162, 6, 69, 2929),
    (50, 162, 28, 33, 367),
    (75, 162, 28, 33, 538),
    (100, 162, 28, 33, 722),
    (100, 162, 40, 45, 3963),
    (124, 162, 28, 33, 641),
    (130, 250, 26, 31, 765),
  )
  bytes = bytes_needed(spell(needed, window), [Shape { hits, misses: games - hits }])
  megabytes = bytes.shr(20).to_u64() else panic("these estimates are a few GB at most")
  expect peak_megabytes < megabytes < 2 * peak_megabytes
}
