// Counts patterns of hits and misses, and those among them that have no long run of hits.
import big { Nat }
import ./feat { Games }

// How many orders there are for two kinds of thing: either kind may come first.
pub spec fn patterns(hits: Int, misses: Int) -> Int {
  claim result >= 0
  decreases max(hits + misses + 1, 0)

  if hits < 0 or misses < 0 { return 0 }
  if hits == 0 and misses == 0 { return 1 }
  patterns(hits - 1, misses) + patterns(hits, misses - 1)
}

// How many patterns never bring a run to `length`, if they follow `run` hits in a row.
pub spec fn runless(length: Int, run: Int, hits: Int, misses: Int) -> Int {
  claim 0 <= result <= patterns(hits, misses)
  decreases max(hits + misses + 1, 0)

  if hits < 0 or misses < 0 or run >= length { return 0 }
  if hits == 0 and misses == 0 { return 1 }
  runless(length, run + 1, hits - 1, misses) + runless(length, 0, hits, misses - 1)
}

// One more hit beforehand rules out just the patterns that open with the longest run allowed.
proof fn after_one_more_hit(length: Int, run: Int, hits: Int, misses: Int) {
  require 0 <= run < length, misses >= 1
  claim runless(length, run + 1, hits, misses)
    == runless(length, run, hits, misses)
      - runless(length, 0, hits - (length - 1 - run), misses - 1)

  if hits >= 0 and run + 1 < length { after_one_more_hit(length, run + 1, hits - 1, misses) }
}

proof fn without_misses(length: Int, run: Int, hits: Int) {
  require hits >= 0
  claim runless(length, run, hits, 0) == if run + hits < length { 1 } else { 0 }

  if hits > 0 { without_misses(length, run + 1, hits - 1) }
}

proof fn too_few_hits(length: Int, run: Int, hits: Int, misses: Int) {
  require run >= 0, run + hits < length, run < length
  claim runless(length, run, hits, misses) == patterns(hits, misses)
  decreases max(hits + misses + 1, 0)

  if hits > 0 and misses >= 0 { too_few_hits(length, run + 1, hits - 1, misses) }
  if hits >= 0 and misses > 0 { too_few_hits(length, 0, hits, misses - 1) }
}

pub fn count_patterns(hits: Size, misses: Size) -> Nat {
  claim result.value() == patterns(hits, misses)

  proof too_few_hits(hits + 1, 0, hits, misses)
  count_runless(hits + 1, hits, misses)
}

// Returns how many patterns have no run of `length` hits.
pub fn count_runless(length: Games, hits: Size, misses: Size) -> Nat {
  claim result.value() == runless(length, 0, hits, misses)

  // The row has the count for each number of hits, with the misses that have been added so far.
  var row = List.filled_by(hits + 1, used => Nat.from_u64(if used < length { 1 } else { 0 }))
  prove every used in 0..=hits { row[used].value() == runless(length, 0, used, 0) } by {
    without_misses(length, 0, used)
  }

  for added in 0..misses { row = with_another_miss(row, length, added) }

  row[hits]
}

// Fewer than `length` hits come before the new miss, so each count is a sum of that many old ones.
fn with_another_miss(row: [Nat], length: Games, misses: Size) -> List<Nat> {
  proved require every hits in 0..row.size { row[hits].value() == runless(length, 0, hits, misses) }
  claim result.size == row.size
  claim every hits in 0..row.size { result[hits].value() == runless(length, 0, hits, misses + 1) }

  var next = List<Nat>(), sum = Nat.zero()
  for hits in 0..row.size {
    invariant next.size == hits and sum.value() == runless(length, 0, hits - 1, misses + 1)
    invariant every done in 0..hits { next[done].value() == runless(length, 0, done, misses + 1) }

    proof after_one_more_hit(length, 0, hits - 1, misses + 1)
    sum = sum.add(row[hits])
    if hits >= length {
      sum = sum.checked_sub(row[hits - length]) else panic("that count is part of the sum")
    }

    next.push(sum)
  }

  next
}
