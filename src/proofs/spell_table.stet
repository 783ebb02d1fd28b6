// What the table's cells hold, and why the counts that are read from them are exact.
part of spell_table

// The counts of `spell_free` for `from` hits and up, a slot apart, with nothing cut off.
spec fn packed(spell: Feat, bits: Int, recent: [Int], run: Int, misses: Int, from: Int) -> Int {
  claim result >= 0
  decreases (max(misses + 1, 0), max(room_in(spell, recent) - run + 1, 0))

  if misses < 0 {
    return if from <= 0 { 1 } else { 0 }
  }

  if run > room_in(spell, recent) { return 0 }

  gap_ends = packed(spell, bits, after_miss(recent, run), 0, misses - 1, from)
  if from > 0 {
    return gap_ends + packed(spell, bits, recent, run + 1, misses, from - 1)
  }

  gap_ends + unit(bits, 1) * packed(spell, bits, recent, run + 1, misses, 0)
}

// What the cell for these recent gaps stands for. With no gaps yet, there's one way to have no
// hits.
spec fn cell_value(spell: Feat, bits: Int, recent: [Int], gap_count: Int) -> Int {
  packed(spell, bits, recent, 0, gap_count - 1, 0)
}

spec fn hold_counts(cells: [Nat], spell: Feat, bits: Int, hit_limit: Int, gap_count: Int) -> Bool {
  cells.size == cell_gaps(spell).size and every at, recent in cell_gaps(spell) {
    agree(bits, hit_limit, cells[at].value(), cell_value(spell, bits, recent, gap_count))
  }
}

proof fn fewer_counts(
  cells: [Nat],
  spell: Feat,
  bits: Int,
  limit: Int,
  lower: Int,
  gap_count: Int,
) {
  require bits >= 0, 0 <= lower <= limit, hold_counts(cells, spell, bits, limit, gap_count)
  claim hold_counts(cells, spell, bits, lower, gap_count)

  prove every at, recent in cell_gaps(spell) {
    agree(bits, lower, cells[at].value(), cell_value(spell, bits, recent, gap_count))
  } by {
    slots.agree_in_fewer(
      bits,
      limit,
      lower,
      cells[at].value(),
      cell_value(spell, bits, recent, gap_count),
    )
  }
}

// The sum of a line's numbers up to `last`, each moved up by its position.
spec fn moved_sum(bits: Int, line: [Nat], last: Int) -> Int {
  claim result >= 0

  if not 0 <= last < line.size { return 0 }
  moved_sum(bits, line, last - 1) + unit(bits, last) * line[last].value()
}

// The same sum, of what the cells of the line `rest` stand for.
spec fn line_sum(spell: Feat, bits: Int, rest: [Int], last: Int, gap_count: Int) -> Int {
  claim result >= 0

  if last < 0 { return 0 }
  line_sum(spell, bits, rest, last - 1, gap_count)
    + unit(bits, last) * cell_value(spell, bits, [last] + rest, gap_count)
}

// That sum as far as the cell for these gaps.
spec fn summed_to(spell: Feat, bits: Int, recent: [Int], gap_count: Int) -> Int {
  first = recent.first() else return 0
  line_sum(spell, bits, recent[1..], first, gap_count)
}

proof fn line_sums_agree(
  spell: Feat,
  bits: Int,
  limit: Int,
  gap_count: Int,
  line: [Nat],
  rest: [Int],
  last: Int,
) {
  require last < line.size
  require every gap, cell in line {
    agree(bits, limit, cell.value(), cell_value(spell, bits, [gap] + rest, gap_count))
  }

  claim agree(
    bits,
    limit,
    moved_sum(bits, line, last),
    line_sum(spell, bits, rest, last, gap_count),
  )

  if last >= 0 {
    line_sums_agree(spell, bits, limit, gap_count, line, rest, last - 1)
  }
}

proof fn line_is_summed(
  spell: Feat,
  bits: Int,
  limit: Int,
  gap_count: Int,
  cells: [Nat],
  bounds: [Int],
  number: Int,
  summed: [Nat],
) {
  require hold_counts(cells, spell, bits, limit, gap_count), are_line_bounds(spell, bounds)
  require 0 <= number < bounds.size - 1

  spec start = bounds[number]
  spec line = cells[start..bounds[number + 1]]

  require summed.size == line.size
  require every gap, cell in summed { agree(bits, limit, cell.value(), moved_sum(bits, line, gap)) }

  claim every at in start..bounds[number + 1] {
    agree(
      bits,
      limit,
      summed[at - start].value(),
      summed_to(spell, bits, cell_gaps(spell)[at], gap_count),
    )
  }

  rest = line_gaps(spell)[number]

  prove every at in start..bounds[number + 1] {
    agree(
      bits,
      limit,
      summed[at - start].value(),
      summed_to(spell, bits, cell_gaps(spell)[at], gap_count),
    )
  } by {
    line_sums_agree(spell, bits, limit, gap_count, line, rest, at - start)
  }
}

// The new gap has fewer than `run` hits, or at least that many.
proof fn split_by_new_gap(spell: Feat, bits: Int, recent: [Int], run: Int, gap_count: Int) {
  require bits >= 0, gap_count >= 0, recent.size > 0, 0 <= run <= room_in(spell, recent) + 1
  claim cell_value(spell, bits, recent, gap_count + 1)
    == line_sum(spell, bits, recent[..recent.size - 1], run - 1, gap_count)
      + unit(bits, run) * packed(spell, bits, recent, run, gap_count, 0)

  if run > 0 {
    split_by_new_gap(spell, bits, recent, run - 1, gap_count)
    slots.units_multiply(bits, run - 1, 1)
  }
}

// Once the lines are summed, each cell's source holds its value with one more gap.
proof fn sources_are_next(spell: Feat, bits: Int, gap_count: Int) {
  require bits >= 0, gap_count >= 0, slack(spell) >= 1
  claim every recent in cell_gaps(spell) {
    summed_to(spell, bits, after_miss(recent, room_in(spell, recent)), gap_count)
      == cell_value(spell, bits, recent, gap_count + 1)
  } by {
    layout.fillings_fall_short(spell, slack(spell))
    split_by_new_gap(spell, bits, recent, room_in(spell, recent) + 1, gap_count)
  }
}

proof fn lowest_count(spell: Feat, bits: Int, recent: [Int], run: Int, misses: Int, from: Int) {
  require misses >= 0, from >= 0
  claim packed(spell, bits, recent, run, misses, from)
    == spell_free(spell.needed, recent, run, from, misses)
      + unit(bits, 1) * packed(spell, bits, recent, run, misses, from + 1)
  decreases misses + from

  if misses > 0 {
    lowest_count(spell, bits, after_miss(recent, run), 0, misses - 1, from)
  }

  if from > 0 { lowest_count(spell, bits, recent, run + 1, misses, from - 1) }
}

// With n games there are fewer than 2^n patterns that have any one number of hits.
proof fn patterns_fit(hits: Int, misses: Int, bits: Int) {
  require hits + misses <= bits, bits >= 1
  claim patterns(hits, misses) < power(2, bits)
  decreases bits

  if bits > 1 {
    patterns_fit(hits - 1, misses, bits - 1)
    patterns_fit(hits, misses - 1, bits - 1)
  }
}

// No count for this many games or fewer outgrows its slot, so nothing is carried into this one.
proof fn count_is_in_slot(spell: Feat, bits: Int, recent: [Int], hits: Int, misses: Int) {
  require hits >= 0, misses >= 0, hits + misses <= bits, bits >= 1

  spec whole = packed(spell, bits, recent, 0, misses, 0)
  spec count = spell_free(spell.needed, recent, 0, hits, misses)
  spec above = packed(spell, bits, recent, 0, misses, hits + 1)
  claim whole / unit(bits, hits + 1) == above
  claim in_slot(bits, hits, whole) == count

  if hits > 0 { count_is_in_slot(spell, bits, recent, hits - 1, misses) }
  lowest_count(spell, bits, recent, 0, misses, hits)
  patterns_fit(hits, misses, bits)
  slots.units_multiply(bits, hits, 1)
  big.division_by_product(whole, unit(bits, hits), unit(bits, 1))
  big.division_is_unique(packed(spell, bits, recent, 0, misses, hits), unit(bits, 1), above, count)
}

proof fn first_cell(cells: [Nat], spell: Feat, bits: Int, limit: Int, gap_count: Int, hits: Int) {
  require hold_counts(cells, spell, bits, limit, gap_count)
  require 0 <= hits <= limit, gap_count >= 1, hits + gap_count - 1 <= bits, bits >= 1
  claim cells.size > 0
    and in_slot(bits, hits, cells[0].value()) == without_spell(spell, hits, gap_count - 1)

  start = empty_gaps(slack(spell))
  layout.fillings_fall_short(spell, slack(spell))
  slots.same_in_slot(bits, limit, hits, cells[0].value(), cell_value(spell, bits, start, gap_count))
  count_is_in_slot(spell, bits, start, hits, gap_count - 1)
}
