// Why the table's cells are where layout.stet takes them to be.
part of layout

proof fn cells_fall_short(spell: Feat, count: Int, lines: [List<Int>]) {
  require every rest in lines { is_filling(spell, count, rest) }
  claim every recent in cells_of(spell, lines) { is_filling(spell, count + 1, recent) }

  if lines.size > 0 { cells_fall_short(spell, count, lines[..lines.size - 1]) }
}

proof fn cells_of_join(spell: Feat, front: [List<Int>], back: [List<Int>]) {
  claim cells_of(spell, front + back) == cells_of(spell, front) + cells_of(spell, back)

  if back.size > 0 { cells_of_join(spell, front, back[..back.size - 1]) }
}

proof fn line_in_place(spell: Feat, lines: [List<Int>], line: Int) {
  require 0 <= line < lines.size

  spec from = cells_of(spell, lines[..line]).size
  spec to = cells_of(spell, lines[..line + 1]).size
  claim from <= to <= cells_of(spell, lines).size
    and cells_of(spell, lines)[from..to] == line_start(lines[line], room_in(spell, lines[line]) + 1)
}

// The cells that are made by putting `last` after each of these lines that has room for it.
spec fn ending_in(spell: Feat, lines: [List<Int>], last: Int) -> [List<Int>] {
  rest = lines.last() else return []
  earlier = ending_in(spell, lines[..lines.size - 1], last)
  if last <= room_in(spell, rest) { earlier + [rest + [last]] } else { earlier }
}

// Those for each last gap below `limit`, in turn.
spec fn by_last_gap(spell: Feat, lines: [List<Int>], limit: Int) -> [List<Int>] {
  if limit <= 0 { return [] }
  by_last_gap(spell, lines, limit - 1) + ending_in(spell, lines, limit - 1)
}

proof fn ending_in_join(spell: Feat, front: [List<Int>], back: [List<Int>], last: Int) {
  claim ending_in(spell, front + back, last)
    == ending_in(spell, front, last) + ending_in(spell, back, last)

  if back.size > 0 { ending_in_join(spell, front, back[..back.size - 1], last) }
}

proof fn line_ending_in(spell: Feat, rest: [Int], count: Int, last: Int) {
  claim ending_in(spell, line_start(rest, count), last)
    == line_start(rest + [last], min(count, room_in(spell, rest) - last + 1))

  if count > 0 { line_ending_in(spell, rest, count - 1, last) }
}

// It doesn't matter whether the first gap or the last is added first.
proof fn either_end_first(spell: Feat, lines: [List<Int>], last: Int) {
  require last >= 0
  claim cells_of(spell, ending_in(spell, lines, last))
    == ending_in(spell, cells_of(spell, lines), last)

  if lines.last() is some(rest) {
    earlier = lines[..lines.size - 1]
    count = room_in(spell, rest) + 1
    either_end_first(spell, earlier, last)
    ending_in_join(spell, cells_of(spell, earlier), line_start(rest, count), last)
    line_ending_in(spell, rest, count, last)
  }
}

proof fn either_end_first_for_all(spell: Feat, lines: [List<Int>], limit: Int) {
  claim cells_of(spell, by_last_gap(spell, lines, limit))
    == by_last_gap(spell, cells_of(spell, lines), limit)

  if limit > 0 {
    either_end_first_for_all(spell, lines, limit - 1)
    either_end_first(spell, lines, limit - 1)
    cells_of_join(spell, by_last_gap(spell, lines, limit - 1), ending_in(spell, lines, limit - 1))
  }
}

proof fn only_gap(spell: Feat, limit: Int) {
  require limit <= spell.needed
  claim by_last_gap(spell, [[]], limit) == line_start([], limit)

  if limit > 0 { only_gap(spell, limit - 1) }
}

// Going by the last gap and then by the line visits the cells in the order that they lie in.
proof fn sorted_by_last_gap(spell: Feat, count: Int) {
  require count >= 0
  claim by_last_gap(spell, fillings(spell, count), spell.needed) == fillings(spell, count + 1)

  if count == 0 {
    only_gap(spell, spell.needed)
  } else {
    sorted_by_last_gap(spell, count - 1)
    either_end_first_for_all(spell, fillings(spell, count - 1), spell.needed)
  }
}

proof fn source_in_line(spell: Feat, bounds: [Int], line: Int, last: Int) {
  require are_line_bounds(spell, bounds), 0 <= line < line_gaps(spell).size

  spec rest = line_gaps(spell)[line]

  require 0 <= last <= room_in(spell, rest)

  claim is_source(spell, rest + [last], bounds[line] + room_in(spell, rest) - last)
}

spec fn all_differ(cells: [List<Int>]) -> Bool {
  every later in 0..cells.size {
    every earlier in 0..later { cells[earlier] != cells[later] }
  }
}

proof fn cells_differ(spell: Feat, lines: [List<Int>]) {
  require all_differ(lines)
  claim all_differ(cells_of(spell, lines))
  claim every recent in cells_of(spell, lines) { recent.size > 0 and lines.has(recent[1..]) }

  if lines.size > 0 { cells_differ(spell, lines[..lines.size - 1]) }
}

proof fn fillings_differ(spell: Feat, count: Int) {
  claim all_differ(fillings(spell, count))

  if count > 0 {
    fillings_differ(spell, count - 1)
    cells_differ(spell, fillings(spell, count - 1))
  }
}

proof fn sources_differ(spell: Feat, sources: [Int]) {
  require slack(spell) >= 1, are_sources(spell, cell_gaps(spell), sources)
  claim every at, source in sources { not sources[..at].has(source) }

  fillings_differ(spell, slack(spell))
}
