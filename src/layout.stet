// Where the cells of the table for a hot spell lie.
//
// There's a cell for each way to fill the recent gaps that falls short of the spell. Cells are
// sorted by their last gap, then by the one before it, and so on. So those that differ only in
// their first gap lie side by side, in a *line*.
part proofs/layout

import ./feat { Feat }
import ./gaps { after_miss, empty_gaps, slack }

// How many more hits these gaps could hold and still fall short.
pub spec fn room_in(spell: Feat, recent: [Int]) -> Int { spell.needed - 1 - recent.sum() }

// The first `count` cells of the line whose other gaps are `rest`.
pub spec fn line_start(rest: [Int], count: Int) -> [List<Int>] {
  claim result.size == max(count, 0)
  claim every first in 0..count { result[first] == [first] + rest }

  if count <= 0 { [] } else { line_start(rest, count - 1) + [[count - 1] + rest] }
}

// The cells of these lines, one line after another.
pub spec fn cells_of(spell: Feat, lines: [List<Int>]) -> [List<Int>] {
  rest = lines.last() else return []
  cells_of(spell, lines[..lines.size - 1]) + line_start(rest, room_in(spell, rest) + 1)
}

// Each way to fill this many gaps that falls short, in the table's order.
pub spec fn fillings(spell: Feat, count: Int) -> [List<Int>] {
  if count <= 0 { [[]] } else { cells_of(spell, fillings(spell, count - 1)) }
}

pub spec fn is_filling(spell: Feat, count: Int, recent: [Int]) -> Bool {
  recent.size == count and room_in(spell, recent) >= 0 and every gap in recent { gap >= 0 }
}

// The gaps that each cell stands for, and those that each line's cells share.
pub spec fn cell_gaps(spell: Feat) -> [List<Int>] { fillings(spell, slack(spell)) }
pub spec fn line_gaps(spell: Feat) -> [List<Int>] { fillings(spell, slack(spell) - 1) }

// The lines lie end to end between these bounds, and no cell is left out.
pub spec fn are_line_bounds(spell: Feat, bounds: [Int]) -> Bool {
  cells = cell_gaps(spell)
  lines = line_gaps(spell)
  bounds.size == lines.size + 1
    and bounds[0] == 0
    and bounds[lines.size] == cells.size
    and every line, rest in lines {
      0 <= bounds[line] < bounds[line + 1] <= cells.size
        and cells[bounds[line]..bounds[line + 1]] == line_start(rest, room_in(spell, rest) + 1)
    }
}

// Whether the cell at `source` is the one that follows these gaps, if the next is as long as it can
// be.
pub spec fn is_source(spell: Feat, recent: [Int], source: Int) -> Bool {
  0 <= source < cell_gaps(spell).size
    and cell_gaps(spell)[source] == after_miss(recent, room_in(spell, recent))
}

pub type Layout {
  pub readonly spell: Feat,
  pub readonly line_bounds: List<Int>,
  pub readonly sources: List<Int>,  // For each cell, where its next value is worked out.
}
  claim slack(@spell) >= 1 and are_line_bounds(@spell, @line_bounds)
  claim @sources.size == cell_gaps(@spell).size
    and every at, recent in cell_gaps(@spell) { is_source(@spell, recent, @sources[at]) }
  // No two cells have the same source, so a value can be moved and needn't be copied.
  claim every at, source in @sources { not @sources[..at].has(source) }

pub fn Layout.new(spell: Feat) -> Layout {
  proved require spell.needed < spell.window
  claim result.spell == spell

  var rooms: List<Int> = [spell.needed - 1]
  for count in 0..spell.window - spell.needed - 1 {
    // There's a room for each way to fill `count` gaps: how many more hits those could hold.
    invariant are_rooms(spell, fillings(spell, count), rooms)

    proof fillings_fall_short(spell, count)
    rooms = with_another_gap(spell, proof_only(fillings(spell, count)), rooms)
  }

  line_bounds = bounds_of_lines(spell, rooms)
  sources = sources_of_cells(spell, rooms, line_bounds)
  proof sources_differ(spell, sources)
  Layout { spell, line_bounds, sources }
}

spec fn are_rooms(spell: Feat, lines: [List<Int>], rooms: [Int]) -> Bool {
  rooms.size == lines.size and every line, rest in lines { rooms[line] == room_in(spell, rest) }
}

fn with_another_gap(spell: Feat, lines: ProofOnly<List<List<Int>>>, rooms: [Int]) -> List<Int> {
  proved require are_rooms(spell, lines, rooms)
  claim are_rooms(spell, cells_of(spell, lines), result)

  var next = List<Int>()
  for line, room in rooms {
    invariant are_rooms(spell, cells_of(spell, lines[..line]), next)

    next.append(List.filled_by(room + 1, gap => room - gap))
  }

  next
}

fn bounds_of_lines(spell: Feat, rooms: [Int]) -> List<Int> {
  proved require slack(spell) >= 1 and are_rooms(spell, line_gaps(spell), rooms)
  claim are_line_bounds(spell, result)

  spec lines = line_gaps(spell)
  proof fillings_fall_short(spell, slack(spell) - 1)
  var bounds: List<Int> = [0]
  for line, room in rooms {
    invariant bounds.size == line + 1
    invariant every done in 0..=line { bounds[done] == cells_of(spell, lines[..done]).size }

    bounds.push(bounds[line] + room + 1)
  }

  prove every line, rest in lines {
    0 <= bounds[line] < bounds[line + 1] <= cell_gaps(spell).size
      and cell_gaps(spell)[bounds[line]..bounds[line + 1]]
        == line_start(rest, room_in(spell, rest) + 1)
  } by {
    line_in_place(spell, lines, line)
  }

  bounds
}

// A new last gap takes up some of a line's room, and the first gap may use any of the rest.
fn sources_of_cells(spell: Feat, rooms: [Int], bounds: [Int]) -> List<Int> {
  proved require slack(spell) >= 1 and are_rooms(spell, line_gaps(spell), rooms)
  proved require are_line_bounds(spell, bounds)
  claim are_sources(spell, cell_gaps(spell), result)

  spec lines = line_gaps(spell)
  var sources = List<Int>()
  for last_gap in 0..spell.needed {
    // The cells with a shorter last gap have their sources.
    invariant are_sources(spell, by_last_gap(spell, lines, last_gap), sources)

    for line, room in rooms {
      invariant are_sources(
        spell,
        by_last_gap(spell, lines, last_gap) + ending_in(spell, lines[..line], last_gap),
        sources,
      )

      if last_gap <= room {
        proof source_in_line(spell, bounds, line, last_gap)
        sources.push(bounds[line] + room - last_gap)
      }
    }
  }

  proof sorted_by_last_gap(spell, slack(spell) - 1)
  sources
}

spec fn are_sources(spell: Feat, cells: [List<Int>], sources: [Int]) -> Bool {
  sources.size == cells.size and every at, recent in cells { is_source(spell, recent, sources[at]) }
}

pub proof fn fillings_fall_short(spell: Feat, count: Int) {
  require count >= 0
  claim every recent in fillings(spell, count) { is_filling(spell, count, recent) }
  claim fillings(spell, count).size > 0 and fillings(spell, count)[0] == empty_gaps(count)

  if count > 0 {
    fillings_fall_short(spell, count - 1)
    cells_fall_short(spell, count - 1, fillings(spell, count - 1))
    line_in_place(spell, fillings(spell, count - 1), 0)
  }
}
