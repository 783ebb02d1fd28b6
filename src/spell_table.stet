// A table that counts the patterns with no hot spell, a gap at a time, from a season's last gap
// back to its first.
//
// There's a cell for each way to fill the recent gaps (see layout.stet). It counts the ways to fill
// the gaps that have been added so far that leave no hot spell when they follow those. Its counts
// for 0, 1, 2… hits are packed into one number (see slots.stet).
part proofs/spell_table

import big { Nat, power }
import parallel
import ./feat { Feat }
import ./gaps { after_miss, empty_gaps, slack, spell_free, without_spell }
import ./layout { Layout, are_line_bounds, cell_gaps, is_filling, line_gaps, room_in }
import ./runs { patterns }
import ./slots { agree, in_slot, unit }

pub type Table {
  pub readonly layout: Layout,
  pub readonly slot_bits: Size,
  pub readonly gap_count: Size,
  pub readonly hit_limit: Size,  // The counts for more hits than this have been forgotten.
  cells: List<Nat>,
}
  claim hold_counts(@cells, @layout.spell, @slot_bits, @hit_limit, @gap_count)

pub fn Table.new(spell: Feat, slot_bits: Size, hit_limit: Size) -> Table {
  proved require spell.needed < spell.window
  claim result.layout.spell == spell and result.slot_bits == slot_bits
  claim result.gap_count == 0 and result.hit_limit == hit_limit

  layout = Layout(spell)
  cells = List.filled(layout.sources.size, Nat.from_u64(1))
  Table { layout, slot_bits, gap_count: 0, hit_limit, cells }
}

// Adds a gap before those so far, and forgets the counts for more than `hit_limit` hits.
pub fn Table.add_gap(edit self, hit_limit: Size) {
  proved require hit_limit <= @hit_limit
  claim @layout == old @layout and @slot_bits == old @slot_bits
  claim @gap_count == old @gap_count + 1 and @hit_limit == hit_limit

  proof fewer_counts(@cells, @layout.spell, @slot_bits, @hit_limit, hit_limit, @gap_count)
  proof sources_are_next(@layout.spell, @slot_bits, @gap_count)
  sum_lines(edit @cells, @layout, @slot_bits, hit_limit, @gap_count)
  @cells = from_sources(edit @cells, @layout)
  @gap_count += 1
  @hit_limit = hit_limit
}

// Returns how many ways the gaps so far can hold this many hits. The first cell is the one in which
// no hits come before them, as at the start of a season.
pub fn Table.count(self, hits: Size) -> Nat {
  proved require hits <= @hit_limit, @gap_count >= 1

  // A count for this many games fits its slot, and so do all those below it.
  proved require hits + @gap_count - 1 <= @slot_bits, @slot_bits >= 1
  claim result.value() == without_spell(@layout.spell, hits, @gap_count - 1)

  proof first_cell(@cells, @layout.spell, @slot_bits, @hit_limit, @gap_count, hits)
  slots.read(@cells[0], hits, @slot_bits)
}

// Counts each cell's first gap as filled, with any number of hits up to its own.
fn sum_lines(edit cells: [Nat], layout: Layout, bits: Size, hit_limit: Size, gap_count: Size) {
  spec spell = layout.spell
  proved require hold_counts(cells, spell, bits, hit_limit, gap_count)
  claim cells.size == (old cells).size
  claim every at, recent in cell_gaps(spell) {
    agree(bits, hit_limit, cells[at].value(), summed_to(spell, bits, recent, gap_count))
  }

  spec before = cells
  spec bounds = layout.line_bounds
  parallel.parts(edit cells, layout.line_bounds, (number, edit line) => {
    invariant every at in bounds[number]..cells.size { cells[at] == before[at] }

    sum_line(edit line, bits, hit_limit)
    proof line_is_summed(spell, bits, hit_limit, gap_count, before, bounds, number, line)
  })
}

// Turns a line into its running sums. A first gap of n adds n hits, so its counts move up n slots.
fn sum_line(edit line: [Nat], bits: Size, hit_limit: Size) {
  claim line.size == (old line).size
  claim every gap in 0..line.size {
    agree(bits, hit_limit, line[gap].value(), moved_sum(bits, old line, gap))
  }

  for gap in 1..line.size {
    line[gap] = slots.add_moved(line[gap - 1], line[gap], gap, bits, hit_limit)
  }
}

// Moves each cell's next value out of its source.
fn from_sources(edit cells: [Nat], layout: Layout) -> List<Nat> {
  proved require cells.size == layout.sources.size
  claim result.size == layout.sources.size
  claim every at, source in layout.sources { result[at] == (old cells)[source] }

  spec before = cells
  var next = List<Nat>()
  for at, source in layout.sources {
    invariant next.size == at and cells.size == before.size
    invariant every other in 0..cells.size {
      layout.sources[..at].has(other) or cells[other] == before[other]
    }

    next.push(replace(edit cells[source], Nat.zero()))
  }

  next
}
