// Counts the patterns of hits and misses that have no hot spell.
//
// A pattern has no hot spell just when any `span` gaps in a row hold fewer hits than are needed
// (see gaps.stet). A table counts those patterns a gap at a time, and one pass serves the whole
// league.
import big { Nat }
import parallel
import ./feat { Feat }
import ./gaps { empty_gaps, slack, without_spell }
import ./layout { Layout }
import ./runs { patterns }
import ./slots

pub data Shape { hits: Size, misses: Size }

// Returns, for each shape, how many of its patterns don't have the spell.
pub fn count_spell_free(spell: Feat, shapes: [Shape]) -> List<Nat> {
  require not spell.is_run()
  claim result.size == shapes.size

  counted = count_by_table(spell, open_shapes(spell, shapes))
  shapes.map(shape => match outlook(spell, shape) {
    :impossible => runs.count_patterns(shape.hits, shape.misses)
    :unavoidable => Nat.zero()
    :open => counted.get(shape) else panic("every open shape was counted")
  })
}

// Returns roughly how much memory `count_spell_free` would take, without taking it.
pub fn bytes_needed(spell: Feat, shapes: [Shape]) -> Nat {
  require not spell.is_run()

  open = open_shapes(spell, shapes)
  if open.is_empty() { return Nat.zero() }

  // As measured, a cell takes half as much again as its counts, and 120 bytes besides.
  count_bytes = (most_hits(open) + 1) * slot_bits(open) / 8
  cells = runs.count_patterns(spell.needed - 1, span(spell) - 1)
  cells.mul(Nat.from_u64(u64(count_bytes * 3 / 2 + 120)))
}

fn span(spell: Feat) -> Int { spell.window - spell.needed + 1 }

// Whether the totals alone settle it.
type Outlook = impossible | unavoidable | open

fn outlook(spell: Feat, shape: Shape) -> Outlook {
  spec counted = without_spell(spell, shape.hits, shape.misses)
  claim if result == :impossible { counted == patterns(shape.hits, shape.misses) }
  claim if result == :unavoidable { counted == 0 }

  spec start = empty_gaps(slack(spell))
  if shape.hits < spell.needed {
    proof gaps.always_spell_free(spell.needed, start, 0, shape.hits, shape.misses)
    return :impossible
  }

  separate_spans = (shape.misses + 1).ceil_div(span(spell))
  if shape.hits <= i128(spell.needed - 1) * separate_spans { return :open }

  proof gaps.never_spell_free(spell.needed, start, 0, shape.hits, shape.misses, separate_spans, 0)
  :unavoidable
}

fn open_shapes(spell: Feat, shapes: [Shape]) -> List<Shape> {
  shapes.filter(shape => outlook(spell, shape) == :open)
}

fn count_by_table(spell: Feat, shapes: [Shape]) -> Map<Shape, Nat> {
  var counts = Map<Shape, Nat>()
  most_misses = shapes.map(shape => shape.misses).max() else return counts
  var table = Table(spell, slot_bits(shapes))
  for misses in 0..=most_misses {
    table.add_gap(most_hits(shapes.filter(shape => shape.misses >= misses)))
    for shape in shapes {
      if shape.misses == misses { counts[shape] = table.count(shape.hits) }
    }
  }

  counts
}

fn most_hits(shapes: [Shape]) -> Size {
  shapes.map(shape => shape.hits).max() else panic("there is at least one shape")
}

// n games have fewer than 2^n patterns with any one number of hits.
fn slot_bits(shapes: [Shape]) -> Size {
  shapes.map(shape => shape.hits + shape.misses).max() else panic("there is at least one shape")
}

// There's a cell for each way to fill the next `span - 1` gaps. It counts the ways to fill the gaps
// so far that leave no hot spell when those follow.
//
// A cell packs its counts for 0, 1, 2… hits into one number, with `slot_bits` for each, so one
// addition adds them all, and a shift adds hits. Only a count for more games than any team played
// can overflow its slot, and that disturbs only counts for more games still, which are never read.
type Table { layout: Layout, cells: List<Nat>, slot_bits: Size }

fn Table.new(spell: Feat, slot_bits: Size) -> Table {
  require not spell.is_run()

  layout = Layout(spell)
  Table { cells: List.filled(layout.sources.size, Nat.from_u64(1)), layout, slot_bits }
}

// Counts each cell's first gap as filled, and forgets the counts for more than `hit_limit` hits.
fn Table.add_gap(edit self, hit_limit: Size) {
  slot_bits = @slot_bits
  parallel.parts(edit @cells, @layout.line_bounds, (_, edit line) => {
    for gap in 1..line.size {
      line[gap] = slots.add_moved(line[gap - 1], line[gap], gap, slot_bits, hit_limit)
    }
  })

  var next = List<Nat>()
  for source in @layout.sources { next.push(replace(edit @cells[source], Nat.zero())) }
  @cells = next
}

// Returns how many ways the gaps so far can hold this many hits. The first cell is the one in which
// no hits follow, as at the end of a season.
fn Table.count(self, hits: Size) -> Nat { slots.read(@cells[0], hits, @slot_bits) }
