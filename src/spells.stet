// Counts the patterns of hits and misses that have no hot spell.
//
// A pattern has no hot spell just when any `span` gaps in a row hold fewer hits than are needed
// (see gaps.stet). A table counts those patterns a gap at a time, and one pass serves the whole
// league.
import big { Nat }
import ./feat { Feat }
import ./gaps { empty_gaps, slack, without_spell }
import ./runs { patterns }
import ./spell_table { Table }

pub data Shape { hits: Size, misses: Size }

// Returns, for each shape, how many of its patterns don't have the spell.
pub fn count_spell_free(spell: Feat, shapes: [Shape]) -> List<Nat> {
  require not spell.is_run()
  claim result.size == shapes.size
  claim every at, shape in shapes {
    result[at].value() == without_spell(spell, shape.hits, shape.misses)
  }

  counted = count_by_table(spell, open_shapes(spell, shapes))
  shapes.map(shape => match outlook(spell, shape) {
    :impossible => runs.count_patterns(shape.hits, shape.misses)
    :unavoidable => Nat.zero()
    :open => counted.get(shape) else panic("every open shape was counted")
  })
}

// Estimates the most memory that `count_spell_free` could take, without taking it.
pub fn bytes_needed(spell: Feat, shapes: [Shape]) -> Nat {
  require not spell.is_run()

  open = open_shapes(spell, shapes)
  if open.is_empty() { return Nat.zero() }

  // As measured, a cell takes 1 to 1.9 times the size of its counts, and 120 bytes besides.
  count_bytes = (most_hits(open) + 1) * slot_bits(open) / 8
  cells = runs.count_patterns(spell.needed - 1, span(spell) - 1)
  cells.mul(Nat.from_u64(u64(count_bytes * 2 + 120)))
}

fn span(spell: Feat) -> Int { spell.window - spell.needed + 1 }

// Whether the totals alone settle it.
type Outlook = impossible | unavoidable | open

fn outlook(spell: Feat, shape: Shape) -> Outlook {
  spec counted = without_spell(spell, shape.hits, shape.misses)
  claim if result == :impossible { counted == patterns(shape.hits, shape.misses) }
  claim if result == :unavoidable { counted == 0 }

  spec start = empty_gaps(slack(spell))
  if shape.hits < spell.needed {
    proof gaps.always_spell_free(spell.needed, start, 0, shape.hits, shape.misses)
    return :impossible
  }

  separate_spans = (shape.misses + 1).ceil_div(span(spell))
  if shape.hits <= i128(spell.needed - 1) * separate_spans { return :open }

  proof gaps.never_spell_free(spell.needed, start, 0, shape.hits, shape.misses, separate_spans, 0)
  :unavoidable
}

fn open_shapes(spell: Feat, shapes: [Shape]) -> List<Shape> {
  shapes.filter(shape => outlook(spell, shape) == :open)
}

fn count_by_table(spell: Feat, shapes: [Shape]) -> Map<Shape, Nat> {
  proved require spell.needed < spell.window, every shape in shapes { shape.hits >= 1 }
  claim every shape in shapes { result.has(shape) }
  claim every shape, count in result {
    count.value() == without_spell(spell, shape.hits, shape.misses)
  }

  var counts = Map<Shape, Nat>()
  if shapes.is_empty() { return counts }

  spec bits = slot_bits(shapes)
  var table = Table(spell, slot_bits(shapes), most_hits(shapes))
  for misses in 0..most_misses(shapes) + 1 {
    invariant table.layout.spell == spell and table.slot_bits == bits and table.gap_count == misses
    invariant every shape in shapes {
      if shape.misses < misses { counts.has(shape) } else { shape.hits <= table.hit_limit }
    }

    table.add_gap(most_hits(shapes.filter(shape => shape.misses >= misses)))
    spec before = counts
    for at, shape in shapes {
      invariant every earlier, _ in before { counts.has(earlier) }
      invariant every done in shapes[..at] { done.misses != misses or counts.has(done) }

      if shape.misses == misses { counts[shape] = table.count(shape.hits) }
    }
  }

  counts
}

fn most_hits(shapes: [Shape]) -> Size {
  claim every shape in shapes { shape.hits <= result }
  claim any shape in shapes { shape.hits == result }

  shapes.map(shape => shape.hits).max() else panic("there is at least one shape")
}

fn most_misses(shapes: [Shape]) -> Size {
  claim every shape in shapes { shape.misses <= result }

  shapes.map(shape => shape.misses).max() else panic("there is at least one shape")
}

// n games have fewer than 2^n patterns with any one number of hits.
fn slot_bits(shapes: [Shape]) -> Size {
  claim every shape in shapes { shape.hits + shape.misses <= result }

  shapes.map(shape => shape.hits + shape.misses).max() else panic("there is at least one shape")
}
