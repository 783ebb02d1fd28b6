// What it means for a pattern of hits and misses to have no hot spell, in terms of its gaps. All of
// this is for claims and proofs.
//
// The misses cut a pattern into *gaps*: the runs of hits before, between and after them, which may
// be empty. A window with enough hits reaches into at most one more gap than the misses that it has
// room for. So a pattern has no hot spell just when any that many gaps in a row hold fewer hits
// than are needed.
import ./feat { Feat, final_run, has_feat, hit_count, is_hit }
import ./league { Outcome }
import ./runs { patterns }

// How many misses a window has room for.
pub spec fn slack(spell: Feat) -> Int { spell.window - spell.needed }

// What comes before a season's first game.
pub spec fn empty_gaps(count: Int) -> [Int] {
  claim result.size == max(count, 0) and result.sum() == 0
  claim every gap in result { gap == 0 }

  if count <= 0 { [] } else { [0] + empty_gaps(count - 1) }
}

// *Recent* gaps are listed latest first. A miss makes `run` the latest, and the oldest drops out.
pub spec fn after_miss(recent: [Int], run: Int) -> [Int] {
  claim result.size == recent.size

  if recent.size == 0 { [] } else { [run] + recent[..recent.size - 1] }
}

// How many patterns never have `needed` hits within reach of one window, if they follow the recent
// gaps, a miss and then `run` hits in a row.
pub spec fn spell_free(needed: Int, recent: [Int], run: Int, hits: Int, misses: Int) -> Int {
  claim 0 <= result <= patterns(hits, misses)
  decreases max(hits + misses + 1, 0)

  if hits < 0 or misses < 0 or recent.sum() + run >= needed { return 0 }
  if hits == 0 and misses == 0 { return 1 }
  spell_free(needed, recent, run + 1, hits - 1, misses)
    + spell_free(needed, after_miss(recent, run), 0, hits, misses - 1)
}

// How many patterns of a whole season don't have the spell.
pub spec fn without_spell(spell: Feat, hits: Int, misses: Int) -> Int {
  spell_free(spell.needed, empty_gaps(slack(spell)), 0, hits, misses)
}

// Too few hits can't make a spell.
pub proof fn always_spell_free(needed: Int, recent: [Int], run: Int, hits: Int, misses: Int) {
  require run >= 0, every gap in recent { gap >= 0 }
  require recent.sum() + run + hits < needed
  claim spell_free(needed, recent, run, hits, misses) == patterns(hits, misses)
  decreases max(hits + misses + 1, 0)

  if hits >= 0 and misses >= 0 {
    always_spell_free(needed, recent, run + 1, hits - 1, misses)
    always_spell_free(needed, after_miss(recent, run), 0, hits, misses - 1)
  }
}

// Cut the gaps into groups that one window can reach. With too many hits, some group has a spell.
// The first group began `begun` gaps ago.
pub proof fn never_spell_free(
  needed: Int,
  recent: [Int],
  run: Int,
  hits: Int,
  misses: Int,
  groups: Int,
  begun: Int,
) {
  require needed >= 1, run >= 0, every gap in recent { gap >= 0 }
  require 0 <= begun <= recent.size, begun + misses + 1 <= groups * (recent.size + 1)
  require recent[..begun].sum() + run + hits > groups * (needed - 1)
  claim spell_free(needed, recent, run, hits, misses) == 0
  decreases max(hits + misses + 1, 0)

  if hits >= 0 and misses >= 0 and recent.sum() + run < needed {
    never_spell_free(needed, recent, run + 1, hits - 1, misses, groups, begun)
    if begun < recent.size {
      never_spell_free(needed, after_miss(recent, run), 0, hits, misses - 1, groups, begun + 1)
    } else {
      never_spell_free(needed, after_miss(recent, run), 0, hits, misses - 1, groups - 1, 0)
    }
  }
}

// The gaps before the one that the results end in, as many as a window can reach.
pub spec fn recent_gaps(spell: Feat, results: [Outcome]) -> [Int] {
  claim result.size == slack(spell)
  claim every gap in result { gap >= 0 }

  last = results.last() else return empty_gaps(slack(spell))
  earlier = results[..results.size - 1]
  recent = recent_gaps(spell, earlier)
  if is_hit(spell.kind, last) { recent } else { after_miss(recent, final_run(spell.kind, earlier)) }
}

// The last gaps hold some number of hits just when the last games do, allowing for the misses
// between those gaps.
proof fn last_gaps_fill_window(spell: Feat, results: [Outcome], hits: Int, misses: Int) {
  require hits >= 0, 0 <= misses <= slack(spell)
  claim (recent_gaps(spell, results)[..misses].sum() + final_run(spell.kind, results) >= hits)
    == (hit_count(spell.kind, results[max(results.size - hits - misses, 0)..]) >= hits)

  if hits > 0 and results.last() is some(last) {
    earlier = results[..results.size - 1]
    if is_hit(spell.kind, last) {
      last_gaps_fill_window(spell, earlier, hits - 1, misses)
    } else if misses > 0 {
      last_gaps_fill_window(spell, earlier, hits, misses - 1)
      prove recent_gaps(spell, results)[..misses]
        == [final_run(spell.kind, earlier)] + recent_gaps(spell, earlier)[..misses - 1]
    }
  }
}

// A season has a spell if it had one a game earlier, or if its last gaps now hold one.
pub proof fn spell_after_game(spell: Feat, played: [Outcome], next: Outcome) {
  claim has_feat(spell, played + [next])
    == (has_feat(spell, played)
      or recent_gaps(spell, played + [next]).sum() + final_run(spell.kind, played + [next])
        >= spell.needed)

  last_gaps_fill_window(spell, played + [next], spell.needed, slack(spell))
}
