// Counts the rearrangements of a team's results that have a feat. A rearrangement is an order of
// the same wins, draws and losses, and two are the same if they read the same.
import big { Nat }
import ./chance { Chance }
import ./feat { Feat, Kind, final_run, has_feat }
import ./gaps { recent_gaps, spell_free, without_spell }
import ./league { Outcome, Totals }
import ./runs { patterns, runless }
import ./spells { Shape }

// The ways to play out exactly these results, one game at a time.
pub spec fn orders(wins: Int, draws: Int, losses: Int) -> Int {
  decreases max(wins + draws + losses + 1, 0)

  if wins < 0 or draws < 0 or losses < 0 { return 0 }
  if wins + draws + losses == 0 { return 1 }
  orders(wins - 1, draws, losses)
    + orders(wins, draws - 1, losses)
    + orders(wins, draws, losses - 1)
}

// Those of them that end in a season with the feat, if they follow `played`. Each season is looked
// at once, when it's complete.
pub spec fn qualifying(feat: Feat, played: [Outcome], wins: Int, draws: Int, losses: Int) -> Int {
  decreases max(wins + draws + losses + 1, 0)

  if wins < 0 or draws < 0 or losses < 0 { return 0 }
  if wins + draws + losses == 0 {
    return if has_feat(feat, played) { 1 } else { 0 }
  }

  qualifying(feat, played + [:win], wins - 1, draws, losses)
    + qualifying(feat, played + [:draw], wins, draws - 1, losses)
    + qualifying(feat, played + [:loss], wins, draws, losses - 1)
}

// Whether this is a team's qualifying rearrangements out of all of them.
pub spec fn is_count(chance: Chance, feat: Feat, totals: Totals) -> Bool {
  chance.possible.value() == orders(totals.wins, totals.draws, totals.losses)
    and chance.favorable.value() == qualifying(feat, [], totals.wins, totals.draws, totals.losses)
}

// Returns, for each team, its rearrangements that have the feat out of all of its rearrangements.
pub fn chances(feat: Feat, teams: [Totals]) -> List<Chance> {
  claim result.size == teams.size
  claim every at, totals in teams { is_count(result[at], feat, totals) }

  if feat.is_run() { return teams.map(totals => chance_of_run(feat, totals)) }

  counted = spells.count_spell_free(feat, teams.map(totals => shape_of(feat.kind, totals)))
  List.filled_by(teams.size, at => chance_of_spell(feat, teams[at], counted[at]))
}

// Estimates the most memory that `chances` could take. Only a hot spell can need much.
pub fn bytes_needed(feat: Feat, teams: [Totals]) -> Nat {
  if feat.is_run() { return Nat.zero() }
  spells.bytes_needed(feat, teams.map(totals => shape_of(feat.kind, totals)))
}

// A feat only sees hits and misses. Draws join the wins or the losses, and each pattern of hits and
// misses stands for as many rearrangements as there are ways to place the draws in that group.
fn shape_of(kind: Kind, totals: Totals) -> Shape {
  match kind {
    :winning => Shape { hits: totals.wins, misses: totals.draws + totals.losses }
    :unbeaten => Shape { hits: totals.wins + totals.draws, misses: totals.losses }
  }
}

// Returns the chance of a feat, given how many patterns of hits and misses don't have it.
fn chance_from_patterns(kind: Kind, totals: Totals, without_feat: Nat) -> Chance {
  claim result.possible.value() == orders(totals.wins, totals.draws, totals.losses)

  proof orders_by_pattern(totals.wins, totals.draws, totals.losses)
  shape = shape_of(kind, totals)
  all_patterns = runs.count_patterns(shape.hits, shape.misses)
  with_feat = all_patterns.checked_sub(without_feat) else panic("more patterns than there are")
  grouped_with_draws = if kind == :winning { totals.losses } else { totals.wins }
  draw_placings = runs.count_patterns(grouped_with_draws, totals.draws)
  Chance(with_feat.mul(draw_placings), all_patterns.mul(draw_placings))
}

fn chance_of_run(run: Feat, totals: Totals) -> Chance {
  require run.is_run()
  claim result.favorable.value() == qualifying(run, [], totals.wins, totals.draws, totals.losses)
  claim result.possible.value() == orders(totals.wins, totals.draws, totals.losses)

  proof streaks_by_pattern(run, [], totals.wins, totals.draws, totals.losses)
  proof unbeaten_runs_by_pattern(run, [], totals.wins, totals.draws, totals.losses)
  shape = shape_of(run.kind, totals)
  chance_from_patterns(run.kind, totals, runs.count_runless(run.needed, shape.hits, shape.misses))
}

// Returns the chance of a hot spell, given how many patterns of hits and misses don't have it.
fn chance_of_spell(spell: Feat, totals: Totals, without: Nat) -> Chance {
  proved require spell.kind == :winning
  proved require without.value() == without_spell(spell, totals.wins, totals.draws + totals.losses)
  claim is_count(result, spell, totals)

  proof spells_by_pattern(spell, [], totals.wins, totals.draws, totals.losses)
  chance_from_patterns(spell.kind, totals, without)
}

proof fn orders_by_pattern(wins: Int, draws: Int, losses: Int) {
  claim orders(wins, draws, losses) == patterns(wins, draws + losses) * patterns(losses, draws)
  claim orders(wins, draws, losses) == patterns(wins + draws, losses) * patterns(wins, draws)
  decreases max(wins + draws + losses + 1, 0)

  if wins >= 0 and draws >= 0 and losses >= 0 {
    orders_by_pattern(wins - 1, draws, losses)
    orders_by_pattern(wins, draws - 1, losses)
    orders_by_pattern(wins, draws, losses - 1)
  }
}

// The patterns of hits and misses that leave the season with the run, if they follow `played`.
spec fn patterns_with_run(run: Feat, played: [Outcome], hits: Int, misses: Int) -> Int {
  if has_feat(run, played) { return patterns(hits, misses) }
  patterns(hits, misses) - runless(run.needed, final_run(run.kind, played), hits, misses)
}

proof fn streaks_by_pattern(run: Feat, played: [Outcome], wins: Int, draws: Int, losses: Int) {
  require run.needed == run.window,
    has_feat(run, played) or final_run(run.kind, played) < run.needed
  claim if run.kind == :winning {
    qualifying(run, played, wins, draws, losses)
      == patterns_with_run(run, played, wins, draws + losses) * patterns(losses, draws)
  }

  decreases max(wins + draws + losses + 1, 0)

  if wins >= 0 and draws >= 0 and losses >= 0 {
    feat.run_after_game(run, played, :win)
    feat.run_after_game(run, played, :draw)
    feat.run_after_game(run, played, :loss)
    streaks_by_pattern(run, played + [:win], wins - 1, draws, losses)
    streaks_by_pattern(run, played + [:draw], wins, draws - 1, losses)
    streaks_by_pattern(run, played + [:loss], wins, draws, losses - 1)
  }
}

proof fn unbeaten_runs_by_pattern(
  run: Feat,
  played: [Outcome],
  wins: Int,
  draws: Int,
  losses: Int,
) {
  require run.needed == run.window,
    has_feat(run, played) or final_run(run.kind, played) < run.needed
  claim if run.kind == :unbeaten {
    qualifying(run, played, wins, draws, losses)
      == patterns_with_run(run, played, wins + draws, losses) * patterns(wins, draws)
  }

  decreases max(wins + draws + losses + 1, 0)

  if wins >= 0 and draws >= 0 and losses >= 0 {
    feat.run_after_game(run, played, :win)
    feat.run_after_game(run, played, :draw)
    feat.run_after_game(run, played, :loss)
    unbeaten_runs_by_pattern(run, played + [:win], wins - 1, draws, losses)
    unbeaten_runs_by_pattern(run, played + [:draw], wins, draws - 1, losses)
    unbeaten_runs_by_pattern(run, played + [:loss], wins, draws, losses - 1)
  }
}

// The patterns of hits and misses that leave the season with the spell, if they follow `played`.
spec fn patterns_with_spell(spell: Feat, played: [Outcome], hits: Int, misses: Int) -> Int {
  if has_feat(spell, played) { return patterns(hits, misses) }

  run = final_run(spell.kind, played)
  patterns(hits, misses) - spell_free(spell.needed, recent_gaps(spell, played), run, hits, misses)
}

proof fn spells_by_pattern(spell: Feat, played: [Outcome], wins: Int, draws: Int, losses: Int) {
  require spell.kind == :winning
  require has_feat(spell, played)
    or recent_gaps(spell, played).sum() + final_run(spell.kind, played) < spell.needed
  claim qualifying(spell, played, wins, draws, losses)
    == patterns_with_spell(spell, played, wins, draws + losses) * patterns(losses, draws)
  decreases max(wins + draws + losses + 1, 0)

  if wins >= 0 and draws >= 0 and losses >= 0 {
    gaps.spell_after_game(spell, played, :win)
    gaps.spell_after_game(spell, played, :draw)
    gaps.spell_after_game(spell, played, :loss)
    spells_by_pattern(spell, played + [:win], wins - 1, draws, losses)
    spells_by_pattern(spell, played + [:draw], wins, draws - 1, losses)
    spells_by_pattern(spell, played + [:loss], wins, draws, losses - 1)
  }
}
