// What a commentator claims that a team did, and whether a season has it.
import ./league { Outcome }

pub type Games = Int where 1 <= it, "has to be 1 or more"

// Which games count toward a feat. Such a game is a *hit*, and any other is a *miss*.
pub type Kind = winning | unbeaten

pub table is_hit(kind: Kind, outcome: Outcome) -> Bool {
  _         | :win  => true
  :unbeaten | :draw => true
  _         | _     => false
}

// At least `needed` hits within `window` games in a row. A *run* has no room for a miss, and a *hot
// spell*, which is always one of wins, does.
pub data Feat { kind: Kind, needed: Games, window: Games }
  where needed <= window, kind == :winning or needed == window

pub fn Feat.run(kind: Kind, length: Games) -> Feat { Feat { kind, needed: length, window: length } }

pub fn Feat.is_run(self) -> Bool { @needed == @window }

// As in "8 wins in a row".
pub fn Feat.description(self) -> Text { @description_with(@needed) }

// Describes a feat of the same sort that has another number of hits.
pub fn Feat.description_with(self, hits: Int) -> Text {
  claim result.starts_with(decimal_with_commas(hits) + " ".bytes)

  if @kind == :unbeaten { return "{hits.with_noun("game", "games")} unbeaten" }

  wins = hits.with_noun("win", "wins")
  if @is_run() { "{wins} in a row" } else { "{wins} in {@window} games" }
}

pub spec fn hit_count(kind: Kind, results: [Outcome]) -> Int {
  results.count(outcome => outcome == :win or (outcome == :draw and kind == :unbeaten))
}

// The hits in the window that ends after `end` games. The season's start may cut it short.
pub spec fn window_hits(feat: Feat, results: [Outcome], end: Int) -> Int {
  if 0 <= end <= results.size {
    hit_count(feat.kind, results[max(end - feat.window, 0)..end])
  } else {
    0
  }
}

// What it means for a season to have a feat, or something more striking. Every claim rests on this.
pub spec fn has_feat(feat: Feat, results: [Outcome]) -> Bool {
  any end in 0..=results.size { window_hits(feat, results, end) >= feat.needed }
}

// Whether the season's last games, as many as the feat speaks of, have it.
pub spec fn is_current(feat: Feat, results: [Outcome]) -> Bool {
  results.size >= feat.window
    and hit_count(feat.kind, results[results.size - feat.window..]) >= feat.needed
}

// How many hits in a row the results end with.
pub spec fn final_run(kind: Kind, results: [Outcome]) -> Int {
  claim 0 <= result <= results.size

  last = results.last() else return 0
  if is_hit(kind, last) { final_run(kind, results[..results.size - 1]) + 1 } else { 0 }
}

proof fn final_run_fills_window(kind: Kind, results: [Outcome], length: Int) {
  require length >= 0
  claim (final_run(kind, results) >= length)
    == (hit_count(kind, results[max(results.size - length, 0)..]) >= length)

  if length > 0 and results.size > 0 {
    final_run_fills_window(kind, results[..results.size - 1], length - 1)
  }
}

// A season has a run if it had one a game earlier, or if its last game completes one.
pub proof fn run_after_game(feat: Feat, played: [Outcome], next: Outcome) {
  require feat.needed == feat.window
  claim has_feat(feat, played + [next])
    == (has_feat(feat, played) or final_run(feat.kind, played + [next]) >= feat.needed)

  final_run_fills_window(feat.kind, played + [next], feat.needed)
}

// Whether this is the season's best in the feat's own terms. It has every run up to that length and
// none longer, or that many wins in some window and more in none.
pub spec fn is_best(feat: Feat, results: [Outcome], best: Size) -> Bool {
  if feat.needed == feat.window {
    return every length: Games {
      has_feat(Feat.run(feat.kind, length), results) == (length <= best)
    }
  }

  (every end in 0..=results.size { window_hits(feat, results, end) <= best })
    and any end in 0..=results.size { window_hits(feat, results, end) == best }
}

// Returns the season's longest run, or its most wins in a window.
pub fn Feat.best_in(self, results: [Outcome]) -> Size {
  claim is_best(self, results, result)
  claim (result >= @needed) == has_feat(self, results)

  if @is_run() { longest_run(@kind, results) } else { @fullest_window(results) }
}

fn longest_run(kind: Kind, results: [Outcome]) -> Size {
  claim every length: Games {
    has_feat(Feat.run(kind, length), results) == (length <= result)
  }

  var run = 0, longest = 0
  for at, outcome in results {
    invariant run == final_run(kind, results[..at]) and 0 <= longest <= at
    invariant every length: Games {
      has_feat(Feat.run(kind, length), results[..at]) == (length <= longest)
    }

    run = if is_hit(kind, outcome) { run + 1 } else { 0 }
    longest = max(longest, run)
    prove every length: Games {
      has_feat(Feat.run(kind, length), results[..at + 1]) == (length <= longest)
    } by {
      run_after_game(Feat.run(kind, length), results[..at], outcome)
    }
  }

  longest
}

fn Feat.fullest_window(self, results: [Outcome]) -> Size {
  claim every end in 0..=results.size { window_hits(self, results, end) <= result }
  claim any end in 0..=results.size { window_hits(self, results, end) == result }

  var most: Size = 0
  for at in 0..results.size {
    window = results[max(at + 1 - @window, 0)..at + 1]
    hits = window.count(outcome => is_hit(@kind, outcome))
    prove hits == window_hits(self, results, at + 1)
    most = max(most, hits)
  }

  most
}

// Some games in a row: those from position `start` up to, but not including, `end`.
pub data Stretch { start: Size, end: Size } where start < end

// Whether this is the whole of a run that's long enough, or just one window with enough wins, and
// no later game completes the feat again.
pub spec fn is_latest(feat: Feat, results: [Outcome], stretch: Stretch) -> Bool {
  Stretch { start, end } = stretch
  if end > results.size { return false }

  is_whole_run = hit_count(feat.kind, results[start..end]) == end - start
    and (start == 0 or not is_hit(feat.kind, results[start - 1]))
    and (end == results.size or not is_hit(feat.kind, results[end]))
  hit_count(feat.kind, results[start..end]) >= feat.needed
    and (if feat.needed == feat.window { is_whole_run } else { end - start == feat.window })
    and every later in end + 1..=results.size { window_hits(feat, results, later) < feat.needed }
}

// Returns the whole of the latest run that's long enough, or the latest full window that has enough
// wins.
pub fn Feat.latest_in(self, results: [Outcome]) -> Stretch {
  proved require results.size >= @window and has_feat(self, results)
  claim never panics
  claim is_latest(self, results, result)

  // Those games would support the claim by themselves.
  claim result.end - result.start >= @window and has_feat(self, results[result.start..result.end])
  claim (result.end == results.size) == is_current(self, results)

  for last in reverse @window - 1..results.size {
    invariant every later in last + 1..=results.size { window_hits(self, results, later) < @needed }

    end = last + 1
    var start = end - @window
    if results[start..end].count(outcome => is_hit(@kind, outcome)) < @needed { continue }

    while @is_run() and start > 0 and is_hit(@kind, results[start - 1]) {
      invariant 0 <= start <= end - @window
      invariant if @is_run() {
        hit_count(@kind, results[start..end]) == end - start
      } else {
        start == end - @window
      }

      start -= 1
    }

    return Stretch { start, end }
  }

  panic("the season has the feat")
}
