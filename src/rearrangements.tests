import ./helpers { out_of, spell }

// Writes out every rearrangement, as letters.
fn written_out(wins: Int, draws: Int, losses: Int) -> List<Text> {
  if wins < 0 or draws < 0 or losses < 0 { return [] }
  if wins + draws + losses == 0 { return [""] }
  written_out(wins - 1, draws, losses).map(rest => "W{rest}")
    + written_out(wins, draws - 1, losses).map(rest => "D{rest}")
    + written_out(wins, draws, losses - 1).map(rest => "L{rest}")
}

test "a rearrangement with two streaks counts once" {
  // Of WWWWL, WWWLW, WWLWW, WLWWW and LWWWW, each has two wins in a row in several places.
  expect chance_of_run(Feat.run(:winning, 2), Totals { wins: 4, draws: 0, losses: 1 })
    == out_of(5, 5)
}

test "runs agree with writing out every rearrangement" {
  totals = Totals { wins: each(0..=4), draws: each(0..=3), losses: each(0..=3) }
  seasons = written_out(totals.wins, totals.draws, totals.losses)
  for length in 1..=8 {
    streaks = seasons.count(season => season.contains("W".repeat(length)))
    expect chance_of_run(Feat.run(:winning, length), totals) == out_of(streaks, seasons.size)

    unbeaten = seasons.count(season => season.split('L').any(run => run.size >= length))
    expect chance_of_run(Feat.run(:unbeaten, length), totals) == out_of(unbeaten, seasons.size)
  }
}

fn has_spell(season: Str, wins: Int, games: Int) -> Bool {
  for start in 0..season.size {
    if season[start..].first_bytes(games).count("W") >= wins { return true }
  }

  false
}

test "hot spells agree with writing out every rearrangement" {
  totals = Totals { wins: each(0..=5), draws: each(0..=2), losses: each(0..=2) }
  seasons = written_out(totals.wins, totals.draws, totals.losses)
  for games in 1..=7 {
    for wins in 1..=games {
      hot = seasons.count(season => has_spell(season, wins, games))
      expect chances(spell(wins, games), [totals]) == [out_of(hot, seasons.size)]
    }
  }
}
