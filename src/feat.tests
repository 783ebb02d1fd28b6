import ./helpers { letters_of, season, spell }

test "a draw ends a winning streak, but not an unbeaten run" {
  results = season("WWDWWWLW")
  expect Feat.run(:winning, 2).best_in(results) == 3
  expect Feat.run(:unbeaten, 2).best_in(results) == 6
}

test "a run counts at either end of the season, and doesn't wrap around" {
  expect Feat.run(:winning, 3).best_in(season(each("WWWLWW", "WWLWWW", "WWW"))) == 3
  expect Feat.run(:winning, 3).best_in(season("LDL")) == 0
}

test "a hot spell is the most wins in any window" {
  expect spell(3, 4).best_in(season("WLLWWDWLLW")) == 3
  expect spell(3, 5).best_in(season("WWDDDWW")) == 2
}

test "a season that is shorter than the window is one window" {
  expect spell(2, 10).best_in(season("WLW")) == 2
}

test "a feat is described as a commentator would say it" {
  expect Feat.run(:winning, 8).description() == "8 wins in a row"
  expect Feat.run(:unbeaten, 12).description() == "12 games unbeaten"
  expect spell(9, 10).description() == "9 wins in 10 games"
  expect spell(1, 3).description() == "1 win in 3 games"
}

test "the best run is the longest, whatever length was claimed" (
  results: List<Outcome>,
  claimed: Games,
) {
  letters = letters_of(results)
  streaks = letters.replace("d", "l").split('l').map(run => run.size)
  expect Feat.run(:winning, claimed).best_in(results) == streaks.max()
  expect Feat.run(:unbeaten, claimed).best_in(results)
    == letters.split('l').map(run => run.size).max()
}

test "the latest run that's long enough is given whole" {
  expect Feat.run(:winning, 2).latest_in(season("WWWWLWWWLW")) == Stretch { start: 5, end: 8 }
  expect Feat.run(:winning, 4).latest_in(season("WWWWLWWWLW")) == Stretch { start: 0, end: 4 }
  expect Feat.run(:unbeaten, 1).latest_in(season("WLDWD")) == Stretch { start: 2, end: 5 }
}

test "the latest hot spell is one full window, even if it starts or ends with a miss" {
  expect spell(3, 4).latest_in(season("WWWWWLL")) == Stretch { start: 2, end: 6 }
  expect spell(2, 4).latest_in(season("LLLWW")) == Stretch { start: 1, end: 5 }
  expect spell(2, 4).latest_in(season("WWLLL")) == Stretch { start: 0, end: 4 }
}
