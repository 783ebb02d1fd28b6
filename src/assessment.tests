import ./helpers { default_thresholds, out_of, spell }

fn assess_first_team(results: Str, feat: Feat) -> Assessment {
  assess(check(league.parse(results), 0, feat, must_be_current: false), default_thresholds())
}

test "a claim is refused if the team fell short, even if another team did it" {
  teams = league.parse("Rovers: WWDWL\nCity: WWWWW")
  expect check(teams, 0, Feat.run(:winning, 3), must_be_current: false) fails :falls_short(2)
  expect check(teams, 0, Feat.run(:unbeaten, 5), must_be_current: false) fails :falls_short(4)
  expect check(teams, 0, spell(4, 5), must_be_current: false) fails :falls_short(3)
}

test "a claim about more games than were played is refused" {
  expect check(
    league.parse("Rovers: WWW"),
    0,
    spell(3, 4),
    must_be_current: false,
  ) fails :too_few_games(3)
}

test "a claim that understates the run is counted as it was made" {
  expect assess_first_team("Rovers: WWWLL", Feat.run(:winning, 2)).team_chances == [out_of(9, 10)]
}

test "what is remarkable for one team can be ordinary in a league" {
  // 7 of the 924 rearrangements keep all six wins together.
  streak = Feat.run(:winning, 6)
  alone = "Rovers: WWWWWWLLLLLL\n"
  expect assess_first_team(alone, streak).wording == :remarkable

  others = List.filled_by(19, n => "Team {n}: WLWLWLWLWLWL\n").join("")
  among_equals = assess_first_team(alone + others, streak)
  expect among_equals.team_chances[0] == out_of(7, 924)
  expect among_equals.wording == :ordinary
}

test "a team that needed fewer games than the window did at least as well" {
  expect assess_first_team("Rovers: WWLWL\nCity: WWW", spell(3, 4)).team_chances[1] == out_of(1, 1)
}
