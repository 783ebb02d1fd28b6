// The whole command, on which names are one team and how they are printed.
import server/scenarios { CommandResult, run_command }
import ../helpers { headings }
import ../main { stopped, with_tool }

test "a direction mark on the rows that a team lost doesn't give it a streak" with scenarios {
  listed = """
    {headings}2026-08-01,Rovers,City,1,0
    2026-08-08,Rovers\u{200e},City,0,1
    2026-08-15,Rovers,City,1,0
    2026-08-22,Rovers\u{200e},City,0,1
    """
  with_tool(() => {
    expect run_command("- Rovers --matches --wins 2 --current", input: listed) == stopped(
      1,
      "refused: the results don't show 2 wins in a row for Rovers: their best is 1 win in a row",
    )
  })
}

test "a tab doesn't let a team be listed twice" with scenarios {
  with_tool(() => {
    expect run_command("- City --wins 2", input: "Mill Lane: WWLL\nMill\tLane: WWLL\nCity: LLWW\n")
      == stopped(2, "line 2: Mill Lane is listed twice")
  })
}

test "names are matched and printed without their control characters" with scenarios {
  listed = """
    date,home_team,away_team,home_score,away_score,note
    2026-08-01,\u{202a}Mill\tLane\u{202c},City \u{200f},2,0,"Rain, wind, hail, sleet, snow
    and sun"
    2026-08-08,City,"Mill
    Lane",0,1,"a, b, c, d, e, f, g"
    2026-08-15,Mill Lane,\u{2066}City\u{2069},0,3,
    2026-08-22,Ci\u{1}ty,mill\u{2028}lane\u{61c},1,1,

    """
  expected = """
    Claim: 2 wins in a row for Mill Lane
    Supported: their best is 2 wins in a row
    When: 2026-08-01 to 2026-08-08, ended 2 games ago
    Matches: 4 counted, 0 unplayed, 0 later

    Team       W  D  L  Best  Chance     Qualifying  Rearrangements
    Mill Lane  2  1  1     2  about 50%           6              12
    City       1  1  2     1  zero                0              12

    Mill Lane alone: about 50%
      exactly 1/2
    League-wide, assuming that teams are independent: about 50%
      exactly 1/2
    Thresholds for the league-wide chance: remarkable below 1%, unusual below 10%

    For air: 2 wins in a row for Mill Lane could well be chance: if each team's results came in a random order, and assuming that teams are independent, the chance that some team in this 2-team league would do at least as well is about 50%.

    """
  with_tool(() => {
    expect run_command("- 'Mill Lane\u{200e}' --matches --wins 2", input: listed)
      == CommandResult { stdout: expected }
    expect run_command("- 'Old\tTown \u{200e}' --matches --wins 2", input: listed)
      == stopped(2, "no team is called Old Town. The teams are Mill Lane, City")
  })
}

test "a curly apostrophe on the row that a team lost doesn't give it a streak" with scenarios {
  listed = """
    {headings}2026-08-01,St Mary's,City,1,0
    2026-08-08,St Mary’s,City,0,1
    2026-08-15,St Mary's,City,1,0
    """
  with_tool(() => {
    expect run_command("- \"St Mary's\" --matches --wins 2", input: listed) == stopped(
      1,
      "refused: the results don't show 2 wins in a row for St Mary's: their best is 1 win in a row",
    )
  })
}

test "a name with any apostrophe or hyphen is printed as it's first spelled" with scenarios {
  listed = """
    {headings}2026-08-01,St Mary\u{2019}s,Hay-on-Wye,1,0
    2026-08-08,Hay\u{2011}on\u{2011}Wye,St Mary's,2,0
    2026-08-15,St Mary\u{2bc}s,Hay\u{2013}on\u{2013}Wye,1,0
    2026-08-22,Hay-on-Wye,St Mary\u{2018}s,0,1
    2026-08-29,St Mary's,Hay\u{2212}on\u{2010}Wye,0,1

    """
  expected = """
    Claim: 2 wins in a row for St Mary’s
    Supported: their best is 2 wins in a row
    When: 2026-08-15 to 2026-08-22, ended 1 game ago
    Matches: 5 counted, 0 unplayed, 0 later

    Team        W  D  L  Best  Chance     Qualifying  Rearrangements
    St Mary’s   3  0  2     2  about 90%           9              10
    Hay-on-Wye  2  0  3     1  about 40%           4              10

    St Mary’s alone: about 90%
      exactly 9/10
    League-wide, assuming that teams are independent: about 94%
      exactly 47/50
    Thresholds for the league-wide chance: remarkable below 1%, unusual below 10%

    For air: 2 wins in a row for St Mary’s could well be chance: if each team's results came in a random order, and assuming that teams are independent, the chance that some team in this 2-team league would do at least as well is about 94%.

    """
  with_tool(() => {
    expect run_command("- \"St Mary's\" --matches --wins 2", input: listed)
      == CommandResult { stdout: expected }
  })
}

test "a team with no counted game is found by any spelling, and named as the file does"
    with scenarios {
  listed = "{headings}2026-08-01,Rovers,City,1,0\n2026-08-08,St Mary’s,City,,\n"
  with_tool(() => {
    expect run_command("- \"st\tmary's\u{200e}\" --matches --wins 1", input: listed) == stopped(
      1,
      "refused: the results don't show 1 win in a row for St Mary’s: they have no counted game",
    )
  })
}

test "an unknown team and the teams from letters are printed without control characters"
    with scenarios {
  with_tool(() => {
    expect run_command("- 'Old\tTown\u{200e}' --wins 2", input: "Mill\tLane: WWL\nCity: LLW\n")
      == stopped(2, "no team is called Old Town. The teams are Mill Lane, City")
  })
}

test "a line with no visible name is a mistake, and not a third team" with scenarios {
  input = "Rovers: WWLL\nCity: LLWW\n\u{200b}: WWLL\n"
  with_tool(() => {
    expect run_command("- Rovers --wins 2 --caption 120", input: input)
      == stopped(2, "line 3: there is no team before the colon")
  })
}
