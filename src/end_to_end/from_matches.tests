// The whole command, working from a list of matches.
import server/scenarios { CommandResult, run_command }
import ../helpers { headings, stray_quote }
import ../main { stopped, with_tool }

const seven_rounds = """
  Round,Date,Away_Team,Home_Team,Home_Score,Away_Score
  1,2026-08-01,City,Rovers,0,1
  1,2026-08-01,"Hove, Albion",United,2,2
  2,2026-09-09,United,Rovers,10,9
  2,2026-08-08,"Hove, Albion",City,1,0
  3,2026-08-15,Rovers,"Hove, Albion",1,1
  3,2026-08-15,City,United,0,3

  4,2026-08-22,Rovers,City,2,0
  4,2026-08-22,United,"Hove, Albion",0,1
  5,2026-08-29, ROVERS ,United,1,2
  5,2026-08-29,City,"Hove, Albion",2,0
  6,2026-09-05,"Hove, Albion",Rovers,3,0
  6,2026-09-05,United,City,1,1
  7,2026-09-12,City,Rovers,,

  """

test "the whole report on a current streak, with a postponed match" with scenarios {
  expected = """
    Claim: 3 wins in a row for Rovers
    Supported: their best is 3 wins in a row
    When: 2026-08-29 to 2026-09-09, still going
    Matches: 12 counted, 1 unplayed, 0 later

    Team          W  D  L  Best  Chance     Qualifying  Rearrangements
    Rovers        3  1  2     3  about 20%          12              60
    City          4  1  1     4  about 60%          18              30
    United        1  2  3     1  zero                0              60
    Hove, Albion  1  2  3     1  zero                0              60

    Rovers alone: about 20%
      exactly 1/5
    League-wide, assuming that teams are independent: about 68%
      exactly 17/25
    Thresholds for the league-wide chance: remarkable below 1%, unusual below 10%

    For air: 3 wins in a row for Rovers could well be chance: if each team's results came in a random order, and assuming that teams are independent, the chance that some team in this 4-team league would do at least as well is about 68%.

    """
  with_tool(() => {
    expect run_command("- Rovers --matches --wins 3 --current", input: seven_rounds)
      == CommandResult { stdout: expected }
  })
}

test "doubleheaders, and the latest run when an earlier one was longer" with scenarios {
  listed = """
    date,game,home_team,away_team,home_score,away_score
    2026-06-05,1,Gulls,Herons,3,2
    2026-06-05,2,Gulls,Herons,3,2
    2026-06-06,1,Herons,Gulls,1,4
    2026-06-06,2,Herons,Gulls,5,0
    2026-06-01,1,Gulls,Herons,7,0
    2026-06-02,1,Gulls,Herons,2,1
    2026-06-03,1,Gulls,Herons,6,5
    2026-06-03,2,Gulls,Herons,1,0
    2026-06-04,1,Gulls,Herons,0,8

    """
  expected = """
    Claim: 2 wins in a row for Gulls
    Supported: their best is 4 wins in a row
    When: 2026-06-05 to 2026-06-06, ended 1 game ago
    Matches: 9 counted, 0 unplayed, 0 later

    Team    W  D  L  Best  Chance     Qualifying  Rearrangements
    Gulls   7  0  2     4  100%               36              36
    Herons  2  0  7     1  about 23%           8              36

    Gulls alone: 100%
      exactly 1/1
    League-wide, assuming that teams are independent: 100%
      exactly 1/1
    Thresholds for the league-wide chance: remarkable below 1%, unusual below 10%
    Caution: Gulls would have done this in any order of their results, so these odds can't judge the claim.

    For air: 2 wins in a row for Gulls could well be chance: if each team's results came in a random order, and assuming that teams are independent, the chance that some team in this 2-team league would do at least as well is 100%.

    """
  with_tool(() => {
    expect run_command("- Gulls --matches --wins 2", input: listed)
      == CommandResult { stdout: expected }
  })
}

test "a name that may be misspelled gets a caution" with scenarios {
  listed = """
    date,home_team,away_team,home_score,away_score
    2026-08-01,Rovers,City,2,0
    2026-08-08,City,Rovres,1,0
    2026-08-15,Rovers,City,1,0
    2026-08-22,City,Rovers,4,0

    """
  expected = """
    Claim: 2 wins in a row for Rovers
    Supported: their best is 2 wins in a row
    When: 2026-08-01 to 2026-08-15, ended 1 game ago
    Matches: 4 counted, 0 unplayed, 0 later

    Team    W  D  L  Best  Chance     Qualifying  Rearrangements
    Rovers  2  0  1     2  about 67%           2               3
    City    2  0  2     1  about 50%           3               6
    Rovres  0  0  1     0  zero                0               1

    Rovers alone: about 67%
      exactly 2/3
    League-wide, assuming that teams are independent: about 84%
      exactly 5/6
    Thresholds for the league-wide chance: remarkable below 1%, unusual below 10%
    Caution: few matches for Rovres. Check the spelling.

    For air: 2 wins in a row for Rovers could well be chance: if each team's results came in a random order, and assuming that teams are independent, the chance that some team in this 3-team league would do at least as well is about 84%.

    """
  with_tool(() => {
    expect run_command("- Rovers --matches --wins 2", input: listed)
      == CommandResult { stdout: expected }
  })
}

test "the caution on spelling comes before the one that the odds can't judge" with scenarios {
  listed = """
    date,home_team,away_team,home_score,away_score
    2026-08-01,Rovers,City,2,0
    2026-08-08,City,Rovres,1,0
    2026-08-15,Rovers,City,1,0

    """
  expected = """
    Claim: 2 wins in a row for Rovers
    Supported: their best is 2 wins in a row
    When: 2026-08-01 to 2026-08-15, still going
    Matches: 3 counted, 0 unplayed, 0 later

    Team    W  D  L  Best  Chance  Qualifying  Rearrangements
    Rovers  2  0  0     2  100%             1               1
    City    1  0  2     1  zero             0               3
    Rovres  0  0  1     0  zero             0               1

    Rovers alone: 100%
      exactly 1/1
    League-wide, assuming that teams are independent: 100%
      exactly 1/1
    Thresholds for the league-wide chance: remarkable below 1%, unusual below 10%
    Caution: few matches for Rovres. Check the spelling.
    Caution: Rovers would have done this in any order of their results, so these odds can't judge the claim.

    For air: 2 wins in a row for Rovers could well be chance: if each team's results came in a random order, and assuming that teams are independent, the chance that some team in this 3-team league would do at least as well is 100%.

    """
  with_tool(() => {
    expect run_command("- Rovers --matches --wins 2", input: listed)
      == CommandResult { stdout: expected }
  })
}

test "a spreadsheet's empty rows are passed over" with scenarios {
  rows = [
    ",,,,",
    "date,home_team,away_team,home_score,away_score",
    "2026-08-01,Rovers,City,2,0",
    ",,,,",
    "2026-08-08,City,Rovers,0,1",
    `"", ,`,
    "2026-08-15,Rovers,City,0,3",
    "2026-08-22,City,Rovers,,",
    ",,,,,,",
  ]
  expected = """
    Claim: 2 wins in a row for Rovers
    Supported: their best is 2 wins in a row
    When: 2026-08-01 to 2026-08-08, ended 1 game ago
    Matches: 3 counted, 1 unplayed, 0 later

    Team    W  D  L  Best  Chance     Qualifying  Rearrangements
    Rovers  2  0  1     2  about 67%           2               3
    City    1  0  2     1  zero                0               3

    Rovers alone: about 67%
      exactly 2/3
    League-wide, assuming that teams are independent: about 67%
      exactly 2/3
    Thresholds for the league-wide chance: remarkable below 1%, unusual below 10%

    For air: 2 wins in a row for Rovers could well be chance: if each team's results came in a random order, and assuming that teams are independent, the chance that some team in this 2-team league would do at least as well is about 67%.

    """
  with_tool(() => {
    expect run_command("- Rovers --matches --wins 2", input: rows.join("\r\n") + "\r\n")
      == CommandResult { stdout: expected }
  })
}

test "a mistake in the matches" with scenarios {
  listed = """
    {headings}2026-02-14,Rovers,City,2,0
    2026-02-21,City,Rovers,0,1
    2026-02-29,Rovers,City,,
    """
  with_tool(() => {
    expect run_command("- Rovers --matches --wins 2", input: listed)
      == stopped(2, "line 4: '2026-02-29' is not a real date, written as YYYY-MM-DD")
    expect run_command("league Rovers --matches --wins 2")
      == stopped(2, "line 1: no column is called date")
    expect run_command("- Rovers --matches --wins 2", input: each("", headings, ",,,,\n"))
      == stopped(2, "the results have no teams")
  })
}

test "ditto marks don't swallow the match between them" with scenarios {
  listed = """
    date,home_team,away_team,home_score,away_score,ground
    2026-08-01,Rovers,City,1,0,Park
    2026-08-08,Rovers,City,1,0,"
    2026-08-15,Rovers,City,0,1,"
    2026-08-22,Rovers,City,1,0,Park

    """
  with_tool(() => {
    expect run_command("- Rovers --matches --wins 3 --current", input: listed)
      == stopped(2, "line 3: {stray_quote}")
  })
}

test "nor do ditto marks in three columns, in a file from Windows" with scenarios {
  rows = [
    "date,home_team,away_team,home_score,away_score,ground,referee,cup",
    "2026-08-01,Rovers,City,1,0,Park,Ames,League",
    `2026-08-08,Rovers,City,1,0,",","`,
    `2026-08-15,Rovers,City,0,1,",","`,
    "2026-08-22,Rovers,City,1,0,Park,Ames,League",
  ]
  with_tool(() => {
    expect run_command("- Rovers --matches --wins 3", input: rows.join("\r\n") + "\r\n")
      == stopped(2, "line 3: {stray_quote}")
  })
}

test "a team with no counted game is refused, and one that no row names is a mistake"
    with scenarios {
  listed = "{headings}2026-08-01,Rovers,City,{each("1,0", ",")}\n2026-08-08,Town,City,,\n"
  with_tool(() => {
    expect run_command("- TOWN --matches --wins 1", input: listed) == stopped(
      1,
      "refused: the results don't show 1 win in a row for Town: they have no counted game",
    )
    expect run_command("- United --matches --wins 1", input: listed)
      == stopped(2, "no team is called United. The teams are Rovers, City, Town")
  })
}

test "a hot spell until a day" with scenarios {
  expected = """
    Claim: 3 wins in 4 games for City
    Supported: their best is 4 wins in 4 games
    When: 2026-08-08 to 2026-08-29, ended 1 game ago
    Matches: 11 counted, 1 unplayed, 1 later

    Team          W  D  L  Best  Chance     Qualifying  Rearrangements
    Rovers        2  1  2     2  zero                0              30
    City          4  1  1     4  about 94%          28              30
    United        1  2  2     1  zero                0              30
    Hove, Albion  1  2  3     1  zero                0              60

    City alone: about 94%
      exactly 14/15
    League-wide, assuming that teams are independent: about 94%
      exactly 14/15
    Thresholds for the league-wide chance: remarkable below 1%, unusual below 1/2

    For air: 3 wins in 4 games for City could well be chance: if each team's results came in a random order, and assuming that teams are independent, the chance that some team in this 4-team league would do at least as well is about 94%.

    """
  with_tool(() => {
    expect run_command(
      "- city --matches --wins 3 --within 4 --until 2026-09-05 --unusual 1/2",
      input: seven_rounds,
    ) == CommandResult { stdout: expected }
  })
}

test "an unbeaten run at home" with scenarios {
  listed = """
    date,home_team,away_team,home_score,away_score
    2026-08-01,Rovers,City,2,0
    2026-08-08,City,Rovers,1,0
    2026-08-15,Rovers,Wanderers,0,0
    2026-08-22,City,Wanderers,0,1
    2026-08-29,Rovers,City,3,1
    2026-09-05,City,Rovers,2,2
    2026-09-12,Rovers,Wanderers,0,2
    2026-09-19,Wanderers,Rovers,,

    """
  expected = """
    Claim: 3 games unbeaten at home for Rovers
    Supported: their best is 3 games unbeaten at home
    When: 2026-08-01 to 2026-08-29, ended 1 game ago
    Matches: 7 counted, 1 unplayed, 0 later

    Team    W  D  L  Best  Chance     Qualifying  Rearrangements
    Rovers  2  1  1     3  about 50%           6              12
    City    1  1  1     1  zero                0               6

    Rovers alone: about 50%
      exactly 1/2
    League-wide, assuming that teams are independent: about 50%
      exactly 1/2
    Thresholds for the league-wide chance: remarkable below 1%, unusual below 10%

    For air: 3 games unbeaten at home for Rovers could well be chance: if each team's results came in a random order, and assuming that teams are independent, the chance that some team in this 2-team league would do at least as well is about 50%.

    """
  with_tool(() => {
    expect run_command("- Rovers --matches --unbeaten 3 --venue home", input: listed)
      == CommandResult { stdout: expected }
  })
}

test "a current hot spell away from home, until a day" with scenarios {
  listed = """
    date,home_team,away_team,home_score,away_score
    2026-07-18,City,Rovers,3,0
    2026-07-25,Town,Rovers,1,0
    2026-08-01,City,Rovers,0,1
    2026-08-04,Rovers,City,0,2
    2026-08-08,Town,Rovers,2,0
    2026-08-11,City,Town,1,1
    2026-08-15,City,Rovers,1,1
    2026-08-18,Town,City,0,1
    2026-08-22,Town,Rovers,0,3
    2026-08-25,Rovers,Town,1,0
    2026-08-29,City,Rovers,2,2
    2026-09-01,Town,City,3,0
    2026-09-05,Town,Rovers,1,2
    2026-09-12,City,Rovers,4,0
    2026-09-19,Rovers,Town,,

    """
  expected = """
    Claim: 2 wins in 3 games away from home for Rovers
    Supported: their best is 2 wins in 3 games away from home
    When: 2026-08-22 to 2026-09-05, still going
    Matches: 13 counted, 1 unplayed, 1 later

    Team    W  D  L  Best  Chance     Qualifying  Rearrangements
    City    2  0  1     2  100%                3               3
    Rovers  3  2  3     2  about 93%         520             560
    Town    0  1  1     0  zero                0               2

    Rovers alone: about 93%
      exactly 13/14
    League-wide, assuming that teams are independent: 100%
      exactly 1/1
    Thresholds for the league-wide chance: remarkable below 1%, unusual below 10%

    For air: 2 wins in 3 games away from home for Rovers could well be chance: if each team's results came in a random order, and assuming that teams are independent, the chance that some team in this 3-team league would do at least as well is 100%.

    """
  options = "--matches --wins 2 --within 3 --venue away --until 2026-09-05 --current"
  with_tool(() => {
    expect run_command("- Rovers {options}", input: listed) == CommandResult { stdout: expected }
  })
}

test "a refusal names the venue" with scenarios {
  (claimed, reason) = each(
    (
      "--wins 2",
      "2 wins in a row away from home for Rovers: their best is 1 win in a row away from home",
    ),
    (
      "--wins 1 --within 4",
      "1 win in 4 games away from home for Rovers: they have played only 3 games away from home",
    ),
    (
      "--wins 1 --current --until 2026-08-14",
      "1 win in a row away from home for Rovers: they have no counted game away from home",
    ),
  )
  with_tool(() => {
    expect run_command("- Rovers --matches --venue away {claimed}", input: seven_rounds)
      == stopped(1, "refused: the results don't show {reason}")
  })
}

test "the message about memory names the venue" with scenarios {
  on_one_day =
    List.filled_by(162, at => "2026-08-01,Sox,Cubs,{at},{if at < 100 { 0 } else { 999 }}\n")
  over_six_months = List.filled_by(162, at => {
    date = "2026-0{4 + at / 27}-{(1 + at % 27).zero_pad(2)}"
    "{date},Sox,Cubs,{if at < 100 { 2 } else { 0 }},1\n"
  })

  rows = each(on_one_day, over_six_months)
  with_tool(() => {
    ran = run_command(
      "- Sox --matches --venue home --wins 30 --within 40",
      input: headings + rows.join(""),
    )
    expect ran.exit_code == 4 and ran.stdout == ""
    expect ran.stderr.starts_with("streak: the results show 30 wins in 40 games at home, but ")
  })
}

test "a row that's repeated after the last day is still a mistake" with scenarios {
  listed = """
    {headings}2026-08-01,Rovers,City,2,0
    2026-08-08,City,Rovers,0,1

    2026-08-15,Rovers,City,1,0
    2026-08-15,Rovers,City,1,0
    """
  with_tool(() => {
    expect run_command("- Rovers --matches --wins 2 --until 2026-08-08", input: listed) == stopped(
      2,
      "line 6: this repeats line 5. If they're two games, add a column that tells them apart",
    )
  })
}
