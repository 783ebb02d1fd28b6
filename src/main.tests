// These tests run the real main on a simulated machine.
import server/scenarios { CommandResult, run_command, write_file }
import ./helpers { headings, letters_of, spell }
import ./league { Outcome }

// Small enough to count by hand.
const results = "Rovers: WWWDL\nCity: LLDWW\nAthletic: LWLL\n"

fn with_tool(scene: fn()) {
  scenarios.run(main, autostart: false, files: [("league", results)], scene)
}

fn stopped(exit_code: u8, message: Str) -> CommandResult {
  CommandResult { exit_code, stderr: "streak: {message}\n" }
}

test "the whole report on a streak" with scenarios {
  with_tool(() => {
    expect run_command("league rovers --wins 2") == CommandResult {
      stdout: """
        Claim: 2 wins in a row for Rovers
        Supported: their best is 3 wins in a row

        Team      W  D  L  Best  Chance     Qualifying  Rearrangements
        Rovers    3  1  1     3  about 90%          18              20
        City      2  1  2     2  about 40%          12              30
        Athletic  1  0  3     1  zero                0               4

        Rovers alone: about 90%
          exactly 9/10
        League-wide, assuming that teams are independent: about 94%
          exactly 47/50
        Thresholds for the league-wide chance: remarkable below 1%, unusual below 10%

        For air: 2 wins in a row for Rovers could well be chance: if each team's results came in a random order, and assuming that teams are independent, the chance that some team in this 3-team league would do at least as well is about 94%.

        """,
    }
  })
}

test "an unbeaten run and a hot spell, for a team that isn't listed first" with scenarios {
  with_tool(() => {
    unbeaten = run_command("league City --unbeaten 3").stdout
    expect unbeaten.contains("City alone: about 30%\n  exactly 3/10\n")
    expect unbeaten.contains("independent: about 86%\n  exactly 43/50\n")
    expect unbeaten.contains("For air: 3 games unbeaten for City could well be chance")

    hot = run_command("- City --wins 2 --within 3", input: results).stdout
    expect hot.contains("City alone: about 70%\n  exactly 7/10\n")
    expect hot.contains("For air: 2 wins in 3 games for City could well be chance")
    expect hot.ends_with(" is 100%.\n")
  })
}

test "the wording follows the thresholds by the league's chance, and not the team's"
    with scenarios {
  // The chance is 30% for City alone, and 86% for the league.
  (options, phrase) = each(
    ("--remarkable 50% --unusual 86%", "could well be chance"),
    ("--remarkable 86% --unusual 86.01%", "looks unusual"),
    ("--remarkable 7/8 --unusual 7/8", "looks remarkable"),
  )
  with_tool(() => {
    expect run_command("league City --unbeaten 3 {options}").stdout.contains("for City {phrase}:")
  })
}

test "results that can't be a whole league get a caution, just above the sentence" with scenarios {
  with_tool(() => {
    report = run_command("- Rovers --wins 3", input: "Rovers: WWWDL").stdout
    expect report.contains("10%\nCaution: the teams' wins, draws and losses don't match up.")
    expect report.contains("may be too low.\n\nFor air: ")
  })
}

test "a perfect record gets a caution that the odds can't judge it" with scenarios {
  expected = """
    Claim: 20 wins in a row for Rovers
    Supported: their best is 20 wins in a row

    Team     W  D  L  Best  Chance  Qualifying  Rearrangements
    Rovers  20  0  0    20  100%             1               1
    City     2  1  7     1  zero             0             360

    Rovers alone: 100%
      exactly 1/1
    League-wide, assuming that teams are independent: 100%
      exactly 1/1
    Thresholds for the league-wide chance: remarkable below 1%, unusual below 10%
    Caution: the teams' wins, draws and losses don't match up. If a team or a game is missing, the league-wide chance may be too low.
    Caution: Rovers would have done this in any order of their results, so these odds can't judge the claim.

    For air: 20 wins in a row for Rovers could well be chance: if each team's results came in a random order, and assuming that teams are independent, the chance that some team in this 2-team league would do at least as well is 100%.

    """
  with_tool(() => {
    expect run_command("- Rovers --wins 20", input: "Rovers: {"W".repeat(20)}\nCity: LLWLLDLLWL\n")
      == CommandResult { stdout: expected }
    expect run_command("- Rovers --unbeaten 5 --caption 120", input: "Rovers: WDWWD\nCity: LDLLD\n")
      == CommandResult {
        stdout: "5 games unbeaten for Rovers could well be chance: 100% league-wide, if teams are independent\n",
        stderr: "Caution: Rovers would have done this in any order of their results, so these odds can't judge the claim.\n",
      }
  })
}

test "neither a chance just under 100% nor another team's 100% brings that caution" with scenarios {
  with_tool(() => {
    report = run_command(
      "- Rovers --wins 100",
      input: "Rovers: L{"W".repeat(198)}\nCity: {"W".repeat(100)}",
    ).stdout
    expect report.contains("Rovers alone: over 99%") and report.ends_with(" is 100%.\n")
    expect not report.contains("in any order")
  })
}

test "a refused claim gets a reason, and nothing for air" with scenarios {
  (claimed, reason) = each(
    ("--wins 3", "3 wins in a row for City: their best is 2 wins in a row"),
    ("--unbeaten 4", "4 games unbeaten for City: their best is 3 games unbeaten"),
    ("--wins 3 --within 5", "3 wins in 5 games for City: their best is 2 wins in 5 games"),
    ("--wins 2 --within 6", "2 wins in 6 games for City: they have played only 5 games"),
  )
  with_tool(() => {
    expect run_command("league City {claimed}")
      == stopped(1, "refused: the results don't show {reason}")
  })
}

test "--current refuses a claim that has ended" with scenarios {
  (claimed, words, ago) = each(
    ("--wins 3", "3 wins in a row", "2 games"),
    ("--unbeaten 2", "2 games unbeaten", "1 game"),
    ("--wins 3 --within 4", "3 wins in 4 games", "1 game"),
  )
  refusal = "refused: the results don't show {words} for Rovers: it isn't current"
  with_tool(() => {
    expect run_command("league Rovers {claimed} --current")
      == stopped(1, "{refusal}, since it ended {ago} ago")
    expect run_command(
      "- Rovers --wins 3 --current",
      input: "Rovers: WWWLW\nCity: LLLWL\n",
    ).exit_code == 1
  })
}

test "--current changes nothing in a report" with scenarios {
  claimed = each("City --wins 2", "City --unbeaten 2", "Rovers --wins 2 --within 4")
  with_tool(() => {
    ran = run_command("league {claimed} --current")
    expect ran.exit_code == 0 and ran == run_command("league {claimed}")
  })
}

test "a mistake on the command line" with scenarios {
  one_claim = "make one claim: --wins N, --wins N --within GAMES, or --unbeaten N"
  (arguments, message) = each(
    ("league City", one_claim),
    ("league City --wins 2 --unbeaten 2", one_claim),
    ("league City --unbeaten 2 --within 3", one_claim),
    ("league City --wins 3 --within 2", "3 wins don't fit within 2 games"),
    ("league City --wins 0", "--wins: has to be 1 or more (see --help)"),
    (
      "league City --wins 2 --unusual 5",
      "--unusual has to be a chance, such as 0.5% or 1/200 (see --help)",
    ),
    ("league City --wins 2 --remarkable 20%", "--remarkable (20%) can't be above --unusual (10%)"),
    ("league City --wins 2 --until 2026-08-01", "--until needs --matches (see --help)"),
    ("league City --wins 2 --venue home", "--venue needs --matches (see --help)"),
    (
      "league City --wins 2 --matches --until 2026-02-29",
      "--until must be a date, such as 2026-01-02 (see --help)",
    ),
    (
      "league City --wins 2 --matches --venue neutral",
      "--venue has to be one of home, away (see --help)",
    ),
    ("league Town --wins 2", "no team is called Town. The teams are Rovers, City, Athletic"),
    ("missing City --wins 2", "\"missing\": no such file or folder"),
  )
  with_tool(() => { expect run_command(arguments) == stopped(2, message) })
}

test "a mistake in the results" with scenarios {
  with_tool(() => {
    expect run_command("- City --wins 1", input: "City: W\nTown: W?")
      == stopped(2, "line 2: '?' is not a result: use W, D or L")
    expect run_command("- City --wins 1", input: "# Nothing yet")
      == stopped(2, "the results have no teams")

    write_file("latin1", concat(["Atl", [u8(0xe9)], "tico: W"]))
    expect run_command("latin1 City --wins 1") == stopped(2, "the results aren't UTF-8 text")
  })
}

// Long enough that a wide window needs gigabytes.
const sox_season: Text = "Sox: {"W".repeat(100)}{"L".repeat(62)}"

test "a window that needs more memory than is allowed stops before the counting" with scenarios {
  advice = "GB of memory. Claim a shorter window, or allow that with --memory"
  with_tool(() => {
    expect run_command("- Sox --wins 30 --within 40", input: sox_season) == stopped(
      4,
      "the results show 30 wins in 40 games, but the exact odds need about 2,493 {advice}",
    )
    expect run_command("- Sox --wins 18 --within 25 --memory 1", input: sox_season).exit_code == 4
  })
}

test "--memory allows as much as it says, and 4 GB by default" with scenarios {
  teams = league.parse(sox_season)
  expect check_memory(spell(30, 40), teams, 2493) succeeds
  expect check_memory(spell(30, 40), teams, 2492) fails Stop { trouble: :needs_memory, .. }

  with_tool(() => {
    expect run_command("--help").stdout.contains("more memory than this (4 by default)")
    expect run_command("- Sox --wins 23 --within 30", input: sox_season) == stopped(
      4,
      "the results show 23 wins in 30 games, but the exact odds need about 7 GB of memory. Claim a shorter window, or allow that with --memory",
    )
  })
}

test "a window that was measured at 4.7 GB is stopped when 4 are allowed" {
  teams = league.parse(sox_season)
  expect check_memory(spell(73, 77), teams, 4) fails Stop { trouble: :needs_memory, .. }
}

// ## From a list of matches
const seven_rounds = """
  Round,Date,Away_Team,Home_Team,Home_Score,Away_Score
  1,2026-08-01,City,Rovers,0,1
  1,2026-08-01,"Hove, Albion",United,2,2
  2,2026-09-09,United,Rovers,10,9
  2,2026-08-08,"Hove, Albion",City,1,0
  3,2026-08-15,Rovers,"Hove, Albion",1,1
  3,2026-08-15,City,United,0,3

  4,2026-08-22,Rovers,City,2,0
  4,2026-08-22,United,"Hove, Albion",0,1
  5,2026-08-29, ROVERS ,United,1,2
  5,2026-08-29,City,"Hove, Albion",2,0
  6,2026-09-05,"Hove, Albion",Rovers,3,0
  6,2026-09-05,United,City,1,1
  7,2026-09-12,City,Rovers,,

  """

test "the whole report on a current streak, with a postponed match" with scenarios {
  expected = """
    Claim: 3 wins in a row for Rovers
    Supported: their best is 3 wins in a row
    When: 2026-08-29 to 2026-09-09, still going
    Matches: 12 counted, 1 unplayed, 0 later

    Team          W  D  L  Best  Chance     Qualifying  Rearrangements
    Rovers        3  1  2     3  about 20%          12              60
    City          4  1  1     4  about 60%          18              30
    United        1  2  3     1  zero                0              60
    Hove, Albion  1  2  3     1  zero                0              60

    Rovers alone: about 20%
      exactly 1/5
    League-wide, assuming that teams are independent: about 68%
      exactly 17/25
    Thresholds for the league-wide chance: remarkable below 1%, unusual below 10%

    For air: 3 wins in a row for Rovers could well be chance: if each team's results came in a random order, and assuming that teams are independent, the chance that some team in this 4-team league would do at least as well is about 68%.

    """
  with_tool(() => {
    expect run_command("- Rovers --matches --wins 3 --current", input: seven_rounds)
      == CommandResult { stdout: expected }
  })
}

test "doubleheaders, and the latest run when an earlier one was longer" with scenarios {
  listed = """
    date,game,home_team,away_team,home_score,away_score
    2026-06-05,1,Gulls,Herons,3,2
    2026-06-05,2,Gulls,Herons,3,2
    2026-06-06,1,Herons,Gulls,1,4
    2026-06-06,2,Herons,Gulls,5,0
    2026-06-01,1,Gulls,Herons,7,0
    2026-06-02,1,Gulls,Herons,2,1
    2026-06-03,1,Gulls,Herons,6,5
    2026-06-03,2,Gulls,Herons,1,0
    2026-06-04,1,Gulls,Herons,0,8

    """
  expected = """
    Claim: 2 wins in a row for Gulls
    Supported: their best is 4 wins in a row
    When: 2026-06-05 to 2026-06-06, ended 1 game ago
    Matches: 9 counted, 0 unplayed, 0 later

    Team    W  D  L  Best  Chance     Qualifying  Rearrangements
    Gulls   7  0  2     4  100%               36              36
    Herons  2  0  7     1  about 23%           8              36

    Gulls alone: 100%
      exactly 1/1
    League-wide, assuming that teams are independent: 100%
      exactly 1/1
    Thresholds for the league-wide chance: remarkable below 1%, unusual below 10%
    Caution: Gulls would have done this in any order of their results, so these odds can't judge the claim.

    For air: 2 wins in a row for Gulls could well be chance: if each team's results came in a random order, and assuming that teams are independent, the chance that some team in this 2-team league would do at least as well is 100%.

    """
  with_tool(() => {
    expect run_command("- Gulls --matches --wins 2", input: listed)
      == CommandResult { stdout: expected }
  })
}

test "a name that may be misspelled gets a caution" with scenarios {
  listed = """
    date,home_team,away_team,home_score,away_score
    2026-08-01,Rovers,City,2,0
    2026-08-08,City,Rovres,1,0
    2026-08-15,Rovers,City,1,0
    2026-08-22,City,Rovers,4,0

    """
  expected = """
    Claim: 2 wins in a row for Rovers
    Supported: their best is 2 wins in a row
    When: 2026-08-01 to 2026-08-15, ended 1 game ago
    Matches: 4 counted, 0 unplayed, 0 later

    Team    W  D  L  Best  Chance     Qualifying  Rearrangements
    Rovers  2  0  1     2  about 67%           2               3
    City    2  0  2     1  about 50%           3               6
    Rovres  0  0  1     0  zero                0               1

    Rovers alone: about 67%
      exactly 2/3
    League-wide, assuming that teams are independent: about 84%
      exactly 5/6
    Thresholds for the league-wide chance: remarkable below 1%, unusual below 10%
    Caution: few matches for Rovres. Check the spelling.

    For air: 2 wins in a row for Rovers could well be chance: if each team's results came in a random order, and assuming that teams are independent, the chance that some team in this 3-team league would do at least as well is about 84%.

    """
  with_tool(() => {
    expect run_command("- Rovers --matches --wins 2", input: listed)
      == CommandResult { stdout: expected }
  })
}

test "a spreadsheet's empty rows are passed over" with scenarios {
  rows = [
    ",,,,",
    "date,home_team,away_team,home_score,away_score",
    "2026-08-01,Rovers,City,2,0",
    ",,,,",
    "2026-08-08,City,Rovers,0,1",
    `"", ,`,
    "2026-08-15,Rovers,City,0,3",
    "2026-08-22,City,Rovers,,",
    ",,,,,,",
  ]
  expected = """
    Claim: 2 wins in a row for Rovers
    Supported: their best is 2 wins in a row
    When: 2026-08-01 to 2026-08-08, ended 1 game ago
    Matches: 3 counted, 1 unplayed, 0 later

    Team    W  D  L  Best  Chance     Qualifying  Rearrangements
    Rovers  2  0  1     2  about 67%           2               3
    City    1  0  2     1  zero                0               3

    Rovers alone: about 67%
      exactly 2/3
    League-wide, assuming that teams are independent: about 67%
      exactly 2/3
    Thresholds for the league-wide chance: remarkable below 1%, unusual below 10%

    For air: 2 wins in a row for Rovers could well be chance: if each team's results came in a random order, and assuming that teams are independent, the chance that some team in this 2-team league would do at least as well is about 67%.

    """
  with_tool(() => {
    expect run_command("- Rovers --matches --wins 2", input: rows.join("\r\n") + "\r\n")
      == CommandResult { stdout: expected }
  })
}

test "a mistake in the matches" with scenarios {
  listed = """
    {headings}2026-02-14,Rovers,City,2,0
    2026-02-21,City,Rovers,0,1
    2026-02-29,Rovers,City,,
    """
  with_tool(() => {
    expect run_command("- Rovers --matches --wins 2", input: listed)
      == stopped(2, "line 4: '2026-02-29' is not a real date, written as YYYY-MM-DD")
    expect run_command("league Rovers --matches --wins 2")
      == stopped(2, "line 1: no column is called date")
    expect run_command("- Rovers --matches --wins 2", input: each("", headings, ",,,,\n"))
      == stopped(2, "the results have no teams")
  })
}

test "ditto marks don't swallow the match between them" with scenarios {
  listed = """
    date,home_team,away_team,home_score,away_score,ground
    2026-08-01,Rovers,City,1,0,Park
    2026-08-08,Rovers,City,1,0,"
    2026-08-15,Rovers,City,0,1,"
    2026-08-22,Rovers,City,1,0,Park

    """
  with_tool(() => {
    expect run_command("- Rovers --matches --wins 3 --current", input: listed) == stopped(
      2,
      "line 3: a quote may be stray, since what's quoted has a line break and a whole row's commas",
    )
  })
}

test "a team with no counted game is refused, and one that no row names is a mistake"
    with scenarios {
  listed = "{headings}2026-08-01,Rovers,City,{each("1,0", ",")}\n2026-08-08,Town,City,,\n"
  with_tool(() => {
    expect run_command("- TOWN --matches --wins 1", input: listed) == stopped(
      1,
      "refused: the results don't show 1 win in a row for Town: they have no counted game",
    )
    expect run_command("- United --matches --wins 1", input: listed)
      == stopped(2, "no team is called United. The teams are Rovers, City, Town")
  })
}

test "a hot spell until a day" with scenarios {
  expected = """
    Claim: 3 wins in 4 games for City
    Supported: their best is 4 wins in 4 games
    When: 2026-08-08 to 2026-08-29, ended 1 game ago
    Matches: 11 counted, 1 unplayed, 1 later

    Team          W  D  L  Best  Chance     Qualifying  Rearrangements
    Rovers        2  1  2     2  zero                0              30
    City          4  1  1     4  about 94%          28              30
    United        1  2  2     1  zero                0              30
    Hove, Albion  1  2  3     1  zero                0              60

    City alone: about 94%
      exactly 14/15
    League-wide, assuming that teams are independent: about 94%
      exactly 14/15
    Thresholds for the league-wide chance: remarkable below 1%, unusual below 1/2

    For air: 3 wins in 4 games for City could well be chance: if each team's results came in a random order, and assuming that teams are independent, the chance that some team in this 4-team league would do at least as well is about 94%.

    """
  with_tool(() => {
    expect run_command(
      "- city --matches --wins 3 --within 4 --until 2026-09-05 --unusual 1/2",
      input: seven_rounds,
    ) == CommandResult { stdout: expected }
  })
}

test "an unbeaten run at home" with scenarios {
  listed = """
    date,home_team,away_team,home_score,away_score
    2026-08-01,Rovers,City,2,0
    2026-08-08,City,Rovers,1,0
    2026-08-15,Rovers,Wanderers,0,0
    2026-08-22,City,Wanderers,0,1
    2026-08-29,Rovers,City,3,1
    2026-09-05,City,Rovers,2,2
    2026-09-12,Rovers,Wanderers,0,2
    2026-09-19,Wanderers,Rovers,,

    """
  expected = """
    Claim: 3 games unbeaten at home for Rovers
    Supported: their best is 3 games unbeaten at home
    When: 2026-08-01 to 2026-08-29, ended 1 game ago
    Matches: 7 counted, 1 unplayed, 0 later

    Team    W  D  L  Best  Chance     Qualifying  Rearrangements
    Rovers  2  1  1     3  about 50%           6              12
    City    1  1  1     1  zero                0               6

    Rovers alone: about 50%
      exactly 1/2
    League-wide, assuming that teams are independent: about 50%
      exactly 1/2
    Thresholds for the league-wide chance: remarkable below 1%, unusual below 10%

    For air: 3 games unbeaten at home for Rovers could well be chance: if each team's results came in a random order, and assuming that teams are independent, the chance that some team in this 2-team league would do at least as well is about 50%.

    """
  with_tool(() => {
    expect run_command("- Rovers --matches --unbeaten 3 --venue home", input: listed)
      == CommandResult { stdout: expected }
  })
}

test "a refusal names the venue" with scenarios {
  (claimed, reason) = each(
    (
      "--wins 2",
      "2 wins in a row away from home for Rovers: their best is 1 win in a row away from home",
    ),
    (
      "--wins 1 --within 4",
      "1 win in 4 games away from home for Rovers: they have played only 3 games away from home",
    ),
    (
      "--wins 1 --current --until 2026-08-14",
      "1 win in a row away from home for Rovers: they have no counted game away from home",
    ),
  )
  with_tool(() => {
    expect run_command("- Rovers --matches --venue away {claimed}", input: seven_rounds)
      == stopped(1, "refused: the results don't show {reason}")
  })
}

test "the message about memory names the venue" with scenarios {
  rows = List.filled_by(162, at => "2026-08-01,Sox,Cubs,{at},{if at < 100 { 0 } else { 999 }}\n")
  with_tool(() => {
    ran = run_command(
      "- Sox --matches --venue home --wins 30 --within 40",
      input: headings + rows.join(""),
    )
    expect ran.exit_code == 4
    expect ran.stderr.starts_with("streak: the results show 30 wins in 40 games at home, but ")
  })
}

test "a row that's repeated after the last day is still a mistake" with scenarios {
  listed = """
    {headings}2026-08-01,Rovers,City,2,0
    2026-08-08,City,Rovers,0,1

    2026-08-15,Rovers,City,1,0
    2026-08-15,Rovers,City,1,0
    """
  with_tool(() => {
    expect run_command("- Rovers --matches --wins 2 --until 2026-08-08", input: listed) == stopped(
      2,
      "line 6: this repeats line 5. If they're two games, add a column that tells them apart",
    )
  })
}

// ## Which names are one team
test "a direction mark on the rows that a team lost doesn't give it a streak" with scenarios {
  listed = """
    {headings}2026-08-01,Rovers,City,1,0
    2026-08-08,Rovers\u{200e},City,0,1
    2026-08-15,Rovers,City,1,0
    2026-08-22,Rovers\u{200e},City,0,1
    """
  with_tool(() => {
    expect run_command("- Rovers --matches --wins 2 --current", input: listed) == stopped(
      1,
      "refused: the results don't show 2 wins in a row for Rovers: their best is 1 win in a row",
    )
  })
}

test "a tab doesn't let a team be listed twice" with scenarios {
  with_tool(() => {
    expect run_command("- City --wins 2", input: "Mill Lane: WWLL\nMill\tLane: WWLL\nCity: LLWW\n")
      == stopped(2, "line 2: Mill Lane is listed twice")
  })
}

test "names are matched and printed without their control characters" with scenarios {
  listed = """
    date,home_team,away_team,home_score,away_score,note
    2026-08-01,\u{202a}Mill\tLane\u{202c},City \u{200f},2,0,"Rain, wind, hail, sleet, snow
    and sun"
    2026-08-08,City,"Mill
    Lane",0,1,"a, b, c, d, e, f, g"
    2026-08-15,Mill Lane,\u{2066}City\u{2069},0,3,
    2026-08-22,Ci\u{1}ty,mill\u{2028}lane\u{61c},1,1,

    """
  expected = """
    Claim: 2 wins in a row for Mill Lane
    Supported: their best is 2 wins in a row
    When: 2026-08-01 to 2026-08-08, ended 2 games ago
    Matches: 4 counted, 0 unplayed, 0 later

    Team       W  D  L  Best  Chance     Qualifying  Rearrangements
    Mill Lane  2  1  1     2  about 50%           6              12
    City       1  1  2     1  zero                0              12

    Mill Lane alone: about 50%
      exactly 1/2
    League-wide, assuming that teams are independent: about 50%
      exactly 1/2
    Thresholds for the league-wide chance: remarkable below 1%, unusual below 10%

    For air: 2 wins in a row for Mill Lane could well be chance: if each team's results came in a random order, and assuming that teams are independent, the chance that some team in this 2-team league would do at least as well is about 50%.

    """
  with_tool(() => {
    expect run_command("- 'Mill Lane\u{200e}' --matches --wins 2", input: listed)
      == CommandResult { stdout: expected }
    expect run_command("- 'Old\tTown \u{200e}' --matches --wins 2", input: listed)
      == stopped(2, "no team is called Old Town. The teams are Mill Lane, City")
  })
}

test "a curly apostrophe on the row that a team lost doesn't give it a streak" with scenarios {
  listed = """
    {headings}2026-08-01,St Mary's,City,1,0
    2026-08-08,St Mary’s,City,0,1
    2026-08-15,St Mary's,City,1,0
    """
  with_tool(() => {
    expect run_command("- \"St Mary's\" --matches --wins 2", input: listed) == stopped(
      1,
      "refused: the results don't show 2 wins in a row for St Mary's: their best is 1 win in a row",
    )
  })
}

test "a name with any apostrophe or hyphen is printed as it's first spelled" with scenarios {
  listed = """
    {headings}2026-08-01,St Mary\u{2019}s,Hay-on-Wye,1,0
    2026-08-08,Hay\u{2011}on\u{2011}Wye,St Mary's,2,0
    2026-08-15,St Mary\u{2bc}s,Hay\u{2013}on\u{2013}Wye,1,0
    2026-08-22,Hay-on-Wye,St Mary\u{2018}s,0,1
    2026-08-29,St Mary's,Hay\u{2212}on\u{2010}Wye,0,1

    """
  expected = """
    Claim: 2 wins in a row for St Mary’s
    Supported: their best is 2 wins in a row
    When: 2026-08-15 to 2026-08-22, ended 1 game ago
    Matches: 5 counted, 0 unplayed, 0 later

    Team        W  D  L  Best  Chance     Qualifying  Rearrangements
    St Mary’s   3  0  2     2  about 90%           9              10
    Hay-on-Wye  2  0  3     1  about 40%           4              10

    St Mary’s alone: about 90%
      exactly 9/10
    League-wide, assuming that teams are independent: about 94%
      exactly 47/50
    Thresholds for the league-wide chance: remarkable below 1%, unusual below 10%

    For air: 2 wins in a row for St Mary’s could well be chance: if each team's results came in a random order, and assuming that teams are independent, the chance that some team in this 2-team league would do at least as well is about 94%.

    """
  with_tool(() => {
    expect run_command("- \"St Mary's\" --matches --wins 2", input: listed)
      == CommandResult { stdout: expected }
  })
}

test "a line with no visible name is a mistake, and not a third team" with scenarios {
  input = "Rovers: WWLL\nCity: LLWW\n\u{200b}: WWLL\n"
  with_tool(() => {
    expect run_command("- Rovers --wins 2 --caption 120", input: input)
      == stopped(2, "line 3: there is no team before the colon")
  })
}

// ## Captions
const six_teams = """
  Harbour Town: WWLWWWWWWWWLWLLLLDWL
  Northgate: WWDLLLDWDLDDWWWWDLLW
  Rovers: LLLLWWDLLDWDLWDWDWLL
  Mill Lane: WDWWLLWLDLLWLLLLLDWW
  Castle United: LLWWWWLWLWDWWLWLWLWL
  Eastfield: LDDLLLLLWDLLLWDWWWLW

  """

test "a caption is printed in place of the report, whole or shortened" with scenarios {
  (width, ending) =
    each((120, ": about 1 in 20 league-wide, if teams are independent"), (98, "..."), (50, "..."))
  with_tool(() => {
    expect run_command("- 'harbour town' --wins 8 --caption {width}", input: six_teams)
      == CommandResult { stdout: "8 wins in a row for Harbour Town looks unusual{ending}\n" }
  })
}

test "a caption's width is in characters, without the line's end" with scenarios {
  with_tool(() => {
    expect run_command(
      "- Köln --wins 5 --within 6 --caption 96",
      input: "Köln: WWWWLWLLLLDL\nMünster: LLLLWLWWWWDW\n",
    )
      == CommandResult {
        stdout: "5 wins in 6 games for Köln could well be chance: about 24% league-wide, if teams are independent\n",
      }
  })
}

test "a caption from matches names the venue, and may stop inside a name" with scenarios {
  listed = """
    date,home_team,away_team,home_score,away_score
    2026-08-01,"Hove, Albion",City,0,1
    2026-08-04,City,"Hove, Albion",2,0
    2026-08-08,"Hove, Albion",City,2,1
    2026-08-11,City,"Hove, Albion",1,1
    2026-08-15,"Hove, Albion",City,1,1
    2026-08-18,City,"Hove, Albion",3,0
    2026-08-22,"Hove, Albion",City,1,0

    """
  with_tool(() => {
    expect run_command(
      "- 'Hove, Albion' --matches --unbeaten 3 --venue home --current --caption 40",
      input: listed,
    ) == CommandResult { stdout: "3 games unbeaten at home for Hove...\n" }
  })
}

test "a line break in a name doesn't reach a caption" with scenarios {
  name = "Mill{each("\n", "\r\n", "\r", "\u{b}", "\u{c}", "\u{85}", "\u{2028}", "\u{2029}")}Lane"
  with_tool(() => {
    expect run_command(
      "- 'Mill Lane' --matches --wins 1 --caption 40",
      input: "{headings}2026-08-01,\"{name}\",City,1,0\n",
    )
      == CommandResult {
        stdout: "1 win in a row for Mill Lane...\n",
        stderr: "Caution: Mill Lane would have done this in any order of their results, so these odds can't judge the claim.\n",
      }
  })
}

test "a caption's caution goes to standard error" with scenarios {
  misspelled = """
    {headings}2026-08-01,Rovers,City,2,0
    2026-08-08,City,Rovres,1,0
    2026-08-15,Rovers,City,1,0
    """
  with_tool(() => {
    expect run_command(
      "- Rovers --wins 6 --caption 100",
      input: "Rovers: WWWWWWLLLLLLLLLLLLLL\nCity: LLWLLDLLWL\n",
    )
      == CommandResult {
        stdout: "6 wins in a row for Rovers looks remarkable: about 1 in 2,500 league-wide, if teams are independent\n",
        stderr: "Caution: the teams' wins, draws and losses don't match up. If a team or a game is missing, the league-wide chance may be too low.\n",
      }

    expect run_command("- Rovers --matches --wins 2 --caption 40", input: misspelled)
      == CommandResult {
        stdout: "2 wins in a row for Rovers...\n",
        stderr: "Caution: few matches for Rovres. Check the spelling.\n"
          + "Caution: Rovers would have done this in any order of their results, so these odds can't judge the claim.\n",
      }
  })
}

test "--caption changes no refusal or mistake" with scenarios {
  (arguments, exit_code) = each(
    ("'Harbour Town' --wins 9", 1),
    ("'Harbour Town' --wins 8 --current", 1),
    ("Town --wins 8", 2),
    ("Rovers --wins 1 --matches", 2),
  )
  with_tool(() => {
    ran = run_command("- {arguments} --caption 120", input: six_teams)
    expect ran.exit_code == exit_code and ran == run_command("- {arguments}", input: six_teams)
  })
}

test "a width is a whole number from 40" with scenarios {
  (width, message) = each(
    ("39", "--caption: has to be 40 or more"),
    ("-40", "--caption: has to be 40 or more"),
    ("40.5", "--caption has to be an integer"),
    ("wide", "--caption has to be an integer"),
  )
  with_tool(() => {
    expect run_command("- 'Harbour Town' --wins 8 --caption {width}", input: six_teams)
      == stopped(2, "{message} (see --help)")
  })
}

// ## A model of the whole command
// It's written from the spec, and goes through every season of the team's length, as letters.
type Season = List<Outcome> where 1 <= it.size <= 6
type Rivals = List<Season> where it.size <= 2
type Length = Int where 1 <= it <= 4
type Slack = Int where 0 <= it <= 3
type Points = Int where 0 <= it <= 100
type Claimed = wins(Length, slack: Slack) | unbeaten(Length)

fn shows(letters: Str, claimed: Claimed) -> Bool {
  match claimed {
    :unbeaten(games) => letters.split('l').any(run => run.size >= games)
    :wins(wins, slack) => List
      .filled_by(letters.size, start => letters[start..].first_bytes(wins + slack).count("w"))
      .any(won => won >= wins)
  }
}

// Returns how many of these letters' rearrangements show the claim, and how many there are.
fn counted_by_hand(letters: Str, claimed: Claimed) -> (Int, Int) {
  var seasons: List<Text> = [""]
  for _ in 0..letters.size {
    seasons = seasons.flat_map(
      start => ["w", "d", "l"]
        .filter(next => start.count(next) < letters.count(next))
        .map(next => "{start}{next}")
    )
  }

  (seasons.count(season => shows(season, claimed)), seasons.size)
}

// Returns the longest run, or the most wins in the claim's window.
fn best_by_hand(letters: Str, claimed: Claimed) -> Int {
  tallies = match claimed {
    :unbeaten(_) => letters.split('l').map(run => Int(run.size))
    :wins(_, 0) => letters.replace("d", "l").split('l').map(run => Int(run.size))
    :wins(wins, slack) =>
      List.filled_by(letters.size, at => Int(letters[at..].first_bytes(wins + slack).count("w")))
  }

  tallies.max() else panic("a season has a game")
}

fn described(claimed: Claimed, number: Int) -> Text {
  plural = if number == 1 { "" } else { "s" }
  match claimed {
    :unbeaten(_) => "{number} game{plural} unbeaten"
    :wins(_, 0) => "{number} win{plural} in a row"
    :wins(wins, slack) => "{number} win{plural} in {wins + slack} games"
  }
}

// What a wide caption has to be, given the report that the same command printed without one.
fn captioned_by_hand(report: Str) -> CommandResult {
  (_, some(sentence)) = report.cut_text("For air: ") else panic("a report has a sentence for air")
  (verdict, some(rest)) = sentence.cut(':') else panic("a colon follows the wording")
  (_, some(figure)) = rest.trim_suffix(".\n").cut_text(" as well is ") else panic("it has a figure")
  CommandResult {
    stdout: "{verdict}: {figure} league-wide, if teams are independent\n",
    stderr: report.lines()
      .filter(line => line.starts_with("Caution"))
      .map(line => "{line}\n")
      .join(""),
  }
}

fn exactly(cases: Int, total: Int) -> Text {
  divisor = cases.gcd(total)
  "  exactly {cases / divisor}/{total / divisor}"
}

test "the command agrees with going through every rearrangement" (
  before: Rivals,
  own: Season,
  after: Rivals,
  claimed: Claimed,
  one: Points,
  other: Points,
) with scenarios {
  seasons = (before + [own] + after).map(season => letters_of(season))
  input = List.filled_by(seasons.size, at => "T{at}: {seasons[at]}\n").join("")
  (remarkable, unusual) = (min(one, other), max(one, other))
  (options, number, games) = match claimed {
    :unbeaten(length) => ("--unbeaten {length}", Int(length), Int(length))
    :wins(wins, slack) => ("--wins {wins} --within {wins + slack}", Int(wins), wins + slack)
  }

  var total = 1, without = 1
  for season in seasons {
    (qualifying, all) = counted_by_hand(season, claimed)
    total *= all
    without *= all - qualifying
  }

  cases = total - without
  phrase = if 100 * cases < remarkable * total {
    "looks remarkable"
  } else if 100 * cases < unusual * total {
    "looks unusual"
  } else {
    "could well be chance"
  }

  with_tool(() => {
    command = "- t{before.size} {options} --remarkable {remarkable}% --unusual {unusual}/100"
    ran = run_command(command, input: input)
    expect run_command("{command} --caption 200", input: input)
      == if ran.exit_code == 0 { captioned_by_hand(ran.stdout) } else { ran }
    if own.size < games or not shows(seasons[before.size], claimed) {
      expect ran.exit_code == 1 and ran.stdout == ""
      return
    }

    (own_cases, own_total) = counted_by_hand(seasons[before.size], claimed)
    expect ran.stdout.lines().filter(line => line.starts_with("  exactly")).join("\n")
      == "{exactly(own_cases, own_total)}\n{exactly(cases, total)}"

    subject = "{described(claimed, number)} for T{before.size}"
    best = described(claimed, best_by_hand(seasons[before.size], claimed))
    expect ran.stdout.starts_with("Claim: {subject}\nSupported: their best is {best}\n")
    expect ran.stdout.contains("remarkable below {remarkable}%, unusual below {unusual}/100\n")
    expect ran.stdout.contains("For air: {subject} {phrase}: ")
    expect ran.stdout.contains(" this {seasons.size}-team league ")

    is_balanced = input.count("w") == input.count("l") and input.count("d") % 2 == 0
    var cautions = List<Text>()
    if not is_balanced {
      cautions.push(
        "Caution: the teams' wins, draws and losses don't match up. If a team or a game is missing, the league-wide chance may be too low.\n"
      )
    }

    if own_cases == own_total {
      cautions.push(
        "Caution: T{before.size} would have done this in any order of their results, so these odds can't judge the claim.\n"
      )
    }

    expect ran.stdout.contains("below {unusual}/100\n{cautions.join("")}\nFor air: ")
    expect ran.stdout.count("Caution") == cautions.size

    rows = ran.stdout.lines()[4..].map(line => line.words().list().join(" "))
    for at, season in seasons {
      totals = ["w", "d", "l"].map(letter => "{season.count(letter)}").join(" ")
      (qualifying, all) = counted_by_hand(season, claimed)
      expect rows[at].starts_with("T{at} {totals} {best_by_hand(season, claimed)} ")
      expect rows[at].ends_with(" {qualifying} {all}")
    }

    expect rows[seasons.size] == ""
  })
}

// ## A model of working from matches
// It's written from the ticket. It turns the matches into letters as the desk did by hand, and the
// report has to be the one for those letters, but for the lines and words that the ticket adds.
type Club = Int where 0 <= it <= 3
type Day = Int where 1 <= it <= 4
type Goals = Int where 0 <= it <= 2
type Ground = home | away

// Club 0, whose claim it is, plays in most matches, so that it often has a feat.
data Listed { day: Day, host: Club, visitor: Club, is_reversed: Bool, goals: (Goals, Goals)? }
type Listing = List<Listed> where 6 <= it.size <= 16

fn Listed.clubs(self) -> [Int; 2] {
  one: Int = if @host == 3 { 1 } else { 0 }
  other: Int = if @visitor == one { 2 } else { @visitor }
  if @is_reversed { [other, one] } else { [one, other] }
}

// Returns the day and the letter of each of a club's counted games.
fn games_by_hand(listing: [Listed], club: Int, until: Day?, ground: Ground?) -> List<(Int, Text)> {
  var games = List<(Int, Text)>()
  for day in 1..=(until else 4) {
    for listed in listing.filter(each => each.day == day) {
      (home_goals, away_goals) = listed.goals else continue
      [home, away] = listed.clubs()
      lead = (home_goals - away_goals).sign()
      if home == club and ground != :away { games.push((day, ["l", "d", "w"][1 + lead])) }
      if away == club and ground != :home { games.push((day, ["l", "d", "w"][1 - lead])) }
    }
  }

  games
}

// Returns the line for the latest stretch that shows the claim, and the longest if it's a run.
fn when_by_hand(games: [(Int, Text)], claimed: Claimed) -> Text {
  letters = games.map(game => game.1).join("")
  var line = ""
  for end in 1..=games.size {
    for start in reverse 0..end {
      stretch = letters[start..end]
      is_shown = match claimed {
        :unbeaten(length) => stretch.size >= length and not stretch.has('l')
        :wins(wins, 0) => stretch.size >= wins and stretch.count("w") == stretch.size
        :wins(wins, slack) => stretch.size == wins + slack and stretch.count("w") >= wins
      }

      if not is_shown { continue }
      since = match games.size - end {
        0 => "still going"
        1 => "ended 1 game ago"
        else => "ended {games.size - end} games ago"
      }

      line = "When: 2026-08-0{games[start].0} to 2026-08-0{games[end - 1].0}, {since}"
    }
  }

  line
}

fn csv_of(listing: [Listed]) -> Text {
  var text = "game,{headings}"
  for at, listed in listing {
    [home, away] = listed.clubs()
    score = listed.goals.map(goals => "{goals.0},{goals.1}") else ","
    text.add("{at},2026-08-0{listed.day},Club {home},Club {away},{score}\n")
  }

  text
}

test "matches give the report that the same games do as letters" (
  listing: Listing,
  until: Day?,
  ground: Ground?,
) with scenarios {
  named = listing.flat_map(listed => listed.clubs())
  clubs = Set.of(named).keys()
  var letters = ""
  for club in clubs {
    games = games_by_hand(listing, club, until, ground)
    if games.size > 0 {
      letters.add("Club {club}: {games.map(game => game.1).join("")}\n")
    }
  }

  unplayed = listing.count(listed => listed.goals is none)
  later = listing.count(listed => listed.goals is not none and listed.day > (until else 4))
  numbers = "{listing.size - unplayed - later} counted, {unplayed} unplayed, {later} later"
  rows = clubs.map(club => named.count(each => each == club))
  rare = clubs
    .filter(club => rows.any(most => 2 * named.count(each => each == club) < most))
    .map(club => "Club {club}")

  own = games_by_hand(listing, 0, until, ground)
  choice = (until.map(day => " --until 2026-08-0{day}") else "")
    + (ground.map(each => " --venue {each.name}") else "")
  place = if ground is none { "" } else if ground == :home { " at home" } else { " away from home" }
  with_tool(() => {
    for (claimed, options) in [
      (Claimed.wins(1, 0), "--wins 1"),
      (Claimed.wins(2, 0), "--wins 2 --within 2"),
      (Claimed.wins(1, 2), "--wins 1 --within 3"),
      (Claimed.unbeaten(2), "--unbeaten 2"),
    ] {
      command = "- 'Club 0' {options}"
      ran = run_command("{command} --matches{choice}", input: csv_of(listing))
      when = when_by_hand(own, claimed)
      if when.is_empty() {
        expect ran.stdout == "" and ran.exit_code == if named.has(0) { 1 } else { 2 }
        continue
      }

      by_hand =
        run_command(command, input: letters).stdout.replace(" for Club 0", "{place} for Club 0")
      var expected = by_hand.lines()
        .filter(line => not line.starts_with("Caution: the teams'"))
        .map(line => "{line}\n")
      expected[1] = "{expected[1].trim()}{place}\n{when}\nMatches: {numbers}\n"
      if rare.size > 0 {
        expected.insert(
          1
            + (expected.find_where(line => line.starts_with("Thresholds"))
              else panic("it has them")),
          "Caution: few matches for {rare.join(", ")}. Check the spelling.\n",
        )
      }

      expect ran == CommandResult { stdout: expected.join("") }
      expect run_command("{command} --matches{choice} --caption 200", input: csv_of(listing))
        == captioned_by_hand(ran.stdout)

      current = run_command("{command} --matches{choice} --current", input: csv_of(listing))
      if when.ends_with("still going") {
        expect current == ran
      } else {
        expect current.exit_code == 1 and current.stdout == ""
      }
    }
  })
}
