// These tests run the real main on a simulated machine, with results typed as letters. Those in
// end_to_end/ do the same for matches, names and captions, and compare it with two models.
import server/scenarios { CommandResult, run_command, write_file }
import ./helpers { spell }

// Small enough to count by hand.
const results = "Rovers: WWWDL\nCity: LLDWW\nAthletic: LWLL\n"

// Runs the scene on a machine that has the command, and those results in a file called league.
pub fn with_tool(scene: fn()) {
  scenarios.run(main, autostart: false, files: [("league", results)], scene)
}

pub fn stopped(exit_code: u8, message: Str) -> CommandResult {
  CommandResult { exit_code, stderr: "streak: {message}\n" }
}

test "the whole report on a streak" with scenarios {
  with_tool(() => {
    expect run_command("league rovers --wins 2") == CommandResult {
      stdout: """
        Claim: 2 wins in a row for Rovers
        Supported: their best is 3 wins in a row

        Team      W  D  L  Best  Chance     Qualifying  Rearrangements
        Rovers    3  1  1     3  about 90%          18              20
        City      2  1  2     2  about 40%          12              30
        Athletic  1  0  3     1  zero                0               4

        Rovers alone: about 90%
          exactly 9/10
        League-wide, assuming that teams are independent: about 94%
          exactly 47/50
        Thresholds for the league-wide chance: remarkable below 1%, unusual below 10%

        For air: 2 wins in a row for Rovers could well be chance: if each team's results came in a random order, and assuming that teams are independent, the chance that some team in this 3-team league would do at least as well is about 94%.

        """,
    }
  })
}

test "an unbeaten run and a hot spell, for a team that isn't listed first" with scenarios {
  with_tool(() => {
    unbeaten = run_command("league City --unbeaten 3").stdout
    expect unbeaten.contains("City alone: about 30%\n  exactly 3/10\n")
    expect unbeaten.contains("independent: about 86%\n  exactly 43/50\n")
    expect unbeaten.contains("For air: 3 games unbeaten for City could well be chance")

    hot = run_command("- City --wins 2 --within 3", input: results).stdout
    expect hot.contains("City alone: about 70%\n  exactly 7/10\n")
    expect hot.contains("For air: 2 wins in 3 games for City could well be chance")
    expect hot.ends_with(" is 100%.\n")
  })
}

test "the wording follows the thresholds by the league's chance, and not the team's"
    with scenarios {
  // The chance is 30% for City alone, and 86% for the league.
  (options, phrase) = each(
    ("--remarkable 50% --unusual 86%", "could well be chance"),
    ("--remarkable 86% --unusual 86.01%", "looks unusual"),
    ("--remarkable 7/8 --unusual 7/8", "looks remarkable"),
  )
  with_tool(() => {
    expect run_command("league City --unbeaten 3 {options}").stdout.contains("for City {phrase}:")
  })
}

test "untidy letters, with a chance that's exactly on a threshold" with scenarios {
  input = "\u{feff}# Autumn: week 5\r\nRovers: w, w, w, d, l\r\n\r\n# Town: WWWW\r\n"
    + "\u{feff}  City\u{200e} :\tLL DWW\r\nAthletic: LWLL"
  expected = """
    Claim: 3 games unbeaten for City
    Supported: their best is 3 games unbeaten

    Team      W  D  L  Best  Chance     Qualifying  Rearrangements
    Rovers    3  1  1     4  about 80%          16              20
    City      2  1  2     3  about 30%           9              30
    Athletic  1  0  3     1  zero                0               4

    City alone: about 30%
      exactly 3/10
    League-wide, assuming that teams are independent: about 86%
      exactly 43/50
    Thresholds for the league-wide chance: remarkable below 43/50, unusual below 86.5%

    For air: 3 games unbeaten for City looks unusual: if each team's results came in a random order, and assuming that teams are independent, the chance that some team in this 3-team league would do at least as well is about 86%.

    """
  with_tool(() => {
    expect run_command("- CITY --unbeaten 3 --remarkable 43/50 --unusual 86.5%", input: input)
      == CommandResult { stdout: expected }
  })
}

test "results that can't be a whole league get a caution, just above the sentence" with scenarios {
  with_tool(() => {
    report = run_command("- Rovers --wins 3", input: "Rovers: WWWDL").stdout
    expect report.contains("10%\nCaution: the teams' wins, draws and losses don't match up.")
    expect report.contains("may be too low.\n\nFor air: ")
  })
}

test "a perfect record gets a caution that the odds can't judge it" with scenarios {
  expected = """
    Claim: 20 wins in a row for Rovers
    Supported: their best is 20 wins in a row

    Team     W  D  L  Best  Chance  Qualifying  Rearrangements
    Rovers  20  0  0    20  100%             1               1
    City     2  1  7     1  zero             0             360

    Rovers alone: 100%
      exactly 1/1
    League-wide, assuming that teams are independent: 100%
      exactly 1/1
    Thresholds for the league-wide chance: remarkable below 1%, unusual below 10%
    Caution: the teams' wins, draws and losses don't match up. If a team or a game is missing, the league-wide chance may be too low.
    Caution: Rovers would have done this in any order of their results, so these odds can't judge the claim.

    For air: 20 wins in a row for Rovers could well be chance: if each team's results came in a random order, and assuming that teams are independent, the chance that some team in this 2-team league would do at least as well is 100%.

    """
  with_tool(() => {
    expect run_command("- Rovers --wins 20", input: "Rovers: {"W".repeat(20)}\nCity: LLWLLDLLWL\n")
      == CommandResult { stdout: expected }
    expect run_command("- Rovers --unbeaten 5 --caption 120", input: "Rovers: WDWWD\nCity: LDLLD\n")
      == CommandResult {
        stdout: "5 games unbeaten for Rovers could well be chance: 100% league-wide, if teams are independent\n",
        stderr: "Caution: Rovers would have done this in any order of their results, so these odds can't judge the claim.\n",
      }
  })
}

test "neither a chance just under 100% nor another team's 100% brings that caution" with scenarios {
  with_tool(() => {
    report = run_command(
      "- Rovers --wins 100",
      input: "Rovers: L{"W".repeat(198)}\nCity: {"W".repeat(100)}",
    ).stdout
    expect report.contains("Rovers alone: over 99%") and report.ends_with(" is 100%.\n")
    expect not report.contains("in any order")
  })
}

test "a refused claim gets a reason, and nothing for air" with scenarios {
  (claimed, reason) = each(
    ("--wins 3", "3 wins in a row for City: their best is 2 wins in a row"),
    ("--unbeaten 4", "4 games unbeaten for City: their best is 3 games unbeaten"),
    ("--wins 3 --within 5", "3 wins in 5 games for City: their best is 2 wins in 5 games"),
    ("--wins 2 --within 6", "2 wins in 6 games for City: they have played only 5 games"),
  )
  with_tool(() => {
    expect run_command("league City {claimed}")
      == stopped(1, "refused: the results don't show {reason}")
  })
}

test "--current refuses a claim that has ended" with scenarios {
  (claimed, words, ago) = each(
    ("--wins 3", "3 wins in a row", "2 games"),
    ("--unbeaten 2", "2 games unbeaten", "1 game"),
    ("--wins 3 --within 4", "3 wins in 4 games", "1 game"),
  )
  refusal = "refused: the results don't show {words} for Rovers: it isn't current"
  with_tool(() => {
    expect run_command("league Rovers {claimed} --current")
      == stopped(1, "{refusal}, since it ended {ago} ago")
    expect run_command(
      "- Rovers --wins 3 --current",
      input: "Rovers: WWWLW\nCity: LLLWL\n",
    ).exit_code == 1
  })
}

test "--current changes nothing in a report" with scenarios {
  claimed = each("City --wins 2", "City --unbeaten 2", "Rovers --wins 2 --within 4")
  with_tool(() => {
    ran = run_command("league {claimed} --current")
    expect ran.exit_code == 0 and ran == run_command("league {claimed}")
  })
}

test "a mistake on the command line" with scenarios {
  one_claim = "make one claim: --wins N, --wins N --within GAMES, or --unbeaten N"
  (arguments, message) = each(
    ("league City", one_claim),
    ("league City --wins 2 --unbeaten 2", one_claim),
    ("league City --unbeaten 2 --within 3", one_claim),
    ("league City --wins 3 --within 2", "3 wins don't fit within 2 games"),
    ("league City --wins 0", "--wins: has to be 1 or more (see --help)"),
    (
      "league City --wins 2 --unusual 5",
      "--unusual has to be a chance, such as 0.5% or 1/200 (see --help)",
    ),
    ("league City --wins 2 --remarkable 20%", "--remarkable (20%) can't be above --unusual (10%)"),
    ("league City --wins 2 --until 2026-08-01", "--until needs --matches (see --help)"),
    ("league City --wins 2 --venue home", "--venue needs --matches (see --help)"),
    (
      "league City --wins 2 --matches --until 2026-02-29",
      "--until must be a date, such as 2026-01-02 (see --help)",
    ),
    (
      "league City --wins 2 --matches --venue neutral",
      "--venue has to be one of home, away (see --help)",
    ),
    ("league Town --wins 2", "no team is called Town. The teams are Rovers, City, Athletic"),
    ("missing City --wins 2", "\"missing\": no such file or folder"),
  )
  with_tool(() => { expect run_command(arguments) == stopped(2, message) })
}

test "a mistake in the results" with scenarios {
  with_tool(() => {
    expect run_command("- City --wins 1", input: "City: W\nTown: W?")
      == stopped(2, "line 2: '?' is not a result: use W, D or L")
    expect run_command("- City --wins 1", input: "# Nothing yet")
      == stopped(2, "the results have no teams")
    expect run_command("- Rovers --wins 2", input: "Rovers: WWL\n# West\rCity: LLW\n")
      == stopped(2, "line 2: this has a line break that isn't LF or CR LF")

    write_file("latin1", concat(["Atl", [u8(0xe9)], "tico: W"]))
    expect run_command("latin1 City --wins 1") == stopped(2, "the results aren't UTF-8 text")
  })
}

// Long enough that a wide window needs gigabytes.
const sox_season: Text = "Sox: {"W".repeat(100)}{"L".repeat(62)}"

test "a window that needs more memory than is allowed stops before the counting" with scenarios {
  advice = "GB of memory. Claim a shorter window, or allow that with --memory"
  with_tool(() => {
    expect run_command("- Sox --wins 30 --within 40", input: sox_season) == stopped(
      4,
      "the results show 30 wins in 40 games, but the exact odds need about 2,493 {advice}",
    )
    expect run_command("- Sox --wins 18 --within 25 --memory 1", input: sox_season).exit_code == 4
  })
}

test "--memory allows as much as it says, and 4 GB by default" with scenarios {
  teams = league.parse(sox_season)
  expect check_memory(spell(30, 40), teams, 2493, venue: none) succeeds
  expect check_memory(spell(30, 40), teams, 2492, venue: none) fails Stop {
    trouble: :needs_memory,
    ..,
  }

  with_tool(() => {
    expect run_command("--help").stdout.contains("more memory than this (4 by default)")
    expect run_command("- Sox --wins 23 --within 30", input: sox_season) == stopped(
      4,
      "the results show 23 wins in 30 games, but the exact odds need about 7 GB of memory. Claim a shorter window, or allow that with --memory",
    )
  })
}

test "a window that was measured at 4.7 GB is stopped when 4 are allowed" {
  teams = league.parse(sox_season)
  expect check_memory(spell(73, 77), teams, 4, venue: none) fails Stop {
    trouble: :needs_memory,
    ..,
  }
}
