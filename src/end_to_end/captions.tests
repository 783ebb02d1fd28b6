// The whole command, with --caption.
import server/scenarios { CommandResult, run_command }
import ../helpers { headings }
import ../main { stopped, with_tool }

const six_teams = """
  Harbour Town: WWLWWWWWWWWLWLLLLDWL
  Northgate: WWDLLLDWDLDDWWWWDLLW
  Rovers: LLLLWWDLLDWDLWDWDWLL
  Mill Lane: WDWWLLWLDLLWLLLLLDWW
  Castle United: LLWWWWLWLWDWWLWLWLWL
  Eastfield: LDDLLLLLWDLLLWDWWWLW

  """

test "a caption is printed in place of the report, whole or shortened" with scenarios {
  (width, ending) =
    each((120, ": about 1 in 20 league-wide, if teams are independent"), (98, "..."), (50, "..."))
  with_tool(() => {
    expect run_command("- 'harbour town' --wins 8 --caption {width}", input: six_teams)
      == CommandResult { stdout: "8 wins in a row for Harbour Town looks unusual{ending}\n" }
  })
}

test "a caption's width is in characters, without the line's end" with scenarios {
  with_tool(() => {
    expect run_command(
      "- Köln --wins 5 --within 6 --caption 96",
      input: "Köln: WWWWLWLLLLDL\nMünster: LLLLWLWWWWDW\n",
    )
      == CommandResult {
        stdout: "5 wins in 6 games for Köln could well be chance: about 24% league-wide, if teams are independent\n",
      }
  })
}

test "a caption from matches names the venue, and may stop inside a name" with scenarios {
  listed = """
    date,home_team,away_team,home_score,away_score
    2026-08-01,"Hove, Albion",City,0,1
    2026-08-04,City,"Hove, Albion",2,0
    2026-08-08,"Hove, Albion",City,2,1
    2026-08-11,City,"Hove, Albion",1,1
    2026-08-15,"Hove, Albion",City,1,1
    2026-08-18,City,"Hove, Albion",3,0
    2026-08-22,"Hove, Albion",City,1,0

    """
  with_tool(() => {
    expect run_command(
      "- 'Hove, Albion' --matches --unbeaten 3 --venue home --current --caption 40",
      input: listed,
    ) == CommandResult { stdout: "3 games unbeaten at home for Hove...\n" }
  })
}

test "a line break in a name doesn't reach a caption" with scenarios {
  name = "Mill{each("\n", "\r\n", "\r", "\u{b}", "\u{c}", "\u{85}", "\u{2028}", "\u{2029}")}Lane"
  with_tool(() => {
    expect run_command(
      "- 'Mill Lane' --matches --wins 1 --caption 40",
      input: "{headings}2026-08-01,\"{name}\",City,1,0\n",
    )
      == CommandResult {
        stdout: "1 win in a row for Mill Lane...\n",
        stderr: "Caution: Mill Lane would have done this in any order of their results, so these odds can't judge the claim.\n",
      }
  })
}

test "a caption's caution goes to standard error" with scenarios {
  misspelled = """
    {headings}2026-08-01,Rovers,City,2,0
    2026-08-08,City,Rovres,1,0
    2026-08-15,Rovers,City,1,0
    """
  with_tool(() => {
    expect run_command(
      "- Rovers --wins 6 --caption 100",
      input: "Rovers: WWWWWWLLLLLLLLLLLLLL\nCity: LLWLLDLLWL\n",
    )
      == CommandResult {
        stdout: "6 wins in a row for Rovers looks remarkable: about 1 in 2,500 league-wide, if teams are independent\n",
        stderr: "Caution: the teams' wins, draws and losses don't match up. If a team or a game is missing, the league-wide chance may be too low.\n",
      }

    expect run_command("- Rovers --matches --wins 2 --caption 40", input: misspelled)
      == CommandResult {
        stdout: "2 wins in a row for Rovers...\n",
        stderr: "Caution: few matches for Rovres. Check the spelling.\n"
          + "Caution: Rovers would have done this in any order of their results, so these odds can't judge the claim.\n",
      }
  })
}

test "--caption changes no refusal or mistake" with scenarios {
  (arguments, exit_code) = each(
    ("'Harbour Town' --wins 9", 1),
    ("'Harbour Town' --wins 8 --current", 1),
    ("Town --wins 8", 2),
    ("Rovers --wins 1 --matches", 2),
  )
  with_tool(() => {
    ran = run_command("- {arguments} --caption 120", input: six_teams)
    expect ran.exit_code == exit_code and ran == run_command("- {arguments}", input: six_teams)
  })
}

test "a width is a whole number from 40" with scenarios {
  (width, message) = each(
    ("39", "--caption: has to be 40 or more"),
    ("-40", "--caption: has to be 40 or more"),
    ("40.5", "--caption has to be an integer"),
    ("wide", "--caption has to be an integer"),
  )
  with_tool(() => {
    expect run_command("- 'Harbour Town' --wins 8 --caption {width}", input: six_teams)
      == stopped(2, "{message} (see --help)")
  })
}
