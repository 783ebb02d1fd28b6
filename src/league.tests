import ./helpers { letters_of }

test "each line is a team and its results" {
  expect parse("Harbour Town: WDL\nRovers: L\n") == [
    Team { name: Name("Harbour Town"), results: [:win, :draw, :loss] },
    Team { name: Name("Rovers"), results: [:loss] },
  ]
}

test "comments, spacing, small letters and a Windows file change nothing" {
  expect parse("\u{feff}# Autumn\r\n\r\n  Rovers :\tw, d\u{a0}l \r\n") == parse("Rovers: WDL")
}

test "a mistake is reported with its line" {
  expect parse("Rovers WW") fails InvalidLine { line_number: 1, mistake: :no_colon }
  expect parse("\n: WW") fails InvalidLine { line_number: 2, mistake: :no_name }
  expect parse("Rovers: ,") fails InvalidLine { line_number: 1, mistake: :no_results }
  expect parse("Rovers: WXW") fails InvalidLine { line_number: 1, mistake: :not_a_result('X') }
  expect parse("Rovers: W\nROVERS: L") fails InvalidLine {
    line_number: 2,
    mistake: :repeated_team("ROVERS"),
  }
}

test "each mistake is explained" {
  (mistake, explanation) = each(
    (Mistake.stray_line_break, "this has a line break that isn't LF or CR LF"),
    (
      Mistake.team_or_comment,
      "a team's name can't start with #. For a comment, put a space after the #",
    ),
    (Mistake.no_colon, "expected a team, a colon and its results, as in Rovers: WWDL"),
    (Mistake.no_name, "there is no team before the colon"),
    (Mistake.no_results, "there are no results after the colon"),
    (Mistake.repeated_team("Rovers"), "Rovers is listed twice"),
  )
  expect InvalidLine { line_number: 3, mistake }.message() == "line 3: {explanation}"
}

test "two teams on one line are not taken for one" {
  expect parse("Rovers: W\rCity: L") fails InvalidLine { mistake: :stray_line_break, .. }
}

test "a team whose name starts with # is not passed over as a comment" {
  expect parse("Rovers: WL\n#1 Duke: WW") fails InvalidLine {
    line_number: 2,
    mistake: :team_or_comment,
  }
}

test "a line that is plainly a comment is passed over" {
  comment = each("#", "#West", "#----", "# City: WW", "#\tCity: WW", "## Source: the league")
  expect parse("{comment}\nRovers: W") == parse("Rovers: W")
}

test "a team is not lost in a comment or a name that ends at a bare CR" {
  expect parse("Rovers: WL\n# West\rCity: WW") fails InvalidLine { line_number: 2, .. }
  expect parse("Rovers: WL\nTown WW\rCity: WW") fails InvalidLine { line_number: 2, .. }
}

test "two files that each start with a byte order mark can be joined" {
  teams = parse("\u{feff}Rovers: W\r\n\u{feff}City: L\r\n")
  expect find(teams, Name("City")) == 1
}

test "files that are joined are read as they would be apart" {
  mark = each("", "\u{feff}")
  first_line = each("", "# West", "# Town: D", "Town: D")
  (east, west) = ("{mark}Rovers: W\r\n", "{mark}{first_line}\r\nCity: L\r\n")
  expect parse(east + west) == parse(east) + parse(west)
}

test "results are read in order, and add up to the totals" (first: Outcome, rest: List<Outcome>) {
  results = [first] + rest
  letters = letters_of(results)
  [team] = parse("Rovers: {letters}") else panic("expected one team")
  expect team.results == results
  expect team.totals()
    == Totals { wins: letters.count("w"), draws: letters.count("d"), losses: letters.count("l") }
}

type Line = blank | comment | team(first: Outcome, rest: List<Outcome>)

test "every team is read, whatever lies between them" (lines: List<Line>, is_windows: Bool) {
  var typed = List<Text>(), teams = List<Team>()
  for at, line in lines {
    match line {
      :blank => typed.push(" \t")
      :comment => typed.push("  # Team {at}: WWW")
      :team(first, rest) => {
        results = [first] + rest
        typed.push("Team #{at}: {letters_of(results, ", ")}")
        teams.push(Team { name: Name("Team #{at}"), results })
      }
    }
  }

  expect parse(typed.join(if is_windows { "\r\n" } else { "\n" })) == teams
}

table Ending          | text: Str {
  lf                  | "\n"
  cr_lf               | "\r\n"
  cr                  | "\r"
  vertical_tab        | "\u{b}"
  form_feed           | "\u{c}"
  next_line           | "\u{85}"
  line_separator      | "\u{2028}"
  paragraph_separator | "\u{2029}"
}

test "whatever a name starts with and however lines end, no team goes missing" {
  above = each("Town: D", "# West", "#West", "# West: D", "West")
  start = each("", "#", "#1 ", "1. ", "*", ";", "//", "-", "\"")
  teams = parse("Rovers: W\n{above}{each(Ending.all).text}{start}City: LL") catch _ { return }
  expect teams.last() == Team { name: Name("{start}City"), results: [:loss, :loss] }
  expect teams.size == if above == "Town: D" { 3 } else { 2 }
}

test "a league is balanced if its wins match its losses and its draws pair up" {
  expect is_balanced(parse("Rovers: WDL\nCity: LDW"))
  expect not is_balanced(parse("Rovers: WDW\nCity: LDW"))
  expect not is_balanced(parse("Rovers: LDL\nCity: LDW"))
  expect not is_balanced(parse("Rovers: WDL\nCity: LW"))
}
