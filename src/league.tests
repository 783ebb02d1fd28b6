import ./helpers { letters_of }

test "each line is a team and its results" {
  expect parse("Harbour Town: WDL\nRovers: L\n") == [
    Team { name: "Harbour Town", results: [:win, :draw, :loss] },
    Team { name: "Rovers", results: [:loss] },
  ]
}

test "comments, spacing, small letters and a Windows file change nothing" {
  expect parse("\u{feff}# Autumn\r\n\r\n  Rovers :\tw, d\u{a0}l \r\n") == parse("Rovers: WDL")
}

test "a mistake is reported with its line" {
  expect parse("Rovers WW") fails InvalidLine { line_number: 1, mistake: :no_colon }
  expect parse("\n: WW") fails InvalidLine { line_number: 2, mistake: :no_name }
  expect parse("Rovers: ,") fails InvalidLine { line_number: 1, mistake: :no_results }
  expect parse("Rovers: WXW") fails InvalidLine { line_number: 1, mistake: :not_a_result('X') }
  expect parse("Rovers: W\nROVERS: L") fails InvalidLine {
    line_number: 2,
    mistake: :repeated_team("ROVERS"),
  }
}

test "each mistake is explained" {
  (mistake, explanation) = each(
    (Mistake.stray_line_break, "this has a line break that isn't LF or CR LF"),
    (
      Mistake.team_or_comment,
      "a team's name can't start with #. For a comment, put a space after the #",
    ),
    (Mistake.no_colon, "expected a team, a colon and its results, as in Rovers: WWDL"),
    (Mistake.no_name, "there is no team before the colon"),
    (Mistake.no_results, "there are no results after the colon"),
    (Mistake.repeated_team("Rovers"), "Rovers is listed twice"),
  )
  expect InvalidLine { line_number: 3, mistake }.message() == "line 3: {explanation}"
}

test "two teams on one line are not taken for one" {
  expect parse("Rovers: W\rCity: L") fails InvalidLine { mistake: :stray_line_break, .. }
}

test "a team whose name starts with # is not passed over as a comment" {
  expect parse("Rovers: WL\n#1 Duke: WW") fails InvalidLine {
    line_number: 2,
    mistake: :team_or_comment,
  }
}

test "a line that is plainly a comment is passed over" {
  comment = each("#", "#West", "#----", "# City: WW", "#\tCity: WW", "## Source: the league")
  expect parse("{comment}\nRovers: W") == parse("Rovers: W")
}

test "a team is not lost in a comment or a name that ends at a bare CR" {
  expect parse("Rovers: WL\n# West\rCity: WW") fails InvalidLine { line_number: 2, .. }
  expect parse("Rovers: WL\nTown WW\rCity: WW") fails InvalidLine { line_number: 2, .. }
}

test "a name can't send commands to the terminal" {
  expect parse("A\u{1b}[2J: W")[0].name == "A[2J"
}

test "a team is found by its whole name, in any case" {
  teams = parse("Rovers: W\nAtlético: L")
  expect find(teams, "ATLÉTICO") == 1
  expect find(teams, "Rove") is none
}

test "two files that each start with a byte order mark can be joined" {
  teams = parse("\u{feff}Rovers: W\r\n\u{feff}City: L\r\n")
  expect find(teams, "City") == 1
}

test "a name that was pasted with a no-break space is the one that is typed" {
  expect find(parse("Mill\u{a0}Lane: W"), "Mill Lane") == 0
  expect parse("Mill Lane: W\nMill\u{a0}Lane: W") fails InvalidLine {
    line_number: 2,
    mistake: :repeated_team(_),
  }
}

test "files that are joined are read as they would be apart" {
  mark = each("", "\u{feff}")
  first_line = each("", "# West", "# Town: D", "Town: D")
  (east, west) = ("{mark}Rovers: W\r\n", "{mark}{first_line}\r\nCity: L\r\n")
  expect parse(east + west) == parse(east) + parse(west)
}

const line_breaks = "\n\u{b}\u{c}\r\u{85}\u{2028}\u{2029}"

// Every character that's a space, a control character or can't be seen.
fn unseen_letters() -> List<Char> {
  var letters = List<Char>()
  for code in 0..=0x10ffff {
    letter = Char.of(u32(code)) else continue
    is_unseen = letter.is_space() or unicode.is_default_ignorable(letter)
    if is_unseen or unicode.category(letter).label == "Cc" { letters.push(letter) }
  }

  letters
}

test "names that read the same are one team" {
  for unseen in unseen_letters() {
    inside = if unseen.is_space() { "Mill{unseen}Lane" } else { "Mi{unseen}ll Lane" }
    for name in [inside, "Mill {unseen} Lane", "{unseen} Mill Lane {unseen}"] {
      expect find(parse("MillLane: D\nMill Lane: W"), name) == 1
      if line_breaks.char_list().has(unseen) {
        expect parse("{name}: W") fails InvalidLine { .. }
        continue
      }

      expect find(parse("MillLane: D\n{name}: W"), "Mill Lane") == 1
      expect parse("{name}: W\nMill Lane: W") fails InvalidLine { mistake: :repeated_team(_), .. }
    }
  }
}

test "a name of only spaces and characters that make no difference is no name" {
  for unseen in unseen_letters().filter(letter => not line_breaks.char_list().has(letter)) {
    for name in ["{unseen}", "{unseen} \u{200b}\t{unseen}"] {
      expect parse("Rovers: W\n{name}: L") fails InvalidLine { line_number: 2, mistake: :no_name }
    }
  }
}

// Returns the code point of each character that can take the mark's place in a team's name.
fn stand_ins_for(mark: Char) -> List<Int> {
  teams = parse("A{mark}B: W")
  var codes = List<Int>()
  for code in 0..=0xffff {
    letter = Char.of(u32(code)) else continue
    if find(teams, "A{letter}B") is not none { codes.push(code) }
  }

  codes
}

test "just the listed marks are an apostrophe or a hyphen, and other look-alikes differ" {
  expect stand_ins_for('\'') == [0x27, 0x2bb, 0x2bc, 0x2018, 0x2019]
  expect stand_ins_for('-') == [0x2d, 0x2010, 0x2011, 0x2012, 0x2013, 0x2014, 0x2015, 0x2212]
}

test "a letter whose capital has an apostrophe still matches it" {
  expect find(parse("\u{149} Span: W"), unicode.upper("\u{149} Span")) == 0
}

test "results are read in order, and add up to the totals" (first: Outcome, rest: List<Outcome>) {
  results = [first] + rest
  letters = letters_of(results)
  [team] = parse("Rovers: {letters}") else panic("expected one team")
  expect team.results == results
  expect team.totals()
    == Totals { wins: letters.count("w"), draws: letters.count("d"), losses: letters.count("l") }
}

type Line = blank | comment | team(first: Outcome, rest: List<Outcome>)

test "every team is read, whatever lies between them" (lines: List<Line>, is_windows: Bool) {
  var typed = List<Text>(), teams = List<Team>()
  for at, line in lines {
    match line {
      :blank => typed.push(" \t")
      :comment => typed.push("  # Team {at}: WWW")
      :team(first, rest) => {
        results = [first] + rest
        typed.push("Team #{at}: {letters_of(results, ", ")}")
        teams.push(Team { name: "Team #{at}", results })
      }
    }
  }

  expect parse(typed.join(if is_windows { "\r\n" } else { "\n" })) == teams
}

table Ending          | text: Str {
  lf                  | "\n"
  cr_lf               | "\r\n"
  cr                  | "\r"
  vertical_tab        | "\u{b}"
  form_feed           | "\u{c}"
  next_line           | "\u{85}"
  line_separator      | "\u{2028}"
  paragraph_separator | "\u{2029}"
}

test "whatever a name starts with and however lines end, no team goes missing" {
  above = each("Town: D", "# West", "#West", "# West: D", "West")
  start = each("", "#", "#1 ", "1. ", "*", ";", "//", "-", "\"")
  teams = parse("Rovers: W\n{above}{each(Ending.all).text}{start}City: LL") catch _ { return }
  expect teams.last() == Team { name: "{start}City", results: [:loss, :loss] }
  expect teams.size == if above == "Town: D" { 3 } else { 2 }
}

test "a league is balanced if its wins match its losses and its draws pair up" {
  expect is_balanced(parse("Rovers: WDL\nCity: LDW"))
  expect not is_balanced(parse("Rovers: WDW\nCity: LDW"))
  expect not is_balanced(parse("Rovers: LDL\nCity: LDW"))
  expect not is_balanced(parse("Rovers: WDL\nCity: LW"))
}
