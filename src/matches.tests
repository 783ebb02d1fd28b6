import ./helpers { headings }

// Returns the message for the first mistake in a list of matches.
pub fn mistake_in(text: Str) -> Text {
  _ = parse(text) catch e { return e.message() }
  "none"
}

pub const first_match = "2026-08-01,Rovers,City,2,0\n"

test "each row is a match, played or not" {
  [played, unplayed] =
    parse("{headings}{first_match}2028-02-29,City,Town,,") else panic("expected two matches")
  expect "{played.date} {played.home.spelling} {played.away.spelling}" == "2026-08-01 Rovers City"
  expect played.score == Score { home: Nat.from_u64(2), away: Nat.zero() }
  expect "{unplayed.date}" == "2028-02-29" and unplayed.score is none
}

test "the columns' order and capitals, other columns, blank lines and spaces change nothing" {
  text = each(
    "AWAY_SCORE,Home_Score,away_team, Home_Team ,Date\n0,2,City,Rovers,2026-08-01",
    "note,,note,{headings}\"a, \"\"b\"\"\nc\",,#,{first_match}",
    "\n \n{headings}\n\t\n{first_match}\u{a0}\n",
    "{headings} 2026-08-01\t,\u{a0}Rovers , \"City\" ,\" 2 \", 00",
    "\u{feff}\"date\",home_team,away_team,home_score,away_score\r\n2026-08-01,Rovers,City,2,0\r\n",
  )
  expect parse(text) == parse("{headings}{first_match}")
}

test "a row of empty values is blank, wherever it is and however many it has" {
  blank = each(",", ",,,,", ",,,,,,,", `"", ," ",`, "\t,\u{a0},,,")
  expect parse("\u{feff}{blank}\n{headings}{blank}\r\n{first_match}{blank}")
    == parse("{headings}{first_match}")
  expect parse(blank).is_empty()
  expect mistake_in("{blank}\n{headings}{blank}\nx")
    == "line 4: this has 1 value, but there are 5 columns"
}

test "a row with a value in any one column isn't blank" {
  at = each(0..6)
  row = "{",".repeat(at)}0{",".repeat(5 - at)}"
  expect parse("note,{headings}{row}") fails InvalidRow { line_number: 2, mistake: :bad_date(_) }
}

test "a name may have a comma, a quote, a colon or a #, but can't send commands to the terminal" {
  matches = parse(
    "home_team,date,away_team,home_score,away_score\n#1: A\u{1b},2026-08-01,"
      + `"Hove, ""Gulls""",,`
  )
  expect matches[0].home.spelling == "#1: A"
  expect matches[0].away.spelling == `Hove, "Gulls"`
}

test "a needed column that's missing or repeated" {
  name = each("date", "home_team", "away_team", "home_score", "away_score")
  expect mistake_in(headings.replace(name, "other")) == "line 1: no column is called {name}"
  expect mistake_in("\n{name.upper_ascii()},{headings}")
    == "line 2: more than one column is called {name}"
}

test "a mistake in a row is told with its line, even if the match is unplayed" {
  lone_score = "there is only one score. For an unplayed match, leave both empty"
  (row, explanation) = each(
    ("2026-08-08,Rovers,City,", "this has 4 values, but there are 5 columns"),
    ("2026-08-08,Rovers,City,1,0,", "this has 6 values, but there are 5 columns"),
    ("# Round 2", "this has 1 value, but there are 5 columns"),
    (",Rovers,City,,", "'' is not a real date, written as YYYY-MM-DD"),
    ("2026-08-08, ,City,,", "a team has no name"),
    ("2026-08-08,Rovers,\u{200b},,", "a team has no name"),
    ("2026-08-08,Mill Lane,MILL\u{a0} LANE,,", "Mill Lane can't play itself"),
    ("2026-08-08,Rovers,City,1, ", lone_score),
    ("2026-08-08,Rovers,City,,0", lone_score),
    ("2026-08-08,\"Rovers,City,,\n", "a quote isn't closed"),
  )
  expect mistake_in("{headings}{first_match}\n{row}\n") == "line 4: {explanation}"
}

test "a date has to be real, and written in full" {
  date = each("2026-02-29", "2026-13-01", "2026-04-31", "2026-8-1", "01/08/2026", "20260801")
  expect mistake_in("{headings}{date},Rovers,City,,")
    == "line 2: '{date}' is not a real date, written as YYYY-MM-DD"
}

test "a score is plain digits, of any length" {
  score = each("-1", "-0", "+1", "1.0", "1e2", "1 0", "1_0", "x", "٣")
  expect mistake_in("{headings}2026-08-01,Rovers,City,{each("{score},0", "0,{score}")}")
    == "line 2: '{score}' is not a score: use a whole number from 0"
  expect parse("{headings}2026-08-01,Rovers,City,{"9".repeat(30)},0") succeeds
}

test "broken quoting is told with the line where its row starts" {
  row = each(`Ro"vers,City`, `"Rovers"x,City`, "Rovers\r,City", `"Rovers,City`)
  expect parse(
    "{headings}\n2026-08-01,{row},1,0\n2026-08-08,\"Town\",City,1,0\n"
  ) fails InvalidRow { line_number: 3, mistake: :broken_quoting(_) }
  expect parse("\"{headings}") fails InvalidRow { line_number: 1, mistake: :broken_quoting(_) }
}

test "the lines inside a value are counted, and the first mistake is the one that's told" {
  expect parse("note,{headings}\"a\nb\",{first_match}\"c\nd\",soon,A,B,,\n\"") fails InvalidRow {
    line_number: 4,
    mistake: :bad_date("soon"),
  }
}

test "a played row can't repeat an earlier one, however it's written" {
  again = each("1,{first_match}", " 1 ,2026-08-01,\"ROVERS\", ci\u{200b}ty ,02,0")
  expect mistake_in("game,{headings}1,{first_match}2,{first_match}{again}")
    == "line 4: this repeats line 2. If they're two games, add a column that tells them apart"
}

test "a row that differs in any one column is another match, and unplayed rows may repeat" {
  other = each(
    "2,2026-08-01,Rovers,City,2,0",
    "1,2026-08-02,Rovers,City,2,0",
    "1,2026-08-01,Town,City,2,0",
    "1,2026-08-01,Rovers,Town,2,0",
    "1,2026-08-01,Rovers,City,3,0",
    "1,2026-08-01,Rovers,City,2,1",
  )
  unplayed = "1,2026-08-01,Rovers,City,,\n"
  expect parse("game,{headings}1,{first_match}{unplayed}{unplayed}{other}").size == 4
}
