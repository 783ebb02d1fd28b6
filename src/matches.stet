// Reads a list of matches from CSV: a row of headings, and then a row for each match.
import big { Nat }
import csv
import time { Date, date_text }
import unicode
import ./stray_quotes
import ./team_name { Name }

pub data Score { home: Nat, away: Nat }

// A match that's unplayed has no score.
pub data Match { date: Date, home: Name, away: Name, score: Score? }
  where home.key != away.key and home.key.size > 0 and away.key.size > 0

pub type Mistake =
  | broken_quoting(csv.ParseError)
  | stray_quote
  | missing_column(Text)
  | repeated_column(Text)
  | wrong_length(values: Size, columns: Size)
  | bad_date(Text)
  | no_name
  | bad_score(Text)
  | lone_score
  | plays_itself(Text)
  | repeats(line_number: Size)

pub data InvalidRow { line_number: Size, mistake: Mistake }

pub fn InvalidRow.message(self) -> Text {
  explanation = match @mistake {
    :broken_quoting(e) => if e.line == @line_number { "{e.kind.message()}" } else { "{e}" }
    :stray_quote =>
      "a quote may be stray, since what's quoted has a line break and a whole row's commas"
    :missing_column(name) => "no column is called {name}"
    :repeated_column(name) => "more than one column is called {name}"
    :wrong_length(values, columns) =>
      "this has {values.with_noun("value", "values")}, but there are {columns} columns"
    :bad_date(value) => "'{value}' is not a real date, written as YYYY-MM-DD"
    :no_name => "a team has no name"
    :bad_score(value) => "'{value}' is not a score: use a whole number from 0"
    :lone_score => "there is only one score. For an unplayed match, leave both empty"
    :plays_itself(name) => "{name} can't play itself"
    :repeats(earlier) =>
      "this repeats line {earlier}. If they're two games, add a column that tells them apart"
  }

  "line {@line_number}: {explanation}"
}

// The cell under the heading that has this name.
spec fn cell_under(name: Str, headings: [Text], cells: [Text]) -> Text? {
  at = try headings.find_where(heading => names_column(heading, name))
  if at < cells.size { cells[at] } else { none }
}

spec fn is_number(value: [u8], number: Nat) -> Bool {
  value.size > 0
    and (every byte in value { '0' <= byte <= '9' })
    and value_of_digits(value, 10) == number.value()
}

spec fn is_score(score: Score?, home: Str, away: Str) -> Bool {
  match score {
    some(played) => is_number(home, played.home) and is_number(away, played.away)
    none => home.size == 0 and away.size == 0
  }
}

// Whether this is the match in that row, with each of its parts from the column of that name.
spec fn Match.is_in(self, cells: [Text], headings: [Text]) -> Bool {
  opaque

  cells.size == headings.size
    and cell_under("date", headings, cells) is some(date)
    and cell_under("home_team", headings, cells) is some(home)
    and cell_under("away_team", headings, cells) is some(away)
    and cell_under("home_score", headings, cells) is some(home_score)
    and cell_under("away_score", headings, cells) is some(away_score)
    and unicode.trim(date) == date_text(@date)
    and @home == Name(home)
    and @away == Name(away)
    and is_score(@score, unicode.trim(home_score), unicode.trim(away_score))
}

// Whether there's a match for each row below the headings, in order.
spec fn are_matches_of(matches: [Match], rows: [Row]) -> Bool {
  if rows.size == 0 { return matches.size == 0 }
  matches.size == rows.size - 1
    and every at, fixture in matches { fixture.is_in(rows[at + 1].cells, rows[0].cells) }
}

// Whether these are all the rows of that CSV text.
spec fn are_rows_in(rows: [Row], text: Str) -> Bool {
  csv.has_same_cells(rows.map(row => row.cells), csv.table_of(csv.without_bom(text, true), ','))
}

// Whether these are just the matches that the text lists, in its order.
pub spec fn are_matches_in(matches: [Match], text: Str) -> Bool {
  opaque

  any rows: List<Row> {
    are_rows_in(rows, trim_around_quotes(text))
      and are_matches_of(matches, rows.filter(row => not is_blank(row.cells)))
  }
}

// Reads every match, in the file's order, or fails at the first mistake.
pub fn parse(text: Str) -> List<Match> {
  claim if succeeds { are_matches_in(result, text) }

  (rows, broken) = read_rows(trim_around_quotes(text))
  matches = matches_in(rows.filter(row => not is_blank(row.cells)))
  if broken is some(invalid) { fail invalid }
  matches
}

// Lets a quoted value have spaces around it, as in `a, "b" ,c`, which the CSV reader would refuse.
fn trim_around_quotes(text: Str) -> Text {
  csv.repair(text, ',', csv.Leniency { trim_around_quotes: true })
}

data Row { line_number: Size, cells: List<Text> }

// Returns the rows as far as any broken quoting, since one of them may have an earlier mistake.
fn read_rows(text: Str) -> (List<Row>, InvalidRow?) {
  claim if result.1 is none { are_rows_in(result.0, text) }

  var reader = csv.reader(text, ','), rows = List<Row>()
  spec all_rows = csv.table_of(csv.without_bom(text, true), ',')
  loop {
    invariant all_rows[rows.size..] == csv.table_of(reader.remaining(), ',')
    invariant csv.has_same_cells(rows.map(row => row.cells), all_rows[..rows.size])

    has_row = reader.next() catch e {
      return (rows, InvalidRow { line_number: reader.line, mistake: :broken_quoting(e) })
    }

    if not has_row { return (rows, none) }
    rows.push(Row { line_number: reader.line, cells: reader.row })
  }
}

// A spreadsheet writes an empty row as nothing but commas.
fn is_blank(cells: [Text]) -> Bool { cells.all(cell => unicode.trim(cell).is_empty()) }

fn Row.check_quotes(self, columns: Size) {
  if stray_quotes.may_hide_row(@cells, columns) {
    fail InvalidRow { line_number: @line_number, mistake: :stray_quote }
  }
}

fn matches_in(rows: [Row]) -> List<Match> {
  claim if succeeds { are_matches_of(result, rows) }

  headings = rows.first() else return []
  headings.check_quotes(headings.cells.size)
  columns = find_columns(headings.cells) catch mistake {
    fail InvalidRow { line_number: headings.line_number, mistake }
  }

  var matches = List<Match>(), played = Map<Identity, Size>()
  for row in rows[1..] {
    row.check_quotes(columns.count)
    line_number = row.line_number
    fixture = columns.parse_match(row.cells) catch mistake {
      fail InvalidRow { line_number, mistake }
    }

    if fixture.score is not none {
      if played.put(columns.identity(fixture, row.cells), line_number) is some(earlier) {
        fail InvalidRow { line_number, mistake: :repeats(earlier) }
      }
    }

    matches.push(fixture)
  }

  matches
}

// How many columns there are, and where the needed ones lie.
data Columns {
  count: Size,
  date: Size,
  home_team: Size,
  away_team: Size,
  home_score: Size,
  away_score: Size,
}

spec fn Columns.are_of(self, headings: [Text]) -> Bool {
  @count == headings.size
    and headings.find_where(heading => names_column(heading, "date")) == @date
    and headings.find_where(heading => names_column(heading, "home_team")) == @home_team
    and headings.find_where(heading => names_column(heading, "away_team")) == @away_team
    and headings.find_where(heading => names_column(heading, "home_score")) == @home_score
    and headings.find_where(heading => names_column(heading, "away_score")) == @away_score
}

fn find_columns(headings: [Text]) -> Columns {
  claim if succeeds { result.are_of(headings) }

  Columns {
    count: headings.size,
    date: find_column(headings, "date"),
    home_team: find_column(headings, "home_team"),
    away_team: find_column(headings, "away_team"),
    home_score: find_column(headings, "home_score"),
    away_score: find_column(headings, "away_score"),
  }
}

fn find_column(headings: [Text], name: Str) -> Size {
  at = headings.find_where(heading => names_column(heading, name))
    else fail Mistake.missing_column(name)
  if headings[at + 1..].any(heading => names_column(heading, name)) {
    fail Mistake.repeated_column(name)
  }

  at
}

fn names_column(heading: Str, name: Str) -> Bool { unicode.trim(heading).lower_ascii() == name }

fn Columns.parse_match(self, cells: [Text]) -> Match {
  claim if succeeds {
    every headings: List<Text> {
      if @are_of(headings) { result.is_in(cells, headings) }
    }
  }

  if cells.size != @count { fail Mistake.wrong_length(cells.size, @count) }

  typed_date = unicode.trim(cells[@date])
  date = Date.parse(typed_date) else fail Mistake.bad_date(typed_date)
  (home, away) = (Name(cells[@home_team]), Name(cells[@away_team]))
  if home.key.is_empty() or away.key.is_empty() { fail Mistake.no_name }
  if home.key == away.key { fail Mistake.plays_itself(home.spelling) }

  score = parse_score(unicode.trim(cells[@home_score]), unicode.trim(cells[@away_score]))
  Match { date, home, away, score }
}

fn parse_score(home: Str, away: Str) -> Score? {
  claim if succeeds { is_score(result, home, away) }

  if home.is_empty() and away.is_empty() { return none }
  if home.is_empty() or away.is_empty() { fail Mistake.lone_score }
  Score { home: parse_points(home), away: parse_points(away) }
}

fn parse_points(value: Str) -> Nat {
  Nat.parse_decimal(value, max_digits: value.size) else fail Mistake.bad_score(value)
}

// What tells one row from another. A row that's entered again as ROVERS, or with 01 for 1, would
// still count a game twice, so the needed columns are compared by what they mean.
data Identity { date: Date, home: Text, away: Text, score: Score?, other_values: List<Text> }

fn Columns.identity(self, fixture: Match, cells: [Text]) -> Identity {
  needed = [@date, @home_team, @away_team, @home_score, @away_score]
  var other_values = List<Text>()
  for at, cell in cells {
    if not needed.has(at) { other_values.push(unicode.trim(cell)) }
  }

  Identity {
    date: fixture.date,
    home: fixture.home.key,
    away: fixture.away.key,
    score: fixture.score,
    other_values,
  }
}
