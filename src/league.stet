// A league's results, and the text that the desk enters them in: a line such as
// "Harbour Town: WWDLW" for each team, with its oldest result first.
import unicode
import ./characters { has_line_break, is_one_line }
import ./team_name { Name }

// A file may start with one, so any line may if several files were joined.
const byte_order_mark = "\u{feff}"

pub type Outcome = win | draw | loss

pub data Team { name: Name, results: List<Outcome> }

pub data Totals { wins: Size, draws: Size, losses: Size }

pub fn Team.totals(self) -> Totals {
  claim result.wins == @results.count(outcome => outcome is :win)
  claim result.losses == @results.count(outcome => outcome is :loss)
  claim result.wins + result.draws + result.losses == @results.size

  Totals {
    wins: @results.count(outcome => outcome == :win),
    draws: @results.count(outcome => outcome == :draw),
    losses: @results.count(outcome => outcome == :loss),
  }
}

// In a whole league, each win is another team's loss, and each draw is shared by two teams.
pub fn is_balanced(teams: [Team]) -> Bool {
  totals = teams.map(team => team.totals())
  totals.sum(team => team.wins) == totals.sum(team => team.losses)
    and totals.sum(team => team.draws) % 2 == 0
}

pub type Mistake =
  | stray_line_break
  | team_or_comment
  | no_colon
  | no_name
  | no_results
  | not_a_result(Char)
  | repeated_team(Text)

pub data InvalidLine { line_number: Int, mistake: Mistake }

pub fn InvalidLine.message(self) -> Text {
  explanation = match @mistake {
    :stray_line_break => "this has a line break that isn't LF or CR LF"
    :team_or_comment => "a team's name can't start with #. For a comment, put a space after the #"
    :no_colon => "expected a team, a colon and its results, as in Rovers: WWDL"
    :no_name => "there is no team before the colon"
    :no_results => "there are no results after the colon"
    :not_a_result(letter) => "'{letter}' is not a result: use W, D or L"
    :repeated_team(name) => "{name} is listed twice"
  }

  "line {@line_number}: {explanation}"
}

// Whether a line can't be meant as a team: it's blank, or it's a comment that hides no other line.
// A # alone doesn't settle that, since "#1 Duke: WWL" is a team.
spec fn enters_nothing(line: Str) -> Bool {
  if line.size == 0 { return true }
  line[0] == '#' and (not line.has(':') or line[1] is ' ' | '\t' | '#') and not has_line_break(line)
}

// The lines that have to be read as a team, or else refused.
pub spec fn entries(lines: [Str]) -> [Str] {
  claim every line in result { is_utf8(line) and line.size <= Size.max_items() }

  last = lines.last() else return []
  line = unicode.trim(last.trim_prefix(byte_order_mark))
  earlier = entries(lines[..lines.size - 1])
  if enters_nothing(line) { earlier } else { earlier + [line] }
}

// The result that each letter stands for, in order.
pub spec fn spelled(letters: [Char]) -> [Outcome] { letters.flat_map(letter => outcome_of(letter)) }

spec fn outcome_of(letter: Char) -> List<Outcome> {
  if letter == 'W' or letter == 'w' { return [:win] }
  if letter == 'D' or letter == 'd' { return [:draw] }
  if letter == 'L' or letter == 'l' { [:loss] } else { [] }
}

spec fn is_allowed(letter: Char) -> Bool {
  outcome_of(letter).size == 1 or letter == ',' or letter.is_space()
}

// Whether this is one line with a name, a colon and some results, with only commas and spaces among
// them. A name can't start with #, since that could also be a team that was meant to be left out.
pub spec fn is_well_formed(line: Str) -> Bool {
  (before, some(after)) = line.cut(':') else return false
  letters = after.chars.remaining()
  Name(before).key.size > 0
    and line[0] != '#'
    and not has_line_break(line)
    and spelled(letters).size > 0
    and every letter in letters { is_allowed(letter) }
}

// Whether this is the team on that line, with all of its results.
pub spec fn Team.is_on(self, line: Str) -> Bool {
  (before, some(after)) = line.cut(':') else return false
  is_well_formed(line) and @name == Name(before) and @results == spelled(after.chars.remaining())
}

// Whether these are just the teams that the text enters, in its order.
pub spec fn are_teams_in(teams: [Team], text: Str) -> Bool {
  lines = entries(text.lines())
  teams.size == lines.size and every at, line in lines { teams[at].is_on(line) }
}

// What tells one line's team from another's.
pub spec fn key_on(line: Str) -> Text { Name(line.cut(':').0).key }

// Whether some line that enters a team is malformed, or names the same team as an earlier one.
pub spec fn has_mistake(text: Str) -> Bool {
  lines = entries(text.lines())
  any at, line in lines {
    not is_well_formed(line) or any earlier in lines[..at] { key_on(earlier) == key_on(line) }
  }
}

proof fn entries_grow(lines: [Str], count: Int) {
  require 0 <= count <= lines.size
  claim entries(lines[..count]).is_prefix_of(entries(lines))

  if count < lines.size { entries_grow(lines[..lines.size - 1], count) }
}

// Reads every team, or fails at the first mistake, since a team that was left out would make a
// streak look rarer than it is.
pub fn parse(text: Str) -> List<Team> {
  claim if succeeds { are_teams_in(result, text) }

  // No team is counted twice.
  claim if succeeds {
    every at, team in result {
      every earlier in result[..at] { earlier.name.key != team.name.key }
    }
  }

  // Results that have no mistake are never refused.
  claim if fails { has_mistake(text) }

  var teams = List<Team>(), keys = Set<Text>()
  lines = text.lines()
  for index, raw_line in lines {
    invariant teams.size == entries(lines[..index]).size
    invariant every at, line in entries(lines[..index]) { teams[at].is_on(line) }
    invariant every team in teams { keys.has(team.name.key) }
    invariant every key in keys {
      any team in teams { team.name.key == key }
    }

    line = unicode.trim(raw_line.trim_prefix(byte_order_mark))
    if line.is_empty() or is_comment(line) { continue }

    proof entries_grow(lines, index + 1)
    prove entries(lines)[teams.size] == line
    line_number = index + 1
    team = parse_team(line) catch mistake { fail InvalidLine { line_number, mistake } }
    if not keys.add(team.name.key) {
      fail InvalidLine { line_number, mistake: :repeated_team(team.name.spelling) }
    }

    teams.push(team)
  }

  teams
}

fn is_comment(line: Str) -> Bool {
  rest = line.strip_prefix("#") else return false
  (rest.get(0) is some(' ' | '\t' | '#') or not line.has(':')) and is_one_line(line)
}

fn parse_team(line: Str) -> Team {
  claim succeeds == is_well_formed(line)
  claim if succeeds { result.is_on(line) }

  if not is_one_line(line) { fail Mistake.stray_line_break }
  if line.starts_with("#") { fail Mistake.team_or_comment }

  (before, some(after)) = line.cut(':') else fail Mistake.no_colon

  // Without this step, the proof takes a long search to see that both parts are still text.
  prove is_utf8(before) and is_utf8(after) and before.size + after.size < line.size
  name = Name(before)
  if name.key.is_empty() { fail Mistake.no_name }

  results = parse_results(after.char_list())
  if results.is_empty() { fail Mistake.no_results }
  Team { name, results }
}

fn parse_results(letters: [Char]) -> List<Outcome> {
  claim succeeds == every letter in letters { is_allowed(letter) }
  claim if succeeds { result == spelled(letters) }

  var results = List<Outcome>()
  for letter in letters {
    match letter {
      'W' | 'w' => results.push(:win)
      'D' | 'd' => results.push(:draw)
      'L' | 'l' => results.push(:loss)
      ',' => {}
      else => if not letter.is_space() { fail Mistake.not_a_result(letter) }
    }
  }

  results
}

// Returns the position of the team whose name reads the same as this one.
pub fn find(teams: [Team], name: Name) -> Size? {
  claim if result is some(at) { at < teams.size and teams[at].name.key == name.key }
  claim if result is none {
    every team in teams { team.name.key != name.key }
  }

  teams.find_where(team => team.name.key == name.key)
}
