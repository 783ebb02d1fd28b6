// A league's results, and the text that the desk enters them in: a line such as
// "Harbour Town: WWDLW" for each team, with its oldest result first.
import printf
import unicode

pub type Outcome = win | draw | loss

pub data Team { name: Text, results: List<Outcome> }

pub data Totals { wins: Size, draws: Size, losses: Size }

pub fn Team.totals(self) -> Totals {
  claim result.wins == @results.count(outcome => outcome is :win)
  claim result.losses == @results.count(outcome => outcome is :loss)
  claim result.wins + result.draws + result.losses == @results.size

  Totals {
    wins: @results.count(outcome => outcome == :win),
    draws: @results.count(outcome => outcome == :draw),
    losses: @results.count(outcome => outcome == :loss),
  }
}

// In a whole league, each win is another team's loss, and each draw is shared by two teams.
pub fn is_balanced(teams: [Team]) -> Bool {
  totals = teams.map(team => team.totals())
  totals.sum(team => team.wins) == totals.sum(team => team.losses)
    and totals.sum(team => team.draws) % 2 == 0
}

pub type Mistake = no_colon | no_name | no_results | not_a_result(Char) | repeated_team(Text)

pub data InvalidLine { line_number: Int, mistake: Mistake }

pub fn InvalidLine.message(self) -> Text {
  explanation = match @mistake {
    :no_colon => "expected a team, a colon and its results, as in Rovers: WWDL"
    :no_name => "there is no team before the colon"
    :no_results => "there are no results after the colon"
    :not_a_result(letter) => "'{letter}' is not a result: use W, D or L"
    :repeated_team(name) => "{name} is listed twice"
  }

  "line {@line_number}: {explanation}"
}

// Reads every team, or fails at the first mistake, since a team that was left out would make a
// streak look rarer than it is.
pub fn parse(text: Str) -> List<Team> {
  var teams = List<Team>(), names = Set<Text>()
  for index, raw_line in text.trim_prefix("\u{feff}").lines() {
    line = unicode.trim(raw_line)
    if line.is_empty() or line.starts_with("#") { continue }

    line_number = index + 1
    team = parse_team(line) catch mistake { fail InvalidLine { line_number, mistake } }
    if not names.add(unicode.name_key(team.name)) {
      fail InvalidLine { line_number, mistake: :repeated_team(team.name) }
    }

    teams.push(team)
  }

  teams
}

fn parse_team(line: Str) -> Team {
  (before, some(after)) = line.cut(':') else fail Mistake.no_colon
  name = printable_name(before)
  if name.is_empty() { fail Mistake.no_name }

  var results = List<Outcome>()
  for letter in after.chars {
    match letter {
      'W' | 'w' => results.push(:win)
      'D' | 'd' => results.push(:draw)
      'L' | 'l' => results.push(:loss)
      ',' => {}
      else => if not letter.is_space() { fail Mistake.not_a_result(letter) }
    }
  }

  if results.is_empty() { fail Mistake.no_results }
  Team { name, results }
}

fn printable_name(typed: Str) -> Text { printf.replace_control_chars(unicode.trim(typed)) }

// Returns the position of the team with this name, in any mix of capitals.
pub fn find(teams: [Team], name: Str) -> Size? {
  key = unicode.name_key(printable_name(name))
  teams.find_where(team => unicode.name_key(team.name) == key)
}
