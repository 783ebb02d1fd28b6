// What the desk reads. The sentence for air comes last, so that a large league can't push it off
// the screen.
import unicode
import ./assessment { Assessment, Refusal }
import ./chance { Chance }
import ./feat { Feat }
import ./league { Team }
import ./rounding

pub fn text(assessed: Assessment) -> Text {
  subject = assessed.subject
  team = subject.teams[subject.claimant]
  thresholds = assessed.thresholds
  """
    Claim: {subject.feat.description()} for {team.name}
    Supported: their best is {subject.feat.description_with(subject.feat.best_in(team.results))}

    {team_table(assessed)}
    {team.name} alone: {odds(assessed.team_chances[subject.claimant])}
    League-wide, assuming that teams are independent: {odds(assessed.league_chance)}
    Thresholds for the league-wide chance: remarkable below {thresholds.remarkable}, unusual below {thresholds.unusual}
    {caution(subject.teams)}
    For air: {sentence_for_air(assessed)}

    """
}

fn team_table(assessed: Assessment) -> Text {
  var rows: List<List<Text>> = [
    ["Team", "W", "D", "L", "Best", "Chance", "Qualifying", "Rearrangements"],
  ]
  for at, team in assessed.subject.teams {
    totals = team.totals()
    counted = assessed.team_chances[at]
    rows.push([
      team.name,
      "{totals.wins}",
      "{totals.draws}",
      "{totals.losses}",
      "{assessed.subject.feat.best_in(team.results)}",
      rounding.round(counted).text(),
      counted.favorable.decimal().with_commas(),
      counted.possible.decimal().with_commas(),
    ])
  }

  unicode.format_table(rows, [:left, :right, :right, :right, :right, :left, :right, :right])
}

fn odds(exact: Chance) -> Text {
  "{rounding.round(exact).text()}\n  exactly {exact.in_lowest_terms().fraction()}"
}

// This isn't a refusal, since teams may also have played outside their league.
fn caution(teams: [Team]) -> Str {
  if league.is_balanced(teams) { return "" }
  "Caution: the teams' wins, draws and losses don't match up. If a team or a game is missing, the league-wide chance may be too low.\n"
}

// It says what the chance rests on, since the viewers hear nothing else of the report.
fn sentence_for_air(assessed: Assessment) -> Text {
  subject = assessed.subject
  "{subject.feat.description()} for {subject.teams[subject.claimant].name} {assessed.wording.phrase}: "
    + "if each team's results came in a random order, and assuming that teams are independent, "
    + "the chance that some team in this {subject.teams.size}-team league would do at least as well "
    + "is {rounding.round(assessed.league_chance).text()}."
}

pub fn refusal(reason: Refusal, team: Team, feat: Feat) -> Text {
  explanation = match reason {
    :too_few_games(played) => "they have played only {played.with_noun("game", "games")}"
    :falls_short(best) => "their best is {feat.description_with(best)}"
  }

  "refused: the results don't show {feat.description()} for {team.name}: {explanation}"
}
