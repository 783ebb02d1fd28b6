// What the desk reads. The sentence for air comes last, so that a large league can't push it off
// the screen. The spec for each part of the report follows the function that writes it.
import unicode
import ./assessment { Assessment }
import ./cautions
import ./chance { Chance }
import ./desk { Wording }
import ./feat { Feat, is_best }
import ./league { Team }
import ./match_details { are_details }
import ./phrases { at_venue, claim_in_words }
import ./rounding { Rounded }
import ./schedule { Schedule, Venue }

// The schedule is the one that the teams came from, or none if they were entered as letters.
pub fn text(assessed: Assessment, source: Schedule?) -> Text {
  proved require if source is some(schedule) { schedule.has_league(assessed.subject.teams) }
  claim is_report_from(result, assessed, source)

  subject = assessed.subject
  team = subject.team()
  thresholds = assessed.thresholds
  venue = source?.venue
  details = if source is some(schedule) { match_details.text(schedule, subject) } else { "" }

  """
    Claim: {claim_in_words(subject.feat, venue)} for {team.name.spelling}
    Supported: their best is {best_of(team, subject.feat)}{at_venue(venue)}
    {details}
    {team_table(assessed)}
    {team.name.spelling} alone: {odds(assessed.own_chance())}
    League-wide, assuming that teams are independent: {odds(assessed.league_chance)}
    Thresholds for the league-wide chance: remarkable below {thresholds.remarkable}, unusual below {thresholds.unusual}
    {cautions.text(assessed, source)}
    For air: {sentence_for_air(assessed, venue)}

    """
}

// Whether this is a report on the assessment, which has the details too if it's from matches.
pub spec fn is_report_from(report: [u8], assessed: Assessment, source: Schedule?) -> Bool {
  opaque

  subject = assessed.subject
  schedule = source else return is_report_on(report, assessed)
  is_report_on(report, assessed) and any lines: Text {
    are_details(lines, schedule, subject.team(), subject.feat) and report.contains(lines)
  }
}

// Whether a report gives each chance under its own label, and ends with any caution that the odds
// can't judge the claim, and then a sentence for air.
spec fn is_report_on(report: [u8], assessed: Assessment) -> Bool {
  opaque

  (any own: Text {
    any league_wide: Text {
      are_odds_of(own, assessed.own_chance())
        and are_odds_of(league_wide, assessed.league_chance)
        and report.contains(
          assessed.subject.team().name.spelling.bytes
            + " alone: ".bytes
            + own.bytes
            + "\nLeague-wide, assuming that teams are independent: ".bytes
            + league_wide.bytes
            + "\n".bytes
        )
    }
  })
    and any sentence: Text {
      is_fit_for_air(sentence, assessed)
        and report.ends_with(
          cautions.order_caution_due(assessed) + "\nFor air: ".bytes + sentence.bytes + "\n".bytes
        )
    }
}

fn best_of(team: Team, feat: Feat) -> Text {
  claim any best: Size {
    is_best(feat, team.results, best) and result.starts_with(decimal_with_commas(best) + " ".bytes)
  }

  feat.description_with(feat.best_in(team.results))
}

fn team_table(assessed: Assessment) -> Text {
  heading: List<Text> = ["Team", "W", "D", "L", "Best", "Chance", "Qualifying", "Rearrangements"]
  rows = [heading] + team_rows(assessed)
  unicode.format_table(rows, [:left, :right, :right, :right, :right, :left, :right, :right])
}

fn team_rows(assessed: Assessment) -> List<List<Text>> {
  claim result.size == assessed.subject.teams.size
  claim every at, team in assessed.subject.teams {
    is_row_of(result[at], team, assessed.subject.feat, assessed.team_chances[at])
  }

  teams = assessed.subject.teams
  List.filled_by(
    teams.size,
    at => team_row(teams[at], assessed.subject.feat, assessed.team_chances[at]),
  )
}

fn team_row(team: Team, feat: Feat, counted: Chance) -> List<Text> {
  claim is_row_of(result, team, feat, counted)

  totals = team.totals()
  [
    team.name.spelling,
    "{totals.wins}",
    "{totals.draws}",
    "{totals.losses}",
    "{feat.best_in(team.results)}",
    rounding.round(counted).text(),
    counted.favorable.decimal().with_commas(),
    counted.possible.decimal().with_commas(),
  ]
}

// Whether these are a team's name, its totals, its best, a true figure for its chance, and its
// counts.
spec fn is_row_of(row: [Text], team: Team, feat: Feat, counted: Chance) -> Bool {
  row.size == 8
    and row[0] == team.name.spelling
    and row[1] == signed_decimal(team.results.count(outcome => outcome == :win))
    and row[2] == signed_decimal(team.results.count(outcome => outcome == :draw))
    and row[3] == signed_decimal(team.results.count(outcome => outcome == :loss))
    and (any best: Size {
      is_best(feat, team.results, best) and row[4] == signed_decimal(best)
    })
    and (any figure: Rounded { figure.is_fair_to(counted) and row[5] == figure.in_words() })
    and row[6] == decimal_with_commas(counted.favorable.value())
    and row[7] == decimal_with_commas(counted.possible.value())
}

fn odds(exact: Chance) -> Text {
  claim are_odds_of(result, exact)

  "{rounding.round(exact).text()}\n  exactly {exact.in_lowest_terms().fraction()}"
}

// Whether these words give a figure that's true to the chance, and then a fraction that equals it.
spec fn are_odds_of(words: [u8], chance: Chance) -> Bool {
  opaque

  any figure: Rounded {
    any exact: Chance {
      figure.is_fair_to(chance)
        and exact.is_at_most(chance)
        and chance.is_at_most(exact)
        and words == figure.in_words() + "\n  exactly ".bytes + exact.in_figures()
    }
  }
}

// It says what the chance rests on, since the viewers hear nothing else of the report.
fn sentence_for_air(assessed: Assessment, venue: Venue?) -> Text {
  claim is_fit_for_air(result, assessed)

  subject = assessed.subject
  claimed = claim_in_words(subject.feat, venue)
  name = subject.team().name.spelling
  sentence = "{claimed} for {name} {assessed.wording.phrase}: "
    + "if each team's results came in a random order, and assuming that teams are independent, "
    + "the chance that some team in this {subject.teams.size}-team league would do at least as well "
    + "is {rounding.round(assessed.league_chance).text()}."
  prove appears_at(
    sentence,
    " for ".bytes + name.bytes + wording_on_air(assessed.wording),
    claimed.size,
  )
  sentence
}

// Whether a sentence may go on air. It opens with the number that was claimed, has the wording that
// the thresholds call for, names the assumption, and ends with a figure that's true to the
// league-wide chance.
spec fn is_fit_for_air(sentence: [u8], assessed: Assessment) -> Bool {
  opaque

  name = assessed.subject.team().name.spelling
  sentence.starts_with(decimal_with_commas(assessed.subject.feat.needed) + " ".bytes)
    and sentence.contains(" for ".bytes + name.bytes + wording_on_air(assessed.wording))
    and sentence.contains("assuming that teams are independent")
    and any figure: Rounded {
      figure == rounding.round(assessed.league_chance)
        and figure.is_fair_to(assessed.league_chance)
        and sentence.ends_with(
          "league would do at least as well is ".bytes + figure.in_words() + ".".bytes
        )
    }
}

spec fn wording_on_air(wording: Wording) -> [u8] {
  match wording {
    :remarkable => " looks remarkable: ".bytes
    :unusual => " looks unusual: ".bytes
    :ordinary => " could well be chance: ".bytes
  }
}
