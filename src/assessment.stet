// Checks a commentator's claim against the results, and works out how remarkable it is.
import ./chance { Chance, joint_cases, joint_failures }
import ./desk { Thresholds, Wording }
import ./feat { Feat, Stretch, has_feat, is_best, is_current, is_latest }
import ./league { Team }
import ./rearrangements { is_count }

// A claim that the results support. Only such a claim can be assessed.
pub type Supported {
  pub readonly teams: List<Team>,
  pub readonly claimant: Size,
  pub readonly feat: Feat,
}
  claim @claimant < @teams.size and has_feat(@feat, @teams[@claimant].results)
  claim @claimant < @teams.size and @teams[@claimant].results.size >= @feat.window

// The team that the claim is made for. Specs call this too, so its claim keeps a slip here from
// changing them along with the code.
pub fn Supported.team(self) -> read Team {
  claim result == @teams[@claimant]

  @teams[@claimant]
}

pub type Refusal = too_few_games(played: Size) | falls_short(best: Size) | ended(games_ago: Size)

pub fn check(teams: [Team], claimant: Size, feat: Feat, must_be_current: Bool) -> Supported {
  require claimant < teams.size
  claim succeeds
    == (teams[claimant].results.size >= feat.window
      and has_feat(feat, teams[claimant].results)
      and (not must_be_current or is_current(feat, teams[claimant].results)))
  claim if succeeds {
    result.teams == teams and result.claimant == claimant and result.feat == feat
  }

  // The reason for a refusal is true.
  claim if fails :too_few_games(played) {
    played == teams[claimant].results.size and played < feat.window
  }

  claim if fails :falls_short(best) {
    is_best(feat, teams[claimant].results, best) and best < feat.needed
  }

  claim if fails :ended(games_ago) {
    any stretch: Stretch {
      is_latest(feat, teams[claimant].results, stretch)
        and games_ago == teams[claimant].results.size - stretch.end
        and games_ago > 0
    }
  }

  results = teams[claimant].results
  if results.size < feat.window { fail Refusal.too_few_games(results.size) }

  best = feat.best_in(results)
  if best < feat.needed { fail Refusal.falls_short(best) }

  if must_be_current {
    games_ago = results.size - feat.latest_in(results).end
    if games_ago > 0 { fail Refusal.ended(games_ago) }
  }

  Supported { teams, claimant, feat }
}

pub type Assessment {
  pub readonly subject: Supported,
  pub readonly thresholds: Thresholds,
  pub readonly team_chances: List<Chance>,
  pub readonly league_chance: Chance,
  pub readonly wording: Wording,
}
  // Every team is counted, by its own totals.
  claim @team_chances.size == @subject.teams.size
  claim every at, team in @subject.teams {
    is_count(@team_chances[at], @subject.feat, team.totals())
  }
  // The league-wide chance is that of at least one team, and it alone decides the wording.
  claim @league_chance.possible.value() == joint_cases(@team_chances)
  claim @league_chance.favorable.value()
    == joint_cases(@team_chances) - joint_failures(@team_chances)
  claim @thresholds.call_for(@wording, @league_chance)

// The chance for the team that the claim is made for. Specs call this too.
pub fn Assessment.own_chance(self) -> read Chance {
  claim result == @team_chances[@subject.claimant]

  @team_chances[@subject.claimant]
}

pub fn assess(subject: Supported, thresholds: Thresholds) -> Assessment {
  claim result.subject == subject and result.thresholds == thresholds

  team_chances = rearrangements.chances(subject.feat, subject.teams.map(team => team.totals()))
  league_chance = chance.of_any(team_chances)
  wording = thresholds.wording_for(league_chance)
  Assessment { subject, thresholds, team_chances, league_chance, wording }
}
