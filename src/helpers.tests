// Short ways to write the values that several modules' tests need.
import big { Nat }
import ./chance { Chance }
import ./desk { Threshold, Thresholds }
import ./feat { Feat, Games }
import ./league { Outcome }

pub fn season(letters: Str) -> List<Outcome> { league.parse("Team: {letters}")[0].results }

// As in "wdl".
pub fn letters_of(results: [Outcome], separator: Str = "") -> Text {
  results.map(outcome => outcome.name[..1]).join(separator)
}

pub fn spell(wins: Games, games: Games) -> Feat {
  Feat { kind: :winning, needed: wins, window: games }
}

pub fn out_of(favorable: Int, possible: Int) -> Chance {
  Chance(Nat.from_u64(u64(favorable)), Nat.from_u64(u64(possible)))
}

pub fn default_thresholds() -> Thresholds {
  Thresholds { remarkable: Threshold.whole_percent(1), unusual: Threshold.whole_percent(10) }
}

pub const headings = "date,home_team,away_team,home_score,away_score\n"

pub const stray_quote =
  "a quote may be stray, since what's quoted has a line break and a whole row's commas"
