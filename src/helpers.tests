// Short ways to write the values that several modules' tests need.
import big { Nat }
import ./chance { Chance }
import ./feat { Feat, Games }
import ./league { Outcome }

pub fn season(letters: Str) -> List<Outcome> { league.parse("Team: {letters}")[0].results }

pub fn spell(wins: Games, games: Games) -> Feat {
  Feat { kind: :winning, needed: wins, window: games }
}

pub fn out_of(favorable: Int, possible: Int) -> Chance {
  Chance(Nat.from_u64(u64(favorable)), Nat.from_u64(u64(possible)))
}

pub const headings = "date,home_team,away_team,home_score,away_score\n"
