// The words for a claim, which the report, the caption and the refusals share.
import ./feat { Feat }
import ./schedule { Venue }

// As in "8 wins in a row at home".
pub fn claim_in_words(feat: Feat, venue: Venue?) -> Text { feat.description() + at_venue(venue) }

pub fn at_venue(venue: Venue?) -> Str {
  match venue {
    some(:home) => " at home"
    some(:away) => " away from home"
    none => ""
  }
}

pub fn ended(games_ago: Int) -> Text { "ended {games_ago.with_noun("game", "games")} ago" }
