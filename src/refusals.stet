// What the desk is told when the results don't support its claim.
import ./assessment { Refusal }
import ./feat { Feat }
import ./phrases { at_venue, claim_in_words, ended }
import ./schedule { Venue }
import ./team_name { Name }

pub fn text(reason: Refusal, name: Name, feat: Feat, venue: Venue?) -> Text {
  explanation = match reason {
    :too_few_games(played) =>
      "they have played only {played.with_noun("game", "games")}{at_venue(venue)}"
    :falls_short(best) => "their best is {feat.description_with(best)}{at_venue(venue)}"
    :ended(games_ago) => "it isn't current, since it {ended(games_ago)}"
  }

  refused(name, feat, venue, explanation)
}

pub fn without_games(name: Name, feat: Feat, venue: Venue?) -> Text {
  refused(name, feat, venue, "they have no counted game{at_venue(venue)}")
}

fn refused(name: Name, feat: Feat, venue: Venue?, explanation: Str) -> Text {
  "refused: the results don't show {claim_in_words(feat, venue)} for {name.spelling}: {explanation}"
}
