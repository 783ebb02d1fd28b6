// The lines that caution the desk about an answer. They don't stop it from being given.
import ./assessment { Assessment }
import ./league { Team }
import ./schedule { Schedule }

// A whole line if the results look incomplete, and then one if the odds can't judge the claim.
pub fn text(assessed: Assessment, source: Schedule?) -> Text {
  claim result.ends_with(order_caution_due(assessed))

  teams = assessed.subject.teams
  on_results = if source is some(schedule) {
    spelling_caution(schedule)
  } else {
    totals_caution(teams)
  }

  on_results + order_caution(assessed)
}

// This isn't a refusal, since teams may also have played outside their league.
fn totals_caution(teams: [Team]) -> Text {
  if league.is_balanced(teams) { return "" }
  "Caution: the teams' wins, draws and losses don't match up. If a team or a game is missing, the league-wide chance may be too low.\n"
}

// A misspelled name would split a team's season in two.
fn spelling_caution(schedule: Schedule) -> Text {
  names = schedule.rare_names().map(name => name.spelling)
  if names.is_empty() { return "" }
  "Caution: few matches for {names.join(", ")}. Check the spelling.\n"
}

// The odds judge the order of a team's results, so they say nothing of a feat that every order has.
fn order_caution(assessed: Assessment) -> Text {
  claim result == order_caution_due(assessed)

  own = assessed.own_chance()
  if own.favorable.compare(own.possible) < 0 { return "" }
  "Caution: {assessed.subject.team().name.spelling} would have done this in any order of their results, so these odds can't judge the claim.\n"
}

// The caution that's due for a feat which every order of the team's results has. For any other,
// it's empty.
pub spec fn order_caution_due(assessed: Assessment) -> [u8] {
  own = assessed.own_chance()
  if own.favorable.value() < own.possible.value() { return [] }
  "Caution: ".bytes
    + assessed.subject.team().name.spelling.bytes
    + " would have done this in any order of their results, so these odds can't judge the claim.\n".bytes
}
